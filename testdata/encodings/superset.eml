Subject: =?koi8-r*ru?b?0N7FzME=?=
Content-Type: text/plain; charset=shift_jis

‚Ý‚Â‚Î‚¿‡@
