Subject: Outside
Content-Type: multipart/mixed; boundary=outer

This is a multi-part message in MIME format.
--outer
Content-Type: multipart/mixed; boundary=inner

Above.
--inner

Inside.
--inner--
--outer--
Below.
