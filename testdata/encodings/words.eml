From: =?iso-8859-1?q?Ren=E9e?= <r@example.org>
Subject: =?utf-8?b?Q2Fmww==?=
 =?utf-8?b?qQ==?= =?utf-8?q?_menu?= and =?utf-8?b?A?=
Content-Type: text/plain; charset=koi8-r
Content-Transfer-Encoding: quoted-printable

=D0=DE=C5=CC=C1
