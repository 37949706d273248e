Subject: Footer
Content-Transfer-Encoding: base64

SGVsbG8=
--
Bees list
