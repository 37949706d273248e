Subject: Unopened
Content-Type: multipart/mixed; boundary=b

Above.
--b--
Below.
