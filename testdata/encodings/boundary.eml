Subject: Broken
Content-Type: multipart/mixed; boundary=a

No boundary here.
