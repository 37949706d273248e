Subject: Twice
Content-Type: multipart/alternative; boundary=b

--b

Same.
--b

Same.
--b

A footer.
--b--
