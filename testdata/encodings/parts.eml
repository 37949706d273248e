Subject: Parts
Content-Type: multipart/mixed; boundary=a

--a
Content-Type: multipart/alternative; boundary=b

--b
Content-Type: text/plain

Plain.
--b
Content-Type: text/html

<b>Rich.</b>
--b--
--a
Content-Type: image/png; name="comb.png"
Content-Transfer-Encoding: base64

YWJj
--a
Content-Type: message/rfc822

From: Bo
Subject: Inner

Passed on.
--a--
