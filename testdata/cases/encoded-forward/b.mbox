From ann@x.org Mon Mar  1 10:00:00 2004
From: ann@x.org
Subject: Fwd: Swarm
Date: 1 Mar 2004 10:00:00 +0000
Message-ID: <a@x>
MIME-Version: 1.0
Content-Type: multipart/mixed; boundary=B

--B

See below.
--B
Content-Type: message/rfc822
Content-Transfer-Encoding: base64

RnJvbTogYm9AeC5vcmcKU3ViamVjdDogU3dhcm0KCkEgc3dhcm0gaXMgaW4gdGhlIGNodXJjaHlh
cmQsIGFuZCAxPTEuCg==
--B--

