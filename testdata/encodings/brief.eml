Subject: Brief
Content-Transfer-Encoding: base64

Yes
