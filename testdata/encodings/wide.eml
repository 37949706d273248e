Message-ID: <ab@x>
Subject: Wide
Content-Type: text/plain; charset=utf-16
Content-Transfer-Encoding: base64

//5IAGkA
