Subject: пчела
Content-Type: text/plain; charset=koi8-r

