Subject: £5
Content-Type: text/plain; charset=x-no-such

naïve
