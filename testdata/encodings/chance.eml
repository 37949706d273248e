Subject: Chance
Content-Type: text/plain; charset=iso-8859-1

„Viel
Spaß“
Grüße
