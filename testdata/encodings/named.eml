From: Renée
Content-Type: text/plain; charset=iso-8859-1
Content-Disposition: attachment; filename="café.txt"

x
