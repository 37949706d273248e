Subject: Curly
Content-Type: text/plain; charset=ISO-8859-1

it’s
