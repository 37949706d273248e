Subject: Lost its envelope

From bob@example.org Mon Mar  1 09:00:00 2004
 Subject: Honey
