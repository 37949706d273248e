Subject: Saved

Look:
From ann@example.org Mon Mar  1 10:00:00 2004
From: Ann
