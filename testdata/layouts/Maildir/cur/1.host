Subject: Alone

From ann@example.org Mon Mar  1 10:00:00 2004
Subject: Pasted
