From ann@example.org Mon Mar  1 10:00:00 2004
From: Ann

One. From bo@example.org Mon Mar  1 11:00:00 2004
From: Bo

Two.
