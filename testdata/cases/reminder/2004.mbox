From ann@x.org Mon Mar  1 10:00:00 2004
From: Ann <ann@x.org>
Subject: Reminder

We meet tonight at eight.

