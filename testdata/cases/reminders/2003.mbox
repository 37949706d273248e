From ann@x.org Mon Mar  3 10:00:00 2003
From: Ann <ann@x.org>
Subject: Reminder

We meet tonight at eight.

