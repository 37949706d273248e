From the archive of the list

From ann@example.org Mon Mar  1 10:00:00 2004
Subject: After a preamble

Text.

