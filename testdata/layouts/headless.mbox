Subject: Lost its envelope

Text.

From ann@example.org Mon Mar  1 10:00:00 2004
Subject: Next

Text.
