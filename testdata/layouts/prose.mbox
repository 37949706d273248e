From ann@example.org Mon Mar  1 10:00:00 2004
Subject: Notices

From the minutes of Mon Mar 1 19:30 in the hall
From the secretary
Date: Saturday
From my inbox:
From: Bo

From Ann Okafor, 1 March 2004
Subject: An odd envelope
From: Ann

Text.
From ann@example.org Mon Mar  1 10:00:00 2004

No headers.
