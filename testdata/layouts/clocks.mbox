From ann@example.org Mon Mar  1 10:00:00 2004
Date: Monday, March 01, 2004 3:00 PM +0500

From ann@example.org Mon Mar  1 10:00:00 2004
Date: 1 Mar 2004 19:00:00 +09:00

From ann@example.org Mon Mar  1 10:00:00 2004
Date: 1 Mar 2004 05:00:00 -05

From ann@example.org Mon Mar  1 10:00:00 2004
Date: 1 Mar 2004 12:00:00 MET DST

