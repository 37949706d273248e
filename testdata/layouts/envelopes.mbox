From ann@x.org Mon Mar  1 10:00:00 2004
From: Ann
Subject: 2004-03-01T10:00:00.000Z

From bo at y.org  Mon Mar 01 10:00 2004
From: Ann
Subject: 2004-03-01T10:00:00.000Z

From Jan 12 Mon Mar  1 10:00:00 2004
From: Ann
Subject: 2004-03-01T10:00:00.000Z

From ann Mon Mar  1 10:00:00 2004 remote from est
From: Ann
Subject: 2004-03-01T10:00:00.000Z

From ann Mon Mar  1 05:00:00 -0500 2004
From: Ann
Subject: 2004-03-01T10:00:00.000Z

From ann Mon Mar  1 05:00:00 2004 EST
From: Ann
Subject: 2004-03-01T10:00:00.000Z

From ann Mon Mar  1 12:00:00  MET DST  2004
From: Ann
Subject: 2004-03-01T10:00:00.000Z

From ann Mon Mar  1 15:30:00 2004 +05:30
From: Ann
Subject: 2004-03-01T10:00:00.000Z

From ann Mon Mar  1 11:00:00 +0100 (CET) 2004
From: Ann
Subject: 2004-03-01T10:00:00.000Z

From ann Mon Mar  1 10:00:00 XYZT 2004
From: Ann
Subject: 2004-03-01T10:00:00.000Z

From - Mon, 01 Mar 2004 11:00:00 +0100
From: Ann
Subject: 2004-03-01T10:00:00.000Z

From ann Mon Mar  1 10:00:00 04
From: Ann
Subject: 2004-03-01T10:00:00.000Z

From ann Mon Mar  1 10:00:00 104
From: Ann
Subject: 2004-03-01T10:00:00.000Z

From ann Fri Jan  1 00:00:00 1971
From: Ann
Subject: 1971-01-01T00:00:00.000Z

From ann Fri Jan  1 00:30:00 1971 +0100
From: Ann
Subject: 1970-12-31T23:30:00.000Z

From ann Thu Dec 31 23:30:00 1970 -0500
From: Ann
Subject: none

From ann Thu Jan  1 00:00:00 1970
From: Ann
Subject: none

From - Fri Jan  1 00:00:00 1965
From: Ann
Subject: none

From - Fri Jan  1 00:00:00 65
From: Ann
Subject: none

From - Mon Jan  1 00:00:00 0001
From: Ann
Subject: none

From ann Mon Feb 30 10:00:00 2004
From: Ann
Subject: none

From ann Mon Mar  1 25:00:00 2004
From: Ann
Subject: none

From ann Mon Mar  1 10:00:00 2004 +9900
From: Ann
Subject: none

From ann Mon Mar  1 10:00:00 EST
From: Ann
Subject: none

From Ann Okafor, 1 March 2004
From: Ann
Subject: none

From MAILER-DAEMON
>From relay Mon Mar  1 10:00:00 2004
From: Ann
Subject: none

From ann Mon Mar  1 10:00:00 2004
Date: yesterday
Subject: 2004-03-01T10:00:00.000Z

From ann Mon Mar  1 10:00:00 2004
Date: 31 Dec 9999 23:30:00 -0500
Subject: 2004-03-01T10:00:00.000Z
