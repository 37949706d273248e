From list@x.org Mon Mar  1 10:00:00 2004
From: Ann <ann@x.org>
Subject: Help
Date: 1 Mar 2004 10:00:00 +0000
Message-ID: <1@localhost>

My printer jams.

From list@x.org Mon Mar  1 10:00:00 2004
From: Bo <bo@y.org>
Subject: Help
Date: 1 Mar 2004 10:00:00 +0000
Message-ID: <1@localhost>

My honey has set.

From list@x.org Mon Mar  1 10:00:00 2004
From: Cy <cy@x.org>
Subject: Help

Anyone?

From list@x.org Mon Mar  1 10:00:00 2004
From: Cy <cy@x.org>
Subject: Help

Anyone?

