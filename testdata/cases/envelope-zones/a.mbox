From ann@x.org Wed Mar  3 10:00:00 2004
From: Ann <ann@x.org>
Subject: Jars for sale
Date: 3 Mar 2004 10:00:00 +0000
Message-ID: <a@x.org>

I have forty spare.

From bo@y.org Wed Dec 31 23:30:00 -0500 2003
From: Bo <bo@y.org>
Subject: New year
Date: yesterday
Message-ID: <b@y.org>

All the best.

From cy@x.org Wed Dec 31 23:30:00 2003 EST
From: Cy <cy@x.org>
Subject: Fondant
Message-ID: <c@x.org>

Is it too cold to feed?

