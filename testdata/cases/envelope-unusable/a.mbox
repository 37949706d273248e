From ann@x.org Thu Jan  1 00:00:00 1970
From: Ann <ann@x.org>
Subject: Jars for sale
Message-ID: <a@x.org>

I have forty spare.

From - Fri Jan  1 00:00:00 1965
From: Bo <bo@y.org>
Subject: Wax moth
Message-ID: <b@y.org>

They got into my supers.

From cy@x.org Mon Feb 30 10:00:00 2004
From: Cy <cy@x.org>
Subject: Fondant
Message-ID: <c@x.org>

Is it too cold to feed?

