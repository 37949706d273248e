From ann@x.org Wed Mar  3 10:00:00 2004
From: Ann <ann@x.org>
Subject: Jars for sale
Date: 3 Mar 2004 10:00:00 +0000
Message-ID: <a@x.org>

I have forty spare.

From bo@y.org Mon Mar  1 10:00:00 2004
From: Bo <bo@y.org>
Subject: Wax moth
Date: 1 Nov 2003 10:00:00 +0000
Message-ID: <b@y.org>

They got into my supers.

