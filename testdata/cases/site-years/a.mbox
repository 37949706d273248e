From list@x.org Mon Mar  1 10:00:00 2004
From: Ann <ann@x.org>
Subject: Swarm
Date: 1 Mar 2004 10:00:00 +0000
Message-ID: <a@x.org>

It is in the pear tree.

From list@x.org Mon Mar  1 10:00:00 2004
From: Bo <bo@y.org>
Subject: Re: Swarm
Date: 1 Mar 2006 10:00:00 +0000
Message-ID: <b@y.org>
In-Reply-To: <a@x.org>

Is it still there?

From list@x.org Mon Mar  1 10:00:00 2004
From: Cy <cy@x.org>
Subject: Happy new year
Date: 31 Dec 2004 23:30:00 -0500
Message-ID: <c@x.org>

And good wintering.

