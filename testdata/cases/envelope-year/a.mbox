From ann@x.org Wed Mar  3 10:00:00 2004
From: Ann <ann@x.org>
Subject: Jars for sale
Date: 3 Mar 2004 10:00:00 +0000
Message-ID: <a@x.org>

I have forty spare.

From bo@y.org Tue Dec 30 10:00:00 2003
From: Bo <bo@y.org>
Subject: Wax moth
Message-ID: <b@y.org>

They got into my supers.

From cy@x.org Fri Jan  2 10:00:00 2004
From: Cy <cy@x.org>
Subject: Re: Wax moth
Date: 2 Jan 2004 10:00:00 +0000
Message-ID: <c@x.org>
In-Reply-To: <b@y.org>

Freeze the frames.

