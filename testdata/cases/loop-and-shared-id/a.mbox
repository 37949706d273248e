From list@x.org Mon Mar  1 10:00:00 2004
From: Ann <ann@x.org>
Subject: Re: Jars
Date: 1 Mar 2004 10:00:00 +0000
Message-ID: <ann1@x>
In-Reply-To: <cy3@x>

One.

From list@x.org Mon Mar  1 10:00:00 2004
From: Bo <bo@x.org>
Subject: Re: Jars
Date: 2 Mar 2004 10:00:00 +0000
Message-ID: <bo2@x>
In-Reply-To: <ann1@x>

Two.

From list@x.org Mon Mar  1 10:00:00 2004
From: Cy <cy@x.org>
Subject: Re: Jars
Date: 3 Mar 2004 10:00:00 +0000
Message-ID: <cy3@x>
In-Reply-To: <bo2@x>

Three.

From list@x.org Mon Mar  1 10:00:00 2004
From: Di <di@x.org>
Subject: Help
Date: 4 Mar 2004 10:00:00 +0000
Message-ID: <same@x>

My rapeseed honey has set like concrete in the extractor.
Can it be saved? I only left it there for the weekend and now nothing will shift it.

From list@x.org Mon Mar  1 10:00:00 2004
From: Ed <ed@x.org>
Subject: Help
Date: 5 Mar 2004 10:00:00 +0000
Message-ID: <same@x>

My smoker goes out.

From list@x.org Mon Mar  1 10:00:00 2004
From: Flo <flo@x.org>
Subject: Re: Help
Date: 6 Mar 2004 10:00:00 +0000
Message-ID: <flo6@x>
In-Reply-To: <same@x>

> My rapeseed honey has set like concrete in the extractor.
> Can it be saved? I only left it there for the weekend and now nothing will shift it.
Warm it.

From list@x.org Mon Mar  1 10:00:00 2004
From: Gus <gus@x.org>
Subject: Re: Help
Date: 7 Mar 2004 10:00:00 +0000
Message-ID: <gus7@x>
In-Reply-To: <same@x>

Mine too.

