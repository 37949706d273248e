From list@x.org Mon Mar  1 10:00:00 2004
From: Ann <ann@x.org>
Subject: Honey set in the extractor
Date: 1 Mar 2004 10:00:00 +0000
Message-ID: <ann1@x>

My rapeseed honey has set like concrete in the extractor.
Can it be saved? I only left it there for the weekend and now nothing will shift it.

From list@x.org Mon Mar  1 10:00:00 2004
From: Bo <bo@x.org>
Subject: Re: Honey set in the extractor
Date: 30 May 2004 10:00:00 +0000
Message-ID: <bo1@x>

> My rapeseed honey has set like concrete in the extractor.
> Can it be saved? I only left it there for the weekend and now nothing will shift it.
Warm it.

From list@x.org Mon Mar  1 10:00:00 2004
From: Cy <cy@x.org>
Subject: Re: Honey set in the extractor
Date: 30 May 2004 10:00:01 +0000
Message-ID: <cy1@x>

> My rapeseed honey has set like concrete in the extractor.
> Can it be saved? I only left it there for the weekend and now nothing will shift it.
Make mead.

