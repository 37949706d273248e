From ann@x.org Mon Mar  1 10:00:00 2004
From: Ann <ann@x.org>
Subject: Honey set in the extractor
Date: 1 Mar 2004 10:00:00 +0000
Message-ID: <ann1@x>

My rapeseed honey has set like concrete in the extractor.
Can it be saved? I only left it there for the weekend and now nothing will shift it.

From bo@x.org Mon Mar  1 10:00:00 2004
From: Bo <bo@x.org>
Subject: Re: Honey set in the extractor
Date: 2 Mar 2004 10:00:00 +0000
Message-ID: <bo2@x>

Warm it.

----- Original Message -----
From: Ann
Subject: Honey set in the extractor

> My rapeseed honey has set like concrete in the extractor.
> Can it be saved? I only left it there for the weekend and now nothing will shift it.

From cy@x.org Mon Mar  1 10:00:00 2004
From: Cy <cy@x.org>
Subject: Re: Honey set in the extractor
Date: 3 Mar 2004 10:00:00 +0000
Message-ID: <cy3@x>

Make mead.

> ----- Original Message -----
> From: Ann
> Subject: Honey set in the extractor
> 
> My rapeseed honey has set like concrete in the extractor.
> Can it be saved? I only left it there for the weekend and now nothing will shift it.

From di@x.org Mon Mar  1 10:00:00 2004
From: Di <di@x.org>
Subject: Re: Honey set in the extractor
Date: 4 Mar 2004 10:00:00 +0000
Message-ID: <di4@x>

Don't, it dents.

> Hit it with a mallet.
> 
> ----- Original Message -----
> From: Ann
> Subject: Honey set in the extractor
> 
> My rapeseed honey has set like concrete in the extractor.
> Can it be saved? I only left it there for the weekend and now nothing will shift it.

