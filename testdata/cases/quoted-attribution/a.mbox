From list@x.org Mon Mar  1 10:00:00 2004
From: Ann <ann@x.org>
Subject: Honey set in the extractor
Date: 1 Mar 2004 10:00:00 +0000
Message-ID: <ann1@x>

My rapeseed honey has set like concrete in the extractor.
Can it be saved? I only left it there for the weekend and now nothing will shift it.

From list@x.org Mon Mar  1 10:00:00 2004
From: Bo <bo@x.org>
Subject: Re: Honey set in the extractor
Date: 2 Mar 2004 10:00:00 +0000
Message-ID: <bo2@x>

Good question.

Ann wrote on 1 March:
> My rapeseed honey has set like concrete in the extractor.
> Can it be saved? I only left it there for the weekend and now nothing will shift it.

Stand the whole extractor in a warm room for two days, and it should run.

From list@x.org Mon Mar  1 10:00:00 2004
From: Cy <cy@x.org>
Subject: Re: Honey set in the extractor
Date: 3 Mar 2004 10:00:00 +0000
Message-ID: <cy3@x>

> Good question.
>
> Ann wrote on 1 March:
> > My rapeseed honey has set like concrete in the extractor.
> > Can it be saved? I only left it there for the weekend and now nothing will shift it.
>
> Stand the whole extractor in a warm room for two days, and it should run.

That worked for me.

