From bo@x.org Mon Mar  1 10:00:00 2004
From: Bo <bo@x.org>
Subject: Re: Honey set in the extractor
Date: 2 Mar 2004 10:00:00 +0000
Message-ID: <bo2@x>

Stand the whole extractor in a warm room for two days, and it should run.
Keep the lid on, or the wasps will find it.

> My rapeseed honey has set like concrete in the extractor.
> Can it be saved? I only left it there for the weekend and now nothing will shift it.

From cy@x.org Mon Mar  1 10:00:00 2004
From: Cy <cy@x.org>
Subject: Re: Honey set in the extractor
Date: 3 Mar 2004 10:00:00 +0000
Message-ID: <cy3@x>

That worked for me.

From: Bo
Sent: Monday
To: Bees
Subject: Re: Honey set in the extractor

Stand the whole extractor in a warm room for two days, and it should run.
Keep the lid on, or the wasps will find it.

> My rapeseed honey has set like concrete in the extractor.
> Can it be saved? I only left it there for the weekend and now nothing will shift it.

From di@x.org Mon Mar  1 10:00:00 2004
From: Di <di@x.org>
Subject: Re: Honey set in the extractor
Date: 4 Mar 2004 10:00:00 +0000
Message-ID: <di4@x>

Mine took a week.

Bo wrote on 03/02/2004 10:00:

Stand the whole extractor in a warm room for two days, and it should run.
Keep the lid on, or the wasps will find it.

> My rapeseed honey has set like concrete in the extractor.
> Can it be saved? I only left it there for the weekend and now nothing will shift it.

From ed@x.org Mon Mar  1 10:00:00 2004
From: Ed <ed@x.org>
Subject: FW: Honey set in the extractor
Date: 5 Mar 2004 10:00:00 +0000
Message-ID: <ed5@x>

FYI

From: Bo
Sent: Monday
To: Bees
Subject: Re: Honey set in the extractor

Stand the whole extractor in a warm room for two days, and it should run.
Keep the lid on, or the wasps will find it.

> My rapeseed honey has set like concrete in the extractor.
> Can it be saved? I only left it there for the weekend and now nothing will shift it.

