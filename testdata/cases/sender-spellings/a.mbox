From list@x.org Mon Mar  1 10:00:00 2004
From: ann at x.org (Ann)
Subject: Jars
Date: 1 Mar 2004 10:00:00 +0000
Message-ID: <ann1@x>

Ask ann at x.org, bo at y.org or cy at z.org, but not joann at x.org.

From list@x.org Mon Mar  1 10:00:00 2004
From: (Bo) bo@y.org
Subject: Frames
Date: 2 Mar 2004 10:00:00 +0000
Message-ID: <bo2@x>

Wired or not?

From list@x.org Mon Mar  1 10:00:00 2004
From: cy%40z.org
Subject: Veils
Date: 3 Mar 2004 10:00:00 +0000
Message-ID: <cy3@x>

Mine tore.

From list@x.org Mon Mar  1 10:00:00 2004
From: Ed <ed@x.org>
Subject: Re: Help
Date: 4 Mar 2004 10:00:00 +0000
Message-ID: <ed4@x>
In-Reply-To: <ann at x.org>

Answer 0.

From list@x.org Mon Mar  1 10:00:00 2004
From: Flo <flo@x.org>
Subject: Re: Help
Date: 4 Mar 2004 10:00:00 +0000
Message-ID: <flo4@x>
In-Reply-To: <ann at x.org>

Answer 0.

From list@x.org Mon Mar  1 10:00:00 2004
From: Ed <ed@x.org>
Subject: Re: Help
Date: 5 Mar 2004 10:00:00 +0000
Message-ID: <ed5@x>
In-Reply-To: <BO@y.org>

Answer 1.

From list@x.org Mon Mar  1 10:00:00 2004
From: Flo <flo@x.org>
Subject: Re: Help
Date: 5 Mar 2004 10:00:00 +0000
Message-ID: <flo5@x>
In-Reply-To: <BO@y.org>

Answer 1.

From list@x.org Mon Mar  1 10:00:00 2004
From: Ed <ed@x.org>
Subject: Re: Help
Date: 6 Mar 2004 10:00:00 +0000
Message-ID: <ed6@x>
In-Reply-To: <cy@z.org>

Answer 2.

From list@x.org Mon Mar  1 10:00:00 2004
From: Flo <flo@x.org>
Subject: Re: Help
Date: 6 Mar 2004 10:00:00 +0000
Message-ID: <flo6@x>
In-Reply-To: <cy@z.org>

Answer 2.

From list@x.org Mon Mar  1 10:00:00 2004
From: Ed <ed@x.org>
Subject: Re: Help
Date: 7 Mar 2004 10:00:00 +0000
Message-ID: <ed7@x>
In-Reply-To: <dev@w.org>

Answer 3.

From list@x.org Mon Mar  1 10:00:00 2004
From: Flo <flo@x.org>
Subject: Re: Help
Date: 7 Mar 2004 10:00:00 +0000
Message-ID: <flo7@x>
In-Reply-To: <dev@w.org>

Answer 3.

