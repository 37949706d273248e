From list@x.org Mon Mar  1 10:00:00 2004
From: Cy <cy@x.org>
Subject: Queen gone missing
Date: 3 Mar 2004 10:00:00 +0000
Message-ID: <q@x.org>

She was laying well in April

From list@x.org Mon Mar  1 10:00:00 2004
From: Bo <bo@y.org>
Subject: Re: Queen gone missing
Date: 4 Mar 2004 10:00:00 +0000
Message-ID: <r@y.org>

> She was laying well in April
Look for eggs.

From list@x.org Mon Mar  1 10:00:00 2004
From: Ann <ann@x.org>
Subject: Re: Smoker <b>trouble</b>
Message-ID: <s@x.org>
In-Reply-To: <lost@z.org>

<script>alert(1)</script> &amp; more

From list@x.org Mon Mar  1 10:00:00 2004
From: Bo <bo@y.org>
Subject: Re: Smoker <b>trouble</b>
Date: 1 Mar 2007 10:00:00 +0000
Message-ID: <t@y.org>
In-Reply-To: <s@x.org>

Try burlap in the smoker.

