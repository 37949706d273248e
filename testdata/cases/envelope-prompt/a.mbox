From cy@x.org Wed Mar  3 10:00:00 2004
From: Cy <cy@x.org>
Subject: Queen gone missing
Date: 3 Mar 2004 10:00:00 +0000
Message-ID: <q@x.org>

She was laying well in April

From bo@y.org Thu Mar  4 10:00:00 2004
From: Bo <bo@y.org>
Subject: Re: Queen gone missing
Message-ID: <r@y.org>

> She was laying well in April
Look for eggs.

