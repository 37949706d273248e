From cy@x.org Wed Mar  3 10:00:00 2004
From: Cy <cy@x.org>
Subject: Queen gone missing
Date: 3 Mar 2004 10:00:00 +0000
Message-ID: <q@x.org>

The old queen was laying well in April but I have seen no eggs at all since the cold week and the bees are very cross

From bo@y.org Wed Sep  1 10:00:00 2004
From: Bo <bo@y.org>
Subject: Re: Queen gone missing
Message-ID: <r@y.org>

> The old queen was laying well in April but I have seen no eggs at all since the cold week and the bees are very cross
Look for eggs.

