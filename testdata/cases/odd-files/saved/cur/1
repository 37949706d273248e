From: Ed <ed@x.org>
Subject: Odd mail
Date: 5 Mar 2004 10:00:00 +0000
Message-ID: <ed5@x>

I got this:

From list@x.org Mon Mar  1 10:00:00 2004
From: Flo <flo@x.org>
Subject: Wax
Date: 6 Mar 2004 10:00:00 +0000
Message-ID: <flo6@x>

Wax for sale.

