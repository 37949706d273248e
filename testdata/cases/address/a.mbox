From ann@x.org Mon Mar  1 10:00:00 2004
From: ann@x.org
Subject: Printer
Date: 1 Mar 2004 10:00:00 +0000
Message-ID: <a@x>

It jams.

From bo@x.org Tue Mar  2 10:00:00 2004
From: bo@x.org
Subject: Re: Printer
Date: 2 Mar 2004 10:00:00 +0000
Message-ID: <b@x>
In-Reply-To: <Ann@x.org>

Clean it.

From cy@x.org Wed Mar  3 10:00:00 2004
From: cy@x.org
Subject: Re: Hives
Date: 3 Mar 2004 10:00:00 +0000
Message-ID: <c@x>
In-Reply-To: <Ann@x.org>

Paint them.

From di@x.org Thu Mar  4 10:00:00 2004
From: di@x.org
Subject: Re: Printer
Date: 4 Mar 2004 10:00:00 +0000
Message-ID: <d@x>
References: <Ann@x.org> <b@x>

With what?

From ed@x.org Fri Mar  5 10:00:00 2004
From: ed@x.org
Subject: Re: Hives
Date: 5 Mar 2004 10:00:00 +0000
Message-ID: <e@x>
References: <Ann@x.org> <c@x>

What color?

