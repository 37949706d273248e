From ann@x.org Mon Mar  1 10:00:00 2004
From: ann@x.org
Subject: Help
Date: 1 Mar 2004 10:00:00 +0000
Message-ID: <a@x>

My printer jams. Any help would be greatly appreciated.

From cy@x.org Sat Mar 20 10:00:00 2004
From: cy@x.org
Subject: Re: Help
Date: 20 Mar 2004 10:00:00 +0000
Message-ID: <c@x>

> My smoker goes out. Any help would be greatly appreciated.
Try burlap.

