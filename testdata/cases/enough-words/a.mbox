From ann@x.org Mon Mar  1 10:00:00 2004
From: ann@x.org
Subject: Help
Date: 1 Mar 2004 10:00:00 +0000
Message-ID: <a@x>

My smoker goes out after five minutes whenever I fill it with pine needles and leave it on the lid

From bo@x.org Tue Mar  2 10:00:00 2004
From: bo@x.org
Subject: Re: Help
Date: 2 Mar 2004 10:00:00 +0000
Message-ID: <b@x>

> My smoker goes out after five minutes whenever I fill it with pine needles and leave it on the lid
Try burlap.

From cy@x.org Wed Mar  3 10:00:00 2004
From: cy@x.org
Subject: Queen gone missing
Date: 3 Mar 2004 10:00:00 +0000
Message-ID: <c@x>

She was laying well in April

From di@x.org Thu Mar  4 10:00:00 2004
From: di@x.org
Subject: Re: Queen gone missing
Date: 4 Mar 2004 10:00:00 +0000
Message-ID: <d@x>

> She was laying well in April
Look for eggs.

