From ann@x.org Mon Mar  1 10:00:00 2004
From: ann@x.org
Subject: [Bees] Smoker trouble
Date: 1 Mar 2004 10:00:00 +0000
Message-ID: <a@x>

My smoker goes out after five minutes whenever I fill it with pine needles and leave it on the lid

From bo@x.org Tue Mar  2 10:00:00 2004
From: bo@x.org
Subject: Re: [Bees] Smoker trouble
Date: 2 Mar 2004 10:00:00 +0000
Message-ID: <b@x>

> My smoker goes out after five minutes whenever I fill it with pine needles and leave it on the
Try burlap.

