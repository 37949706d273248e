From ann@x.org Mon Mar  1 10:00:00 2004
From: ann@x.org
Subject: A long subject
that wrapped badly
Date: 1 Mar 2004 10:00:00 +0000
Message-ID: <a@x>

Bring gloves.

From bo@x.org Tue Mar  2 10:00:00 2004
From: bo@x.org
Subject: Re: A long subject
Date: 2 Mar 2004 10:00:00 +0000
Message-ID: <b@x>
In-Reply-To: <a@x>

I will.

