From ann@x.org Mon Mar  1 10:00:00 2004
From: ann@x.org
Subject: Filter trouble
Date: 1 Mar 2004 10:00:00 +0000
Message-ID: <a@x>

My log says

From bob@x.org Mon Mar  1 09:00:00 2004
 Subject: Honey
  Folder: trash 1234

Why was it dropped?

From bo@x.org Tue Mar  2 10:00:00 2004
From: bo@x.org
Subject: Re: Filter trouble
Date: 2 Mar 2004 10:00:00 +0000
Message-ID: <b@x>
In-Reply-To: <a@x>

Check your rules.

