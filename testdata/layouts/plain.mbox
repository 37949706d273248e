From ann@example.org Mon Mar  1 10:00:00 2004
From: Ann <ann@example.org>
Subject: One
 folded
Date: Mon, 1 Mar 2004 11:00:00 +0100
Message-ID: <1@x>
In-Reply-To: <0@x>
References: <a@x>
	<0@x>

Hello.

From what I saw, this line was never escaped.
>From here on, one was.

From ann@example.org Mon Mar  1 10:00:00 2004
Subject: Two
Date: 1 Jan 101 00:00:00

No blank line follows.
From ann@example.org Mon Mar  1 10:00:00 2004
Subject: Three
Date: 31 Feb 2004 10:00:00

The end.
