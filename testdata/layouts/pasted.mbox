From ann@example.org Mon Mar  1 10:00:00 2004

First, with no headers.

From bob@example.org Mon Mar  1 09:00:00 2004

From: too far below
From bob@example.org Mon Mar  1 09:00:00 2004
From ann@example.org Mon Mar  1 10:00:00 2004
a stray line
DATE: 1 Mar 2004 10:00:00

From ann@example.org Mon Mar  1 10:00:00 2004
Subject: No blank line
From bob@example.org Mon Mar  1 09:00:00 2004
In-Reply-To: <1@x>

From ann@example.org Mon Mar  1 10:00:00 2004
Subject: Picture
Content-Type: image/png
Content-Transfer-Encoding: base64

YWJj

From bob@example.org Mon Mar  1 09:00:00 2004

Lost its headers.

From ann@example.org Mon Mar  1 10:00:00 2004
Subject: Page
Content-Type: text/html

<p>Hi</p>

From bob@example.org Mon Mar  1 09:00:00 2004

Lost its
<b>headers.
