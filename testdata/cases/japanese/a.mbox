From ann@x.org Mon Mar  1 10:00:00 2004
From: Ann <ann@x.org>
Subject: Hello
Date: 1 Mar 2004 10:00:00 +0000
Message-ID: <ann1@x>
Content-Type: text/plain; charset=iso-2022-jp

$B$3$s$K$A$O(B
Café list

From bo@x.org Mon Mar  1 10:00:00 2004
From: Bo <bo@x.org>
Subject: Steps
Date: 2 Mar 2004 10:00:00 +0000
Message-ID: <bo2@x>
Content-Type: text/plain; charset=iso-2022-jp

$B$3$s$K$A$O(B
$B-!(B

From cy@x.org Mon Mar  1 10:00:00 2004
From: Cy <cy@x.org>
Subject: Kana
Date: 3 Mar 2004 10:00:00 +0000
Message-ID: <cy3@x>
Content-Type: text/plain; charset=iso-2022-jp

$B$3$s$K$A$O(B
(I1(B

