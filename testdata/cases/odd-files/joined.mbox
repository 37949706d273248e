The list's archive
From list@x.org Mon Mar  1 10:00:00 2004
From: Cy <cy@x.org>
Subject: Frames
Date: 3 Mar 2004 10:00:00 +0000
Message-ID: <cy3@x>

Wired or not?From list@x.org Mon Mar  1 10:00:00 2004
From: Di <di@x.org>
Subject: Veils
Date: 4 Mar 2004 10:00:00 +0000
Message-ID: <di4@x>

Mine tore.

