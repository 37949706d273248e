From ann@example.org Mon Mar  1 10:00:00 2004
From: Ann

One.From ann@example.org Mon Mar  1 10:00:00 2004
From: Bo

Two.
﻿From ann@example.org Mon Mar  1 10:00:00 2004
From: Cy

>>From ann@example.org Mon Mar  1 10:00:00 2004
From: Di
