From ann@x.org Mon Mar  1 10:00:00 2004
From: Ann <ann@x.org>
Subject: Foulbrood
Date: 1 Mar 2004 10:00:00 +0000
Message-ID: <ann1@x>

With 10^6 spores, H_2O_2 is [struck: not] enough.

Ann

