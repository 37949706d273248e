From list@x.org Mon Mar  1 10:00:00 2004
From: Bo <bo@y.org>
Subject: Wax
Date: 2 Mar 2004 10:00:00 +0000
Message-ID: <b@y.org>

Ann [mailto:Ann at X.org] has some.

