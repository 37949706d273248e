From list@x.org Mon Mar  1 10:00:00 2004
From: ann at x.org (Ann)
Subject: Frames
Date: 1 Mar 2004 10:00:00 +0000
Message-ID: <a@x.org>

Look at x.org for plans, or ask dev at y.org.

