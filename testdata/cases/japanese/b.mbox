From ann@x.org Mon Mar  1 10:00:00 2004
From: Ann <ann@x.org>
Subject: Hello
Date: 1 Mar 2004 10:00:00 +0000
Message-ID: <ann1@x>
Content-Type: text/plain; charset=utf-8

こんにちは
Café list

