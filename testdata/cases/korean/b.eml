From: Ann <ann@x.org>
Subject: Bees
Date: 1 Mar 2004 10:00:00 +0000
Message-ID: <ann1@x>
Content-Type: text/plain; charset=utf-8

꿀벌
꿀
Café list
