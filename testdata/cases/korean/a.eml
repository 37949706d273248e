From: Ann <ann@x.org>
Subject: Bees
Date: 1 Mar 2004 10:00:00 +0000
Message-ID: <ann1@x>
Content-Type: text/plain; charset=iso-2022-kr

$)C2\9z
2\
Café list
