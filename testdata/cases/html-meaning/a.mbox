From ann@x.org Mon Mar  1 10:00:00 2004
From: Ann <ann@x.org>
Subject: Foulbrood
Date: 1 Mar 2004 10:00:00 +0000
Message-ID: <ann1@x>
Content-Type: text/html

With 10<sup>6</sup> spores, H<sub>2</sub>O<sub>2</sub> is <s>not</s> enough.<br><br><!-->Ann<!-- end -->

