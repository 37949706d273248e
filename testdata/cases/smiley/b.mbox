From ann@x.org Mon Mar  1 10:00:00 2004
From: ann@x.org
Subject: Saturday
Date: 1 Mar 2004 10:00:00 +0000
Message-ID: <a@x>
:-)
see you there
Message-ID: <z@x>
Date: Saturday

