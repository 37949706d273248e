From ann@example.org Mon Mar  1 10:00:00 2004
Subject: One
that wrapped
 twice
content-type: text/plain; charset=koi8-r
:-)
Content-Transfer-Encoding: base64

0N7FzME=

From MAILER-DAEMON
Subject: Two
under an odd envelope
From: Bo
References: <1@x>

Text.

From ann@example.org Mon Mar  1 10:00:00 2004
Subject: Three
Message-ID: <3@x>
no blank line
Message-ID: <pasted@x>
Date: 1 Mar 2004 10:00:00

In-Reply-To: <1@x>

From ann@example.org Mon Mar  1 10:00:00 2004
Subject: Four
:-)
Note: bring gloves

Text.

From ann@example.org Mon Mar  1 10:00:00 2004
>From relay
Message-ID: <5@x>
>From relay Mon Mar  1 09:59:00 2004
Subject: Five
>From the hive
Date: 1 Mar 2004 10:00:00

Text.

From ann@example.org Mon Mar  1 10:00:00 2004
Subject: Six
Content-Type: multipart/mixed; boundary=b

--b
:-)
--b
  indented
References: a book

--b
Content-Type: message/rfc822

Subject: Passed
on
Content-Type: text/html

<b>Text.</b>
--b--
