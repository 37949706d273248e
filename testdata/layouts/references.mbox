From a Mon Mar  1 10:00:00 2004
REFERENCES:
<a@x>
 <b@x>
<c:1@x> <d@x>
Subject: One

Text.
From a Mon Mar  1 10:00:00 2004
Subject: Two
References: <a@x>
<b@x>
<html>
<c@x>
From a Mon Mar  1 10:00:00 2004
Subject: Three
References: <a@x>
<ann@x> wrote:
From a Mon Mar  1 10:00:00 2004
References: <a@x>
Subject: Four
<b@x>
References: <c@x>
<d@x>
From a Mon Mar  1 10:00:00 2004
Subject: Five
Content-Type: message/rfc822

Content-Type: text/plain
References: <a@x>
<b@x>
Subject: Inner

Text.
