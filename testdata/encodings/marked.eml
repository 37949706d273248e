Subject: Marked
Content-Type: text/html

<![x]>Still <![endif]>here
