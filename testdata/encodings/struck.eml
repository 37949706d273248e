From: Ann
Content-Type: text/html

</s>It's<s> not </s>so.<del><blockquote>One<br><br></blockquote></del>Two <strike>three
