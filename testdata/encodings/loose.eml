Subject: Loose
Content-Type: text/html

<h4>Jars</h4>1<hr>2<p>Ask <ann@x> or see <http://x/y>.<p><![CDATA[Kept]]><style><p>Last
