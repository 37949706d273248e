Subject: Versions
Content-Type: multipart/alternative; boundary=outer

--outer
Content-Type: multipart/related; boundary=inner

--inner
Content-Type: text/html

<p>Look.</p>
--inner
Content-Type: image/png; name=comb.png

abc
--inner--
--outer

--outer--
