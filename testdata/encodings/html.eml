Subject: Html
Content-Type: text/html

<style>p {}</style><p>Ann wrote:<blockquote>Fish &amp;
chips</blockquote>Yes<br>please
