Subject: Mixed
Content-Type: text/plain; charset=utf-8

пчёлы роятся
Liste g�n�rale
обры�
