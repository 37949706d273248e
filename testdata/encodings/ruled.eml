Subject: Ruled
Content-Transfer-Encoding: quoted-printable

1 =3D o=
ne
=====
Bees list
