From: Ann
Content-Type: text/plain; charset=iso-2022-jp

$ ls[0m
$B$3$s$K$A$O
12 みつ
