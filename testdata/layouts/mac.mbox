From ann@example.org Mon Mar  1 10:00:00 2004Subject: FirstOne.Two.From ann@example.org Mon Mar  1 10:00:00 2004Subject: SecondThree.