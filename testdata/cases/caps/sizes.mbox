From ann@example.org Mon Mar  1 10:00:00 2004
Message-ID: <1@x>
Subject: ssssssssssssssssssss

ttttttttttttttttttttttttttttt
From ann@example.org Mon Mar  1 10:00:00 2004
Message-ID: <2@x>
Subject: sssssssssssssssssssss

t
From ann@example.org Mon Mar  1 10:00:00 2004
Message-ID: <3@x>
Subject: s

tttttttttttttttttttttttttttttt
From ann@example.org Mon Mar  1 10:00:00 2004
Message-ID: <4@x>
Subject: s

tttttttttttttttttttttttttttttttttttttttttttttttttttttttttttttttttttttttttttttttttttttttttttttttttttttttttttttttttttttttttttttttttttttttttttttttttttttttttttttttttttttttttttttttttttttttttttttttttttttttt
