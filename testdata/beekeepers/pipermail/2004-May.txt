From ann at example.org  Mon May  3 09:12:00 2004
From: ann at example.org (Ann Okafor)
Date: Mon, 3 May 2004 09:12:00 +0000
Subject: [Bees] Help
Message-ID: <swarm@ann.example>

Half my colony is hanging from the neighbour's pear tree in a lump the size
of a football. What do I do?

>From the noise, they aren't planning to stay long.

