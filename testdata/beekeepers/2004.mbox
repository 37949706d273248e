From ann@example.org Mon May  3 09:12:00 2004
From: Ann Okafor <ann@example.org>
Subject: [Bees] Help
Date: Mon, 3 May 2004 10:12:00 +0100
Message-ID: <swarm@ann.example>

Half my colony is hanging from the neighbour's pear tree in a lump the size
of a football. What do I do?

From the noise, they aren't planning to stay long.

From bo@example.net Mon May  3 09:40:00 2004
From: Bo Lindqvist <bo@example.net>
Subject: [Bees] Help
Date: Mon, 3 May 2004 11:40:00 +0200
Message-ID: <jars@bo.example>

My rapeseed honey has set like concrete in the extractor. Can it be saved?
I only left it there for the weekend.

From renee@example.com Mon May  3 10:05:00 2004
From: =?iso-8859-1?q?Ren=E9e_Caron?= <renee@example.com>
Subject: Re: [Bees] Help
Date: Mon, 3 May 2004 12:05:00 +0200
Message-ID: <box@renee.example>
In-Reply-To: <swarm@ann.example>
Content-Type: text/plain; charset=iso-8859-1
Content-Transfer-Encoding: quoted-printable

Hold a box under them and give the branch one firm shake. Voil=E0.

From ann@example.org Tue May  4 18:30:00 2004
From: Ann Okafor <ann@example.org>
Subject: Re: [Bees] Help
Date: Tue, 4 May 2004 19:30:00 +0100
Message-ID: <thanks@ann.example>
References: <swarm@ann.example> <box@renee.example> <sheet@dev.example>
Content-Type: multipart/mixed; boundary=comb

--comb

Dev wrote:
> And lay a white sheet on the grass first.

The sheet did it. They marched in by themselves. Picture attached.
--comb
Content-Type: image/jpeg; name=march.jpg
Content-Transfer-Encoding: base64

bm90IHJlYWxseSBhIHBpY3R1cmU=
--comb--

From walt@example.com Wed May  5 07:00:00 2004
From: Walt <walt@example.com>
Subject: RE: [Bees] Help
Date: Wed, 5 May 2004 07:00:00 +0000

Warm it slowly, and never above 40 degrees.

-----Original Message-----
From: Bo Lindqvist
Subject: [Bees] Help

My rapeseed honey has set like concrete in the
extractor. Can it be saved? I only left it there
for the weekend.

From pat@example.net Wed May  5 08:00:00 2004
From: Pat <pat@example.net>
Subject: Re: Help
Date: Wed, 5 May 2004 08:00:00 +0000
Message-ID: <metoo@pat.example>

Same thing happened to me!
