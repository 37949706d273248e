==============================================================================
[Bees] Help

#1 Ann Okafor <ann@example.org>, 2004-05-03 09:12 UTC
| Half my colony is hanging from the neighbour's pear tree in a lump the size
| of a football. What do I do?
|
| From the noise, they aren't planning to stay long.

    #3 Renée Caron <renee@example.com>, 2004-05-03 10:05 UTC
    Reply to #1 (recorded)
    | Hold a box under them and give the branch one firm shake. Voilà.

        G1 [MISSING message <sheet@dev.example>]
        Follows #3 (recorded by #4)

            #4 Ann Okafor <ann@example.org>, 2004-05-04 18:30 UTC
            Reply to G1 (recorded)
            | Dev wrote:
            | > And lay a white sheet on the grass first.
            |
            | The sheet did it. They marched in by themselves. Picture attached.
            Attachment, not shown: march.jpg (20 bytes)

==============================================================================
[Bees] Help

#2 Bo Lindqvist <bo@example.net>, 2004-05-03 09:40 UTC
| My rapeseed honey has set like concrete in the extractor. Can it be saved?
| I only left it there for the weekend.

    #5 Walt <walt@example.com>, 2004-05-05 07:00 UTC
    Probably a reply to #2 (GUESS)
    | Warm it slowly, and never above 40 degrees.
    |
    | -----Original Message-----
    | From: Bo Lindqvist
    | Subject: [Bees] Help
    |
    | My rapeseed honey has set like concrete in the
    | extractor. Can it be saved? I only left it there
    | for the weekend.

==============================================================================
Re: Help

#6 Pat <pat@example.net>, 2004-05-05 08:00 UTC
| Same thing happened to me!

==============================================================================
[Bees] Mouse guards

#7 Dev Rao <dev@example.org>, 2013-02-02 12:00 UTC
| When do you all take your mouse guards off?

    #8 Bo Lindqvist <bo@example.net>, 2013-02-02 13:00 UTC
    Reply to #7 (recorded)
    | With the first willow pollen, or they scrape it off their legs.

==============================================================================
[Bees] Extractor for sale

#9 Walt <walt@example.com>, 2013-06-10 08:00 UTC
| Four frames, hand cranked, one careful owner and several careless wasps.

==============================================================================
[Bees] Summer picnic

#10 Walt <walt@example.com>, 2013-06-11 08:00 UTC
| The picnic is on the 22nd at the teaching apiary. Bring a veil and a cake.

    #11 Ann Okafor <ann@example.org>, 2013-06-12 08:00 UTC
    Probably a reply to #10 (GUESS)
    | > Bring a veil and a cake.
    | Honey & ginger, as ever.

==============================================================================
Re:

G2 [UNCERTAIN: one of the 2 messages with the ID <1@localhost>]

    #12 Pat <pat@example.net>, 2013-06-12 08:00 UTC (on arrival)
    Reply to G2 (recorded)
    | Yes please.

==============================================================================
Re: [Bees] Twenty years of this list

G3 [MISSING message <anniversary@ann.example>]

    #13 Mei Tanaka <mei@example.org>, 2024-04-01 09:00 UTC
    Reply to G3 (recorded)
    | I was six when that swarm landed in our pear tree. I have nine hives now.

