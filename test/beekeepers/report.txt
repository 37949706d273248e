13 messages in 8 threads, 1 duplicate merged, 2 skipped.
The labels are those in threads.txt. Dates are in UTC.

Skipped (2)
  2013.mbox: it doesn't begin with mail (any messages further down were read)
  READ-ME.txt: it doesn't begin with mail (any messages further down were read)

Duplicates merged (1)
  pipermail/2004-May.txt, message 1 is a copy of #1

Different messages with one ID, all kept (1)
  <1@localhost> is used by #9, #10

Gaps (3)
  G1 stands for <sheet@dev.example>, which isn't in the archives
  G2 stands for <1@localhost>, which could be any of #9, #10
  G3 stands for <anniversary@ann.example>, which isn't in the archives

Links recorded by another message (1)
  G1 follows #3 in the References of #4

Links guessed (2)
  #5 probably replies to #2: 22 of its 22 quoted words are that post's alone, the subject is too short to count, and it came within 90 days
  #11 probably replies to #10: several messages have its parent's ID, and it quotes this one most

Likely replies left unlinked (1)
  #6 quotes nothing, and a subject is never enough

Loops broken (2)
  #7 -> #8 -> #7 was a loop of replies, so #7 no longer follows #8
  #13 named its own ID as an ancestor, which was ignored

Dates taken from envelopes (1)
  #12 is dated 2013-06-12 08:00 UTC (on arrival)

Where each message came from (13)
  #1 <swarm@ann.example> is 2004.mbox, message 1
  #2 <jars@bo.example> is 2004.mbox, message 2
  #3 <box@renee.example> is 2004.mbox, message 3
  #4 <thanks@ann.example> is 2004.mbox, message 4
  #5 (no ID) is 2004.mbox, message 5
  #6 <metoo@pat.example> is 2004.mbox, message 6
  #7 <guards@dev.example> is 2013.mbox, message 1
  #8 <march@bo.example> is 2013.mbox, message 2
  #9 <1@localhost> is 2013.mbox, message 3
  #10 <1@localhost> is 2013.mbox, message 4
  #11 <cake@ann.example> is rescued/cur/1371024000.old-laptop, message 1
  #12 <count@pat.example> is 2013.mbox, message 5
  #13 <years@mei.example> is rescued/cur/1711962000.old-laptop, message 1
