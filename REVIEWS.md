# Reviews

## 2027-01-06, of c809933
I ran the built program on 55 spellings of Dates and envelopes, odd MIME parts and charsets, mailers'
ways of quoting and forwarding, odd From and In-Reply-To headers, cut and joined files, and one post
stored in two ways. Those found the bugs below. These found none:
- links from OUT into the archives, reading its own results, and running again over other files
- the edges of the 90 days, of 1971 and of the cap on text
- 300 random archives with loops, shared IDs and envelopes, each packed in two orders
- a loop of 100,000 replies (29 s with --site), and 50,000 posts with one ID (20 s)

### Bugs, worst first
In 2, 4 and 5, the later post has no reply headers, and is sent a day after Ann's. In 2 and 4, Ann's
post is titled "Honey set in the extractor", and says:

    My rapeseed honey has set like concrete in the extractor.
    Can it be saved? I only left it there for the weekend and now nothing will shift it.

**1. One odd character makes a whole Japanese post unreadable.**
- Input: `Content-Type: text/plain; charset=iso-2022-jp`, and the two lines
  `\x1b$B$3$s$K$A$O\x1b(B` and `\x1b$B-!\x1b(B`. The second is ①, as Windows mailers wrote it.
- Right: the first line reads こんにちは, as it does alone. NOTES.md says that text that doesn't all
  fit its charset is read a line at a time.
- Seen: both lines are garbled, the first as `�$B$3$s$K$A$O�(B`. The exit code is 0, and the report
  says nothing. The first line is also garbled if the second is a half-width kana
  (`\x1b(I1\x1b(B`), or a footer in UTF-8 ("Café list").

**2. Ordinary Outlook replies aren't guessed, and the report says that they quote nothing.**
- Input: "Re: Honey set in the extractor", laid out as Outlook Express does it:

      Warm it.

      ----- Original Message -----
      From: Ann
      Subject: Honey set in the extractor

      > My rapeseed honey has set like concrete in the extractor.
      > Can it be saved? I only left it there for the weekend and now nothing will shift it.
- Right: a guess under Ann. It quotes 28 words of hers, and README.md's table asks for 6. It is
  guessed without the divider and its two headers.
- Seen: two threads, and "#2 quotes nothing, and a subject is never enough". The same happens if the
  divider and its headers have ">" too, as in `> -----Original Message-----`.

**3. Where From has two addresses, the first isn't always known as a sender's.**
- Input: a post from `Jo <jo at x.org>, Kim <kim at y.org>` that says "Write to jo at x.org". Or one
  from `"Roy (Bees)" <roy@x.org> (by way of Quin <quin@y.org>)` that says "Write to roy at x.org".
- Right: the site shows "jo at …" and "roy at …", by rule 9.
- Seen: both addresses are published whole. Jo's is also in her heading and in the year's list.
- Second input: a post from `Pat <pat@x.org> (by way of Quin <quin@y.org>)`, as Eudora redirects
  mail, and "Re: Printer" and "Re: Hives", each with `In-Reply-To: <pat@x.org>`.
- Right: three threads and no gap, by rule 8.
- Seen: the two replies are joined under `[MISSING message <pat@x.org>]`, as recorded.

**4. Forwarded mail is evidence for a guess.**
- Input: Bo's "Re: Club meeting in April" has "FYI" and "Begin forwarded message:", and then Ann's
  From, Subject and text with ">" marks, as Apple Mail forwards. Or his "FW: Honey set in the
  extractor" has them unmarked below `-----Original Message-----`, or his "[Fwd: Honey set in the
  extractor]" has them below `-------- Original Message --------`.
- Right: no guess. NOTES.md says that forwarded mail is never evidence.
- Seen: each is guessed to be a reply to Ann.

**5. A new question is taken for a reply because it has the word "writes".**
- Input: Ann's "Help" has the line "error while loading shared libraries: libfoo.so.1: cannot open
  shared object file: No such file or directory, please check that your path is set correctly".
  Bo's "Help" has "New here. My scanner driver writes this:", and then that line after ">".
- Right: two threads. README.md asks for "Re:" or a line like "Ann wrote:", and Bo has neither.
- Seen: Bo's post is "Probably a reply to #1 (GUESS)".

**6. Some Dates are misread by hours or centuries, with no warning.**

| Date | Right, in UTC | Seen |
|-|-|-|
| `Mon, 1 Mar 2004 10:00:00 CST +0800` | 02:00, by its offset | 16:00 |
| `Mon, 1 Mar 2004 10:00:00 MSK +0300` | 07:00, by its offset | 10:00 |
| `Mon, 1 Mar 2004 10.00.00 PM +0100` | 21:00, or else unreadable | 10:00 |
| `Mon, 1 Jan 0001 00:00:00 +0000` | the year 1, or else unreadable | 2001-01-01 |

A reply that quoted the first, sent at 05:00 UTC, wasn't guessed, because "it came first".

**7. A post that's only an attachment isn't merged with its copy from an mbox.**
- Input: one message with an ID, `Content-Type: application/pgp` and the body "Bring gloves.\n". It's
  in b.eml, and in a.mbox with the usual blank line after it. A reply names its ID.
- Right: one is merged as a duplicate, and the reply's link is recorded, as for a plain post.
- Seen: both are shown, with attachments of 14 and 15 bytes, and the reply's link is a guess.

### For the owner to decide
I saw each of these. README.md or NOTES.md allows it or is silent, but it could hurt a user.

Words that are lost, with exit code 0 and nothing in the report:
- A signed post of type application/pgp, as old Mutt sent, is just "Attachment, not shown".
- An HTML post isn't shown if its plain version is "Your mailer can't show HTML.", or if it has no
  plain version and a text/calendar one follows.
- A MIME part that starts with `http://example.org/page`, with no blank line above, loses that line.
- Two HTML posts that differ only in a link's address are merged, and neither address is shown.

Words that are garbled:
- Hebrew labelled iso-8859-8-i, and Japanese labelled windows-31j, are read as Windows-1252.
- A plain footer below quoted-printable text is decoded too: `?id=41ab&l=de` becomes `?idAab&lÞ`.

Words under the wrong name:
- In an mbox, an attached message that keeps its unescaped envelope cuts the post in two, even inside
  closed MIME boundaries. The writer's later parts are shown under the attached message's sender.
- A message with a blank line straight below its envelope is shown as text of the one above.

Threads:
- Two unrelated posts titled Help, each with `In-Reply-To: <null>`, are joined under one gap, as
  recorded.
- A reply that marks its quotes with "Ann>" or "|" isn't guessed, and is said to quote nothing.
- A post with no ID and no Date is shown twice if its mbox is there twice, with the same envelope.
- Two versions of a post with no Date count as different posts if their envelopes are 3 seconds
  apart, so a reply to it goes under an UNCERTAIN gap.

The site:
- One reply from a clock that's set to 1980 files its whole thread under 1980.
- `tom@my_host.x23.org` is published whole, even as a sender. So is a sender's "ann at x1.org" that
  has no-break spaces, or is wrapped after "at".
- An index.html of the owner's own is replaced without warning.
