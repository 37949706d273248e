# Reviews

Since these were written, bugs 1 to 3 of the first review have been mended, and bugs 1, 2 and 5 of the
second. "From:" above "Sent:" now counts as a divider for guesses. The rest are open.

## 2027-01-06, of c809933
I ran the built program on 55 spellings of Dates and envelopes, odd MIME parts and charsets, mailers'
ways of quoting and forwarding, odd From and In-Reply-To headers, cut and joined files, and one post
stored in two ways. Those found the bugs below. These found none:
- links from OUT into the archives, reading its own results, and running again over other files
- the edges of the 90 days, of 1971 and of the cap on text
- 300 random archives with loops, shared IDs and envelopes, each packed in two orders
- a loop of 100,000 replies (29 s with --site), and 50,000 posts with one ID (20 s)

### Bugs, worst first
In 2, 4 and 5, the later post has no reply headers, and is sent a day after Ann's. In 2 and 4, Ann's
post is titled "Honey set in the extractor", and says:

    My rapeseed honey has set like concrete in the extractor.
    Can it be saved? I only left it there for the weekend and now nothing will shift it.

**1. One odd character makes a whole Japanese post unreadable.**
- Input: `Content-Type: text/plain; charset=iso-2022-jp`, and the two lines
  `\x1b$B$3$s$K$A$O\x1b(B` and `\x1b$B-!\x1b(B`. The second is ①, as Windows mailers wrote it.
- Right: the first line reads こんにちは, as it does alone. NOTES.md says that text that doesn't all
  fit its charset is read a line at a time.
- Seen: both lines are garbled, the first as `�$B$3$s$K$A$O�(B`. The exit code is 0, and the report
  says nothing. The first line is also garbled if the second is a half-width kana
  (`\x1b(I1\x1b(B`), or a footer in UTF-8 ("Café list").

**2. Ordinary Outlook replies aren't guessed, and the report says that they quote nothing.**
- Input: "Re: Honey set in the extractor", laid out as Outlook Express does it:

      Warm it.

      ----- Original Message -----
      From: Ann
      Subject: Honey set in the extractor

      > My rapeseed honey has set like concrete in the extractor.
      > Can it be saved? I only left it there for the weekend and now nothing will shift it.
- Right: a guess under Ann. It quotes 28 words of hers, and README.md's table asks for 6. It is
  guessed without the divider and its two headers.
- Seen: two threads, and "#2 quotes nothing, and a subject is never enough". The same happens if the
  divider and its headers have ">" too, as in `> -----Original Message-----`.

**3. Where From has two addresses, the first isn't always known as a sender's.**
- Input: a post from `Jo <jo at x.org>, Kim <kim at y.org>` that says "Write to jo at x.org". Or one
  from `"Roy (Bees)" <roy@x.org> (by way of Quin <quin@y.org>)` that says "Write to roy at x.org".
- Right: the site shows "jo at …" and "roy at …", by rule 9.
- Seen: both addresses are published whole. Jo's is also in her heading and in the year's list.
- Second input: a post from `Pat <pat@x.org> (by way of Quin <quin@y.org>)`, as Eudora redirects
  mail, and "Re: Printer" and "Re: Hives", each with `In-Reply-To: <pat@x.org>`.
- Right: three threads and no gap, by rule 8.
- Seen: the two replies are joined under `[MISSING message <pat@x.org>]`, as recorded.

**4. Forwarded mail is evidence for a guess.**
- Input: Bo's "Re: Club meeting in April" has "FYI" and "Begin forwarded message:", and then Ann's
  From, Subject and text with ">" marks, as Apple Mail forwards. Or his "FW: Honey set in the
  extractor" has them unmarked below `-----Original Message-----`, or his "[Fwd: Honey set in the
  extractor]" has them below `-------- Original Message --------`.
- Right: no guess. NOTES.md says that forwarded mail is never evidence.
- Seen: each is guessed to be a reply to Ann.

**5. A new question is taken for a reply because it has the word "writes".**
- Input: Ann's "Help" has the line "error while loading shared libraries: libfoo.so.1: cannot open
  shared object file: No such file or directory, please check that your path is set correctly".
  Bo's "Help" has "New here. My scanner driver writes this:", and then that line after ">".
- Right: two threads. README.md asks for "Re:" or a line like "Ann wrote:", and Bo has neither.
- Seen: Bo's post is "Probably a reply to #1 (GUESS)".

**6. Some Dates are misread by hours or centuries, with no warning.**

| Date | Right, in UTC | Seen |
|-|-|-|
| `Mon, 1 Mar 2004 10:00:00 CST +0800` | 02:00, by its offset | 16:00 |
| `Mon, 1 Mar 2004 10:00:00 MSK +0300` | 07:00, by its offset | 10:00 |
| `Mon, 1 Mar 2004 10.00.00 PM +0100` | 21:00, or else unreadable | 10:00 |
| `Mon, 1 Jan 0001 00:00:00 +0000` | the year 1, or else unreadable | 2001-01-01 |

A reply that quoted the first, sent at 05:00 UTC, wasn't guessed, because "it came first".

**7. A post that's only an attachment isn't merged with its copy from an mbox.**
- Input: one message with an ID, `Content-Type: application/pgp` and the body "Bring gloves.\n". It's
  in b.eml, and in a.mbox with the usual blank line after it. A reply names its ID.
- Right: one is merged as a duplicate, and the reply's link is recorded, as for a plain post.
- Seen: both are shown, with attachments of 14 and 15 bytes, and the reply's link is a guess.

### For the owner to decide
I saw each of these. README.md or NOTES.md allows it or is silent, but it could hurt a user.

Words that are lost, with exit code 0 and nothing in the report:
- A signed post of type application/pgp, as old Mutt sent, is just "Attachment, not shown".
- An HTML post isn't shown if its plain version is "Your mailer can't show HTML.", or if it has no
  plain version and a text/calendar one follows.
- A MIME part that starts with `http://example.org/page`, with no blank line above, loses that line.
- Two HTML posts that differ only in a link's address are merged, and neither address is shown.

Words that are garbled:
- Hebrew labelled iso-8859-8-i, and Japanese labelled windows-31j, are read as Windows-1252.
- A plain footer below quoted-printable text is decoded too: `?id=41ab&l=de` becomes `?idAab&lÞ`.

Words under the wrong name:
- In an mbox, an attached message that keeps its unescaped envelope cuts the post in two, even inside
  closed MIME boundaries. The writer's later parts are shown under the attached message's sender.
- A message with a blank line straight below its envelope is shown as text of the one above.

Threads:
- Two unrelated posts titled Help, each with `In-Reply-To: <null>`, are joined under one gap, as
  recorded.
- A reply that marks its quotes with "Ann>" or "|" isn't guessed, and is said to quote nothing.
- A post with no ID and no Date is shown twice if its mbox is there twice, with the same envelope.
- Two versions of a post with no Date count as different posts if their envelopes are 3 seconds
  apart, so a reply to it goes under an UNCERTAIN gap.

The site:
- One reply from a clock that's set to 1980 files its whole thread under 1980.
- `tom@my_host.x23.org` is published whole, even as a sender. So is a sender's "ann at x1.org" that
  has no-break spaces, or is wrapped after "at".
- An index.html of the owner's own is replaced without warning.

## 2027-01-06, a second review, of 6846b46
The code is the same as above, so I looked where that review didn't, and don't repeat its bugs. I ran
the built program on an mbox that changes while it's read, footers and signatures, prose that looks
like a divider, the site's quotes, HTML's inline markup, digests and other mailbox formats. Those
found the bugs and gaps below. These found none:
- 7 runs killed while saving and then run again, and three runs at once with the same input and OUT
- a MIME message cut short at each of its bytes
- the owner's own files in site, and an OUT whose path goes through the archives by ".."
- eight texts of up to 1 MiB, built to slow down hiding, quotes and finding envelopes (under 2 s each)
- one mbox of 4.5 GB, nearly all attachments (218 s)

I didn't see the pages in a browser either.

### Bugs, worst first
In 3 and 4, the later post has no reply headers, and is sent a day after Ann's. "The honey text" is
Ann's two lines in the review above.

**1. If a post arrives while an mbox is being read, many of its old messages are lost, silently.**
- Input: an mbox of 50,000 messages (65 MB), made from this Python for `i` in `range(50000)`:

      f"From ann@x.org Mon Mar  1 10:00:00 2004\nFrom: ann@x.org\nSubject: Topic {i}\n"
      f"Message-ID: <{i}@x>\n\n" + "Some words.\n" * (i % 200) + f"End {i}.\n\n"

  Start the program. Half a second later, append the message for `i = 50100`, as a live list would.
- Right: 50,000 or 50,001 messages, or else an error or a listed skip, by rule 1.
- Seen: "48,760 messages in 48,760 threads, 0 duplicates merged, 0 skipped", with exit code 0. The
  other 1,240 have no place of their own and aren't in the report. Their words and raw headers are
  shown as text of other posts. That happened in all six runs, with delays from 0.2 to 4 seconds. On
  another mbox of 50,000, a new post of 7 KB left 43,387.
- Also: when a shorter mbox of 72 messages was renamed over that one, 0.1 seconds in, the run gave 5
  messages, and skipped a small one as "over the cap of 16,777,216 bytes".

**2. The site shows a writer's own answer as a quote.**
- Input: a reply from Outlook Express, which has wrapped a long To line:

      ----- Original Message -----
      From: "Ann" <ann@x.org>
      To: "Bees" <bees@x.org>; "Cy"
      <cy@x.org>
      Subject: x

      > My rapeseed honey has set like concrete in the extractor.
      > Can it be saved? I only left it there for the weekend and now nothing will shift it.

      Warm it.
- Right: "Warm it." is outside the blockquote. NOTES.md says that all that's below a divider is
  quoted "unless the text there begins with ">"", and this text does.
- Seen: the whole post is one blockquote, so the writer seems to have said nothing. The same happens
  with a `Newsgroups: sci.bees` line in place of To.

**3. A sentence with "original message" in it is taken for a divider, and joins two Help posts.**
- Input: Ann's "Help" has the honey text. Bo's "Help" has no ">" marks. It has these two lines, a
  blank one, and then the same text, as when two people paste the same error:

      Sorry if you get this twice
      -- my original message bounced.
- Right: two threads, since Bo's post has no "Re:" and quotes nothing. There are two if it says "my
  first message".
- Seen: Bo's post is guessed to be a reply to Ann's, on "28 of its 28 quoted words". On the site, all
  of a post from such a line down is set as a quote, whatever it says.

**4. A list's footer or a signature is evidence for a guess, and joins two Help posts.**
- Input: Ann's "Help" says "My printer jams.", and then has a line of 69 hyphens, and this:

      To unsubscribe, e-mail: bees-unsubscribe@x.org
      For additional commands, e-mail: bees-help@x.org
      Please read the list rules before you post, and trim what you quote.

  Cy's "Re: Help" answers a lost post. It quotes "My smoker goes out.", the hyphens and the footer.
- Right: two threads. NOTES.md says that signatures and list footers are never evidence. There are
  two if the line is of underscores.
- Seen: Cy's post is guessed to be a reply to Ann's, on the footer alone. It's the same below `- -- `,
  which is how a signature starts in a PGP-signed post. It only happens if just one post in the
  archive has those lines unquoted.

**5. Numbers in an HTML post are changed, and struck-out words are put back.**
- Input: `Content-Type: text/html`, and
  `Use 1<sup>1</sup>/<sub>2</sub> cups for 10<sup>6</sup> spores. It is <s>not</s> safe.`
- Right: some plain spelling that keeps the meaning, such as "10^6".
- Seen: "Use 11/2 cups for 106 spores. It is not safe.", with nothing in the report.

**6. A quoted-printable line break isn't undone if a space follows its "=".**
- Input: `Content-Transfer-Encoding: quoted-printable`, and `ann@exam= \nple.org chur= \nchyard`.
- Right: "ann@example.org churchyard", with the domain hidden on the site. Relays padded lines, so
  RFC 2045, section 6.7, has a decoder drop the spaces at a line's end.
- Seen: three lines, "ann@exam=", "ple.org chur=" and "chyard", in threads.txt and on the site.

### For the owner to decide
I saw each of these. README.md or NOTES.md allows it or is silent, but it could hurt a user.

What's published:
- A post that was deleted in Thunderbird (`X-Mozilla-Status: 0009`) or a Maildir (`:2,ST`) is still
  shown, so taking it out that way leaves it public. `X-No-Archive: yes` is ignored too.
- A text file that's attached "inline", such as members.csv, is shown whole as the writer's words, and
  isn't named.
- `ann%2540x.org`, `x.org!ann` and the x.org in `ann%x.org@relay.net` stay readable, and README.md's
  list of such spellings doesn't have them.
- Hiding takes away the rest of a sentence that has no spaces: `ann@x.orgまでご連絡ください。` becomes
  `ann@…。`.

Threads:
- A digest in the archives stops guesses from quotes of the posts that it repeats.
- An unmarked copy of Ann's post counts as the replier's own words if it's below
  `-----Ursprüngliche Nachricht-----`, or below "From:" and "Sent:" with no divider. A third post that
  quotes Ann then isn't guessed, or if her post is lost, it's guessed to answer that replier.
- Outlook's line of underscores is no divider if a blank line follows it. The reply isn't guessed,
  and is said to quote nothing.
- A heading that's underlined with `________` ends a post's own words, so quotes of the rest match
  nothing.
- Of two copies, one with cut-off References (`<a> <b> <c`) is shown in place of one with
  `In-Reply-To: <c>`. The recorded link is lost, and the post is guessed to answer its grandparent.
- A message that's skipped for its size splits its thread, unless a reply's References bridge it.
- A post with the line ">From my hive" isn't merged with its copy from an mbox, whether that has it
  as ">From" or ">>From". Replies to it become guesses.
- `In-Reply-To : <a>`, with the space that RFC 822 allowed, is shown as text and makes no link.

Words under the wrong name:
- A LISTSERV log, with rows of "=" between its messages, is read as one post if it begins with
  headers. Nothing is listed as skipped.
- A message with a form feed before its envelope is shown as text of the one above.
- An .eml or Maildir file that begins with an envelope is cut in two at a message pasted into it.
- A writer's text after an attached message runs on from that message's text, with no mark between.

Words that are garbled:
- Direction marks, which Hebrew and Arabic mail needs, become U+FFFD. So do the line ends of base64
  text that uses CR alone.
- A raw KOI8-R subject is read as Windows-1252 if only a MIME part names the charset.
- `format=flowed; delsp=yes` isn't undone, so long links stay broken across lines.
