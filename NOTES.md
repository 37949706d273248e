# Notes

## Rules that must always hold
1. Every message shows up exactly once, or is listed in the report, as skipped with a reason or as a
   true duplicate of one that is shown, even if its mbox grows during the run. A message that's shown
   keeps each line of its text.
2. My original archives stay untouched.
3. Two unrelated posts are never joined just because they have the same title. Two posts titled Help
   are only joined by a guess if they would be under different titles too.
4. A link is called recorded only if a header says so. Any other link is marked as a guess.
5. Reading the files in a different order gives me the same threads, and the same site.
6. Messages that say different things are never merged, even if they have the same ID.
7. Nothing over the size caps gets in, whatever Python hands over.
8. A reply stays under the ID that its own headers surely name, unless that link is cut from a loop.
   A shown sender's address is no ID, unless a shown message has it for one.
9. Nothing in the site gives away a domain after "@" or "%40", or a shown sender's after " at ", even
   in a page's source or a file's name. Every address in a shown message's From is a shown sender's.
   Hiding changes nothing about what's merged or linked.
10. Every message in threads.txt is on exactly one page, and every guess is marked there.
11. Whatever a message holds is shown as plain characters. Pages run no scripts and load nothing.
12. When more mail turns up, a message keeps its link, so long as its thread starts with the same
    message or gap. Threads never share a page, nor messages a link. There's one exception, which
    stays because mending it would change published links. Two posts with no ID that are alike in text,
    subject, sender and date can trade links if their In-Reply-To differs only after a sender's
    address, as "<ann@x.org> <a>" and "<ann@x.org> <b>" do.
13. A run with --site leaves no page of an earlier run that it doesn't write, and removes no other
    file. A run without it doesn't touch the site.
14. A message whose Date can be read keeps that date, whatever its envelope says. A date that came
    from an envelope is never shown as if its sender had written it.

## Other rules
These add to what README.md says.

### Files and envelopes
- A file that begins with headers is one message if it's in a folder named cur or new, or ends in
  .eml. Any other file is read as an mbox. Links and special files are never opened, and are listed as
  skipped.
- In an mbox, a line that begins with "From " is an envelope if it has just a sender and a date. So is
  one that doesn't end in a colon, if the headers below it include From, Message-ID, Received or
  Return-Path. ">From " at the start of a line is shown as "From ".
- An envelope with a message above it in its file only starts another if a line that begins with
  From:, Date:, Subject:, Message-ID:, Received: or Return-Path:, in any case, comes before the next
  blank line or envelope. Otherwise it was pasted, so it and what follows are text of the message
  above, even if that ends in an attachment. Inside a MIME part that a boundary ends, they belong to
  that part.
- Lines may end in LF, CR LF or CR. Where files were joined, an envelope starts a message even after
  a byte-order mark, or in the middle of a line if it has a date, and From, Message-ID, Received or
  Return-Path below. One that's indented, quoted with > or put after ": " doesn't.
- Posts that arrive during a run and are left out aren't listed. A file that's replaced while it's
  read gives the version that was opened. One that's skipped for being cut or rewritten is one skip,
  with none of its messages shown.

### Headers
- A broken line is one that's no header, such as ":-)", with any indented lines below it. Headers run
  on from it to the first blank line, if a Message-ID, In-Reply-To, References or Content-Type that
  the message doesn't yet have is between them. The broken lines are then shown, undecoded, at the
  top of the text. Otherwise the text starts at the broken line. In a MIME part or a forward, only
  Content-Type counts. A line of spaces isn't blank.
- Headers also run on past a line that begins with "From ", or an indented first line, if a From,
  Date or Subject that's new is straight below. An envelope that a relay put among them isn't shown.
- A line of nothing but bracketed IDs with "@", straight below References or its continuation,
  continues it even if it isn't indented.
- An address in From may be spelled with "@", "%40" or " at ", and may be in a name or a comment.
  Duplicates and lasting links go by just one: the last in <brackets>, or else what's before any "(".

### Dates
- A date with no zone, or with a rare name for one, is UTC. BST is British time.
- Only the line that starts a message can give it an envelope's date. That may have a zone before or
  after the year, or be written as in "Mon, 1 Mar 2004 10:00:00 GMT". Its year is the one that's
  written, whatever the zone, and a year of two digits is from 1950 to 2049. Duplicates with no Date
  take the earliest of their envelopes. The date counts for telling versions of one post too. The
  report's section for such dates is left out if there are none.
- A message with no date from either place is undated, and comes last.

### Text
- Text that doesn't all fit its charset is read a line at a time, and a line that mostly fits none
  is read as Windows-1252.
- In ISO-2022-JP, a character that can't be read becomes U+FFFD, and costs nothing else. So does a
  stray escape or shift code. Half-width kana and Windows' own characters, such as ①, can be read. A
  line with no Japanese, such as a footer, may be in UTF-8 or Windows-1252.
- Text above or below a message's MIME parts is shown, unless it's a mailer's stock notice such as
  "This is a multi-part message in MIME format."
- Where text claims to be base64 or uuencoded, lines that aren't are shown as they are, below it.
  So is a lone word that doesn't decode to text.
- A forward or a bounce that's itself encoded is shown as it would be unencoded, under the same caps.
  Its depth counts from the top of the message, and what doesn't decode is shown as it is.
- Of a message's alternative versions, each different plain text is shown, or if there's none, the
  last other version that has any text. Attachments are named and not copied, whichever version has
  them.
- In HTML, a superscript has "^" before it and a subscript "_". What's in s, strike or del is shown as
  "[struck: not]", in one pair of brackets however many lines it has, and to the end if it's never
  closed. Each br straight after another leaves a blank line. `<!-->` and `<!--->` are whole comments.
- A tab becomes four spaces, and other control characters become U+FFFD.

### Duplicates and versions
- Of true duplicates, the copy that names the most ancestors is shown, and only its reply headers
  count. Copies with no ID also need a Date that can be read, and the same reply headers and [tags].
- Messages with one ID, sender and date are versions of one post. One that nothing else places is
  guessed to have the parent that another names.
- A reply to an ID that different messages share is guessed to be to the one that it quotes most,
  unless that was sent after it, or else to the first if they're all versions of one post. Otherwise
  it goes under an UNCERTAIN gap.

### Links from headers
- Where In-Reply-To and References disagree about the parent, In-Reply-To wins. If it names several
  messages, the first is the parent, and References to the others and their ancestors don't count.
- A message's own headers outrank another's References, and an earlier message's References outrank
  a later one's. "Follows" means that References put the two side by side, and a mailer may have
  left out messages between them.
- In a sentence in In-Reply-To, brackets after a name or before "'s" may hold an address. They only
  count if just one message has that ID and the headers name nothing else, and never make a gap. The
  same goes for an ID with no brackets, and for <no.id>.
- Brackets that hold a sender's address (rule 8), in any case, make no gap and no link, and don't count
  when a copy is chosen. That includes an address in a merged copy's From. They still keep two posts
  with no ID from being merged.
- Where References stop short of the parent, the parent is guessed to follow the last of them, if
  it's missing or its subject has "Re:". Where they're cut off and nothing names the parent, the
  message itself is.
- A loop loses its least trusted link: a guess, then one from another message's References, and then
  the earliest message's own.

### Quotes and guesses
- Subjects are compared without case, spacing, leading [tags] or "Re:" in several languages. The words
  of what's left are counted between spaces, and a subject that's only a [tag] has none.
- A reply that quotes nothing is listed in the report as a likely reply that was left unlinked.
- Quotes within quotes are never evidence for a guess. Nor are signatures, list footers and forwards,
  in these layouts alone:
  - A signature or a footer is below a line that's just "--" or "-- ", or that begins with eight
    underscores. Either may be marked ">". The writer's own ends at their next divider.
  - A forward is an attached message, or is below a line that begins with "--" and has "forwarded
    message" in it, in any case.
- A divider stands above a mailer's copy of an earlier post. There are three kinds:

  | The divider | Makes its post read as a reply | Sets text apart on the site |
  |-|-|-|
  | a line that begins with "--" and has "original message" in it, in any case, or four or more underscores with "From:" straight below | yes | yes |
  | "From:" with "Sent:" straight below, unless they're another divider's headers | no, and nor does a divider in its copy | no |
  | a line that has " wrote on " with a digit straight after, and ends in a colon | yes | no |

  - Its headers begin with From, Sent, Date, To, Cc or Subject. Up to the next blank line, they take in
    lines between those, others such as "Importance: High", and the wrapped end of a long one.
  - All that's below it is quoted, unless the text below its headers begins with ">". Then that's the
    first level of quoting, and unmarked lines are the writer's own.
  - One that's itself marked ">" does neither thing in the table, and ends the quote if words are
    quoted above it. But the quote goes on past "> Ann wrote on 1 March:" if Ann's text has more marks.

### The results
- Threads and replies are oldest first. The indent stops growing after 12 levels, on pages too.
- A reply's subject is shown if it differs from its thread's title, or has a [tag] that the title
  lacks.
- Each file replaces the old one whole, but they're saved one after the other: the two text files,
  and then, once old pages have been removed, the new pages. No summary is printed if any of that
  fails. After a failure, a kill or a power cut, they may be from different runs, so run the command
  again before you upload. That also removes any hidden, half-saved pages.

### The site
- A thread's first sender is that of the first message on its page. Gaps don't count as messages.
  Threads with one date are listed in the order of threads.txt. A thread's date has "(on arrival)"
  unless one of its messages has just that time for its Date.
- Pages have the labels of threads.txt, such as #12 and G1.
- A line is set apart as quoted if it begins with ">", after any spaces, or if a divider makes it so.
- A link is made from what a message says, so editing its ID, Date, address, subject, text or
  attachments in the archive changes it. With no ID, its reply headers count too, and with no Date
  either, so does its envelope's date. Messages that are alike in all that and aren't merged get -2, -3
  and so on.
- An address with " at ", in any case, is the whole word and the longest domain. The word may follow
  anything but a letter from A to Z or a digit. So if ann@x.org is a sender, "mary.ann at x.org" is
  hidden, and "joann at x.org" and "ann at x.org.uk" stay. An accent or a vowel sign is part of a
  domain.
- A file is an earlier run's page if it's named like one and still has the "generator" line at its
  top. So a copy under another name stays. A link or a folder with the name of one of this run's pages
  is a page that can't be saved.
- A special file named site, such as a pipe, is refused as a file is.
