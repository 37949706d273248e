// These tests call the real Python, in its sandbox, on the files in testdata/.

fn in_file(entries: [Entry], file: Str) -> List<Finding> {
  found = entries.filter(entry => entry.place.file == file)
  found.sorted_by(entry => entry.place.position).map(entry => entry.finding)
}

fn layout(file: Str) -> List<Finding> {
  in_file(read_all(grants.readable("testdata/layouts"), Caps {}), file)
}

fn mails(findings: [Finding]) -> List<Mail> {
  findings.filter_map(finding => if finding is :mail(mail) { mail } else { none })
}

fn skip(reason: SkipReason, message_id: Str = "") -> Finding {
  :skipped(Skip { reason, message_id })
}

test "headers are handed over unfolded" {
  mail = mails(layout("plain.mbox"))[0]
  expect mail.sender == "Ann <ann@example.org>" and mail.subject == "One folded"
  expect mail.message_id == "<1@x>" and mail.in_reply_to == "<0@x>"
  expect mail.references == "<a@x> <0@x>"
}

test "a line of text that begins with From doesn't cut a message in two" {
  expect mails(layout("plain.mbox")).map(mail => mail.text) == [
    "Hello.\n\nFrom what I saw, this line was never escaped.\nFrom here on, one was.\n\n",
    "No blank line follows.\n",
    "The end.\n",
  ]
}

test "nor does a sentence that has a date in it, or something like a header below it" {
  found = mails(layout("prose.mbox"))
  expect found.map(mail => mail.subject) == ["Notices", "An odd envelope"]
  expect found[1].text.ends_with("2004\n\nNo headers.\n")
  expect found[0].text.trim().lines() == [
    "From the minutes of Mon Mar 1 19:30 in the hall",
    "From the secretary",
    "Date: Saturday",
    "From my inbox:",
    "From: Bo",
  ]
}

const pasted = "From bob@example.org Mon Mar  1 09:00:00 2004"

test "an envelope needs a mail header before the next blank line or envelope, unless it's first" {
  expect mails(layout("pasted.mbox")).first_items(3).map(mail => mail.text) == [
    "First, with no headers.\n\n{pasted}\n\nFrom: too far below\n{pasted}\n",
    "a stray line\nDATE: 1 Mar 2004 10:00:00\n\n",
    "{pasted}\nIn-Reply-To: <1@x>\n\n",
  ]
  expect mails(layout("headless-log.mbox")).map(mail => mail.text)
    == ["{pasted}\n Subject: Honey\n"]
}

test "what has lost its headers is still shown below a picture or a page" {
  [picture, page] = mails(layout("pasted.mbox")).last_items(2) else panic("there are two")
  expect picture.text == "{pasted}\n\nLost its headers.\n\n"
  expect picture.attachments.map(each => each.size) == [3]
  expect page.text == "Hi\n{pasted}\n\nLost its\n<b>headers.\n"
}

test "dates are in UTC, the year 101 is 2001, and an impossible date is unknown" {
  [zoned, short_year, impossible] = mails(layout("plain.mbox")) else panic("there are three")
  expect zoned.unix_seconds == 1_078_135_200
  expect short_year.unix_seconds == 978_307_200
  expect impossible.unix_seconds is none
}

test "a date may have PM, and its zone may be spelled oddly" {
  expect mails(layout("clocks.mbox")).filter_map(mail => mail.unix_seconds) == [1_078_135_200; 4]
}

test "an envelope's date is read with its zone, unless it's impossible or from before 1971" {
  // Each subject is the date that its envelope should give.
  found = mails(layout("envelopes.mbox"))
  expect found.size == 28
  for mail in found {
    date = mail.envelope_seconds.map(seconds => "{Moment.from_seconds(seconds)}") else "none"
    expect date == mail.subject and mail.unix_seconds is none
  }
}

test "a message with no envelope takes no date from another" {
  expect mails(layout("headless.mbox")).map(mail => mail.envelope_seconds is none) == [true, false]
  expect mails(layout("Maildir/cur/1.host"))[0].envelope_seconds is none
}

test "a byte-order mark and CR LF hide no message" {
  expect mails(layout("windows.mbox")).map(mail => mail.subject) == ["First", "Second"]
}

test "nor does CR alone, or joining files with nothing between them" {
  expect mails(layout("mac.mbox")).map(mail => mail.text) == ["One.\nTwo.\n", "Three.\n"]

  joined = mails(layout("joined.mbox"))
  expect joined.map(mail => mail.sender) == ["Ann", "Bo", "Cy"]
  expect joined[0].text == "One." and joined[1].text == "Two.\n"
}

test "nor does joining a file to one that ends in a space" {
  expect mails(layout("spaced.mbox")).map(mail => mail.sender) == ["Ann", "Bo"]
}

test "an mbox that has lost its first line still gives every message" {
  expect mails(layout("headless.mbox")).map(mail => mail.subject) == ["Lost its envelope", "Next"]
}

test "a Maildir's file is one message, even if another is pasted into it" {
  expect mails(layout("Maildir/cur/1.host")).map(mail => mail.subject) == ["Alone"]
}

test "so is an .eml file, in capitals or not" {
  expect mails(layout("SAVED.EML")).map(mail => mail.subject) == ["Saved"]
}

test "the word From inside a header hides no message" {
  expect mails(layout("titled.mbox")).map(mail => mail.sender) == ["Ann", "Bo"]
}

fn broken(subject: Str) -> Mail {
  mails(layout("broken.mbox")).first_where(mail => mail.subject == subject)
    else panic("no message is titled {subject}")
}

test "headers run on below a broken line, which is shown as it is" {
  expect broken("One").text == "that wrapped\n twice\n:-)\nпчела"

  two = broken("Two")
  expect two.sender == "Bo" and two.references == "<1@x>"
  expect two.text == "under an odd envelope\nText.\n\n"
}

test "with no new ID or type above the blank line, the text starts at the broken line" {
  three = broken("Three")
  expect three.message_id == "<3@x>" and three.in_reply_to == "" and three.unix_seconds is none
  expect three.text.starts_with("no blank line\nMessage-ID: <pasted@x>\nDate: ")
  expect broken("Four").text == ":-)\nNote: bring gloves\n\nText.\n\n"
}

test "a From among the headers doesn't end them, and is shown unless a relay added it" {
  five = broken("Five")
  expect five.unix_seconds == 1_078_135_200 and five.text == "From the hive\nText.\n\n"
}

test "a part or a forward keeps its broken lines too" {
  expect broken("Six").text.lines().filter(line => not line.is_empty()) == [
    ":-)",
    "  indented",
    "References: a book",
    "----- Forwarded message -----",
    "From: ",
    "Subject: Passed",
    "on",
    "Text.",
  ]
}

test "only a line of IDs continues References, and only straight below them" {
  expect mails(layout("references.mbox")).map(mail => (mail.subject, mail.references, mail.text))
    == [
      ("One", "<a@x> <b@x> <c:1@x> <d@x>", "Text.\n"),
      ("Two", "<a@x> <b@x>", "<html>\n<c@x>\n"),
      ("Three", "<a@x>", "<ann@x> wrote:\n"),
      ("Four", "<a@x>", "<b@x>\nReferences: <c@x>\n<d@x>\n"),
      ("Five", "", "----- Forwarded message -----\nFrom: \nSubject: Inner\n\nText.\n"),
    ]
}

test "whatever isn't mail is listed" {
  expect layout("notes.txt") == [skip(:not_mail)]
  expect layout("empty") == [skip(:not_mail)]
  expect layout("old.txt.gz") == [skip(:compressed)]

  findings = layout("preamble.mbox")
  expect findings.size == 2 and findings[0] == skip(:not_mail)
  expect mails(findings)[0].subject == "After a preamble"
}

test "a message at the caps is handed over, and one over any of them is skipped" {
  caps = Caps { message: 200, header: 20, text: 30 }
  findings = in_file(read_all(grants.readable("testdata/cases/caps"), caps), "sizes.mbox")
  expect findings[0] is :mail(_)
  expect findings[1..] == [
    skip(:header_too_large, "<2@x>"),
    skip(:text_too_large, "<3@x>"),
    skip(:message_too_large, "<4@x>"),
  ]
}

fn encoded(file: Str) -> Mail {
  mails(in_file(read_all(grants.readable("testdata/encodings"), Caps {}), file))[0]
}

test "encoded words and declared charsets are decoded" {
  mail = encoded("words.eml")
  expect mail.sender == "Renée <r@example.org>" and mail.subject == "Café menu and =?utf-8?b?A?="
  expect mail.text == "пчела\n"
}

test "text in an unknown charset is read as Windows-1252" {
  mail = encoded("lying.eml")
  expect mail.subject == "£5" and mail.text == "naïve\n"
}

test "HTML becomes text, with its quotes marked" {
  expect encoded("html.eml").text == "Ann wrote:\n> Fish & chips\nYes\nplease"
}

test "the plain alternative and forwarded mail are text, and other parts are attachments" {
  mail = encoded("parts.eml")
  expect mail.text
    == "Plain.\n----- Forwarded message -----\nFrom: Bo\nSubject: Inner\n\nPassed on."
  expect mail.attachments.map(each => "{each.name} {each.size} {each.digest[..8]}")
    == ["comb.png 3 ba7816bf"]
}

test "a multipart with no boundary keeps its text" {
  expect encoded("boundary.eml").text == "No boundary here.\n"
}

test "the text's charset only applies to a header that needs one" {
  mail = encoded("wide.eml")
  expect mail.message_id == "<ab@x>" and mail.subject == "Wide" and mail.text == "Hi"
  expect encoded("raw.eml").subject == "пчела"
}

test "Windows quotes survive in text that claims to be Latin-1" {
  expect encoded("curly.eml").text == "it’s\n"
  expect encoded("chance.eml").text == "„Viel\nSpaß“\nGrüße\n"  // Its second line is valid UTF-8.
}

test "a strange section in HTML doesn't lose the message" {
  expect encoded("marked.eml").text == "Still here"
}

test "text outside a multipart's boundaries is kept, apart from a mailer's stock notice" {
  expect encoded("outside.eml").text == "Above.\nInside.\nBelow.\n"
  expect encoded("unopened.eml").text == "Above.\n--b--\nBelow.\n"
}

test "choosing among alternatives loses no attachment and no plain text" {
  mail = encoded("versions.eml")
  expect mail.text == "Look." and mail.attachments.map(each => each.name) == ["comb.png"]
  expect encoded("twice.eml").text == "Same.\nA footer."
}

test "a plain footer below encoded text is kept, and sloppy base64 is still read" {
  expect encoded("ruled.eml").text == "1 = one\n=====\nBees list\n"
  expect encoded("footer.eml").text == "Hello\n--\nBees list\n"
  expect encoded("sloppy.eml").text == "The bees have all gone to the heather for August."
}

test "an encoded forward is decoded, and what doesn't decode is shown as it is" {
  shown = "----- Forwarded message -----\nFrom: Bo\nSubject: Swarm\n\nIn the churchyard.\n"
  expect encoded("forward.eml").text == "{shown}\n-- \nBees list\n"
  expect encoded("undecoded.eml").text == shown
}

test "a bounce's status lines are its text" {
  expect encoded("bounce.eml").text == "Reporting-MTA: dns; x\n\nAction: failed\n"
  expect encoded("untidy-bounce.eml").text == "Action: failed\nSorry\n\nStatus: 5\n"
}

test "a few bytes that don't fit the charset garble nothing else" {
  expect encoded("mixed.eml").text == "пчёлы роятся\nListe générale\nобры\u{fffd}\n"

  mail = encoded("superset.eml")
  expect mail.text == "みつばち①\n" and mail.subject == "пчела"
}

test "a terminal's escape garbles no Japanese, and kana may be between shift codes" {
  expect encoded("stray.eml").text == "$ ls\u{1b}[0m\nこんにちは\nｱｲ みつ\n"
}

test "a sender and an attachment's name may be in unencoded UTF-8" {
  mail = encoded("named.eml")
  expect mail.sender == "Renée" and mail.attachments[0].name == "café.txt"
}

test "a plain word isn't taken for base64" {
  expect encoded("signed.eml").text.words().list() == ["naïve", "Thanks", "Anne"]
  expect encoded("brief.eml").text.trim() == "Yes"
}

test "HTML loses no words, and runs none together" {
  expect encoded("loose.eml").text == "Jars\n1\n2\nAsk <ann@x> or see <http://x/y>.\nKept\nLast"
}

test "the brackets of struck words stay beside them, even if their tag is never closed" {
  expect encoded("struck.eml").text
    == "It's [struck: not] so.\n> [struck: One]\n> \nTwo [struck: three]"
}
