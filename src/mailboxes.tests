// These tests call the real Python, in its sandbox, on the files in testdata/.

fn in_file(entries: [Entry], file: Str) -> List<Finding> {
  entries.filter(entry => entry.place.file == file).map(entry => entry.finding)
}

fn layout(file: Str) -> List<Finding> {
  in_file(read_all(grants.readable("testdata/layouts"), Caps {}), file)
}

fn mails(findings: [Finding]) -> List<Mail> {
  findings.filter_map(finding => if finding is :mail(mail) { mail } else { none })
}

fn skip(reason: SkipReason, message_id: Str = "") -> Finding {
  :skipped(Skip { reason, message_id })
}

test "headers are handed over unfolded" {
  mail = mails(layout("plain.mbox"))[0]
  expect mail.sender == "Ann <ann@example.org>" and mail.subject == "One folded"
  expect mail.message_id == "<1@x>" and mail.in_reply_to == "<0@x>"
  expect mail.references == "<a@x> <0@x>"
}

test "a line of text that begins with From doesn't cut a message in two" {
  expect mails(layout("plain.mbox")).map(mail => mail.text) == [
    "Hello.\n\nFrom what I saw, this line was never escaped.\nFrom here on, one was.\n\n",
    "No blank line follows.\n",
    "The end.\n",
  ]
}

test "dates are in UTC, the year 101 is 2001, and an impossible date is unknown" {
  [zoned, short_year, impossible] = mails(layout("plain.mbox")) else panic("there are three")
  expect zoned.unix_seconds == 1_078_135_200
  expect short_year.unix_seconds == 978_307_200
  expect impossible.unix_seconds is none
}

test "a byte-order mark and CR LF hide no message" {
  expect mails(layout("windows.mbox")).map(mail => mail.subject) == ["First", "Second"]
}

test "a file that begins with headers is one message" {
  expect mails(layout("Maildir/cur/1.host")).map(mail => mail.subject) == ["Alone"]
}

test "whatever isn't mail is listed" {
  expect layout("notes.txt") == [skip(:not_mail)]
  expect layout("empty") == [skip(:not_mail)]
  expect layout("old.txt.gz") == [skip(:compressed)]

  findings = layout("preamble.mbox")
  expect findings.size == 2 and findings[0] == skip(:not_mail)
  expect mails(findings)[0].subject == "After a preamble"
}

test "a message at the caps is handed over, and one over any of them is skipped" {
  caps = Caps { message: 200, header: 20, text: 30 }
  findings = in_file(read_all(grants.readable("testdata/caps"), caps), "sizes.mbox")
  expect findings[0] is :mail(_)
  expect findings[1..] == [
    skip(:header_too_large, "<2@x>"),
    skip(:text_too_large, "<3@x>"),
    skip(:message_too_large, "<4@x>"),
  ]
}
