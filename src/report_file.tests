import ./helpers { arriving, mail, mended_of, report_text }
import ./mailboxes { Entry, Mail, Skip }
import ./mend

fn written(mails: [Mail]) -> Text {
  caps = Caps { text: 100 }
  report_text(mended_of(mails, caps), caps)
}

test "skips, duplicates and the gaps that they leave are explained" {
  big = mail("big", 2, text: "x".repeat(101))
  report = written([mail("a", 1), mail("a", 1), big, mail("c", 3, "a lost big")])
  expect report.starts_with("2 messages in 1 thread, 1 duplicate merged, 1 skipped.\n")
  expect report.contains("list.mbox, message 3 <big>: its text is over the cap of 100 bytes\n")
  expect report.contains("list.mbox, message 2 is a copy of #1\n")
  expect report.contains("G1 stands for <big>, which was skipped\n")
  expect report.contains("G2 stands for <lost>, which isn't in the archives\n")
  expect report.contains("G2 follows #1 in the References of #2\n")
  expect report.contains("#2 <c> is list.mbox, message 4\n")
}

test "loops are explained" {
  report = written([mail("a", 1, "b"), mail("b", 2, "a"), mail("c", 3, "c")])
  expect report.contains("#1 -> #2 -> #1 was a loop of replies, so #1 no longer follows #2\n")
  expect report.contains("#3 named its own ID as an ancestor")
}

test "a shared ID is listed, and messages with no ID don't share one" {
  report = written([mail("a", 1), mail("a", 2), mail("", 3), mail("", 4, "a")])
  expect report.contains("all kept (1)\n  <a> is used by #1, #2\n")
  expect report.contains("G1 stands for <a>, which could be any of #1, #2\n")
}

test "guesses are explained, and so are replies that were left alone" {
  report = written([
    mail("a", 1, text: "My bees are hanging in a tree."),
    mail("b", 2, subject: "Re: Help with bees", text: "> Oh. My bees are hanging in a tree."),
    mail("c", 3, subject: "Re: Help with bees"),
    mail("d", 4, subject: "Re: Dues", text: "> My bees are hanging in a tree."),
  ])
  expect report.contains("#2 probably replies to #1: 7 of its 8 quoted words are that post's alone")
  expect report.contains("alone, the subjects match, and it came within 90 days\n")
  expect report.contains("alone, the subjects don't match, and it came within 90 days\n")
  expect report.contains("#3 quotes nothing, and a subject is never enough\n")
  expect report.contains("#4 quotes #1, but the quote is too short: 7 of its 7 quoted words")
}

test "a short subject that two posts share isn't said to differ" {
  title = each("Help", "")
  text = "My bees are hanging in a tree."
  report = written([mail("a", 1, "", title, text), mail("b", 2, "", "Re: {title}", "> {text}")])
  expect report.contains("alone, the subject is too short to count, and it came within 90 days\n")
}

test "whatever Python skips is listed with its reason, however many there are" {
  (reason, why) = each(
    (SkipReason.message_too_large, "it's over the cap of 16,777,216 bytes"),
    (SkipReason.header_too_large, "a header is over the cap of 65,536 bytes"),
    (SkipReason.text_too_large, "its text is over the cap of 1,048,576 bytes"),
    (SkipReason.not_mail, "it doesn't begin with mail (any messages further down were read)"),
    (SkipReason.compressed, "it's compressed, so put an unpacked copy in the folder"),
    (SkipReason.not_a_file, "it's a link or a special file, which is never opened"),
    (SkipReason.unreadable("no\nway"), "it couldn't be read (no\u{fffd}way)"),
  )
  entries = List.filled_by(1200, at => Entry {
    place: Place { file: "f{at.zero_pad(4)}", position: 0 },
    finding: :skipped(Skip { reason }),
  })

  report = report_text(mend.mend(entries, Caps {}), Caps {})
  listed = entries.map(entry => "  {entry.place.file}: {why}\n").join("")
  expect report.contains("\nSkipped (1,200)\n{listed}\n")
}

test "a guess from References that stop short is explained" {
  report = written([mail("a", 1), Mail { ..mail("c", 3, "a"), in_reply_to: "<b>" }])
  expect report.contains("G1 probably replies to #1: the References of #2 stop short of its parent")
}

test "dates from envelopes are listed, in a section that's left out if there are none" {
  others = [arriving(5, mail("a", 1)), mail("u", none)]
  expect not written(others).contains("envelope")

  arrivals = [3, 2].map(day => arriving(day, mail("b", none))) + [arriving(0, mail("", none))]
  expect written(others + arrivals).contains("""

    Dates taken from envelopes (2)
      #1 is dated 1970-01-01 00:00 UTC (on arrival)
      #3 is dated 1970-01-03 00:00 UTC (on arrival)


    """)
}
