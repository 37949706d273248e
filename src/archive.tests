import ./helpers { archive_of, arriving, entries_of, mail }
import ./mailboxes { Attachment, Mail }

test "copies that differ only in spelling are merged, and the fullest is kept" {
  archive = archive_of([
    mail("b", 2, subject: "Re: [Bees] Help", text: "Yes.\r\n\r\n", sender: "bo at x (Bo)"),
    mail("a", 1),
    mail("b", 2, references: "a", subject: "Re: Help", text: "Yes.", sender: "Bo <bo@x>"),
  ])
  expect archive.messages.map(found => found.place.position) == [2, 3]
  expect archive.duplicates.map(each => (each.place.position, each.original)) == [(1, 1)]
}

test "messages that share an ID and differ in anything that was posted are both kept" {
  first = mail("a", 1, text: "Yes.")
  others = [
    Mail { ..first, text: "No." },
    Mail { ..first, sender: "bo@x" },
    Mail { ..first, subject: "Dues" },
    Mail { ..first, unix_seconds: 5 },
    Mail { ..first, attachments: [Attachment { name: "a.png", size: 1, digest: "0f" }] },
  ]
  expect archive_of([first, others[each(0..5)]]).messages.size == 2
}

test "without an ID, duplicates need a date and the same reply headers" {
  expect archive_of([mail("", 1, "a"), mail("", 1, "b"), mail("", 1, "a")]).messages.size == 2
  expect archive_of([mail("", none), mail("", none)]).messages.size == 2
}

test "a message that was stored over the cap is skipped here, however little text it has" {
  at_cap = Mail { ..mail("a", 1), stored_size: 16 << 20 }
  archive = archive_of([at_cap, Mail { ..mail("b", 2), stored_size: at_cap.stored_size + 1 }])
  expect archive.messages.map(found => found.message.post.id) == ["a"]
  expect archive.skipped.map(each => each.skip)
    == [Skip { reason: :message_too_large, message_id: "<b>" }]
}

test "what Python should have skipped is skipped here" {
  entries = entries_of([mail("a", 1, text: "too long"), mail("a".repeat(30), 2), mail("c", 3)])
  archive = Archive.gather(entries, Caps { header: 20, text: 5 })
  expect archive.messages.map(found => found.message.post.id) == ["c"]
  expect archive.skipped.map(each => each.skip)
    == [Skip { reason: :text_too_large, message_id: "<a>" }, Skip { reason: :header_too_large }]
}

test "without an ID, posts with different tags or senders are both kept" {
  (first, second) = each(
    (mail("", 1, subject: "[Hive 1] Too cold"), mail("", 1, subject: "[Hive 2] Too cold")),
    (mail("", 1, sender: "(Ann) ann@x"), mail("", 1, sender: "(Bo) bo@x")),
  )
  expect archive_of([first, second]).messages.size == 2
}

test "without an ID, no word of a subject or an address can differ between copies" {
  subject = each("X", "[X]", "[X] Help", "[Bees] [X] Help", "Re: [X] Help", "X: Help", "Help [X]")
  sender = each("X", "X@y", "<X@y>", "Ann <X@y>", "X at y (Ann)", "(Ann) X@y", "X <>", "(X)")
  form = each(mail("", 1, subject: subject), mail("", 1, sender: sender))
  mails = ["one", "two", "one"].map(word => Mail {
    ..form,
    subject: form.subject.replace("X", word),
    sender: form.sender.replace("X", word),
  })

  expect archive_of(mails).duplicates.map(each => each.place.position) == [3]
}

fn days_of(archive: Archive) -> List<Text> {
  archive.messages.map(found => {
    date = found.message.date()
    day: Text = if date.when.is_unknown { "?" } else { "{date.when.unix_seconds / 86_400}" }
    "{found.message.post.id}:{day}{if date.is_on_arrival { "*" } else { "" }}"
  })
}

test "messages are in order of their Dates, or else of their envelopes" {
  archive = archive_of([
    mail("a", none),
    arriving(0, mail("b", 3)),
    mail("e", 2),
    arriving(2, mail("d", none)),
    mail("c", 2),
    arriving(1, mail("f", none)),
  ])
  expect days_of(archive) == ["f:1*", "c:2", "d:2*", "e:2", "b:3", "a:?"]
}

test "copies with no Date are merged whatever their envelopes say, and take the earliest" {
  days: [Int?; 3] = each([1, 3, none], [3, 1, none], [none, 3, 1], [3, none, 1])
  archive = archive_of([
    arriving(days[0], mail("a", none)),
    arriving(days[1], mail("a", none, "x y")),
    arriving(days[2], mail("a", none, "z")),
    mail("b", 2),
  ])
  expect days_of(archive) == ["a:1*", "b:2"] and archive.messages[0].place.position == 2
  expect archive.duplicates.map(each => each.original) == [0, 0]
}

test "an envelope never makes two messages duplicates" {
  unnamed = mail("", none)
  expect days_of(archive_of([arriving(2, unnamed), arriving(1, unnamed), arriving(1, unnamed)]))
    == [":1*", ":1*", ":2*"]
  expect days_of(archive_of([arriving(1, mail("a", none)), mail("a", 1)])) == ["a:1", "a:1*"]
}
