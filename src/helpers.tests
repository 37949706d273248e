// Builds small archives for the other modules' tests, and takes them as far as each test needs.
import ./archive { Archive }
import ./forest { Forest }
import ./mailboxes { Caps, Entry, Mail, Place }
import ./mend { Mended, Threads }
import ./report_file
import ./threads_file

// `id` and `references` are bare words, as in "a" and "a b". `day` counts from 1970.
pub fn mail(
  id: Str,
  day: Int?,
  references: Str = "",
  subject: Str = "Help with bees",
  text: Str = "",
  sender: Str = "ann@example.org",
) -> Mail {
  Mail {
    message_id: "<{id}>",
    references: references.words().map(word => "<{word}>").join(" "),
    unix_seconds: day.map(number => number * 86_400),
    subject,
    text,
    sender,
  }
}

// The same mail, with this day in its envelope.
pub fn arriving(day: Int?, sent: Mail) -> Mail {
  Mail { ..sent, envelope_seconds: day.map(number => number * 86_400) }
}

pub fn entries_of(mails: [Mail]) -> List<Entry> {
  List.filled_by(mails.size, at => Entry {
    place: Place { file: "list.mbox", position: at + 1 },
    finding: :mail(mails[at]),
  })
}

pub fn archive_of(mails: [Mail]) -> Archive { Archive.gather(entries_of(mails), Caps {}) }

pub fn forest_of(mails: [Mail]) -> Forest { Forest.new(archive_of(mails).messages) }

pub fn mended_of(mails: [Mail], caps: Caps = Caps {}) -> Mended {
  mend.mend(entries_of(mails), caps)
}

pub fn threads_of(mails: [Mail], caps: Caps = Caps {}) -> Threads { mended_of(mails, caps).threads }

pub fn threads_text(mails: [Mail], caps: Caps = Caps {}) -> Text {
  text_written(add => threads_file.write(threads_of(mails, caps), add))
}

pub fn report_text(mended: Mended, caps: Caps) -> Text {
  text_written(add => report_file.write(mended, caps, add))
}

fn text_written(write: fn(fn([u8]))) -> Text {
  var bytes = List<u8>()
  write(piece => bytes.extend(piece))
  bytes.into_text() else panic("the file is UTF-8")
}

// Lists each link as "child>parent", by ID, with a ? after a gap's.
pub fn links_of(forest: Forest) -> Text {
  var links = List<Text>()
  for child in 0..forest.links.size {
    parent = forest.parent(child) else continue
    links.push("{name_of(forest, child)}>{name_of(forest, parent)}")
  }

  links.join(" ")
}

pub fn name_of(forest: Forest, node: Size) -> Text {
  if forest.gap(node) is none { forest.id(node) } else { "{forest.id(node)}?" }
}
