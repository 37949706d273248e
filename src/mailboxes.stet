// Reads a folder of archives with Python's mailbox module. mailboxes.py answers the port, in a
// sandbox that can read the folder and can't change it.
import glue
import grants

// The largest sizes that are accepted, in bytes.
pub data Caps {
  message: Size = 16 << 20,  // a message as it's stored, with its attachments
  header: Size = 64 << 10,   // each header that's handed over, and the list of attachments
  text: Size = 1 << 20,      // a message's decoded text
}

// Where something was found. `position` counts from 1 in each file, and is 0 for a whole file.
pub data Place { file: Text, position: Size }
Place is Ordered

// An attachment's contents stay behind. Its digest is enough to tell two of them apart.
pub data Attachment { name: Text, size: Size, digest: Text }
Attachment is Ordered

// A message's decoded headers and text. A header that's missing is empty.
pub data Mail {
  stored_size: Size = 0,
  message_id: Text = "",
  in_reply_to: Text = "",
  references: Text = "",
  sender: Text = "",
  subject: Text = "",
  unix_seconds: Int? = none,      // its Date
  envelope_seconds: Int? = none,  // or else the date in the "From " line that starts it
  text: Text = "",
  attachments: List<Attachment> = [],
}

pub type SkipReason =
  | message_too_large
  | header_too_large
  | text_too_large
  | not_mail
  | compressed
  | not_a_file
  | unreadable(Text)

// `message_id` is the skipped message's header, if it could be read.
pub data Skip { reason: SkipReason, message_id: Text = "" }

pub type Finding = mail(Mail) | skipped(Skip)
pub data Entry { place: Place, finding: Finding }

pub foreign type Reader

pub port Mailboxes {
  Reader.open(folder: grants.Readable, caps: Caps) -> Reader fails glue.LibraryError
  Reader.next(edit self) -> Entry?
}

// Returns an entry for each message in the folder or below it, and for each file that isn't mail.
pub fn read_all(folder: grants.Readable, caps: Caps) -> List<Entry> {
  // All that Python hands over is returned, and it's asked until it has no more.
  claim if succeeds { last Reader.next returned none }
  claim if succeeds {
    result == Reader.next.calls.filter_map(call => call.result else none)
  }

  var reader = Reader.open(folder, caps), entries = List<Entry>()
  while reader.next() is some(entry) { entries.push(entry) }
  entries
}
