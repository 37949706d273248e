// A message that has passed the size caps, with its headers understood.
import time
import ./from_header
import ./headers { Ancestry }
import ./mailboxes { Attachment, Caps, Mail, SkipReason }
import ./senders { Senders }

// When a message was sent, or when it arrived. It isn't an optional, since messages sort by it,
// with the undated last.
pub data When { is_unknown: Bool = false, unix_seconds: UnixSeconds = 0 }
type UnixSeconds = Int where time.min_millis / 1000 <= it <= time.max_millis / 1000

// The date that a message goes by. It's on arrival if it came from an envelope.
pub data Date { when: When, is_on_arrival: Bool = false }

// What was posted, without the spellings that differ from one archive's copy to another's.
pub data Post {
  id: Text,  // empty if there's none
  address: Text,
  topic: Text,
  text: Text,
  attachments: List<Attachment>,
  sent: When,  // its Date header, and never its envelope
}

// Messages sort by these fields in turn, so those that tell copies apart come first.
pub data Message {
  post: Post,
  ancestry_if_no_id: Ancestry,  // stands in for an ID, so it keeps any senders' addresses
  ancestry: Ancestry,
  tags: List<Text>,  // its subject's [tags], which may be the list's or the sender's
  has_reply_subject: Bool,
  sender: Text,
  subject: Text,
  arrived: When,  // its envelope's date
}

When is Ordered
Date is Ordered
Post is Ordered
Message is Ordered

pub fn When.moment(self) -> Moment? {
  if @is_unknown { none } else { Moment.from_seconds(@unix_seconds) }
}

pub fn Message.date(self) -> Date {
  claim result.when == if @post.sent.is_unknown { @arrived } else { @post.sent }

  if not @post.sent.is_unknown { return Date { when: @post.sent } }
  Date { when: @arrived, is_on_arrival: not @arrived.is_unknown }
}

// A Date that can be read is always kept, and any other date is marked as on arrival.
pub spec fn Date.is_true_to(self, mail: Mail) -> Bool {
  if mail.unix_seconds is some(seconds) and time.min_millis <= seconds * 1000 <= time.max_millis {
    not @is_on_arrival and not @when.is_unknown and @when.unix_seconds == seconds
  } else {
    @is_on_arrival == not @when.is_unknown
  }
}

// Python applies the same caps, but nothing that it hands over is taken on trust.
pub fn Message.admit(mail: Mail, caps: Caps, senders: Senders) -> Message {
  claim succeeds == is_within(mail, caps)

  if broken_cap(mail, caps) is some(reason) { fail reason }
  understand(mail, senders)
}

pub fn broken_cap(mail: Mail, caps: Caps) -> SkipReason? {
  if mail.stored_size > caps.message { return :message_too_large }
  if longest_header(mail) > caps.header { return :header_too_large }
  if mail.text.size > caps.text { return :text_too_large }
  none
}

pub spec fn is_within(mail: Mail, caps: Caps) -> Bool {
  mail.stored_size <= caps.message
    and mail.text.size <= caps.text
    and mail.message_id.size <= caps.header
    and mail.in_reply_to.size <= caps.header
    and mail.references.size <= caps.header
    and mail.sender.size <= caps.header
    and mail.subject.size <= caps.header
    and mail.attachments.sum(each => each.name.size + each.digest.size) <= caps.header
}

fn longest_header(mail: Mail) -> Int {
  ids = max(mail.message_id.size, max(mail.in_reply_to.size, mail.references.size))
  attachments = mail.attachments.sum(each => each.name.size + each.digest.size)
  max(max(ids, attachments), max(mail.sender.size, mail.subject.size))
}

fn understand(mail: Mail, senders: Senders) -> Message {
  id = headers.own_id(mail.message_id)
  topic = headers.topic(mail.subject)
  Message {
    post: Post {
      id,
      address: from_header.main_address(mail.sender),
      topic: topic.name,
      text: tidied(mail.text),
      attachments: mail.attachments,
      sent: when_of(mail.unix_seconds),
    },
    ancestry_if_no_id: if id.is_empty() {
      headers.ancestry(id, mail.references, mail.in_reply_to, Senders([]))
    } else {
      Ancestry {}
    },
    ancestry: headers.ancestry(id, mail.references, mail.in_reply_to, senders),
    tags: topic.tags,
    has_reply_subject: topic.is_reply,
    sender: mail.sender,
    subject: mail.subject,
    arrived: when_of(mail.envelope_seconds),
  }
}

fn when_of(unix_seconds: Int?) -> When {
  if unix_seconds is some(given) and UnixSeconds.of(given) is some(seconds) {
    When { unix_seconds: seconds }
  } else {
    When { is_unknown: true }
  }
}

// Drops a byte-order mark, the spaces at the ends of lines, and the blank lines at the text's ends.
fn tidied(text: Str) -> Text {
  text.lines().map(line => line.trim_end()).join("\n").trim_chars("\n")
}
