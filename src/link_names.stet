// Names each message and gap by what it is, and not by its number, so that links to it last.
//
// People cite these names. Any change to how they're made breaks every link that's been published.
import codec
import sha256
import ./forest { Forest, Node }
import ./message { Message }

// A name is a digest, since IDs often have addresses in them.
const digest_bytes = 10

// Returns a name for each node. Those that would share one get "-2", "-3" and so on after it.
pub fn names(forest: Forest) -> List<Text> {
  claim result.size == forest.links.size
  claim every a in 0..result.size {
    every b in 0..a { result[a] != result[b] }
  }

  var named = List<Text>(), taken = Set<Text>(), counts = Map<Text, Int>()
  for node in 0..forest.links.size {
    invariant every name in named { taken.has(name) }

    digest = digest_of(identity(forest, node))
    var name = copy digest
    while taken.has(name) {
      counts.increment(digest)
      name = "{digest}-{counts[digest] + 1}"
    }

    taken.add(name)
    named.push(name)
  }

  named
}

// Whether `names` could have made this.
pub fn is_name(text: Str) -> Bool {
  (digest, number) = text.cut('-')
  digest.size == 2 * digest_bytes
    and digest.bytes.all(byte => byte is '0'..='9' | 'a'..='f')
    and (number else "1").parse_digits(10) is not none
}

fn identity(forest: Forest, node: Node) -> List<Text> {
  if forest.gap(node) is some(gap) { return ["gap", gap.id] }
  message_identity(forest.messages[node].message)
}

// Has only what all true duplicates share, since another archive may have the copy that's shown
// next time. Nor does it have the ancestry, which depends on who else has posted.
fn message_identity(message: Message) -> List<Text> {
  post = message.post
  sent: Text = if post.sent.is_unknown { "" } else { "{post.sent.unix_seconds}" }
  attachments = post.attachments.map(each => packed([each.name, "{each.size}", each.digest]))
  var fields: List<Text> = [
    "message",
    post.id,
    sent,
    post.address,
    post.topic,
    post.text,
    packed(attachments),
  ]
  if not post.id.is_empty() { return fields }

  written = message.ancestry_if_no_id
  fields.append([
    packed(message.tags),
    written.parent,
    packed(written.references),
    packed(written.mentioned),
    "{written.names_itself}",
  ])

  // With no ID and no Date, a message has no duplicates to give it another sender or envelope.
  if post.sent.is_unknown {
    fields.append([message.sender, message.subject])
    if not message.arrived.is_unknown { fields.push("{message.arrived.unix_seconds}") }
  }

  fields
}

// Each field has its size in front, so different lists never give the same text.
fn packed(fields: [Text]) -> Text { fields.map(field => "{field.size}:{field}").join("") }

fn digest_of(fields: [Text]) -> Text { codec.hex(sha256.sha256(packed(fields))[..digest_bytes]) }
