// Reads IDs, addresses and topics out of headers, as twenty years of mailers wrote them.
import unicode

// Returns each <id> in a header, without its brackets or any spaces that folding put inside it.
fn bracketed_ids(header: Str) -> List<Text> {
  var ids = List<Text>()
  for index, piece in header.split('<').list() {
    (inside, rest) = piece.cut('>')
    id = inside.words().list().join("")
    if index > 0 and rest is not none and not id.is_empty() { ids.push(id) }
  }

  ids
}

// Returns the ID in a Message-ID header, or "" if it has none.
pub fn own_id(header: Str) -> Text {
  if bracketed_ids(header).first() is some(id) { return id }
  if header.has('@') and header.words().count() == 1 { header.trim() } else { "" }
}

// Older mailers wrote a sentence in In-Reply-To, with the ID at one end of it. Brackets in the
// middle hold an address, which would join everyone who ever replied to that person.
fn replied_to(header: Str) -> List<Text> {
  ids = bracketed_ids(header)
  if header.starts_with("<") { return ids }
  if header.ends_with(">") { ids.last_items(1) } else { [] }
}

// What a message's reply headers say, leaving out its own ID.
pub data Ancestry {
  parent: Text = "",            // empty if they name none
  references: List<Text> = [],  // oldest first, and they may stop short of the parent
  names_itself: Bool = false,
}

Ancestry is Ordered

// Where the headers disagree about the parent, In-Reply-To wins.
pub fn ancestry(id: Str, references: Str, in_reply_to: Str) -> Ancestry {
  var listed = bracketed_ids(references), answered = replied_to(in_reply_to)
  names_itself = listed.has(id) or answered.has(id)
  listed.retain(each => each != id)
  listed.dedup()
  answered.retain(each => each != id)

  parent = answered.first() else {
    is_cut_off = not (references.cut_last('<').1 else "").has('>')
    last: Text = if is_cut_off { "" } else { listed.last() else "" }
    return Ancestry { parent: last, references: listed, names_itself }
  }

  // A reply to several messages lists the ancestors of each, and only its parent's are wanted.
  if listed.find(parent) is some(at) { listed.truncate(at + 1) }
  others = Set.of(answered.filter(each => each != parent))
  if listed.find_last_where(each => others.has(each)) is some(at) { listed.remove_range(0, at + 1) }
  Ancestry { parent, references: listed, names_itself }
}

// Whether References end before the parent, because they were cut off or a mailer left it out.
pub fn Ancestry.stops_short(self) -> Bool { @references.last() is some(last) and last != @parent }

pub fn Ancestry.ancestor_count(self) -> Int {
  @references.count(id => id != @parent) + if @parent.is_empty() { 0 } else { 1 }
}

// Returns the address in a From header, in one spelling. Pipermail writes " at " for "@".
pub fn address(sender: Str) -> Text {
  (before, inside) = sender.cut_last('<')
  written = if inside is some(rest) { rest.cut('>').0 } else { before.cut('(').0 }
  written.trim().lower_ascii().replace(" at ", "@")
}

// A subject without its list tags, "Re:" marks, case and spacing.
pub data Topic { name: Text, is_reply: Bool }

const reply_marks: List<Text> = ["re", "aw", "sv", "vs", "antw", "odp", "res", "rif"]

pub fn topic(subject: Str) -> Topic {
  folded = unicode.fold_full(subject)
  var rest = folded.trim(), is_reply = false
  loop {
    if rest.starts_with("[") and rest.cut(']').1 is some(after) and not after.is_blank() {
      rest = after.trim()
    } else if rest.cut(':') is (mark, some(after)) and is_reply_mark(mark) {
      rest = after.trim()
      is_reply = true
    } else {
      return Topic { name: rest.words().list().join(" "), is_reply }
    }
  }
}

// A mark may have a count after it, as in "Re[2]" and "Re^2".
fn is_reply_mark(mark: Str) -> Bool {
  word = unicode.split_suffix_where(mark, c => c is '0'..='9' | '[' | ']' | '^' | ' ').0
  reply_marks.any(each => each == word)
}
