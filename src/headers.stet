// Reads IDs and topics out of headers, as twenty years of mailers wrote them.
import unicode
import ./senders { Senders }

// Something in <brackets>, with the text on each side of it as far as the next brackets. `inside`
// has none of the spaces that folding put there.
data Bracket { before: Str, inside: Text, after: Str }

fn brackets(header: Str) -> List<Bracket> {
  pieces = header.split('<').list()
  var found = List<Bracket>(), before = pieces[0]
  for piece in pieces[1..] {
    (folded, some(after)) = piece.cut('>') else continue
    inside = folded.words().list().join("")
    if not inside.is_empty() { found.push(Bracket { before, inside, after }) }
    before = after
  }

  found
}

fn bracketed_ids(header: Str) -> List<Text> { brackets(header).map(each => each.inside) }

// Returns the ID in a Message-ID header, or "" if it has none.
pub fn own_id(header: Str) -> Text {
  if bracketed_ids(header).first() is some(id) { return id }
  if header.has('@') and header.words().count() == 1 { header.trim() } else { "" }
}

// Elm wrote this for any parent that had no ID.
const no_id = "no.id"

// Older mailers wrote a sentence in In-Reply-To, whose brackets may hold an address. Taking that
// for an ID would join everyone who ever replied to that person.
fn Bracket.is_surely_id(self) -> Bool {
  @inside != no_id and not @after.starts_with("'s") and introduces_id(@before)
}

// An ID follows nothing, or words such as "Your message of 1 March". An address follows a name, or
// a "from" with no date after it.
fn introduces_id(phrase: Str) -> Bool {
  words = phrase.words().map(word => word.trim_chars(punctuation).lower_ascii())
  if words.all(word => word.is_empty()) { return true }
  if not words.has("message") and words[0] != "of" { return false }

  from = words.find_last_where(word => word is "from" | "by") else return true
  words[from..].any(word => word.get(0) is some('0'..='9'))
}

const punctuation = ascii_set("\"(),;")

// Returns what an In-Reply-To header has that could be an ID, with or without brackets.
fn possible_ids(header: Str) -> List<Text> {
  ids = if header.has('<') { bracketed_ids(header) } else { [own_id(header)] }
  ids.filter(id => not id.is_empty())
}

// What a message's reply headers say, leaving out its own ID and senders' addresses.
pub data Ancestry {
  parent: Text = "",            // empty if they name none
  references: List<Text> = [],  // oldest first, and they may stop short of the parent
  mentioned: List<Text> = [],   // if they give no sure ID, whatever could be one
  names_itself: Bool = false,
}

Ancestry is Ordered

// Where the headers disagree about the parent, In-Reply-To wins.
pub fn ancestry(id: Str, references: Str, in_reply_to: Str, senders: Senders) -> Ancestry {
  var listed = bracketed_ids(references)
  var answered = brackets(in_reply_to).filter(each => each.is_surely_id()).map(each => each.inside)
  names_itself = listed.has(id) or answered.has(id)
  listed.retain(each => each != id and each != no_id and not senders.is_address(each))
  listed.dedup()
  answered.retain(each => each != id and not senders.is_address(each))

  if listed.is_empty() and answered.is_empty() {
    return Ancestry {
      mentioned: possible_ids(in_reply_to)
        .filter(each => each != id and not senders.is_address(each)),
      names_itself,
    }
  }

  parent = answered.first() else {
    is_cut_off = not (references.cut_last('<').1 else "").has('>')
    last: Text = if is_cut_off { "" } else { listed.last() else "" }
    return Ancestry { parent: last, references: listed, names_itself }
  }

  // A reply to several messages lists the ancestors of each, and only its parent's are wanted.
  if listed.find(parent) is some(at) { listed.truncate(at + 1) }
  others = Set.of(answered.filter(each => each != parent))
  if listed.find_last_where(each => others.has(each)) is some(at) { listed.remove_range(0, at + 1) }
  Ancestry { parent, references: listed, names_itself }
}

// Whether References end before the parent, because they were cut off or a mailer left it out.
pub fn Ancestry.stops_short(self) -> Bool { @references.last() is some(last) and last != @parent }

pub fn Ancestry.ancestor_count(self) -> Int {
  @references.count(id => id != @parent) + if @parent.is_empty() { 0 } else { 1 }
}

// `name` is a subject without its leading [tags], "Re:" marks, case and spacing.
pub data Topic { name: Text, tags: List<Text> = [], is_reply: Bool }

const reply_marks: List<Text> = ["re", "aw", "sv", "vs", "antw", "odp", "res", "rif"]

pub fn topic(subject: Str) -> Topic {
  folded = unicode.fold_full(subject)
  var rest = folded.trim(), tags = Set<Text>(), is_reply = false
  loop {
    if rest.starts_with("[") and rest.cut(']') is (tag, some(after)) and not after.is_blank() {
      tags.add(tag[1..])
      rest = after.trim()
    } else if rest.cut(':') is (mark, some(after)) and is_reply_mark(mark) {
      rest = after.trim()
      is_reply = true
    } else {
      return Topic { name: rest.words().list().join(" "), tags: tags.keys().sorted(), is_reply }
    }
  }
}

// Counts the words in a topic's name. A subject that's only a [tag] has that for its name, and has
// no words.
pub fn word_count(name: Str) -> Int {
  if name.starts_with("[") and name.ends_with("]") { 0 } else { name.words().count() }
}

// A mark may have a count after it, as in "Re[2]" and "Re^2".
fn is_reply_mark(mark: Str) -> Bool {
  word = unicode.split_suffix_where(mark, c => c is '0'..='9' | '[' | ']' | '^' | ' ').0
  reply_marks.any(each => each == word)
}
