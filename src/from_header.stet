// Picks a From header apart. Three jobs need different things from it:
// - Duplicates and lasting links go by `main_address`, which is one text, however untidy.
// - Reply headers are compared with `bracketed_forms`, where a host needn't be a real domain.
// - The site hides `addresses_to_hide`, where it's safer to find too many than too few.
//
// The last two have all that `scan` finds, and add what they can from the main address, whose name
// may have characters that `scan` stops at.
import unicode
import ./domains

pub data Address { name: Text, host: Text }

// Returns what's in the last <brackets>, or else before any "(", or else the whole header.
// Pipermail writes " at " for "@". Tidying this any further would change published links.
pub fn main_address(from: Str) -> Text {
  (before, inside) = from.cut_last('<')
  written = if inside is some(rest) { rest.cut('>').0 } else { before.cut('(').0 }
  known = if written.is_blank() { from } else { written }
  known.trim().lower_ascii().replace(" at ", "@")
}

// Returns what a mailer might have put in <brackets> for this sender, without case. That may be a
// main address with no "@", such as "root". Pipermail's "ann at x" loses its spaces there.
pub fn bracketed_forms(from: Str) -> List<Text> {
  main = unicode.fold_full(main_address(from))
  var forms = scan(from).map(address => unicode.fold_full("{address.name}@{address.host}"))
  for word in main.words() {  // as in "(Ann) ann@x"
    if word.has('@') { forms.push(word) }
  }

  forms.append(forms.map(address => address.replace("@", "at")))
  forms.push(main)
  forms
}

const separators = ascii_set(" ,;:()<>[]")
const quotation_marks = ascii_set("\"'")

// In a text, an address may stand without the punctuation that it had in From, as in
// "(Ann) 'ann@x.org'". So this splits the main address at more than its spaces.
pub fn addresses_to_hide(from: Str) -> List<Address> {
  // Of a name such as "Ann ★", with its quotes, only the closing quote is found. That counts as
  // empty.
  var addresses = scan(from).map(each => Address { ..each, name: each.name.trim_prefix("\"") })
  for word in main_address(from).split_in(separators) {
    (name, some(host)) = word.trim_chars(quotation_marks).cut_last('@') else continue
    addresses.push(Address { name, host })
  }

  addresses
}

// Returns the address around each "@", "%40" or " at ", even in a name or a comment such as
// "(by way of Quin <quin@y.org>)".
fn scan(from: Str) -> List<Address> {
  spelled = from.lower_ascii().replace(" at ", "@").replace("%40", "@")
  pieces = spelled.split('@').list()
  var found = List<Address>(), before = pieces[0]
  for piece in pieces[1..] {
    name = name_at_end(before)
    (host, after) = cut_host(piece)
    if not name.is_empty() { found.push(Address { name, host }) }
    before = if after.get(0) is some('&' | '/' | '|') { after } else { piece }  // as in a@x/b@y
  }

  found
}

// A name may be in quotes. The marks that are dropped from its start are allowed in one, but there
// they more likely set the address apart.
fn name_at_end(text: Str) -> Str {
  (before, _) = unicode.split_suffix_where(text.trim_suffix("\""), char => is_in_name(char))
  unicode.split_prefix_where(text.trim_prefix(before), char => "&'*-./`\{|".chars.has(char)).1
}

fn is_in_name(char: Char) -> Bool {
  domains.is_in_run(char) or "!#$%&'*+./=?^_`\{|}~".chars.has(char)
}

// Returns the host that this begins with, which never has a space, and what follows it.
fn cut_host(text: Str) -> (Str, Str) {
  if text.starts_with("[") and text.find(']') is some(end) {
    return (text[..end + 1].cut(' ').0, text[end + 1..])
  }

  (host, after) =
    unicode.split_prefix_where(text, char => domains.is_in_run(char) or char is '.' | '_')
  (host.trim_chars("."), after)
}
