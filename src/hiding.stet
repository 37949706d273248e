// Hides the domains of addresses, so that "ann@x.org" is published as "ann@…".
import unicode
import ./domains
import ./from_header { Address }

// The senders' addresses, without case. Only these are hidden after " at ", since most such phrases
// aren't addresses. Their `sizes` save looking up every ending of a long word.
pub type Mask { addresses: Set<Text>, sizes: Set<Size> }

// A text, and the number of domains that were hidden in it.
pub data Masked { text: Text, count: Size }

// `senders` are From headers.
pub fn Mask.new(senders: [Text]) -> Mask {
  var addresses = Set<Text>()
  for sender in Set.of(senders) {
    addresses.extend(from_header.addresses_to_hide(sender).filter_map(each => to_domain_end(each)))
  }

  Mask { addresses, sizes: Set.of(addresses.map(address => address.size)) }
}

// Only a domain is ever looked up, so this spells an address as far as its longest one, if it has
// any.
fn to_domain_end(address: Address) -> Text? {
  host = address.host.char_list()
  spelled(address.name, host[..try domains.domain_end(host, 0)])
}

fn spelled(name: Str, domain: [Char]) -> Text { unicode.fold_full("{name}@{text_of(domain)}") }

fn text_of(chars: [Char]) -> Text {
  var text = ""
  for char in chars { text.push_char(char) }
  text
}

pub fn Mask.hide(self, text: Str) -> Masked {
  (shown, count) = @hide_in(text.char_list())
  Masked { text: text_of(shown), count }
}

fn Mask.hide_in(self, chars: [Char]) -> (List<Char>, Size) {
  // No domain is left after "@" or "%40", not even one that hiding another has put together.
  claim domains.is_clean(result.0)

  var shown = List<Char>(), count: Size = 0, at: Size = 0
  spec var copied = 0  // how many characters have been copied since the last "…"
  while at < chars.size {
    invariant shown[shown.size - copied..] == chars[at - copied..at]
    invariant copied == shown.size or shown[shown.size - copied - 1] == '…'
    invariant domains.is_clean(shown)

    // No exposed domain starts among those, or it would have been hidden.
    invariant every start in at - copied..at {
      every end in 0..=chars.size { not domains.is_exposed(chars, start, end) }
    }

    if @hidden_end(chars, at) is some(end) {
      proof domains.ellipsis_exposes_nothing(shown)
      shown.push('…')
      spec copied = 0
      count += 1
      at = end
    } else {
      proof domains.copy_exposes_nothing(shown, chars, at, copied)
      shown.push(chars[at])
      spec copied += 1
      at += 1
    }
  }

  (shown, count)
}

// If a domain that has to be hidden starts here, returns where it ends.
fn Mask.hidden_end(self, chars: [Char], start: Size) -> Size? {
  claim if result is some(end) { start < end <= chars.size }
  claim if result is none {
    every end in 0..=chars.size { not domains.is_exposed(chars, start, end) }
  }

  before = chars[..start]
  if before is [.., '@'] | [.., '%', '4', '0'] { return domains.domain_end(chars, start) }
  if before is not [.., ' ', 'a' | 'A', 't' | 'T', ' '] { return none }

  end = try domains.domain_end(chars, start)
  if @is_sender(last_word(before[..start - 4]), chars[start..end]) { end } else { none }
}

fn last_word(chars: [Char]) -> Text {
  space = chars.find_last_where(char => char == ' ') else return text_of(chars)
  text_of(chars[space + 1..])
}

// The name may be just the end of the word, as in "mailto:ann", but "joann" is someone else.
fn Mask.is_sender(self, word: Str, domain: [Char]) -> Bool {
  address = spelled(word, domain)
  var is_mid_word = false
  for (start, char) in unicode.char_indices(address) {
    if not is_mid_word and @sizes.has(address.size - start) and @addresses.has(address[start..]) {
      return true
    }

    is_mid_word = char is 'a'..='z' | '0'..='9'
  }

  false
}
