// Hides the domains of addresses, so that "ann@x.org" is published as "ann@…".
import unicode
import ./headers

// The senders' addresses, without case. Only these are hidden after " at ", since most such phrases
// aren't addresses. Their `sizes` save looking up every ending of a long word.
pub type Mask { addresses: Set<Text>, sizes: Set<Size> }

// A text, and the number of domains that were hidden in it.
pub data Masked { text: Text, count: Size }

// `senders` are From headers.
pub fn Mask.new(senders: [Text]) -> Mask {
  var addresses = Set<Text>()
  for sender in senders {
    addresses.extend(addresses_in(headers.address(sender)))

    // Pipermail puts the name after the address, and a name may have <brackets> of its own.
    addresses.extend(addresses_in(headers.address(sender.cut('(').0)))
  }

  Mask { addresses, sizes: Set.of(addresses.map(address => address.size)) }
}

const separators = ascii_set(" ,;:()<>[]")
const quote_marks = ascii_set("\"'")

// An untidy From header leaves more than the address, as in "(Ann) 'ann@x.org'".
fn addresses_in(untidy: Str) -> List<Text> {
  untidy.split_in(separators).filter_map(word => {
    (name, rest) = word.trim_chars(quote_marks).cut_last('@')
    chars = (try rest).char_list()
    spelled(name, chars[..try domain_end(chars, 0)])
  })
}

fn spelled(name: Str, domain: [Char]) -> Text { unicode.fold_full("{name}@{text_of(domain)}") }

fn text_of(chars: [Char]) -> Text {
  var text = ""
  for char in chars { text.push_char(char) }
  text
}

pub fn Mask.hide(self, text: Str) -> Masked {
  chars = text.char_list()
  var shown = List<Char>(), count: Size = 0, at: Size = 0
  while at < chars.size {
    if @hidden_end(chars, at) is some(end) {
      shown.push('…')
      count += 1
      at = end
    } else {
      shown.push(chars[at])
      at += 1
    }
  }

  Masked { text: text_of(shown), count }
}

// If a domain that has to be hidden starts here, returns where it ends.
fn Mask.hidden_end(self, chars: [Char], start: Size) -> Size? {
  before = chars[..start]
  if before is [.., '@'] | [.., '%', '4', '0'] { return domain_end(chars, start) }
  if before is not [.., ' ', 'a' | 'A', 't' | 'T', ' '] { return none }

  end = try domain_end(chars, start)
  if @is_sender(last_word(before[..start - 4]), chars[start..end]) { end } else { none }
}

fn last_word(chars: [Char]) -> Text {
  space = chars.find_last_where(char => char == ' ') else return text_of(chars)
  text_of(chars[space + 1..])
}

// The name may be just the end of the word, as in "mailto:ann", but "joann" is someone else.
fn Mask.is_sender(self, word: Str, domain: [Char]) -> Bool {
  address = spelled(word, domain)
  var is_mid_word = false
  for (start, char) in unicode.char_indices(address) {
    if not is_mid_word and @sizes.has(address.size - start) and @addresses.has(address[start..]) {
      return true
    }

    is_mid_word = char is 'a'..='z' | '0'..='9'
  }

  false
}

// Returns the end of the longest domain that starts here: two or more runs joined by dots, of which
// the last begins with a letter.
fn domain_end(chars: [Char], start: Size) -> Size? {
  require start <= chars.size
  claim if result is some(end) { is_domain(chars, start, end) }
  claim every end in 0..=chars.size {
    if is_domain(chars, start, end) { end <= (result else 0) }
  }

  var longest: Size? = none, run_start = start
  for at in start..chars.size {
    invariant start <= run_start <= at and are_runs(chars, start, at)
    invariant run_start == start or chars[run_start - 1] == '.'
    invariant every each in run_start..at { chars[each] != '.' }
    invariant if longest is some(end) { end <= at and is_domain(chars, start, end) }
    invariant every end in 0..=at {
      if is_domain(chars, start, end) { end <= (longest else 0) }
    }

    if is_in_run(chars[at]) {
      if run_start > start and unicode.is_letter(chars[run_start]) { longest = at + 1 }
    } else if chars[at] == '.' and at > run_start {
      run_start = at + 1
    } else {
      break
    }
  }

  longest
}

spec fn is_domain(chars: [Char], start: Int, end: Int) -> Bool {
  0 <= start < end <= chars.size and are_runs(chars, start, end) and any last in start + 1..end {
    chars[last - 1] == '.'
      and unicode.is_letter(chars[last])
      and every at in last..end { chars[at] != '.' }
  }
}

// Each dot comes straight after a run.
spec fn are_runs(chars: [Char], start: Int, end: Int) -> Bool {
  0 <= start and end <= chars.size and every at in start..end {
    is_in_run(chars[at]) or (chars[at] == '.' and at > start and chars[at - 1] != '.')
  }
}

// Many alphabets write accents or vowels as marks on a letter.
fn is_in_run(char: Char) -> Bool {
  char == '-'
    or unicode.is_letter(char)
    or unicode.is_digit(char)
    or unicode.category(char) is :nonspacing_mark | :spacing_mark
}
