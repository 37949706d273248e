// Finds the domain of an address, and says what it takes to leave none exposed.
import unicode

// Returns the end of the longest domain that starts here: two or more runs joined by dots, of which
// the last begins with a letter.
pub fn domain_end(chars: [Char], start: Size) -> Size? {
  require start <= chars.size
  claim if result is some(end) { is_domain(chars, start, end) }
  claim every end in 0..=chars.size {
    if is_domain(chars, start, end) { end <= (result else 0) }
  }

  var longest: Size? = none, run_start = start
  for at in start..chars.size {
    invariant start <= run_start <= at and are_runs(chars, start, at)
    invariant run_start == start or chars[run_start - 1] == '.'
    invariant every each in run_start..at { chars[each] != '.' }

    if is_in_run(chars[at]) {
      if run_start > start and unicode.is_letter(chars[run_start]) { longest = at + 1 }
    } else if chars[at] == '.' and at > run_start {
      run_start = at + 1
    } else {
      break
    }
  }

  longest
}

spec fn is_domain(chars: [Char], start: Int, end: Int) -> Bool {
  0 <= start < end <= chars.size and are_runs(chars, start, end) and any last in start + 1..end {
    chars[last - 1] == '.'
      and unicode.is_letter(chars[last])
      and every at in last..end { chars[at] != '.' }
  }
}

// Each dot comes straight after a run.
spec fn are_runs(chars: [Char], start: Int, end: Int) -> Bool {
  0 <= start and end <= chars.size and every at in start..end {
    is_in_run(chars[at]) or (chars[at] == '.' and at > start and chars[at - 1] != '.')
  }
}

// Many alphabets write accents or vowels as marks on a letter.
pub fn is_in_run(char: Char) -> Bool {
  char == '-'
    or unicode.is_letter(char)
    or unicode.is_digit(char)
    or unicode.category(char) is :nonspacing_mark | :spacing_mark
}

pub spec fn is_clean(chars: [Char]) -> Bool {
  every start in 0..chars.size {
    every end in 0..=chars.size { not is_exposed(chars, start, end) }
  }
}

// Whether this is a domain, straight after "@" or "%40".
pub spec fn is_exposed(chars: [Char], start: Int, end: Int) -> Bool {
  is_domain(chars, start, end)
    and ((start >= 1 and chars[start - 1] == '@')
      or (start >= 3
        and chars[start - 3] == '%'
        and chars[start - 2] == '4'
        and chars[start - 1] == '0'))
}

pub proof fn ellipsis_exposes_nothing(shown: [Char]) {
  require is_clean(shown)
  claim is_clean(shown + ['…'])
}

// A new address would have to lie in the part of `shown` that was copied since its last "…", and so
// be in `chars` too.
pub proof fn copy_exposes_nothing(shown: [Char], chars: [Char], at: Int, copied: Int) {
  require 0 <= copied <= at < chars.size and copied <= shown.size
  require shown[shown.size - copied..] == chars[at - copied..at]
  require copied == shown.size or shown[shown.size - copied - 1] == '…'
  require every start in at - copied..at {
    every end in 0..=chars.size { not is_exposed(chars, start, end) }
  }

  require is_clean(shown)
  claim is_clean(shown + [chars[at]])

  prove not is_in_run('…')

  longer = shown + [chars[at]]
  prove every start in 0..=shown.size {
    every end in 0..=shown.size + 1 { not is_exposed(longer, start, end) }
  } by {
    if end <= shown.size {
      same_exposure(longer, shown, start, end, 0)
    } else if start >= shown.size - copied {
      same_exposure(longer, chars, start, end, at - shown.size)
    }
  }
}

// An address that's exposed in `a` is exposed wherever `b` has the same characters.
proof fn same_exposure(a: [Char], b: [Char], start: Int, end: Int, shift: Int) {
  claim if is_exposed(a, start, end)
      and 0 <= start - sign_size(a, start) + shift
      and end + shift <= b.size
      and every at in start - sign_size(a, start)..end { a[at] == b[at + shift] } {
    is_exposed(b, start + shift, end + shift)
  }
}

spec fn sign_size(chars: [Char], start: Int) -> Int {
  if chars.get(start - 1) == '@' { 1 } else { 3 }
}
