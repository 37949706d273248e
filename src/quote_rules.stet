// What it means for one message to quote another, which quotes.stet is proved to follow. Both rely
// on `parts_of` and `passages`, to split a text and hash its runs of words.
import ./archive { Found }
import ./forest { Node }
import ./quotes { Parts, Quotation, Words, Writer, parts_of }

// Whether this is what the message quotes, and no source is credited with more than it wrote.
pub spec fn is_traced(messages: [Found], quoter: Int, quotation: Quotation) -> Bool {
  has_quote(messages, quoter, quotation.words, quotation.introduces_quote)
    and every source in quotation.sources {
      source.words >= 6 and is_source(messages, quoter, source.writer, source.words)
    }
}

pub spec fn has_quote(messages: [Found], quoter: Int, words: Int, introduces_quote: Bool) -> Bool {
  split(messages, quoter) is some(parts)
    and words == parts.quoted.starts.size
    and introduces_quote == parts.introduces_quote
}

// Whether the writer is another post, and at least this many of the quoted words lie in passages
// that only it wrote.
pub spec fn is_source(messages: [Found], quoter: Int, writer: Int, words: Int) -> Bool {
  0 <= writer < messages.size
    and not are_versions(messages, writer, quoter)
    and words <= words_from(messages, quoter, writer, quoted(messages, quoter).size + 5)
}

// Counts such words among the first `end` that are quoted.
spec fn words_from(messages: [Found], quoter: Int, writer: Int, end: Int) -> Int {
  claim result >= 0

  if end <= 0 { return 0 }
  words_from(messages, quoter, writer, end - 1)
    + if is_word_from(messages, quoter, writer, end - 1) { 1 } else { 0 }
}

spec fn is_word_from(messages: [Found], quoter: Int, writer: Int, word: Int) -> Bool {
  any first, passage in quoted(messages, quoter) {
    first <= word < first + 6 and only_wrote(messages, writer, passage, messages.size)
  }
}

// Whether the writer wrote the passage, and of the first `count` messages, no other post did.
spec fn only_wrote(messages: [Found], writer: Int, passage: u64, count: Int) -> Bool {
  written(messages, writer).has(passage) and every other in 0..count {
    if written(messages, other).has(passage) { are_versions(messages, writer, other) }
  }
}

pub spec fn are_versions(messages: [Found], a: Int, b: Int) -> Bool {
  if not (0 <= a < messages.size and 0 <= b < messages.size) { return false }

  (first, second) = (messages[a].message, messages[b].message)
  a == b
    or (first.post.id.size > 0
      and not first.date().when.is_unknown
      and first.post.id == second.post.id
      and first.date().when == second.date().when
      and first.post.address == second.post.address)
}

pub spec fn written(messages: [Found], node: Int) -> [u64] {
  if split(messages, node) is some(parts) and passages_of(parts.own) is some(own) {
    own
  } else {
    []
  }
}

pub spec fn quoted(messages: [Found], node: Int) -> [u64] {
  if split(messages, node) is some(parts) and passages_of(parts.quoted) is some(all) {
    all
  } else {
    []
  }
}

spec fn split(messages: [Found], node: Int) -> Parts? {
  if 0 <= node < messages.size { split_text(messages[node].message.post.text) } else { none }
}

// To a proof, these two are none only where the code that they call wouldn't return.
fn split_text(text: Str) -> Parts? { parts_of(text) }
fn passages_of(words: Words) -> List<u64>? { words.passages() }

// What's known of each passage after `count` messages, and these passages of the next.
pub spec fn are_traced(
  messages: [Found],
  writers: Map<u64, Writer>,
  count: Int,
  next: [u64],
) -> Bool {
  every passage, writer in writers {
    match writer {
      :nobody => not next.has(passage)
        and every other in 0..count { not written(messages, other).has(passage) }
      :one(node) => only_wrote(messages, node, passage, count)
        and (not next.has(passage) or are_versions(messages, node, count))
      :several => true
    }
  }
}

pub spec fn tallies_hold(
  messages: [Found],
  quoter: Int,
  tallies: Map<Node, (Size, Size)>,
  done: Int,
) -> Bool {
  every writer, tally in tallies {
    writer < messages.size
      and not are_versions(messages, writer, quoter)
      and tally.1 <= done + 5
      and 6 <= tally.0 <= words_from(messages, quoter, writer, tally.1)
  }
}

pub proof fn passage_counts(messages: [Found], quoter: Int, writer: Int, first: Int, from: Int) {
  claim if 0 <= first < quoted(messages, quoter).size
      and 0 <= from <= first + 6
      and only_wrote(messages, writer, quoted(messages, quoter)[first], messages.size) {
    words_from(messages, quoter, writer, first + 6)
      >= words_from(messages, quoter, writer, from) + first + 6 - max(first, from)
  }

  decreases first + 6 - from

  if from < first + 6 { passage_counts(messages, quoter, writer, first, from + 1) }
}

pub proof fn never_fewer(messages: [Found], quoter: Int, writer: Int, end: Int) {
  claim every earlier in 0..=end {
    words_from(messages, quoter, writer, earlier) <= words_from(messages, quoter, writer, end)
  }

  if end > 0 { never_fewer(messages, quoter, writer, end - 1) }
}
