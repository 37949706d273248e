// Tells a message's own words from those that it quotes, and finds who wrote the quoted ones.
import xxh
import ./dividers
import ./forest { Forest, Node }
import ./quote_rules { are_traced, is_traced, tallies_hold }
import ./text_lines { Line }

// Quotes are matched by runs of this many words, so it doesn't matter how they were wrapped.
pub const passage_words = 6

// `quoted` is the first level of quoting, since deeper levels come from earlier ancestors. Neither
// list has signatures, list footers or forwarded mail.
pub data Parts { own: Words, quoted: Words, has_attribution: Bool }

// Words with a space after each, and the offset at which each starts.
pub data Words { text: Text = "", starts: List<Size> = [] }

fn Words.add_line(edit self, line: Str) {
  for word in line.words() {
    if word.bytes.any(byte => byte.is_letter() or byte.is_digit() or byte >= 0x80) {
      @starts.push(@text.size)
      @text.add(word)
      @text.push(' ')
    }
  }
}

// Returns a hash for each passage, in the order of their first words.
pub fn Words.passages(self) -> List<u64> {
  List.filled_by(max(@starts.size - passage_words + 1, 0), first => {
    end = @starts.get(first + passage_words) else @text.size
    xxh.xxh64(@text.bytes[@starts[first]..end])
  })
}

pub fn parts_of(text: Str) -> Parts {
  var own = Words {}, quoted = Words {}, has_attribution = false

  // A divider whose text isn't marked adds a level of quoting to all that's below it.
  var depth = 0, text_start = 0, has_own_ended = false, has_quote_ended = false
  lines = text.lines().map(line => Line(line))
  for at, line in lines {
    if at < text_start { continue }

    (level, rest) = (line.marks + depth, line.text)
    if level > 1 { continue }

    if dividers.find(lines, at) is some(divider) {
      text_start = divider.text_start
      if line.marks > 0 {
        // Below an ordinary attribution, the parent's answers go on between its own quotes.
        is_ordinary = divider.kind is :wrote_on and divider.is_text_marked
        if not is_ordinary and not quoted.starts.is_empty() { has_quote_ended = true }
      } else {
        // A forward has bare headers too, and the post in it may have any divider.
        if depth == 0 and divider.kind is not :bare_headers { has_attribution = true }
        has_own_ended = false
        if not divider.is_text_marked { depth += 1 }
      }
    } else if line.marks == 0 and line.starts_forward() {
      break
    } else if level == 0 {
      if line.starts_footer() { has_own_ended = true }
      if line.is_attribution() {
        has_attribution = true
      } else if not has_own_ended {
        own.add_line(rest)
      }
    } else {
      if line.starts_footer() or line.starts_forward() { has_quote_ended = true }
      is_heading = line.is_attribution() or (depth == 1 and line.is_usual_header())
      if not has_quote_ended and not is_heading { quoted.add_line(rest) }
    }
  }

  Parts { own, quoted, has_attribution }
}

// Says which lines a reader should see as quoted, at any level. Some mailers mark the lines below
// their divider too, and then the writer may answer between them.
pub fn are_quoted(written: [Str]) -> List<Bool> {
  lines = written.map(line => Line(line))
  var quoted = lines.map(line => line.marks > 0)
  for at in 0..lines.size {
    divider = dividers.find(lines, at) else continue
    if quoted[at] or divider.kind is not :rule { continue }

    first = lines[divider.text_start..].first_where(line => {
      line.marks > 0 or not (line.is_blank() or line.is_usual_header())
    })

    if (first?.marks else 0) == 0 {
      for edit is_quoted in quoted[at..] { is_quoted = true }
      break
    }
  }

  quoted
}

// What a message quotes. Each source is the only post in the archive that wrote some of it.
pub data Quotation { has_attribution: Bool = false, words: Size = 0, sources: List<Source> = [] }
pub data Source { writer: Node, words: Size }

pub type Writer = nobody | one(Node) | several

// Returns a Quotation for each of these messages. A passage that several posts wrote, such as a
// common error message, points to none of them.
pub fn trace_all(forest: Forest, quoters: [Node]) -> List<Quotation> {
  claim result.size == quoters.size
  claim every at, quoter in quoters { is_traced(forest.messages, quoter, result[at]) }

  writers = find_writers(forest, quoters)
  quoters.map(node => quotation(forest, node, writers))
}

fn find_writers(forest: Forest, quoters: [Node]) -> Map<u64, Writer> {
  claim are_traced(forest.messages, result, forest.messages.size, [])

  // Only the passages that these messages quote are indexed, which is far fewer than all.
  var writers = Map<u64, Writer>()
  for node in quoters {
    for passage in parts_at(forest, node).quoted.passages() { writers[passage] = :nobody }
  }

  for node in 0..forest.messages.size {
    invariant are_traced(forest.messages, writers, node, [])

    own = parts_at(forest, node).own.passages()
    prove own == quote_rules.written(forest.messages, node)
    for at, passage in own {
      invariant are_traced(forest.messages, writers, node, own[..at])

      edit writer = writers.get(passage) else continue
      writer = match writer {
        :nobody => :one(node)
        :one(first) if forest.is_same_post(first, node) => :one(first)
        :one(_) | :several => :several
      }
    }
  }

  writers
}

fn parts_at(forest: Forest, node: Node) -> Parts {
  parts_of(forest.messages[node].message.post.text)
}

fn quotation(forest: Forest, quoter: Node, writers: Map<u64, Writer>) -> Quotation {
  claim if are_traced(forest.messages, writers, forest.messages.size, []) {
    is_traced(forest.messages, quoter, result)
  }

  parts = parts_at(forest, quoter)
  passages = parts.quoted.passages()
  prove passages == quote_rules.quoted(forest.messages, quoter)

  // Passages overlap, so this keeps where each writer's last one ended, and counts a word once.
  var tallies = Map<Node, (Size, Size)>()
  for first, passage in passages {
    invariant if are_traced(forest.messages, writers, forest.messages.size, []) {
      tallies_hold(forest.messages, quoter, tallies, first)
    }

    if writers[passage] is :one(writer) and not forest.is_same_post(writer, quoter) {
      edit tally = tallies.get_or_insert(writer, (0, 0))
      (words, counted_to) = tally
      end = first + passage_words
      proof quote_rules.passage_counts(forest.messages, quoter, writer, first, counted_to)
      tally = (words + end - max(first, counted_to), end)
    }
  }

  prove every writer, tally in tallies {
    if are_traced(forest.messages, writers, forest.messages.size, []) {
      quote_rules.is_source(forest.messages, quoter, writer, tally.0)
    }
  } by {
    quote_rules.never_fewer(forest.messages, quoter, writer, passages.size + 5)
  }

  Quotation {
    has_attribution: parts.has_attribution,
    words: parts.quoted.starts.size,
    sources: tallies.map((writer, tally) => Source { writer, words: tally.0 }),
  }
}
