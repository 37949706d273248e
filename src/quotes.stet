// Tells a message's own words from those that it quotes, and finds who wrote the quoted ones.
import xxh
import ./dividers { Divider }
import ./forest { Forest, Node }
import ./quote_rules { are_traced, is_traced, tallies_hold }
import ./text_lines { Line }

// Quotes are matched by runs of this many words, so it doesn't matter how they were wrapped.
pub const passage_words = 6

// `quoted` is the first level of quoting, since deeper levels come from earlier ancestors. Neither
// list has signatures, list footers or forwarded mail.
pub data Parts {
  own: Words = Words {},
  quoted: Words = Words {},
  introduces_quote: Bool = false,  // the writer put "Ann wrote:", or a divider that replies have
}

// Words with a space after each, and the offset at which each starts.
pub data Words { text: Text = "", starts: List<Size> = [] }

fn Words.add_line(edit self, line: Str) {
  for word in line.words() {
    if word.bytes.any(byte => byte.is_letter() or byte.is_digit() or byte >= 0x80) {
      @starts.push(@text.size)
      @text.add(word)
      @text.push(' ')
    }
  }
}

// Returns a hash for each passage, in the order of their first words.
pub fn Words.passages(self) -> List<u64> {
  List.filled_by(max(@starts.size - passage_words + 1, 0), first => {
    end = @starts.get(first + passage_words) else @text.size
    xxh.xxh64(@text.bytes[@starts[first]..end])
  })
}

pub fn parts_of(text: Str) -> Parts {
  lines = text.lines().map(line => Line(line))
  var splitter = Splitter {}
  if splitter.read_post(lines) is some(copy_start) { splitter.read_copy(lines[copy_start..]) }
  splitter.parts
}

// A signature ends the writer's own words until the next divider, but a quote ends for good.
type Splitter {
  parts: Parts = Parts {},
  is_in_signature: Bool = false,
  has_quote_ended: Bool = false,
}

// Reads the top of a post, where unmarked lines are the writer's and those with one mark are
// quoted. If that ends at an unmarked copy of the parent, returns where the copy starts.
fn Splitter.read_post(edit self, lines: [Line]) -> Size? {
  var at: Size = 0
  while lines.get(at) is some(line) {
    divider = if line.marks <= 1 { dividers.find(lines, at) } else { none }
    match (line.marks, divider) {
      (0, none) if line.starts_forward() => return none
      (0, none) => @add_own(line)
      (0, some(own)) => {
        @pass_own_divider(own)
        if not own.is_text_marked { return own.text_start }
      }
      (1, none) => @add_quoted(line)
      (1, some(quoted)) => @pass_quoted_divider(quoted)
      else => {}
    }

    at = divider?.text_start else (at + 1)
  }

  none
}

// In an unmarked copy, the parent's words have no marks. They end where its own unmarked copy
// starts.
fn Splitter.read_copy(edit self, lines: [Line]) {
  var at: Size = 0
  while lines.get(at) is some(line) {
    divider = if line.marks == 0 { dividers.find(lines, at) } else { none }
    match (line.marks, divider) {
      (0, none) if not line.is_usual_header() => @add_quoted(line)
      (0, some(quoted)) if not quoted.is_text_marked => return
      else => {}
    }

    at = divider?.text_start else (at + 1)
  }
}

fn Splitter.add_own(edit self, line: Line) {
  if line.starts_footer() { @is_in_signature = true }
  if line.is_attribution() {
    @parts.introduces_quote = true
  } else if not @is_in_signature {
    @parts.own.add_line(line.text)
  }
}

fn Splitter.add_quoted(edit self, line: Line) {
  if line.starts_footer() or line.starts_forward() { @has_quote_ended = true }
  if not @has_quote_ended and not line.is_attribution() { @parts.quoted.add_line(line.text) }
}

// A forward has bare headers too, so they don't show that a post is a reply.
fn Splitter.pass_own_divider(edit self, divider: Divider) {
  if divider.kind is not :bare_headers { @parts.introduces_quote = true }
  @is_in_signature = false
}

// With no words quoted above it, a marked divider is the writer's own. Any other is the parent's,
// and older posts are below it. But below "wrote on", the parent may answer between its marked
// quotes.
fn Splitter.pass_quoted_divider(edit self, divider: Divider) {
  has_answers_below = divider.kind is :wrote_on and divider.is_text_marked
  if not @parts.quoted.starts.is_empty() and not has_answers_below { @has_quote_ended = true }
}

// Says which lines a reader should see as quoted, at any level. Some mailers mark the lines below
// their divider too, and then the writer may answer between them.
pub fn are_quoted(written: [Str]) -> List<Bool> {
  lines = written.map(line => Line(line))
  var quoted = lines.map(line => line.marks > 0)
  for at, line in lines {
    if line.marks == 0
        and dividers.find(lines, at) is some(divider)
        and divider.kind is :rule
        and not looks_marked(lines[divider.text_start..]) {
      for edit is_quoted in quoted[at..] { is_quoted = true }
      break
    }
  }

  quoted
}

// `is_text_marked` won't do for a reader. It takes a second "From:" for unmarked text, since for
// guesses that may start another copy. Here it's just one more header, so this looks below it.
fn looks_marked(text: [Line]) -> Bool {
  first =
    text.first_where(line => line.marks > 0 or not (line.is_blank() or line.is_usual_header()))
  (first?.marks else 0) > 0
}

// What a message quotes. Each source is the only post in the archive that wrote some of it.
pub data Quotation { introduces_quote: Bool = false, words: Size = 0, sources: List<Source> = [] }
pub data Source { writer: Node, words: Size }

pub type Writer = nobody | one(Node) | several

// Returns a Quotation for each of these messages. A passage that several posts wrote, such as a
// common error message, points to none of them.
pub fn trace_all(forest: Forest, quoters: [Node]) -> List<Quotation> {
  claim result.size == quoters.size
  claim every at, quoter in quoters { is_traced(forest.messages, quoter, result[at]) }

  writers = find_writers(forest, quoters)
  quoters.map(node => quotation(forest, node, writers))
}

fn find_writers(forest: Forest, quoters: [Node]) -> Map<u64, Writer> {
  claim are_traced(forest.messages, result, forest.messages.size, [])

  // Only the passages that these messages quote are indexed, which is far fewer than all.
  var writers = Map<u64, Writer>()
  for node in quoters {
    for passage in parts_at(forest, node).quoted.passages() { writers[passage] = :nobody }
  }

  for node in 0..forest.messages.size {
    invariant are_traced(forest.messages, writers, node, [])

    own = parts_at(forest, node).own.passages()
    prove own == quote_rules.written(forest.messages, node)
    for at, passage in own {
      invariant are_traced(forest.messages, writers, node, own[..at])

      edit writer = writers.get(passage) else continue
      writer = match writer {
        :nobody => :one(node)
        :one(first) if forest.is_same_post(first, node) => :one(first)
        :one(_) | :several => :several
      }
    }
  }

  writers
}

fn parts_at(forest: Forest, node: Node) -> Parts {
  parts_of(forest.messages[node].message.post.text)
}

fn quotation(forest: Forest, quoter: Node, writers: Map<u64, Writer>) -> Quotation {
  claim if are_traced(forest.messages, writers, forest.messages.size, []) {
    is_traced(forest.messages, quoter, result)
  }

  parts = parts_at(forest, quoter)
  passages = parts.quoted.passages()
  prove passages == quote_rules.quoted(forest.messages, quoter)

  // Passages overlap, so this keeps where each writer's last one ended, and counts a word once.
  var tallies = Map<Node, (Size, Size)>()
  for first, passage in passages {
    invariant if are_traced(forest.messages, writers, forest.messages.size, []) {
      tallies_hold(forest.messages, quoter, tallies, first)
    }

    if writers[passage] is :one(writer) and not forest.is_same_post(writer, quoter) {
      edit tally = tallies.get_or_insert(writer, (0, 0))
      (words, counted_to) = tally
      end = first + passage_words
      proof quote_rules.passage_counts(forest.messages, quoter, writer, first, counted_to)
      tally = (words + end - max(first, counted_to), end)
    }
  }

  prove every writer, tally in tallies {
    if are_traced(forest.messages, writers, forest.messages.size, []) {
      quote_rules.is_source(forest.messages, quoter, writer, tally.0)
    }
  } by {
    quote_rules.never_fewer(forest.messages, quoter, writer, passages.size + 5)
  }

  Quotation {
    introduces_quote: parts.introduces_quote,
    words: parts.quoted.starts.size,
    sources: tallies.map((writer, tally) => Source { writer, words: tally.0 }),
  }
}
