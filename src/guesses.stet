// Guesses a parent where the headers name none, or name an ID that several messages use.
import ./evidence { Doubt, Evidence, Timing }
import ./forest { Forest, Link, Node, has_id, is_first_version, is_justified }
import ./quote_rules
import ./quotes { Quotation, Source }

// A message that looks like a reply, and was left to start a thread.
pub data Loose { node: Node, why: NoGuess }
pub type NoGuess = quotes_nothing | no_source | tied_sources | doubted(Node, Evidence, Doubt)

pub fn link(edit forest: Forest) -> List<Loose> {
  // No guess overrules a header.
  proved require forest.follows_headers()
  claim forest.follows_headers()

  var unplaced = List<Node>(), loose = List<Loose>()
  for node in 0..forest.messages.size {
    if forest.parent(node) is none or not possible_parents(forest, node).is_empty() {
      unplaced.push(node)
    }
  }

  for at, quotation in quotes.trace_all(forest, unplaced) {
    node = unplaced[at]
    if forest.parent(node) is some(parent) {
      gap = forest.gap(parent) else panic("an unplaced message has no parent but a gap")
      holders =
        quotation.sources.filter(source => forest.messages[source.writer].message.post.id == gap.id)
      source = most_quoted(holders) else continue
      if timing(forest, source.writer, node) is :before { continue }
      forest.attach(node, Link { parent: source.writer, basis: :guessed(:quoted_holder) })
    } else if looks_like_reply(forest, node, quotation) {
      guess = by_quotation(forest, node, quotation) catch why {
        loose.push(Loose { node, why })
        continue
      }

      forest.attach(node, guess)
    }
  }

  link_to_versions(edit forest)
  link_beside_versions(edit forest)
  loose.filter(each => forest.parent(each.node) is none)
}

// Returns the messages that share the ID of this node's parent, or nothing if it isn't shared.
fn possible_parents(forest: Forest, node: Node) -> [Node] {
  if forest.parent(node) is some(parent) and forest.gap(parent) is some(gap) {
    gap.holders
  } else {
    []
  }
}

// If all that share an ID are versions of one post, its replies go under the first of them.
fn link_to_versions(edit forest: Forest) {
  proved require forest.follows_headers()
  claim forest.follows_headers()

  var first_versions = Map<Node, Node>()
  for at, gap in forest.gaps {
    first = gap.holders.first() else continue
    if gap.holders.all(holder => forest.is_same_post(first, holder)) {
      first_versions[forest.messages.size + at] = first
    }
  }

  for node in 0..forest.links.size {
    invariant lead_to_first_versions(forest, first_versions)

    if forest.parent(node) is some(gap) and first_versions.get(gap) is some(parent) {
      forest.attach(node, Link { parent, basis: :guessed(:first_version) })
    }
  }
}

spec fn lead_to_first_versions(forest: Forest, first_versions: Map<Node, Node>) -> Bool {
  every gap, first in first_versions {
    gap >= forest.messages.size
      and is_first_version(forest.messages, first)
      and has_id(forest.messages, forest.gaps, gap, forest.messages[first].message.post.id)
  }
}

// A version of a post that has lost its reply headers goes beside one that has kept them.
fn link_beside_versions(edit forest: Forest) {
  proved require forest.follows_headers()
  claim forest.follows_headers()

  for versions in by_sender_and_date(forest) {
    placed = versions.first_where(node => forest.names_parent(node)) else continue
    for node in versions { link_beside(edit forest, node, placed) }
  }
}

fn link_beside(edit forest: Forest, node: Node, placed: Node) {
  proved require forest.follows_headers()
  require forest.names_parent(placed)
  claim forest.follows_headers()

  if forest.parent(node) is none and forest.is_same_post(placed, node) {
    prove forest.follows_header(placed)  // So its parent has the ID that its headers name.
    parent = forest.parent(placed) else panic("a message's own headers are followed first")
    forest.attach(node, Link { parent, basis: :guessed(:beside_version(placed)) })
  }
}

// Groups the messages that share each ID. The archive's order has put each group together.
fn by_sender_and_date(forest: Forest) -> List<List<Node>> {
  var groups = List<List<Node>>()
  for _, holders in forest.holders {
    for group in holders.chunks_by(node => {
      message = forest.messages[node].message
      (message.date().when, message.post.address)
    }) {
      if group.size > 1 { groups.push(group) }
    }
  }

  groups
}

fn looks_like_reply(forest: Forest, node: Node, quotation: Quotation) -> Bool {
  message = forest.messages[node].message
  message.has_reply_subject or (quotation.introduces_quote and quotation.words > 0)
}

fn by_quotation(forest: Forest, node: Node, quotation: Quotation) -> Link {
  proved require quote_rules.is_traced(forest.messages, node, quotation)
  claim if succeeds { is_justified(forest.messages, forest.gaps, node, result) }

  if quotation.words == 0 { fail NoGuess.quotes_nothing }
  if quotation.sources.is_empty() { fail NoGuess.no_source }
  source = most_quoted(quotation.sources) else fail NoGuess.tied_sources

  reply = forest.messages[node].message.post
  parent = forest.messages[source.writer].message.post
  found = Evidence {
    looks_like_reply: looks_like_reply(forest, node, quotation),
    subjects: evidence.subjects(parent.topic, reply.topic),
    timing: timing(forest, source.writer, node),
    quoted_words: quotation.words,
    matched_words: source.words,
  }

  if found.doubt() is some(doubt) { fail NoGuess.doubted(source.writer, found, doubt) }

  Link { parent: source.writer, basis: :guessed(:quotation(found)) }
}

fn timing(forest: Forest, parent: Node, reply: Node) -> Timing {
  asked = forest.messages[parent].message.date().when
  answered = forest.messages[reply].message.date().when
  evidence.timing(asked.moment(), answered.moment())
}

// Returns none if there's a tie.
fn most_quoted(sources: [Source]) -> Source? {
  best = try sources.max_by(source => source.words)
  if sources.count(source => source.words == best.words) == 1 { best } else { none }
}
