// Guesses a parent for each message that no header places.
import ./evidence { Doubt, Evidence }
import ./forest { Forest, Link, Node }
import ./quotes { Quotation, Source }

// A message that looks like a reply, and was left to start a thread.
pub data Loose { node: Node, why: NoGuess }
pub type NoGuess = quotes_nothing | no_source | tied_sources | doubted(Node, Evidence, Doubt)

pub fn link(edit forest: Forest) -> List<Loose> {
  var orphans = List<Node>(), loose = List<Loose>()
  for node in 0..forest.messages.size {
    if forest.parent(node) is none { orphans.push(node) }
  }

  for at, quotation in quotes.trace_all(forest, orphans) {
    node = orphans[at]
    if not looks_like_reply(forest, node, quotation) { continue }
    guess = by_quotation(forest, node, quotation) catch why {
      loose.push(Loose { node, why })
      continue
    }

    forest.attach(node, guess)
  }

  loose
}

fn looks_like_reply(forest: Forest, node: Node, quotation: Quotation) -> Bool {
  message = forest.messages[node].message
  message.has_reply_subject or (quotation.has_attribution and quotation.words > 0)
}

fn by_quotation(forest: Forest, node: Node, quotation: Quotation) -> Link {
  if quotation.words == 0 { fail NoGuess.quotes_nothing }
  if quotation.sources.is_empty() { fail NoGuess.no_source }
  source = most_quoted(quotation.sources) else fail NoGuess.tied_sources

  reply = forest.messages[node].message.post
  parent = forest.messages[source.writer].message.post
  found = Evidence {
    looks_like_reply: looks_like_reply(forest, node, quotation),
    is_same_topic: not reply.topic.is_empty() and reply.topic == parent.topic,
    timing: evidence.timing(parent.sent.moment(), reply.sent.moment()),
    quoted_words: quotation.words,
    matched_words: source.words,
  }

  if found.doubt() is some(doubt) { fail NoGuess.doubted(source.writer, found, doubt) }

  Link { parent: source.writer, basis: :guessed(:quotation(found)) }
}

// Returns none if there's a tie.
fn most_quoted(sources: [Source]) -> Source? {
  best = try sources.max_by(source => source.words)
  if sources.count(source => source.words == best.words) == 1 { best } else { none }
}
