// The messages, the gaps that stand in for absent ones, and who replies to whom.
import ./archive { Found }
import ./evidence { Evidence }
import ./quote_rules

// The messages come first, in the archive's order, and then the gaps.
pub type Node = Size

// An ID that a header names and that doesn't lead to one message. `holders` is empty if the message
// is missing, and otherwise lists the different messages that use this ID.
pub data Gap { id: Text, holders: List<Node> }

pub type Basis =
  | own_headers
  | references_of(witness: Node, at: Size)  // the child is number `at` in this message's References
  | guessed(Guess)

pub type Guess =
  | quotation(Evidence)
  | quoted_holder                     // a header names an ID that the parent shares with others
  | first_version                     // the same, and they're all versions of one post
  | end_of_references(witness: Node)  // this message's References stop short of its parent
  | beside_version(version: Node)     // this version of the same post names the parent

pub data Link { parent: Node, basis: Basis }

pub type Forest {
  pub readonly messages: List<Found>,
  pub readonly gaps: List<Gap>,
  pub readonly links: List<Link?>,              // each node's link to its parent
  pub readonly holders: Map<Text, List<Node>>,  // the messages that use each ID
  gap_nodes: Map<Text, Node>,
}
  claim are_holders(@messages, @holders)
  claim every gap in @gaps { gap.holders == holders_of(@messages, gap.id) }
  claim every id, node in @gap_nodes {
    node >= @messages.size and has_id(@messages, @gaps, node, id)
  }
  claim @links.size == @messages.size + @gaps.size
  claim every child in 0..@links.size {
    if @links[child] is some(link) { is_justified(@messages, @gaps, child, link) }
  }

// A link is only called recorded if a header says so and leaves no choice. A guess needs a quote
// that's evidence enough, or a header that names the ID of the message that was chosen.
pub spec fn is_justified(messages: [Found], gaps: [Gap], child: Int, link: Link) -> Bool {
  match link.basis {
    :own_headers => if names_parent(messages, child) {
      leads_to(messages, gaps, messages[child].message.ancestry.parent, link.parent)
    } else {
      is_mentioned(messages, child, link.parent)
    }
    :references_of(witness, at) => {
      listed = listed_by(messages, witness)
      0 < at < listed.size
        and leads_to(messages, gaps, listed[at - 1], link.parent)
        and has_id(messages, gaps, child, listed[at])
    }
    :guessed(:end_of_references(witness)) => may_follow_references(messages, gaps, child, witness)
      and listed_by(messages, witness).last() is some(id)
      and leads_to(messages, gaps, id, link.parent)
    :guessed(:quotation(found)) =>
      found.doubt() is none and is_about(found, messages, child, link.parent)
    :guessed(:quoted_holder) => is_named_message(messages, gaps, child, link.parent)
      and quote_rules.is_source(messages, child, link.parent, 6)
      and could_answer(messages, child, link.parent)
    :guessed(:first_version) => is_named_message(messages, gaps, child, link.parent)
      and is_first_version(messages, link.parent)
    :guessed(:beside_version(version)) => quote_rules.are_versions(messages, version, child)
      and names_parent(messages, version)
      and has_id(messages, gaps, link.parent, messages[version].message.ancestry.parent)
  }
}

// What may be an address never makes a gap. It only counts as the ID of the one message that has
// it.
spec fn is_mentioned(messages: [Found], child: Int, parent: Int) -> Bool {
  if not (0 <= child < messages.size and 0 <= parent < messages.size) { return false }

  id = messages[parent].message.post.id
  messages[child].message.ancestry.mentioned.has(id) and holders_of(messages, id) == [parent]
}

// Whether the evidence is true of the two messages that it links.
spec fn is_about(found: Evidence, messages: [Found], child: Int, parent: Int) -> Bool {
  0 <= child < messages.size
    and 0 <= parent < messages.size
    and found.compares(messages[child].message, messages[parent].message)
    and quote_rules.is_source(messages, child, parent, found.matched_words)
    and (quote_rules.has_quote(messages, child, found.quoted_words, true)
      or (quote_rules.has_quote(messages, child, found.quoted_words, false)
        and messages[child].message.has_reply_subject))
}

// Whether the child was sent no earlier than the parent, as far as their dates are known.
spec fn could_answer(messages: [Found], child: Int, parent: Int) -> Bool {
  if not (0 <= child < messages.size and 0 <= parent < messages.size) { return false }

  (asked, answered) = (messages[parent].message.date().when, messages[child].message.date().when)
  asked.is_unknown or answered.is_unknown or asked.unix_seconds <= answered.unix_seconds
}

// Whether `parent` is a message, and some header gives its ID as that of the child's parent.
spec fn is_named_message(messages: [Found], gaps: [Gap], child: Int, parent: Int) -> Bool {
  if not 0 <= parent < messages.size { return false }

  id = messages[parent].message.post.id
  (any version in 0..messages.size {
    quote_rules.are_versions(messages, version, child)
      and names_parent(messages, version)
      and messages[version].message.ancestry.parent == id
  })
    or any witness in 0..messages.size {
      listed = listed_by(messages, witness)
      (may_follow_references(messages, gaps, child, witness)
          and listed.last() is some(last)
          and last == id)
        or any at in 1..listed.size {
          listed[at - 1] == id and has_id(messages, gaps, child, listed[at])
        }
    }
}

// Whether the child is the witness or its parent. A parent has to be a gap or read as a reply, so
// that no post is put under another just because someone else's headers disagree.
spec fn may_follow_references(messages: [Found], gaps: [Gap], child: Int, witness: Int) -> Bool {
  child == witness
    or (names_parent(messages, witness)
      and has_id(messages, gaps, child, messages[witness].message.ancestry.parent)
      and (child >= messages.size or messages[child].message.has_reply_subject))
}

// Whether all that use this message's ID have its sender and date, and none comes before it.
pub spec fn is_first_version(messages: [Found], node: Int) -> Bool {
  if not 0 <= node < messages.size { return false }

  first = messages[node].message
  every other in holders_of(messages, first.post.id) {
    node <= other
      and messages[other].message.date().when == first.date().when
      and messages[other].message.post.address == first.post.address
  }
}

// Whether the node is the gap for this ID, or the only message that uses it.
spec fn leads_to(messages: [Found], gaps: [Gap], id: Str, node: Int) -> Bool {
  has_id(messages, gaps, node, id) and (node >= messages.size or holders_of(messages, id) == [node])
}

spec fn holders_of(messages: [Found], id: Str) -> [Int] {
  claim every node in result {
    0 <= node < messages.size and messages[node].message.post.id == id
  }

  claim every node in result { result[0] <= node }
  claim every node in 0..messages.size {
    if id.size > 0 and messages[node].message.post.id == id { result.has(node) }
  }

  last = messages.last() else return []
  earlier = holders_of(messages[..messages.size - 1], id)
  if id.size > 0 and last.message.post.id == id { earlier + [messages.size - 1] } else { earlier }
}

pub spec fn has_id(messages: [Found], gaps: [Gap], node: Int, id: Str) -> Bool {
  if 0 <= node < messages.size { return messages[node].message.post.id == id }
  0 <= node - messages.size < gaps.size and gaps[node - messages.size].id == id
}

spec fn names_parent(messages: [Found], node: Int) -> Bool {
  0 <= node < messages.size and messages[node].message.ancestry.parent.size > 0
}

spec fn listed_by(messages: [Found], node: Int) -> [Text] {
  if 0 <= node < messages.size { messages[node].message.ancestry.references } else { [] }
}

// Whether this message, if its own headers name a parent, is linked to something with that ID.
pub spec fn Forest.follows_header(self, node: Int) -> Bool {
  if not names_parent(@messages, node) { return true }

  id = @messages[node].message.ancestry.parent
  @links[node] is some(link) and has_id(@messages, @gaps, link.parent, id)
}

pub spec fn Forest.follows_headers(self) -> Bool {
  every node in 0..@messages.size { @follows_header(node) }
}

pub fn Forest.new(take messages: List<Found>) -> Forest {
  links: List<Link?> = List.filled(messages.size, none)
  holders = holders_by_id(messages)
  Forest { messages, gaps: [], links, holders, gap_nodes: Map() }
}

fn holders_by_id(messages: [Found]) -> Map<Text, List<Node>> {
  claim are_holders(messages, result)

  var holders = Map<Text, List<Node>>()
  for node, found in messages {
    invariant are_holders(messages[..node], holders)

    id = found.message.post.id
    if not id.is_empty() { holders.get_or_insert(id, []).push(node) }
  }

  holders
}

spec fn are_holders(messages: [Found], holders: Map<Text, List<Node>>) -> Bool {
  every id: Text {
    if holders.get(id) is some(nodes) {
      nodes == holders_of(messages, id)
    } else {
      holders_of(messages, id).size == 0
    }
  }
}

pub fn Forest.gap(self, node: Node) -> read Gap? { @gaps.get(node - @messages.size) }

pub fn Forest.id(self, node: Node) -> Str {
  if @gap(node) is some(gap) { gap.id } else { @messages[node].message.post.id }
}

pub fn Forest.parent(self, node: Node) -> Node? { @links[node]?.parent }

pub fn Forest.names_parent(self, node: Node) -> Bool {
  @messages.get(node) is some(found) and not found.message.ancestry.parent.is_empty()
}

// Whether two messages are one, or versions of one post, as when a list added a footer to a copy.
pub fn Forest.is_same_post(self, a: Node, b: Node) -> Bool {
  first = @messages[a].message
  second = @messages[b].message
  has_identity = not first.post.id.is_empty() and not first.date().when.is_unknown
  a == b
    or (has_identity
      and first.post.id == second.post.id
      and first.date().when == second.date().when
      and first.post.address == second.post.address)
}

// Returns the node that an ID leads to. If it doesn't lead to exactly one message, that's a gap,
// which is added the first time.
pub fn Forest.node_for(edit self, id: Str) -> Node {
  claim leads_to(@messages, @gaps, id, result)
  claim @gaps == old @gaps or @gaps[..@gaps.size - 1] == old @gaps

  if @gap_nodes.get(id) is some(gap) { return gap }
  holders: List<Node> = if @holders.get(id) is some(known) { known } else { [] }
  if holders is [only] { return only }

  gap = @links.size
  @gaps.push(Gap { id, holders })
  @links.push(none)
  @gap_nodes[id] = gap
  gap
}

pub fn Forest.attach(edit self, child: Node, link: Link) {
  proved require is_justified(@messages, @gaps, child, link)

  @links[child] = link
}

pub fn Forest.detach(edit self, child: Node) { @links[child] = none }
