// The messages, the gaps that stand in for absent ones, and who replies to whom.
import ./archive { Found }
import ./evidence { Evidence }

// The messages come first, in the archive's order, and then the gaps.
pub type Node = Size

// An ID that a header names and that doesn't lead to one message. `holders` is empty if the message
// is missing, and otherwise lists the different messages that use this ID.
pub data Gap { id: Text, holders: List<Node> }

pub type Basis =
  | own_headers
  | references_of(witness: Node, at: Size)  // the child is this message's ancestor number `at`
  | guessed(Guess)

// In the last two, a header names an ID that the parent shares with other messages.
pub type Guess = quotation(Evidence) | quoted_holder | first_version

pub data Link { parent: Node, basis: Basis }

pub type Forest {
  pub readonly messages: List<Found>,
  pub readonly gaps: List<Gap>,
  pub readonly links: List<Link?>,              // each node's link to its parent
  pub readonly holders: Map<Text, List<Node>>,  // the messages that use each ID
  gap_nodes: Map<Text, Node>,
}
  claim are_holders(@messages, @holders)
  claim every id, node in @gap_nodes { has_id(@messages, @gaps, node, id) }
  claim @links.size == @messages.size + @gaps.size
  claim every child in 0..@links.size {
    if @links[child] is some(link) { is_justified(@messages, @gaps, child, link) }
  }

// A link is only called recorded if a header says so, and a quote has to be evidence enough.
pub spec fn is_justified(messages: [Found], gaps: [Gap], child: Int, link: Link) -> Bool {
  match link.basis {
    :own_headers => {
      ancestors_of(messages, child).last() is some(id) and has_id(messages, gaps, link.parent, id)
    }
    :references_of(witness, at) => {
      ancestors = ancestors_of(messages, witness)
      0 < at < ancestors.size
        and has_id(messages, gaps, link.parent, ancestors[at - 1])
        and has_id(messages, gaps, child, ancestors[at])
    }
    :guessed(:quotation(found)) => found.doubt() is none
    :guessed(:quoted_holder) | :guessed(:first_version) => true
  }
}

pub spec fn has_id(messages: [Found], gaps: [Gap], node: Int, id: Str) -> Bool {
  if 0 <= node < messages.size { return messages[node].message.post.id == id }
  0 <= node - messages.size < gaps.size and gaps[node - messages.size].id == id
}

spec fn ancestors_of(messages: [Found], node: Int) -> [Text] {
  if 0 <= node < messages.size { messages[node].message.ancestors } else { [] }
}

pub fn Forest.new(take messages: List<Found>) -> Forest {
  links: List<Link?> = List.filled(messages.size, none)
  holders = holders_by_id(messages)
  Forest { messages, gaps: [], links, holders, gap_nodes: Map() }
}

fn holders_by_id(messages: [Found]) -> Map<Text, List<Node>> {
  claim are_holders(messages, result)

  var holders = Map<Text, List<Node>>()
  for node, found in messages {
    invariant are_holders(messages, holders)

    id = found.message.post.id
    if not id.is_empty() { holders.get_or_insert(id, []).push(node) }
  }

  holders
}

spec fn are_holders(messages: [Found], holders: Map<Text, List<Node>>) -> Bool {
  every id, nodes in holders {
    every node in nodes {
      node < messages.size and messages[node].message.post.id == id
    }
  }
}

pub fn Forest.gap(self, node: Node) -> read Gap? { @gaps.get(node - @messages.size) }

pub fn Forest.id(self, node: Node) -> Str {
  if @gap(node) is some(gap) { gap.id } else { @messages[node].message.post.id }
}

pub fn Forest.parent(self, node: Node) -> Node? { @links[node]?.parent }

// Whether two messages are one, or versions of one post, as when a list added a footer to a copy.
pub fn Forest.is_same_post(self, a: Node, b: Node) -> Bool {
  first = @messages[a].message.post
  second = @messages[b].message.post
  has_identity = not first.id.is_empty() and not first.sent.is_unknown
  a == b
    or (has_identity
      and first.id == second.id
      and first.sent == second.sent
      and first.address == second.address)
}

// Returns the node that an ID leads to. If it doesn't lead to exactly one message, that's a gap,
// which is added the first time.
pub fn Forest.node_for(edit self, id: Str) -> Node {
  claim has_id(@messages, @gaps, result, id)
  claim @gaps == old @gaps or @gaps[..@gaps.size - 1] == old @gaps

  if @gap_nodes.get(id) is some(gap) { return gap }
  holders: List<Node> = if @holders.get(id) is some(known) { known } else { [] }
  if holders is [only] { return only }

  gap = @links.size
  @gaps.push(Gap { id, holders })
  @links.push(none)
  @gap_nodes[id] = gap
  gap
}

pub fn Forest.attach(edit self, child: Node, link: Link) {
  proved require is_justified(@messages, @gaps, child, link)

  @links[child] = link
}

pub fn Forest.detach(edit self, child: Node) { @links[child] = none }
