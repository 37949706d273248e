// The messages, the gaps that stand in for absent ones, and who replies to whom.
import ./archive { Found }
import ./evidence { Evidence }

// The messages come first, in the archive's order, and then the gaps.
pub type Node = Size

// An ID that a header names and that doesn't lead to one message. `holders` is empty if the message
// is missing, and otherwise lists the different messages that use this ID.
pub data Gap { id: Text, holders: List<Node> }

pub type Basis =
  | own_headers
  | references_of(witness: Node, at: Size)  // the child is this message's ancestor number `at`
  | guessed(Guess)

// In the last two, a header names an ID that the parent shares with other messages.
pub type Guess = quotation(Evidence) | quoted_holder | first_version

pub data Link { parent: Node, basis: Basis }

pub type Forest {
  pub readonly messages: List<Found>,
  pub readonly gaps: List<Gap>,
  pub readonly links: List<Link?>,  // each node's link to its parent
}

pub fn Forest.new(take messages: List<Found>) -> Forest {
  links: List<Link?> = List.filled(messages.size, none)
  Forest { messages, gaps: [], links }
}

pub fn Forest.gap(self, node: Node) -> read Gap? { @gaps.get(node - @messages.size) }

pub fn Forest.id(self, node: Node) -> Str {
  if @gap(node) is some(gap) { gap.id } else { @messages[node].message.post.id }
}

pub fn Forest.parent(self, node: Node) -> Node? { @links[node]?.parent }

// Returns the messages that use each ID.
pub fn Forest.holders(self) -> Map<Text, List<Node>> {
  var holders = Map<Text, List<Node>>()
  for node, found in @messages {
    id = found.message.post.id
    if not id.is_empty() { holders.get_or_insert(id, []).push(node) }
  }

  holders
}

// Whether two messages are one, or versions of one post, as when a list added a footer to a copy.
pub fn Forest.is_same_post(self, a: Node, b: Node) -> Bool {
  first = @messages[a].message.post
  second = @messages[b].message.post
  has_identity = not first.id.is_empty() and not first.sent.is_unknown
  a == b
    or (has_identity
      and first.id == second.id
      and first.sent == second.sent
      and first.address == second.address)
}

pub fn Forest.add_gap(edit self, take gap: Gap) -> Node {
  @gaps.push(gap)
  @links.push(none)
  @links.size - 1
}

pub fn Forest.attach(edit self, child: Node, link: Link) { @links[child] = link }

pub fn Forest.detach(edit self, child: Node) { @links[child] = none }
