// Makes the links that the headers record, and guesses the one that References may leave out.
import ./forest { Forest, Link, Node, has_id }

pub fn link(edit forest: Forest) {
  claim forest.follows_headers()

  // A message's own headers come first, since it knows its parent better than its replies do.
  for child in 0..forest.messages.size {
    invariant every node in 0..child { forest.follows_header(node) }

    id = forest.messages[child].message.ancestry.parent
    parent = if id.is_empty() {
      mentioned_message(forest, child) else continue
    } else {
      forest.node_for(id)
    }

    forest.attach(child, Link { parent, basis: :own_headers })
  }

  for witness in 0..forest.messages.size {
    ancestry = forest.messages[witness].message.ancestry
    if ancestry.parent.is_empty() or ancestry.stops_short() { continue }
    some(Link { parent, basis: :own_headers }) = forest.links[witness] else continue
    link_ancestors(edit forest, witness, parent)
  }

  // References that stop short come last, since it takes a guess to reach them.
  for witness in 0..forest.messages.size {
    if not forest.messages[witness].message.ancestry.stops_short() { continue }
    last = reach_references(edit forest, witness) else continue
    link_ancestors(edit forest, witness, last)
  }
}

fn mentioned_message(forest: Forest, child: Node) -> Node? {
  for id in forest.messages[child].message.ancestry.mentioned {
    if forest.holders.get(id) is some([only]) { return only }
  }

  none
}

// Joins a message's parent, or the message if it names none, to the last of its References. Returns
// that last one, or none if they don't belong together.
fn reach_references(edit forest: Forest, witness: Node) -> Node? {
  proved require forest.follows_headers()
  claim forest.follows_headers()
  claim if result is some(last) { ends_references(forest, witness, last) }

  id = try forest.messages[witness].message.ancestry.references.last()
  var child = witness
  if forest.names_parent(witness) {
    child = forest.parent(witness) else panic("a message's own headers are followed first")
  }

  if forest.parent(child) is some(parent) {
    return if forest.id(parent) == id { parent } else { none }
  }

  if is_shared_id(forest, child) or mentions(forest, child, id) { return none }
  if child != witness and is_new_post(forest, child) { return none }

  parent = forest.node_for(id)
  forest.attach(child, Link { parent, basis: :guessed(:end_of_references(witness)) })
  parent
}

spec fn ends_references(forest: Forest, witness: Node, node: Node) -> Bool {
  found = forest.messages.get(witness) else return false
  id = found.message.ancestry.references.last() else return true
  has_id(forest.messages, forest.gaps, node, id)
}

// Follows a message's References upward, giving a parent to each ancestor that has none. It stops
// where they disagree with a link that's already made, or name an ID that several messages use.
fn link_ancestors(edit forest: Forest, witness: Node, last: Node) {
  proved require forest.follows_headers(), ends_references(forest, witness, last)
  claim forest.follows_headers()

  var child = last
  spec listed = forest.messages[witness].message.ancestry.references
  for at in reverse 1..forest.messages[witness].message.ancestry.references.size {
    // The child is the ancestor that the walk has reached. Without this, the proof is slow.
    invariant if listed.size > 0 { has_id(forest.messages, forest.gaps, child, listed[at - 1]) }

    if is_shared_id(forest, child) { return }

    id = forest.messages[witness].message.ancestry.references[at - 1]
    if forest.parent(child) is some(parent) {
      if forest.id(parent) != id { return }
      child = parent
    } else if mentions(forest, child, id) {
      return
    } else {
      parent = forest.node_for(id)
      forest.attach(child, Link { parent, basis: :references_of(witness, at) })
      child = parent
    }
  }
}

fn is_shared_id(forest: Forest, node: Node) -> Bool {
  forest.gap(node) is some(gap) and not gap.holders.is_empty()
}

// Mailers copy their parent's In-Reply-To into References, even if it's an address.
fn mentions(forest: Forest, node: Node, id: Str) -> Bool {
  forest.messages.get(node) is some(found) and found.message.ancestry.mentioned.has(id)
}

fn is_new_post(forest: Forest, node: Node) -> Bool {
  forest.messages.get(node) is some(found) and not found.message.has_reply_subject
}
