// Makes the links that the headers record.
import ./forest { Forest, Link, Node }

pub fn link(edit forest: Forest) {
  claim forest.follows_headers()

  // A message's own headers come first, since it knows its parent better than its replies do.
  for child in 0..forest.messages.size {
    invariant every node in 0..child { forest.follows_header(node) }

    id = forest.messages[child].message.ancestors.last() else continue
    parent = forest.node_for(id)
    forest.attach(child, Link { parent, basis: :own_headers })
  }

  for witness in 0..forest.messages.size { link_ancestors(edit forest, witness) }
}

// Follows a message's References upward, giving a parent to each ancestor that has none. It stops
// where they disagree with a link that's already made, or name an ID that several messages use.
fn link_ancestors(edit forest: Forest, witness: Node) {
  proved require forest.follows_headers()
  claim forest.follows_headers()

  some(Link { parent: first, basis: :own_headers }) = forest.links[witness] else return
  var child = first
  for at in reverse 1..forest.messages[witness].message.ancestors.size {
    if forest.gap(child) is some(gap) and not gap.holders.is_empty() { return }

    id = forest.messages[witness].message.ancestors[at - 1]
    if forest.parent(child) is some(parent) {
      if forest.id(parent) != id { return }
      child = parent
    } else {
      parent = forest.node_for(id)
      forest.attach(child, Link { parent, basis: :references_of(witness, at) })
      child = parent
    }
  }
}
