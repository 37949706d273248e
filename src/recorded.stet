// Makes the links that the headers record.
import ./forest { Forest, Gap, Link, Node }

pub fn link(edit forest: Forest) {
  var nodes = Nodes { holders: forest.holders(), gaps: Map() }

  // A message's own headers come first, since it knows its parent better than its replies do.
  for child in 0..forest.messages.size {
    id = forest.messages[child].message.ancestors.last() else continue
    parent = nodes.find(edit forest, id)
    forest.attach(child, Link { parent, basis: :own_headers })
  }

  for witness in 0..forest.messages.size { link_ancestors(edit forest, edit nodes, witness) }
}

// Follows a message's References upward, giving a parent to each ancestor that has none. It stops
// where they disagree with a link that's already made, or name an ID that several messages use.
fn link_ancestors(edit forest: Forest, edit nodes: Nodes, witness: Node) {
  var child = forest.parent(witness) else return
  for at in reverse 1..forest.messages[witness].message.ancestors.size {
    if forest.gap(child) is some(gap) and not gap.holders.is_empty() { return }

    id = forest.messages[witness].message.ancestors[at - 1]
    if forest.parent(child) is some(parent) {
      if forest.id(parent) != id { return }
      child = parent
    } else {
      parent = nodes.find(edit forest, id)
      forest.attach(child, Link { parent, basis: :references_of(witness, at) })
      child = parent
    }
  }
}

// Finds the node that an ID leads to.
type Nodes { holders: Map<Text, List<Node>>, gaps: Map<Text, Node> }

// Adds a gap the first time that an ID doesn't lead to exactly one message.
fn Nodes.find(edit self, edit forest: Forest, id: Str) -> Node {
  if @gaps.get(id) is some(gap) { return gap }
  holders: List<Node> = if @holders.get(id) is some(known) { known } else { [] }
  if holders is [only] { return only }

  gap = forest.add_gap(Gap { id, holders })
  @gaps[id] = gap
  gap
}
