// Lays a forest out as indented rows, and checks that no message was lost or repeated on the way.
import ./forest { Forest, Node }

// A thread starts at each row whose depth is 0.
pub data Row { node: Node, depth: Size }

// Deeper replies stay at this level, so that they fit on a page. Each still names its parent.
const max_indent = 12

pub fn Row.indent(self) -> Size { min(@depth, max_indent) }

// The forest has to have no loops. A gap with no parent and no replies is left out.
pub fn rows(forest: Forest) -> List<Row> {
  claim every message in 0..forest.messages.size { result.count(row => row.node == message) == 1 }

  laid_out = depth_first(forest)
  if not has_each_once(laid_out, forest.messages.size) { panic("a message was lost or repeated") }
  laid_out
}

// Uses a stack of its own, since a thread can be as deep as the archive is long.
fn depth_first(forest: Forest) -> List<Row> {
  (roots, replies) = families(forest)
  var laid_out = List<Row>(), stack = roots.reversed().map(node => Row { node, depth: 0 })
  while stack.pop() is some(row) {
    laid_out.push(row)
    for _, node in reverse replies[row.node] { stack.push(Row { node, depth: row.depth + 1 }) }
  }

  laid_out
}

// Returns the roots, and each node's replies, oldest first. A gap has no date, so it takes its turn
// with the first message that leads up to it.
fn families(forest: Forest) -> (List<Node>, List<List<Node>>) {
  var roots = List<Node>(), replies = List.filled(forest.links.size, List<Node>())
  var is_placed = List.filled(forest.links.size, false)
  for start in 0..forest.links.size {
    if forest.gap(start) is not none and forest.parent(start) is none { continue }

    var node = start
    while not is_placed[node] {
      is_placed[node] = true
      parent = forest.parent(node) else {
        roots.push(node)
        break
      }

      replies[parent].push(node)
      if forest.gap(parent) is not none { node = parent }
    }
  }

  (roots, replies)
}

fn has_each_once(laid_out: [Row], message_count: Size) -> Bool {
  claim result
    == every message in 0..message_count { laid_out.count(row => row.node == message) == 1 }

  var counts = List.filled(message_count, 0)
  for at, row in laid_out {
    invariant every message in 0..message_count {
      counts[message] == laid_out[..at].count(each => each.node == message)
    }

    if row.node < message_count { counts[row.node] += 1 }
  }

  counts.all(count => count == 1)
}
