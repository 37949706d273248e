// Breaks the loops that bad headers make, so that every thread has a start.
import ./forest { Basis, Forest, Link, Node }

// A link that was removed. `members` is its loop, from the node that lost the link upward.
pub data Cut { link: Link, members: List<Node> }

pub fn break_all(edit forest: Forest) -> List<Cut> {
  claim only_cuts(old forest, forest, result)

  // Each node has one parent, so a walk upward is in a loop if it meets its own trail.
  var walked_from: List<Node?> = List.filled(forest.links.size, none)
  var cuts = List<Cut>()
  for start in 0..forest.links.size {
    invariant only_cuts(old forest, forest, cuts)

    var node = start
    while walked_from[node] is none {
      walked_from[node] = start
      node = forest.parent(node) else break
      if walked_from[node] == start { cuts.push(cut_loop(edit forest, node)) }
    }
  }

  cuts
}

// A link only goes if it's reported, and nothing else changes.
pub spec fn only_cuts(had: Forest, has: Forest, cuts: [Cut]) -> Bool {
  has.messages == had.messages and has.gaps == had.gaps and every node in 0..has.links.size {
    has.links[node] == had.links[node] or (has.links[node] is none and is_cut(cuts, node))
  }
}

pub spec fn is_cut(cuts: [Cut], node: Int) -> Bool {
  any cut in cuts { cut.members.size > 0 and cut.members[0] == node }
}

table trust(basis: Basis) -> Int {
  :guessed(_)          => 0
  :references_of(_, _) => 1
  :own_headers         => 2
}

// Cuts the least trusted link. Among equals that's the earliest message's, which then starts the
// thread.
fn cut_loop(edit forest: Forest, member: Node) -> Cut {
  weakest = loop_from(forest, member).min_by(node => (trust(link_of(forest, node).basis), node))
    else panic("a loop has a member")
  cut = Cut { link: link_of(forest, weakest), members: loop_from(forest, weakest) }
  forest.detach(weakest)
  cut
}

fn loop_from(forest: Forest, first: Node) -> List<Node> {
  claim result.size > 0 and result[0] == first

  var members: List<Node> = [first], next = link_of(forest, first).parent
  while next != first {
    members.push(next)
    next = link_of(forest, next).parent
  }

  members
}

fn link_of(forest: Forest, member: Node) -> Link {
  forest.links[member] else panic("each member of a loop has a parent")
}
