import ./forest { Gap }
import ./helpers { forest_of, links_of, mail }
import ./mailboxes { Mail }

fn linked(mails: [Mail]) -> Forest {
  var forest = forest_of(mails)
  link(edit forest)
  forest
}

test "replies are linked by ID, whatever their dates and subjects" {
  forest = linked([mail("a", 5), mail("b", 1, "a", subject: "Dues"), mail("c", 9, "a b")])
  expect links_of(forest) == "b>a c>b"
}

test "replies to a missing message share one gap, which References puts in its place" {
  forest = linked([mail("a", 1), mail("c", 3, "b"), mail("d", 4, "a b")])
  expect links_of(forest) == "c>b? d>b? b?>a"
  expect forest.links[3] == Link { parent: 0, basis: :references_of(2, 1) }
}

test "a reply's References can place a message that lost its own headers" {
  expect links_of(linked([mail("a", 1), mail("b", 2), mail("c", 3, "a b")])) == "b>a c>b"
}

test "a message's own headers outrank another's, and the earlier witness outranks the later" {
  expect links_of(linked([mail("c", 1, "x b"), mail("b", 2, "a")])) == "c>b b>a?"
  expect links_of(linked([mail("d", 2, "y b"), mail("c", 1, "x b")])) == "c>b? d>b? b?>x?"
}

test "an ID that two different messages use leads to neither" {
  forest = linked([mail("a", 1), mail("a", 2), mail("b", 3, "x a")])
  expect links_of(forest) == "b>a?"
  expect forest.gaps == [Gap { id: "a", holders: [0, 1] }]
}
