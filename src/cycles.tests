import ./helpers { forest_of, links_of, mail }
import ./mailboxes { Mail }
import ./recorded

fn broken(mails: [Mail]) -> (Text, List<List<Node>>) {
  var forest = forest_of(mails)
  recorded.link(edit forest)
  cuts = break_all(edit forest)
  (links_of(forest), cuts.map(cut => cut.members))
}

test "each loop is cut once, at its earliest message" {
  mails = [
    mail("tail", 1, "c"),
    mail("a", 2, "c"),
    mail("b", 3, "a"),
    mail("c", 4, "b"),
    mail("x", 5, "y"),
    mail("y", 6, "x"),
  ]
  expect broken(mails) == ("tail>c b>a c>b y>x", [[1, 3, 2], [4, 5]])
}

test "a link from another message's References is cut before one from a message's own headers" {
  expect broken([mail("a", 1, "m"), mail("b", 2, "a m")]) == ("a>m? b>m?", [[2, 0]])
}

test "a thread with no loop is left alone" {
  expect broken([mail("a", 1), mail("b", 2, "a"), mail("c", 3, "a")]) == ("b>a c>a", [])
}
