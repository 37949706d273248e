import ./cycles
import ./helpers { forest_of, mail, name_of }
import ./mailboxes { Mail }
import ./recorded

fn outline(mails: [Mail]) -> Text {
  var forest = forest_of(mails)
  recorded.link(edit forest)
  _ = cycles.break_all(edit forest)
  rows(forest).map(row => ".".repeat(row.depth) + name_of(forest, row.node)).join(" ")
}

test "replies follow their parent, oldest first" {
  mails = [mail("a", 1), mail("z", 2), mail("c", 4, "a"), mail("b", 3, "a"), mail("d", 5, "b")]
  expect outline(mails) == "a .b ..d .c z"
}

test "a gap takes the turn of its first reply" {
  mails = [mail("a", 1), mail("b", 2, "a m n"), mail("c", 3, "a"), mail("d", 4, "m")]
  expect outline(mails) == "a .m? ..n? ...b ..d .c"
}

test "a gap is still shown after a broken loop has taken its reply" {
  expect outline([mail("a", 1, "m"), mail("b", 2, "a n m")]) == "m? .a ..n? .b"
}

test "the check refuses a lost message and a repeated one" {
  first = Row { node: 0, depth: 0 }
  expect has_each_once([first, Row { node: 7, depth: 1 }], 1)
  expect not has_each_once([first], 2) and not has_each_once([first, first], 1)
}

expect outline([]) == ""
