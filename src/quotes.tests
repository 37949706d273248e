import ./helpers { forest_of, mail }
import ./mailboxes { Mail }

fn split(text: Str) -> (Text, Text, Bool) {
  parts = parts_of(text)
  (parts.own.text.trim(), parts.quoted.text.trim(), parts.has_attribution)
}

test split {
  "Ann wrote:\n> Bo wrote:\n> > old\n> asked\nanswer" => ("answer", "asked", true)
  "top\n--\nsig\n> asked\n> ________\n> footer"       => ("top", "asked", false)
  "top\n---Original Message---\nFrom: Ann\n\nasked\n> old" => ("top", "asked", true)
  "top\n________\nFrom: Ann\nasked\n________\nFrom: Bo\nold" => ("top", "asked", true)
  "see this\n----- Forwarded message -----\ntheirs\n> quoted" => ("see this", "", false)
  "- - - * * *"                                       => ("", "", false)
}

// Returns the sources of what the last message quotes.
fn sources(mails: [Mail]) -> List<Source> {
  trace_all(forest_of(mails), [mails.size - 1])[0].sources
}

const question = "My bees have left the hive\nand are hanging in a tree."

test "a quote is found however it's wrapped, and each word counts once" {
  reply = mail("b", 2, text: "> bees have\n>left the hive and are\n> hanging\nFetch a box.")
  expect sources([mail("a", 1, text: question), reply]) == [Source { writer: 0, words: 8 }]
}

test "five words aren't a passage" {
  expect sources([mail("a", 1, text: question), mail("b", 2, text: "> My bees have left the")])
    == []
}

test "a passage that two posts wrote points to neither, unless they're versions of one post" {
  first = mail("a", 1, text: question)
  reply = mail("c", 3, text: "> My bees have left the hive")
  expect sources([first, mail("b", 2, text: question), reply]) == []
  expect sources([first, mail("a", 1, text: question + "\nAn advert"), reply])
    == [Source { writer: 0, words: 6 }]
}

test "a message isn't the source of its own quote" {
  expect sources([mail("a", 1, text: question + "\n> My bees have left the hive")]) == []
}

test "no text makes the split panic" (text: Text) { _ = parts_of(text).own.passages() }
