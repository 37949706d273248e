import ./helpers { forest_of, mail }
import ./mailboxes { Mail }

fn split(text: Str) -> (Text, Text, Bool) {
  parts = parts_of(text)
  (parts.own.text.trim(), parts.quoted.text.trim(), parts.introduces_quote)
}

test split {
  "Ann wrote:\n> Bo wrote:\n> > old\n> asked\nanswer" => ("answer", "asked", true)
  "top\n--\nsig\n> asked\n> ________\n> footer"       => ("top", "asked", false)
  "top\n---Original Message---\nFrom: Ann\n\nasked\n> old" => ("top", "asked", true)
  "top\n________\nFrom: Ann\nasked\n________\nFrom: Bo\nold" => ("top", "asked", true)
  "see this\n----- Forwarded message -----\ntheirs\n> quoted" => ("see this", "", false)
  "--\nsig\n---Original Message---\n> asked\nanswer\n--\nsig" => ("answer", "asked", true)
  "> Bo wrote:\n> ---Original Message---\n> From: Ann\n> asked" => ("", "asked", false)
  "---Original Message---\nFrom: Bo\n\nTip: warm it\n> old" => ("", "Tip: warm it", true)
  "top\n________\n\nFrom: Bo\nSent: 1\n\nasked"       => ("top", "asked", false)
  "From: Bo\nSent: 2\n\nFrom: Ann\nSent: 1\n\nold"    => ("", "", false)
  "From: Bo\n\nSent: 1"                               => ("From: Bo Sent: 1", "", false)
  "I wrote on the 3 jars:\nhoney"                     => ("honey", "", true)
  "I wrote on 3 jars.\nhoney"                         => ("I wrote on 3 jars. honey", "", false)
  "--Original Message--\nReply-To: Bees\nFrom: Bo\nSent: 1\n\nasked" => ("", "asked", true)
  "- - - * * *"                                       => ("", "", false)
}

// What a mailer puts above the post that's answered.
table Heading   | text: Str {
  outlook       | "-----Original Message-----\nFrom: Ann\nSent: Monday\nSubject: Hi\n"
  spaced        | "-----Original Message-----\n\nFrom: Ann\nSent: Monday\nImportance: High\n"
  ruled         | "________________\nFrom: Ann\nSent: Monday\n"
  news          | "----- Original Message -----\nFrom: Ann\nNewsgroups: sci.bees\nSubject: Hi\n"
  wrapped_to    | "----- Original Message -----\nFrom: Ann\nTo: Cy\n<cy@x>\nSubject: Hi\n"
  long_title    | "----- Original Message -----\nSubject:{" very".repeat(13)}\nlong\n"
  folded        | "----- Original Message -----\nSubject: A\n folded one\n"
  indented      | "  ----- Original Message -----\n  From: Ann\n  Subject: Hi\n"
  unspaced      | "-------- Original Message --------\nSubject: Hi\nFrom: Ann"
  headerless    | "-----Original Message-----"
  bare          | "From: Ann\nSent: Monday\nTo: Bees\nSubject: Hi\n"
  dated         | "Ann wrote on 03/02/2004 10:00:\n"
  dated_headers | "Ann wrote on 2 March:\n\nFrom: Ann\nSent: Monday\n"
}

type Marking = nothing | post | post_and_heading
data Answer { heading: Heading, marking: Marking, has_words_below: Bool }

fn marked(text: Str) -> Text {
  text.split('\n').map(line => "> {line}".trim_end() + "").join("\n")
}

fn Answer.copy_of(self, post: Str) -> Text {
  match @marking {
    :nothing => "{@heading.text}\n{post}"
    :post => "{@heading.text}\n{marked(post)}"
    :post_and_heading => marked("{@heading.text}\n{post}")
  }
}

test "in any chain of layouts, a reply owns its words and quotes its parent's" (
  answers: [Answer; 4],
) {
  var text = "first", parents_above = "first ", parents_below = "", is_divided = false
  for at, answer in answers {
    above = "above{at} "
    below = if answer.has_words_below and answer.marking != :nothing { "below{at} " } else { "" }
    text = "{above}\n\n{answer.copy_of(text)}\n\n{below}"

    // The parent's own divider ends the quote, once it's marked, unless it's just an attribution.
    is_cut = is_divided and answer.marking != :nothing
    parts = parts_of(text)
    expect parts.own.text == above + below
    expect parts.quoted.text == if is_cut { parents_above } else { parents_above + parents_below }
    expect parts.introduces_quote
      == (answer.marking != :post_and_heading and answer.heading != :bare)

    parents_above = above
    parents_below = below
    is_divided = answer.marking == :post and answer.heading is not :dated | :dated_headers
  }
}

// Returns the sources of what the last message quotes.
fn sources(mails: [Mail]) -> List<Source> {
  trace_all(forest_of(mails), [mails.size - 1])[0].sources
}

const question = "My bees have left the hive\nand are hanging in a tree."

test "a quote is found however it's wrapped, and each word counts once" {
  reply = mail("b", 2, text: "> bees have\n>left the hive and are\n> hanging\nFetch a box.")
  expect sources([mail("a", 1, text: question), reply]) == [Source { writer: 0, words: 8 }]
}

test "five words aren't a passage" {
  expect sources([mail("a", 1, text: question), mail("b", 2, text: "> My bees have left the")])
    == []
}

test "a passage that two posts wrote points to neither, unless they're versions of one post" {
  first = mail("a", 1, text: question)
  reply = mail("c", 3, text: "> My bees have left the hive")
  expect sources([first, mail("b", 2, text: question), reply]) == []
  expect sources([first, mail("a", 1, text: question + "\nAn advert"), reply])
    == [Source { writer: 0, words: 6 }]
}

test "a message isn't the source of its own quote" {
  expect sources([mail("a", 1, text: question + "\n> My bees have left the hive")]) == []
}

test "no text makes the split panic" (text: Text) { _ = parts_of(text).own.passages() }

// Texts are drawn from four phrases of three words, so that passages often overlap and repeat.
type Phrase = Int where 0 <= it <= 3
type Phrases = List<Phrase> where it.size <= 8
data Draft { own: Phrases, quoted: Phrases }

fn words_of(phrases: [Phrase]) -> List<Text> {
  phrases.flat_map(phrase => ["a", "b", "c"].map(letter => "{letter}{phrase}"))
}

fn wrapped(phrases: [Phrase], mark: Str, width: Size) -> Text {
  words_of(phrases).chunks(width).map(line => "{mark}{line.join(" ")}\n").join("")
}

// Counts the quoted words that lie in a run of six which only this draft has as its own.
fn plain_count(drafts: [Draft], quoted: [Text], writer: Size) -> Int {
  texts = drafts.map(draft => words_of(draft.own).join(" "))
  var counted = Set<Int>()
  for first in 0..quoted.size - 5 {
    run = quoted[first..first + 6].join(" ")
    if texts[writer].contains(run) and texts.count(text => text.contains(run)) == 1 {
      for word in first..first + 6 { counted.add(word) }
    }
  }

  counted.size
}

test "each source has just the words that a plain search gives it" (drafts: [Draft; 3]) {
  forest = forest_of(List.filled_by(3, at => {
    mail("m{at}", at, text: wrapped(drafts[at].quoted, "> ", 4) + wrapped(drafts[at].own, "", 5))
  }))

  for quoter, found in trace_all(forest, [0, 1, 2]) {
    quoted = words_of(drafts[quoter].quoted)
    expect found.words == quoted.size
    for writer in 0..3 {
      words = found.sources.filter(source => source.writer == writer).sum(source => source.words)
      expect words == if writer == quoter { 0 } else { plain_count(drafts, quoted, writer) }
    }
  }
}

test "a passage is six whole words, in their order" {
  original = mail("a", 1, text: "one two three four five six")
  expect sources([original, mail("b", 2, text: "> one two three four five six")]).size == 1

  altered = each(
    "own two three four five six",
    "one two three four five sixty",
    "one two four three five six",
    "on etwo three four five six",
  )
  expect sources([original, mail("b", 2, text: "> {altered}")]) == []
}

fn quoting(text: Str) -> Text {
  are_quoted(text.lines()).map(is_quoted => if is_quoted { "q" } else { "-" }).join("")
}

expect quoting("Ann wrote:\n> One\n  >> Two\n\n2 > 1") == "-qq--"
expect quoting("> -----Original Message-----\n> One\nYes.") == "qq-"

test "all that's below a divider is quoted, unless the mailer marked its quotes" {
  divider = each("-----Original Message-----", "________________")
  expect quoting("Yes.\n{divider}\nFrom: Bo\n\nOne\n> Two\nThree") == "-qqqqqq"
  expect quoting("Yes.\n{divider}\nFrom: Bo\n\n> One\nNo.\n> Two") == "----q-q"
}

expect quoting("---Original Message---\nTo: Cy\n<cy@x>\nSubject: Hi\n\n> One\nNo.") == "-----q-"

test "the dividers that are only for guesses set nothing apart for a reader" {
  expect quoting(each("From: Bo\nSent: Monday\nOne", "Bo wrote on 2 March:\n\nOne")) == "---"
  expect quoting("---Original Message---\nFrom: Bo\nFrom: Ann\nSent: 1\n> One\nNo.") == "----q-"
}
