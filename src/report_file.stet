// Writes report.txt, which explains each repair and says where each message came from.
import ./archive { Skipped }
import ./cycles { Cut }
import ./evidence { Doubt, Evidence, Subjects, Timing }
import ./forest { Forest, Guess, Node }
import ./guesses { Loose }
import ./headers
import ./mailboxes { Caps, Place, SkipReason }
import ./mend { Mended }
import ./wording { label, safe }

data Section { title: Str, lines: List<Text> }

pub fn write<E>(mended: Mended, caps: Caps, add: fn([u8]) fails E) {
  add("{summary(mended)}\nThe labels are those in threads.txt. Dates are in UTC.\n")
  for section in sections(mended, caps) {
    add("\n{section.title} ({section.lines.size.with_commas()})\n")
    for line in section.lines { add("  {line}\n") }
  }
}

pub fn summary(mended: Mended) -> Text {
  messages = mended.threads.forest.messages.size.with_noun("message")
  threads = mended.threads.rows.count(row => row.depth == 0).with_noun("thread")
  duplicates = mended.duplicates.size.with_noun("duplicate")
  "{messages} in {threads}, {duplicates} merged, {mended.skipped.size.with_commas()} skipped."
}

fn sections(mended: Mended, caps: Caps) -> List<Section> {
  // Every skip and every duplicate gets a line.
  claim result.size > 1
  claim result[0].title == "Skipped" and result[0].lines.size == mended.skipped.size
  claim result[1].title == "Duplicates merged" and result[1].lines.size == mended.duplicates.size

  forest = mended.threads.forest
  duplicates = mended.duplicates.map(each => {
    "{place(each.place)} is a copy of {label(forest, each.original)}"
  })

  loose = mended.threads.loose.map(each => loose_line(forest, each))
  var all: List<Section> = [
    Section { title: "Skipped", lines: mended.skipped.map(each => skip_line(each, caps)) },
    Section { title: "Duplicates merged", lines: duplicates },
    Section { title: "Different messages with one ID, all kept", lines: shared_ids(forest) },
    Section { title: "Gaps", lines: gaps(mended) },
    Section { title: "Links recorded by another message", lines: borrowed_links(forest) },
    Section { title: "Links guessed", lines: guessed_links(forest) },
    Section { title: "Likely replies left unlinked", lines: loose },
    Section { title: "Loops broken", lines: loops(forest, mended.threads.cuts) },
  ]

  arrivals = envelope_dates(forest)
  if not arrivals.is_empty() {
    all.push(Section { title: "Dates taken from envelopes", lines: arrivals })
  }

  all.push(Section { title: "Where each message came from", lines: sources(forest) })
  all
}

fn place(found: Place) -> Text {
  if found.position == 0 { return safe(found.file) }
  "{safe(found.file)}, message {found.position}"
}

fn labels(forest: Forest, nodes: [Node], separator: Str) -> Text {
  nodes.map(node => label(forest, node)).join(separator)
}

fn skip_line(skipped: Skipped, caps: Caps) -> Text {
  id = headers.own_id(skipped.skip.message_id)
  named = if id.is_empty() { "" } else { " <{safe(id)}>" }
  "{place(skipped.place)}{named}: {why_skipped(skipped.skip.reason, caps)}"
}

fn why_skipped(reason: SkipReason, caps: Caps) -> Text {
  match reason {
    :message_too_large => "it's over the cap of {caps.message.with_commas()} bytes"
    :header_too_large => "a header is over the cap of {caps.header.with_commas()} bytes"
    :text_too_large => "its text is over the cap of {caps.text.with_commas()} bytes"
    :not_mail => "it doesn't begin with mail (any messages further down were read)"
    :compressed => "it's compressed, so put an unpacked copy in the folder"
    :not_a_file => "it's a link or a special file, which is never opened"
    :unreadable(why) => "it couldn't be read ({safe(why)})"
  }
}

fn shared_ids(forest: Forest) -> List<Text> {
  forest.holders.filter_map((id, nodes) => {
    if nodes.size > 1 { "<{safe(id)}> is used by {labels(forest, nodes, ", ")}" } else { none }
  })
}

fn gaps(mended: Mended) -> List<Text> {
  forest = mended.threads.forest
  skipped_ids = Set.of(mended.skipped.map(each => headers.own_id(each.skip.message_id)))
  mended.threads.rows.filter_map(row => {
    gap = try forest.gap(row.node)
    why = if not gap.holders.is_empty() {
      "could be any of {labels(forest, gap.holders, ", ")}"
    } else if skipped_ids.has(gap.id) {
      "was skipped"
    } else {
      "isn't in the archives"
    }

    "{label(forest, row.node)} stands for <{safe(gap.id)}>, which {why}"
  })
}

fn borrowed_links(forest: Forest) -> List<Text> {
  var lines = List<Text>()
  for child, link in forest.links {
    if link is some(made) and made.basis is :references_of(witness, _) {
      pair = labels(forest, [child, made.parent], " follows ")
      lines.push("{pair} in the References of {label(forest, witness)}")
    }
  }

  lines
}

fn guessed_links(forest: Forest) -> List<Text> {
  var lines = List<Text>()
  for child, link in forest.links {
    if link is some(made) and made.basis is :guessed(guess) {
      pair = labels(forest, [child, made.parent], " probably replies to ")
      lines.push("{pair}: {why_guessed(forest, guess)}")
    }
  }

  lines
}

fn why_guessed(forest: Forest, guess: Guess) -> Text {
  match guess {
    :quotation(found) => describe(found)
    :quoted_holder => "several messages have its parent's ID, and it quotes this one most"
    :first_version => "several versions of one post have its parent's ID, and this is the first"
    :beside_version(version) =>
      "{label(forest, version)} is a version of the same post, and names this one"
    :end_of_references(witness) =>
      "the References of {label(forest, witness)} stop short of its parent, and end with this one"
  }
}

fn describe(found: Evidence) -> Text {
  words = "{found.matched_words} of its {found.quoted_words} quoted words are that post's alone"
  "{words}, {describe_subjects(found.subjects)}, and {describe_timing(found.timing)}"
}

table describe_subjects(subjects: Subjects) -> Str {
  :same      => "the subjects match"
  :too_short => "the subject is too short to count"
  :different => "the subjects don't match"
}

table describe_timing(timing: Timing) -> Text {
  :soon_after => "it came within {evidence.window_days} days"
  :long_after => "it came over {evidence.window_days} days later"
  :before     => "it came first"
  :unknown    => "a date is unknown"
}

fn loose_line(forest: Forest, loose: Loose) -> Text {
  why: Text = match loose.why {
    :quotes_nothing => "quotes nothing, and a subject is never enough"
    :no_source => "quotes no passage that just one other post wrote"
    :tied_sources => "quotes several posts equally"
    :doubted(source, found, doubt) =>
      "quotes {label(forest, source)}, but {describe_doubt(doubt)}: {describe(found)}"
  }

  "{label(forest, loose.node)} {why}"
}

table describe_doubt(doubt: Doubt) -> Str {
  :not_a_reply                     => "nothing marks it as a reply"
  :sent_before or :sent_long_after => "the dates don't fit"
  :too_few_words                   => "the quote is too short"
  :mostly_other_words              => "most of the quote is from elsewhere"
}

fn loops(forest: Forest, cuts: [Cut]) -> List<Text> {
  var lines = cuts.map(cut => {
    (child, parent) = (label(forest, cut.members[0]), label(forest, cut.link.parent))
    circle = "{labels(forest, cut.members, " -> ")} -> {child}"
    "{circle} was a loop of replies, so {child} no longer follows {parent}"
  })

  for node, found in forest.messages {
    if found.message.ancestry.names_itself {
      lines.push("{label(forest, node)} named its own ID as an ancestor, which was ignored")
    }
  }

  lines
}

fn envelope_dates(forest: Forest) -> List<Text> {
  var lines = List<Text>()
  for node, found in forest.messages {
    date = found.message.date()
    if date.is_on_arrival {
      lines.push("{label(forest, node)} is dated {wording.date(date)}")
    }
  }

  lines
}

fn sources(forest: Forest) -> List<Text> {
  List.filled_by(forest.messages.size, node => {
    id = if forest.id(node).is_empty() { "(no ID)" } else { "<{safe(forest.id(node))}>" }
    "{label(forest, node)} {id} is {place(forest.messages[node].place)}"
  })
}
