// Tries the rules in NOTES.md on generated archives, which have so few IDs, dates and texts that
// duplicates, shared IDs, ties and loops are common.
import random
import ./forest { Link }
import ./helpers { arriving, links_of, mail, mended_of, report_text, threads_of, threads_text }
import ./mailboxes { Mail }
import ./wording { label }

table Id | word: Str {
  absent | ""
  a      | "a"
  b      | "b"
  c      | "c"
  d      | "d"
}

table Body      | text: Str {
  swarm         | "My bees are hanging in a tree."
  honey         | "My honey has set in the jars."
  quoting_swarm | "> My bees are hanging in a tree.\nFetch a box."
  quoting_honey | "> My honey has set in the jars.\nWarm it."
  letters       | "a b c d e f g h i j k l m n o p q r s t"
  quoting_all   | "> a b c d e f g h i j k l m n o p q r s t"
  too_long      | "This text is longer than the cap that these tests set, so it's always skipped."
}

type Day = Int where 0 <= it <= 2
data Draft { id: Id, day: Day?, arrival: Day?, references: [Id; 3], is_reply: Bool, body: Body }

const caps = Caps { text: 60 }

fn Draft.titled(self, title: Str) -> Mail {
  references = @references.map(id => id.word).join(" ")
  subject: Text = if @is_reply { "Re: {title}" } else { title }
  arriving(@arrival, mail(@id.word, @day, references, subject, @body.text))
}

fn mails_of(drafts: [Draft]) -> List<Mail> { drafts.map(draft => draft.titled("Help with bees")) }

test "every message is shown once, or listed as a duplicate or a skip" (drafts: List<Draft>) {
  mended = mended_of(mails_of(drafts + drafts.first_items(2)), caps)
  shown = mended.threads.rows.filter_map(row => mended.threads.forest.messages.get(row.node)?.place)
  places =
    shown + mended.duplicates.map(each => each.place) + mended.skipped.map(each => each.place)
  expect places.map(place => place.position).sorted()
    == List.filled_by(drafts.size + min(drafts.size, 2), at => at + 1)
}

test "a merged copy says what its original says" (drafts: List<Draft>) {
  mails = mails_of(drafts + drafts)
  mended = mended_of(mails, caps)
  for duplicate in mended.duplicates {
    merged = mails[duplicate.place.position - 1]
    kept = mails[mended.threads.forest.messages[duplicate.original].place.position - 1]
    expect merged.text == kept.text and merged.message_id == kept.message_id
    expect merged.unix_seconds == kept.unix_seconds
  }
}

test "any order of reading gives the same threads" (drafts: List<Draft>, seed: u32) {
  var shuffled = mails_of(drafts), rng = random.new(seed)
  rng.shuffle(edit shuffled)
  expect threads_text(shuffled, caps) == threads_text(mails_of(drafts), caps)
}

// Gives each draft a copy that has only its envelope changed.
fn with_copies(drafts: [Draft], arrival: Day?) -> List<Draft> {
  drafts + drafts.map(draft => Draft { ..draft, arrival })
}

test "a message has its Date, or else its copies' earliest envelope, and takes its turn by it" (
  drawn: List<Draft>,
  arrival: Day?,
) {
  drafts = with_copies(drawn, arrival)
  mended = mended_of(mails_of(drafts), caps)
  text = threads_text(mails_of(drafts), caps)
  var days = List<Int>()
  for node, found in mended.threads.forest.messages {
    places = [found.place]
      + mended.duplicates.filter(each => each.original == node).map(each => each.place)
    copies = places.map(place => drafts[place.position - 1])
    (day, date): (Int, Text) = match (
      copies[0].day,
      copies.filter_map(each => each.arrival).min(),
    ) {
      (some(sent), _) => (sent, "1970-01-0{sent + 1} 00:00 UTC")
      (none, some(arrived)) => (arrived, "1970-01-0{arrived + 1} 00:00 UTC (on arrival)")
      (none, none) => (3, "date unknown")
    }

    expect text.contains("#{node + 1} ann@example.org, {date}\n")
    days.push(day)
  }

  expect days.is_sorted()
}

test "envelopes change nothing about what's a duplicate" (drawn: List<Draft>, arrival: Day?) {
  drafts = with_copies(drawn, arrival)
  (dated, bare) = (
    threaded(mails_of(drafts)),
    threaded(mails_of(drafts.map(draft => Draft { ..draft, arrival: none }))),
  )
  expect dated.messages.map(found => (found.message.post, found.message.ancestry)).sorted()
    == bare.messages.map(found => (found.message.post, found.message.ancestry)).sorted()
}

test "moving Dates to the envelopes changes only how they're marked" (drawn: List<Draft>) {
  // A Date does decide what's a duplicate, so no two of these have one text.
  drafts = drawn.filter(draft => draft.body != :too_long)
  dated = List.filled_by(drafts.size, at => Mail {
    ..Draft { ..drafts[at], arrival: none }.titled("Help with bees"),
    text: "{drafts[at].body.text}\n{at}",
  })

  moved = List.filled_by(dated.size, at => {
    if drafts[at].arrival is none { return dated[at] }
    Mail { ..dated[at], unix_seconds: none, envelope_seconds: dated[at].unix_seconds }
  })

  expect threads_text(moved, caps).replace(" (on arrival)", "") == threads_text(dated, caps)
}

test "each row is indented under its parent" (drafts: List<Draft>) {
  threads = threads_of(mails_of(drafts), caps)
  for at, row in threads.rows {
    above = threads.rows[..at].last_where(each => each.depth < row.depth)
    expect above?.node == threads.forest.parent(row.node)
  }

  _ = threads_text(mails_of(drafts), caps)
}

test "a message's own header is followed, unless its link was cut from a loop" (
  drafts: List<Draft>,
) {
  threads = threads_of(mails_of(drafts), caps)
  forest = threads.forest
  for node, found in forest.messages {
    draft = drafts[found.place.position - 1]
    named = draft.references.last_where(id => id != :absent and id != draft.id) else continue
    link = forest.links[node] else {
      expect threads.cuts.any(cut => cut.members[0] == node)
      continue
    }

    expect forest.id(link.parent) == named.word
    holders = forest.messages.count(each => each.message.post.id == named.word)
    is_chosen = holders > 1 and forest.gap(link.parent) is none
    expect (link.basis is :guessed(_)) == is_chosen
  }
}

test "with no reply headers, a message is only joined to one that it quotes" (drafts: List<Draft>) {
  bare = drafts.map(draft => Draft { ..draft, references: [:absent; 3] })
  forest = threads_of(mails_of(bare), caps).forest
  for node, found in forest.messages {
    link = forest.links[node] else continue
    expect link.basis is :guessed(_)
    expect found.message.post.text.contains("> {forest.messages[link.parent].message.post.text}")
  }
}

test "the report names each message once, and explains each guess" (drafts: List<Draft>) {
  mails = mails_of(drafts + drafts.first_items(2))
  mended = mended_of(mails, caps)
  text = report_text(mended, caps)
  report = text.lines()
  for position in 1..=mails.size {
    place = "list.mbox, message {position}"
    expect report.count(
      line => line.ends_with(place) or line.contains("{place} ") or line.contains("{place}:")
    ) == 1
  }

  forest = mended.threads.forest
  for child, link in forest.links {
    prefix = "  {label(forest, child)} probably replies to "
    expect report.count(line => line.starts_with(prefix))
      == if link?.basis is some(:guessed(_)) { 1 } else { 0 }
  }
}

test "the threads show each row with its text, and mark just the guesses" (drafts: List<Draft>) {
  threads = threads_of(mails_of(drafts), caps)
  forest = threads.forest
  text = threads_text(mails_of(drafts), caps)
  blocks =
    text.split_text("\n\n").filter(block => not block.is_empty() and not block.starts_with("="))
  expect blocks.size == threads.rows.size
  for at, row in threads.rows {
    shown = blocks[at].lines().map(line => line.trim())
    expect shown[0].starts_with("{label(forest, row.node)} ")
    expect blocks[at].contains("GUESS") == (forest.links[row.node]?.basis is some(:guessed(_)))
    if forest.parent(row.node) is some(parent) {
      expect shown[1].contains(" {label(forest, parent)} (")
    }

    found = forest.messages.get(row.node) else continue
    expect shown.filter_map(line => line.strip_prefix("| ")).join("\n")
      == drafts[found.place.position - 1].body.text
  }
}

test "a loop loses a guess before a link that a header records" {
  mails = [
    mail("a", 1, "b", text: Body.swarm.text),
    mail("b", 2, "", "Re: Help with bees", Body.quoting_swarm.text),
  ]
  threads = threads_of(mails, caps)
  expect links_of(threads.forest) == "a>b"
  expect threads.cuts is [cut] and cut.link.basis is :guessed(_)
}

fn threaded(mails: [Mail]) -> Forest { threads_of(mails, caps).forest }

// A title can change the order of messages that have one date and ID, and so their nodes.
fn links_by_position(forest: Forest) -> List<(Int, Int)> {
  var links = List<(Int, Int)>()
  for child, found in forest.messages {
    parent = forest.parent(child) else continue
    links.push((found.place.position, forest.messages[parent].place.position))
  }

  links.sorted()
}

test "a short title joins no posts that different titles wouldn't" (drawn: List<Draft>) {
  title = each("Help", "Help  me", "[Bee keepers list] RE: Help", "[Bee keepers list]", "")
  drafts = drawn.map(draft => Draft { ..draft, references: [:absent; 3] })
  alike = threaded(drafts.map(draft => draft.titled(title)))
  apart = threaded(drafts.map(draft => {
    draft.titled("{title} {draft.body.text} {draft.id.word} {draft.day else 3}")
  }))

  expect links_by_position(alike) == links_by_position(apart)
}

test "a reply that names two unrelated posts doesn't put one under the other" {
  (references, in_reply_to) = each(("a", "<b>"), ("a b", "<b> <a>"))
  reply = Mail { ..mail("c", 3, references), in_reply_to }
  expect links_of(threaded([mail("a", 1), mail("b", 2), reply])) == "c>b"
}

test "where References stop short, the link to their end is a guess" {
  reply = each(
    Mail { ..mail("c", 3, "a"), in_reply_to: "<lost>" },
    Mail { ..mail("c", 3), references: "<a> <cut-o" },
  )
  links = threaded([mail("a", 1), reply]).links.filter(link => link?.parent == 0)
  expect links is [some(link)] and link.basis is :guessed(_)
}

data ReplyHeaders { references: [Id; 3], is_cut_off: Bool, in_reply_to: [Id; 2] }

fn bracketed(ids: [Id]) -> Text {
  ids.filter(id => id != :absent).map(id => "<{id.word}>").join(" ")
}

test "a recorded link can be read off one header, as it was written" (drawn: [ReplyHeaders; 3]) {
  forest = threaded(List.filled_by(3, at => Mail {
    ..mail(Id.all[at + 1].word, at),
    references: bracketed(drawn[at].references) + if drawn[at].is_cut_off { " <cu" } else { "" },
    in_reply_to: bracketed(drawn[at].in_reply_to),
  }))

  for child, link in forest.links {
    some(Link { parent, basis }) = link else continue
    if basis is :guessed(_) { continue }

    witness = if basis is :references_of(other, _) { other } else { child }
    references = bracketed(drawn[witness].references.filter(id => id.word != forest.id(witness)))
    answered = bracketed(drawn[witness].in_reply_to)
    (above, below) = ("<{forest.id(parent)}>", "<{forest.id(child)}>")
    if basis is :own_headers {
      expect answered.contains(above)
        or (references.ends_with(above) and not drawn[child].is_cut_off)
    } else {
      expect references.contains("{above} {below}")
      expect not (answered.contains(above) and answered.contains(below))
    }
  }
}

test "replies that name the same person aren't one thread" {
  in_reply_to = each(
    "Message of Mon, 1 Mar 2004 10:00:00 EST from <ann@x>",
    "Ann <ann@x>",
    "<ann@x>'s message of Monday",
    "<no.id> from \"Ann\" at Mar 1, 2004",
  )
  replies = [Mail { ..mail("a", 1), in_reply_to }, Mail { ..mail("b", 900), in_reply_to }]
  expect links_of(threaded(replies)) == ""
}

test "a message's ID is followed without its brackets, or in the middle of a sentence" {
  reply = Mail { ..mail("b", 2), in_reply_to: each("a@x", "Your message <a@x> of Monday") }
  expect links_of(threaded([mail("a@x", 1), reply])) == "b>a@x"
}

test "in any mailer's sentence, a reply follows the message and never the person" {
  person = each("", "Ann ", "\"Lee, Ann\" ", "Friends of the Bee ") + "<ann@x>"
  date = each("Mon, 1 Mar 2004 10:00:00 EST", "\"01 Mar 2004 10:00:00 +0100.\"", "03/01/04")
  about = each(
    "Dr {person}",  // Brackets with nothing around them are an ID, by the standard.
    "{person}'s message of {date}",
    "Message from {person}",
    "Message from {person} of {date}",
    "Message from ann@x (Ann) of {date}",
    "Message of {date} from {person}",
    "Your message of {date}",
  )
  (in_reply_to, has_id) = each((about, false), ("{about} <p@x>", true), ("<p@x>; {about}", true))
  has_references = each(false, true)
  reply = Mail { ..mail("r", 2, if has_references { "p@x" } else { "" }), in_reply_to }
  (others, link) = each(([mail("p@x", 1)], "r>p@x"), ([mail("other", 1)], "r>p@x?"))
  expect links_of(threaded(others + [reply])) == if has_id or has_references { link } else { "" }
}

test "an address is still no parent once a later mailer has copied it into References" {
  reply = Mail { ..mail("r", 1), in_reply_to: "Ann <ann@x>" }
  expect links_of(threaded([reply, mail("s", 2, "ann@x r")])) == "s>r"
  expect links_of(threaded([mail("s", 2, "no.id r")])) == "s>r?"
}

// Puts the sender's address wherever the IDs have a hole.
fn with_addresses(ids: [Id]) -> Text {
  ids.map(id => if id is :absent { "<Ann@Example.org>" } else { "<{id.word}>" }).join(" ")
}

test "senders' addresses among the IDs change nothing in the threads" (
  drawn: List<(Draft, [Id; 2])>,
) {
  // Copies with no ID have to have the same headers to be merged, so these all have one.
  posts = drawn.filter(((draft, _)) => draft.id != :absent)
  plain = posts.map(((draft, answered)) => Mail {
    ..draft.titled("Help with bees"),
    references: bracketed(draft.references),
    in_reply_to: bracketed(answered),
  })

  addressed = List.filled_by(posts.size, at => Mail {
    ..plain[at],
    references: with_addresses(posts[at].0.references),
    in_reply_to: with_addresses(posts[at].1),
  })

  expect threads_text(addressed, caps) == threads_text(plain, caps)
}

test "a reply to a sender's address may still be guessed, however the sender is spelled" {
  (sender, in_reply_to) = each(
    ("Ann <ANN@x>", "<Ann@X>"),
    ("ann at x (Ann)", "<ann@x>"),
    ("ann at x (Ann)", "<ann at x>"),
    ("(Ann) ann@x", "<ann@x>"),
    ("Émile@x", "<émile@x>"),
  )
  asked = mail("a", 1, text: Body.swarm.text, sender: sender)
  reply = mail("r", 2, "", "Re: Help with bees", Body.quoting_swarm.text)
  expect links_of(threaded([asked, Mail { ..reply, in_reply_to }])) == "r>a"
}

test "an address is an ID if a shown message has that ID, or none has that sender" {
  (others, links) = each(
    ([mail("a", 1, sender: "ann@x"), mail("ann@x", 1)], "r>ann@x"),
    ([mail("a", 1, sender: "ann@x"), mail("ann@x", 1, text: Body.too_long.text)], ""),
    ([mail("a", 1), mail("b", 1, text: Body.too_long.text, sender: "ann@x")], "r>ann@x?"),
  )
  expect links_of(threaded(others + [mail("r", 2, "ann@x")])) == links
}

test "an address doesn't decide which copy is shown, or make two posts one" {
  people = [mail("a", 1, sender: "ann@x"), mail("b", 1, sender: "bo@x")]
  expect links_of(threaded(people + [mail("r", 2, "ann@x bo@x"), mail("r", 2, "a")])) == "r>a"
  expect threaded(people + [mail("", 2, "ann@x"), mail("", 2, "bo@x")]).messages.size == 4
}

test "no version of a post starts a thread if another names a parent" (drafts: List<Draft>) {
  stripped = drafts.map(draft => Draft { ..draft, references: [:absent; 3], body: :honey })
  threads = threads_of(mails_of(drafts + stripped), caps)
  for row in threads.rows {
    root = threads.forest.messages.get(row.node)?.message else continue
    if row.depth > 0 or threads.cuts.any(cut => cut.members[0] == row.node) { continue }
    if root.post.id.is_empty() or root.date().when.is_unknown { continue }

    for found in threads.forest.messages {
      if found.message.post.id == root.post.id and found.message.date().when == root.date().when {
        expect found.message.ancestry.parent == ""
      }
    }
  }
}
