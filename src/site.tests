// Tries the rules in NOTES.md on generated archives, which have so few IDs, dates and texts that
// duplicates, shared IDs, gaps, guesses and loops are common.
import html
import random
import ./helpers { arriving, mail, threads_of, threads_text }
import ./mailboxes { Mail }
import ./pages

table Id | word: Str {
  absent | ""
  a      | "a@secret.org"
  b      | "b@secret.org"
  c      | "c@secret.org"
  sender | "bo@secret.org"
}

table Body | text: Str {
  empty    | ""
  swarm    | "My bees are hanging in a tree."
  quoting  | "> My bees are hanging in a tree.\n\nAsk cy@secret.org."
  markup   | "</div><a href=\"/ann%40secret.org\">&amp;"
}

table Sender | header: Str {
  ann        | "Ann <ann@secret.org>"
  pipermail  | "ann at secret.org (Ann)"
  bo         | "bo at SECRET.org"
}

type Step = Int where 0 <= it <= 2

data Draft {
  id: Id,
  time: Step?,
  arrival: Step?,
  references: [Id; 2],
  is_reply: Bool,
  body: Body,
  sender: Sender,
}

// These days are in two years.
fn day(time: Step?) -> Int? { time.map(step => 330 + step * 40) }

fn mails_of(drafts: [Draft]) -> List<Mail> {
  drafts.map(draft => {
    references = draft.references.map(id => id.word).join(" ")
    subject = if draft.is_reply { "Re: Mail for di@secret.org" } else { "Mail for di@secret.org" }
    sent = mail(
      draft.id.word,
      day(draft.time),
      references,
      subject,
      draft.body.text,
      draft.sender.header,
    )
    arriving(day(draft.arrival), sent)
  })
}

fn files_of(drafts: [Draft]) -> Map<Text, Text> {
  threads = threads_of(mails_of(drafts))
  site = Site(threads)
  files = Map.of(site.pages(), page => (site.file_name(page), pages.render(site, page).into_text()))
  expect files.size == site.pages().size
  files
}

fn attributes(source: Str, name: Str) -> List<Text> {
  html.tokens(source).filter_map(token => {
    :start(tag) = token else return none
    tag.get(name).map(value => "{value}")
  })
}

fn words_of(source: Str) -> Text {
  html.tokens(source).map(token => if token is :text(text) { text } else { "" }).join("")
}

test "each row of threads.txt is on one page, with its link and its guess marked" (
  drafts: List<Draft>,
) {
  text = threads_text(mails_of(drafts))
  expected = text.split_text("=".repeat(78)).list()[1..].map(thread => skeleton(thread))
  shown = files_of(drafts).filter_map((name, source) => {
    if name.starts_with("thread-") { skeleton(words_of(source)) } else { none }
  })

  expect shown == expected
}

// A thread's labels, and the lines that say what each replies to.
fn skeleton(thread: Str) -> List<Text> {
  thread.lines().filter_map(line => {
    first = try line.words().first()
    if first is "Reply" | "Follows" | "Probably" { return "{line.trim()}" }
    if first[0] is '#' | 'G' and first[1].is_digit() { "{first}" } else { none }
  })
}

test "every link leads somewhere, and every page and message has a link" (drafts: List<Draft>) {
  files = files_of(drafts)
  var linked: Set<Text> = Set.of(["index.html"])
  for name, source in files {
    expect is_page_name(name) and source.contains(pages.signature.text())

    anchors = attributes(source, "id")
    expect Set.of(anchors).size == anchors.size
    links = attributes(source, "href")
    expect Set.of(links.filter_map(link => link.strip_prefix("#").map(rest => "{rest}")))
      == Set.of(anchors)
    linked.extend(
      links.filter(link => not link.starts_with("#")).map(link => "{link.trim_prefix("./")}")
    )
  }

  expect linked == Set.of(files.keys())
}

test "no address or ID is anywhere in the site" (drafts: List<Draft>) {
  for name, source in files_of(drafts) {
    expect not "{name}{source}".lower_ascii().contains("secret")
  }
}

// Ways to put an address in From, where * stands for it.
table Layout | text: Str {
  bare       | "*"
  named      | "Jo at home <*>"
  nicknamed  | "\"Roy (Bees)\" <*>"
  commented  | "* (Jo <the keeper>)"
  redirected | "(by way of Quin <*>)"
  as_name    | "\"'*'\""
  escaped    | "\"Jo \\\"*\\\"\""
  linked     | "Jo [mailto:*]"
  grouped    | "Keepers:*;"
  sentence   | "via *."
  curly      | "“*”"
  wide       | "山田（*）"
}

table Spelling | sign: Str {
  plain        | "@"
  pipermail    | " at "
  loud         | " AT "
  escaped      | "%40"
}

table Joint | text: Str {
  space     | " "
  comma     | ","
  slash     | "/"
  wide      | "、"
}

data Mailbox { layout: Layout, spelling: Spelling, joint: Joint }

const people: List<Text> = ["jo@secret.org", "O'Neil.K+bees@Secret-2.org", "zoë@mail.secret.org"]

fn from_header(mailboxes: [Mailbox; 3]) -> Text {
  List
    .filled_by(3, at => {
      address = people[at].replace("@", mailboxes[at].spelling.sign)
      "{mailboxes[at].layout.text.replace("*", address)}{mailboxes[at].joint.text}"
    })
    .join("")
}

test "no address in From is anywhere in the site, in any spelling" (mailboxes: [Mailbox; 3]) {
  text = Spelling.all.map(spelling => people.join(" or ").replace("@", spelling.sign)).join("\n")
  post = mail("a", 1, text: "{text}\nLook at open.org", sender: from_header(mailboxes))
  threads = threads_of([post])
  site = Site(threads)
  source = site.pages().map(page => pages.render(site, page).into_text()).join("")
  expect not source.lower_ascii().contains("secret") and source.contains("Look at open.org")
}

test "no address in From joins the replies that name it" (mailboxes: [Mailbox; 3]) {
  replies = people.map(address => mail("", 2, address))
  post = mail("a", 1, sender: from_header(mailboxes))
  expect threads_of([post] + replies).forest.gaps.is_empty()
}

test "any order of reading gives the same site" (drafts: List<Draft>, seed: u32) {
  var shuffled = copy drafts, rng = random.new(seed)
  rng.shuffle(edit shuffled)
  expect files_of(shuffled) == files_of(drafts)
}

// What a node is, in the words of the draft that it came from.
fn Site.what_is(self, node: Node, drafts: [Draft]) -> Text {
  found = @forest.messages.get(node) else return "the gap {@forest.id(node)}"
  draft = drafts[found.place.position - 1]
  post = "{draft.id} {draft.time else -1} {draft.body} {draft.sender == :bo}"
  if draft.id != :absent { return post }

  named = "{post} {found.message.ancestry_if_no_id}"
  if draft.time is not none { return named }
  "{named} {draft.is_reply} {draft.sender} {draft.arrival else -1}"
}

// Gives the links to each message, by what it is and what its thread starts with.
fn lasting_links(drafts: [Draft]) -> Map<(Text, Text), Set<Text>> {
  threads = threads_of(mails_of(drafts))
  site = Site(threads)
  var links = Map<(Text, Text), Set<Text>>()
  for thread in site.threads {
    start = site.what_is(thread.rows[0].node, drafts)
    for row in thread.rows {
      link = "{site.thread_file(thread)}#{site.anchor(row.node)}"
      links.get_or_insert((start, site.what_is(row.node, drafts)), Set()).add(link)
    }
  }

  links
}

test "a link lasts when more mail turns up" (
  drafts: List<Draft>,
  more: List<Draft>,
  arrival: Step?,
) {
  redated = each([], drafts.map(draft => Draft { ..draft, arrival }))
  later = lasting_links(more + redated + drafts)
  for key, links in lasting_links(drafts) {
    if later.get(key) is some(kept) { expect kept.has_all(links) }
  }
}
