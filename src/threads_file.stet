// Writes threads.txt. It names no archive file, so it depends on the messages alone.
import ./forest { Forest, Gap, Link }
import ./mend { Threads }
import ./message { Message }
import ./outline { Row }
import ./wording { label, safe, safe_or }

// Deeper replies stay at this level, so that they fit on a page. Each still names its parent.
const max_indent = 12

// What a thread's title says. A reply's subject is only shown if it says something else.
data Title { topic: Text = "", tags: Set<Text> = Set() }

fn Title.covers(self, message: Message) -> Bool {
  message.post.topic == @topic and message.tags.all(tag => @tags.has(tag))
}

pub fn write<E>(threads: Threads, add: fn([u8]) fails E) {
  var title = Title {}
  for at, row in threads.rows {
    if row.depth == 0 {
      first = first_message(threads.forest, threads.rows[at..])
      title = Title { topic: first.post.topic, tags: Set.of(first.tags) }
      add("{"=".repeat(78)}\n{safe_or(first.subject, "(no subject)")}\n\n")
    }

    indent = "    ".repeat(min(row.depth, max_indent))
    for line in lines(threads.forest, row, title) { add("{indent}{line}\n") }
    add("\n")
  }
}

fn first_message(forest: Forest, thread: [Row]) -> read Message {
  row = thread.first_where(row => forest.gap(row.node) is none)
    else panic("every thread has a message")
  forest.messages[row.node].message
}

fn lines(forest: Forest, row: Row, title: Title) -> List<Text> {
  // A row that has a parent says so below its heading, and says there whether that's a guess.
  claim if forest.links[row.node] is some(link) {
    result.size > 1 and result[1].ends_with("(GUESS)") == (link.basis is :guessed(_))
  }

  var shown: List<Text> = ["{label(forest, row.node)} {heading(forest, row)}"]
  if forest.links[row.node] is some(link) { shown.push(link_line(forest, link)) }
  if forest.gap(row.node) is not none { return shown }

  message = forest.messages[row.node].message
  if not title.covers(message) { shown.push("Subject: {safe_or(message.subject, "(none)")}") }

  for line in message.post.text.lines() {
    shown.push(if line.is_empty() { "|" } else { "| {safe(line)}" })
  }

  for each in message.post.attachments {
    shown.push("Attachment, not shown: {safe(each.name)} ({each.size.with_noun("byte", "bytes")})")
  }

  shown
}

fn heading(forest: Forest, row: Row) -> Text {
  if forest.gap(row.node) is some(gap) { return gap_heading(gap) }
  message = forest.messages[row.node].message
  "{safe_or(message.sender, "(sender unknown)")}, {wording.date(message.post.sent)}"
}

fn gap_heading(gap: Gap) -> Text {
  if gap.holders.is_empty() { return "[MISSING message <{safe(gap.id)}>]" }
  "[UNCERTAIN: one of the {gap.holders.size} messages with the ID <{safe(gap.id)}>]"
}

fn link_line(forest: Forest, link: Link) -> Text {
  claim result.ends_with("(GUESS)") == (link.basis is :guessed(_))

  parent = label(forest, link.parent)
  match link.basis {
    :own_headers => "Reply to {parent} (recorded)"
    :references_of(witness, _) => "Follows {parent} (recorded by {label(forest, witness)})"
    :guessed(_) => "Probably a reply to {parent} (GUESS)"
  }
}
