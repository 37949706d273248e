// Writes threads.txt. It names no archive file, so it depends on the messages alone.
import ./forest { Forest, Gap, Link }
import ./mend { Threads }
import ./outline { Row }
import ./titles { Title }
import ./wording { label, safe }

pub fn write<E>(threads: Threads, add: fn([u8]) fails E) {
  var title = Title {}
  for at, row in threads.rows {
    if row.depth == 0 {
      title = Title.of(threads.forest, threads.rows[at..])
      add("{"=".repeat(78)}\n{title.text}\n\n")
    }

    indent = "    ".repeat(row.indent())
    for line in lines(threads.forest, row, title) { add("{indent}{line}\n") }
    add("\n")
  }
}

fn lines(forest: Forest, row: Row, title: Title) -> List<Text> {
  // A row that has a parent says so below its heading, and says there whether that's a guess.
  claim if forest.links[row.node] is some(link) {
    result.size > 1 and result[1].ends_with("(GUESS)") == (link.basis is :guessed(_))
  }

  // A message's heading says whether its date came from an envelope.
  claim if forest.messages.get(row.node) is some(found) {
    result.size > 0 and result[0].ends_with(" (on arrival)") == found.message.date().is_on_arrival
  }

  var shown: List<Text> = ["{label(forest, row.node)} {heading(forest, row)}"]
  if forest.links[row.node] is some(link) { shown.push(link_line(forest, link)) }
  if forest.gap(row.node) is not none { return shown }

  message = forest.messages[row.node].message
  if title.subject_line(message) is some(line) { shown.push(line) }

  for line in message.post.text.lines() {
    shown.push(if line.is_empty() { "|" } else { "| {safe(line)}" })
  }

  for each in message.post.attachments { shown.push(wording.attachment(each)) }

  shown
}

fn heading(forest: Forest, row: Row) -> Text {
  if forest.gap(row.node) is some(gap) { return gap_heading(gap) }
  message = forest.messages[row.node].message
  "{wording.sender(message)}, {wording.date(message.date())}"
}

fn gap_heading(gap: Gap) -> Text {
  if gap.holders.is_empty() { return "[MISSING message <{safe(gap.id)}>]" }
  "[UNCERTAIN: one of the {gap.holders.size} messages with the ID <{safe(gap.id)}>]"
}

fn link_line(forest: Forest, link: Link) -> Text {
  claim result.ends_with("(GUESS)") == (link.basis is :guessed(_))

  parent = label(forest, link.parent)
  match link.basis {
    :own_headers => "Reply to {parent} (recorded)"
    :references_of(witness, _) => "Follows {parent} (recorded by {label(forest, witness)})"
    :guessed(_) => "Probably a reply to {parent} (GUESS)"
  }
}
