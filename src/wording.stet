// Words that the threads, the report and the site share.
import printf
import time
import ./forest { Forest, Node }
import ./mailboxes { Attachment }
import ./message { Date, Message }

// Messages are #1, #2 and so on, and gaps are G1, G2 and so on.
pub fn label(forest: Forest, node: Node) -> Text {
  if forest.gap(node) is none { "#{node + 1}" } else { "G{node - forest.messages.size + 1}" }
}

// Text from a stranger can't start a line of its own, or send commands to a terminal.
pub fn safe(text: Str) -> Text { printf.replace_control_chars(text.replace("\t", "    ")) }

pub fn safe_or(text: Str, if_empty: Str) -> Text {
  if text.is_empty() { if_empty } else { safe(text) }
}

pub fn sender(message: Message) -> Text { safe_or(message.sender, "(sender unknown)") }

pub fn attachment(file: Attachment) -> Text {
  "Attachment, not shown: {safe(file.name)} ({file.size.with_noun("byte", "bytes")})"
}

pub fn date(shown: Date) -> Text {
  claim result.ends_with(" (on arrival)") == (shown.is_on_arrival and not shown.when.is_unknown)

  moment = shown.when.moment() else return "date unknown"
  clock = time.time_of_day(moment)
  text = "{time.date(moment)} {clock.hour.zero_pad(2)}:{clock.minute.zero_pad(2)} UTC"
  if shown.is_on_arrival { "{text} (on arrival)" } else { text }
}
