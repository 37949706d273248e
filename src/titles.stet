// A thread takes its title from its first message.
import ./forest { Forest }
import ./message { Message }
import ./outline { Row }
import ./wording { safe_or }

// What a thread's title says.
pub data Title { text: Text = "", topic: Text = "", tags: Set<Text> = Set() }

// `thread` may run on into the threads after it.
pub fn Title.of(forest: Forest, thread: [Row]) -> Title {
  first = first_message(forest, thread)
  Title {
    text: safe_or(first.subject, "(no subject)"),
    topic: first.post.topic,
    tags: Set.of(first.tags),
  }
}

pub fn first_message(forest: Forest, thread: [Row]) -> read Message {
  row = thread.first_where(row => forest.gap(row.node) is none)
    else panic("every thread has a message")
  forest.messages[row.node].message
}

// A reply's subject is only shown if it says something else.
pub fn Title.subject_line(self, message: Message) -> Text? {
  is_covered = message.post.topic == @topic and message.tags.all(tag => @tags.has(tag))
  if is_covered { none } else { "Subject: {safe_or(message.subject, "(none)")}" }
}
