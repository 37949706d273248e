test own_id {
  "<a@x>"                 => "a@x"
  "<a @x> (added by mta)" => "a@x"
  "a@x"                   => "a@x"
  "<>"                    => ""
  "unknown"               => ""
  ""                      => ""
}

fn named(references: Str, in_reply_to: Str) -> (Text, List<Text>) {
  found = ancestry("own", references, in_reply_to, Senders([]))
  (found.parent, found.references)
}

test named {
  "", ""                                       => ("", [])
  "<a> <b>", ""                                => ("b", ["a", "b"])
  "<a> <cut", ""                               => ("", ["a"])
  "<a>,<b><b> <cut", "<b>"                     => ("b", ["a", "b"])
  "<a>", "<b>"                                 => ("b", ["a"])
  "<a> <b> <c>", "<b>"                         => ("b", ["a", "b"])
  "<x> <y> <a> <b>", "<b> <y>"                 => ("b", ["a", "b"])
  "", "<b>; from <ann@x> on Monday"            => ("b", [])
  "", "Message from Ann <ann@x> of Monday <b>" => ("b", [])
  "", "Ann <ann@x>'s message of Monday, 10:00:00" => ("", [])
}

test "a topic has no tags or reply marks" {
  expect topic("RE: [Bees] Re[2]: AW:  Swarm   SEASON")
    == Topic { name: "swarm season", tags: ["bees"], is_reply: true }
  expect topic("[Bees] Help") == Topic { name: "help", tags: ["bees"], is_reply: false }
  expect topic("Reminder: dues") == Topic { name: "reminder: dues", is_reply: false }
  expect topic("[urgent]") == Topic { name: "[urgent]", is_reply: false }
  expect topic("Re:") == Topic { name: "", is_reply: true }
}

fn words_in(subject: Str) -> Int { word_count(topic(subject).name) }

test words_in {
  "Re: [Bee keepers] Smoker  trouble" => 2
  "Help - urgent"                     => 3
  "Honey [for sale]"                  => 3
  "Re: [Bees] [Bee keepers list]"     => 0
  "Re:"                               => 0
}

test "no header makes these panic" (header: Text) {
  expect not own_id(header).has(' ')
  expect named(header, header).1.all(id => not id.is_empty())
  _ = topic(header)
}
