const caps = Caps { message: 100, header: 8, text: 10 }

fn admitted(mail: Mail) -> Message { Message.admit(mail, caps, Senders([])) }

test "each size is checked again, in bytes" {
  at_caps = Mail { stored_size: 100, subject: "éééé", text: "0123456789" }
  expect admitted(at_caps).subject == "éééé"
  expect admitted(Mail { ..at_caps, stored_size: 101 }) fails :message_too_large
  expect admitted(Mail { ..at_caps, subject: "éééé!" }) fails :header_too_large
  expect admitted(Mail { ..at_caps, text: "0123456789!" }) fails :text_too_large
}

test "a message isn't its own ancestor" {
  message = admitted(Mail { message_id: "<b>", references: "<a> <b>" })
  expect message.ancestry == Ancestry { parent: "a", references: ["a"], names_itself: true }
}

test "a date that no calendar has is unknown, and sorts last" {
  expect when_of(Int.max_value()).moment() is none
  expect when_of(-1) < when_of(0) and when_of(2_000_000_000) < when_of(none)
}

expect tidied("\n  indented \r\n\nlast\t\n\n") == "  indented\n\nlast"

test "tidying drops nothing but white space and a byte-order mark" (text: Text) {
  expect tidied(text).words().list() == text.trim_prefix("\u{feff}").words().list()
}

expect tidied("\u{feff}Hello") == "Hello"
