import ./helpers { arriving, mail, threads_of }
import ./mailboxes { Attachment, Mail }

fn names_of(mails: [Mail]) -> List<Text> { names(threads_of(mails).forest) }

// These digests were worked out apart from the program. If one changes, published links break.
test "names are the same in every release" {
  picture = Attachment { name: "a.png", size: 3, digest: "0f" }
  unnamed = mail("", none, "lost", subject: "[Bees] Help")
  expect names_of([
    Mail { ..mail("a", 1, text: "Hello."), attachments: [picture] },
    unnamed,
    unnamed,
  ])
    == [
      "ccf4daa81d3ca3607188", "ae3736fe08c2eb7907c5", "ae3736fe08c2eb7907c5-2",
      "27dedb47e3d83ce09396",
    ]
  expect names_of([arriving(1, unnamed)])[0] == "2f097772ffceb1eda662"
}

test "a name doesn't depend on which copy is shown" {
  fuller =
    mail("b", 2, "a", subject: "Re: [Bees] HELP WITH BEES", sender: "ann at example.org (Ann)")
  expect names_of([mail("b", 2), fuller])[0] == names_of([mail("b", 2)])[0]

  respelled = mail("", 2, subject: "HELP WITH BEES", sender: "Ann <ann@example.org>")
  expect names_of([mail("", 2), respelled]) == names_of([mail("", 2)])
}

test "a name doesn't depend on an envelope, if its message has an ID or a Date" {
  sent = each(mail("a", none), mail("", 2))
  expect names_of([arriving(1, sent)]) == names_of([sent])
}

test "a name doesn't depend on who else has posted" {
  reply = mail("", 1, "bo@y.org")
  expect names_of([reply, mail("b", 2, sender: "bo@y.org")])[0] == names_of([reply])[0]
}

test "a message never takes the name of one that's nearly the same" {
  alike = [
    mail("", none),
    mail("", 0),
    mail("", 0, "a"),
    mail("", 0, subject: "[Bees] Help with bees"),
    mail("", none, subject: "Re: Help with bees"),
    mail("", none, sender: "Ann <ann@example.org>"),
    mail("a", none),
    mail("a", none, text: "Hello."),
  ]
  together = names_of(alike)
  expect together.all(name => not name.has('-'))
  expect together.has(names_of([alike[each(0..8)]])[0])
}

test "only what could be a name is taken for one" {
  expect names_of([mail("", none), mail("", none)]).all(name => is_name(name))
  digest = "0123456789abcdef0123"
  expect not is_name(
    each("", "notes", "{digest}4", "{digest}-", "{digest}-old", digest.upper_ascii())
  )
}
