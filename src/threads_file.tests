import ./helpers { arriving, mail, threads_text }
import ./mailboxes { Attachment, Mail }

test "a thread is indented, with its gaps and links marked" {
  picture = Attachment { name: "a.png", size: 3, digest: "0f" }
  mails = [
    mail("a", 1, text: "One.\n\nTwo."),
    Mail { ..mail("c", none, "a b", subject: "Dues", sender: ""), attachments: [picture] },
  ]
  expect threads_text(mails) == """
    {"=".repeat(78)}
    Help with bees

    #1 ann@example.org, 1970-01-02 00:00 UTC
    | One.
    |
    | Two.

        G1 [MISSING message <b>]
        Follows #1 (recorded by #2)

            #2 (sender unknown), date unknown
            Reply to G1 (recorded)
            Subject: Dues
            Attachment, not shown: a.png (3 bytes)


    """
}

test "a message can't forge a heading or reach the terminal" {
  text = threads_text([mail("a", 1, subject: "x\n#2 bo", text: "\u{1b}[2J\r#3 cy\n#4 di")])
  expect text.lines().count(line => line.starts_with("#")) == 1
  expect not text.has(0x1b) and not text.has('\r')
}

test "the indent stops growing, and replies still name their parents" {
  chain = List.filled_by(20, at => mail("m{at}", at, if at == 0 { "" } else { "m{at - 1}" }))
  expect threads_text(chain).contains("\n{" ".repeat(48)}Reply to #19 (recorded)\n")
}

test "a guess is marked" {
  asked = "My bees are hanging in a tree."
  text = threads_text([
    mail("a", 1, text: asked),
    mail("b", 2, subject: "Re: Help with bees", text: "> {asked}"),
  ])
  expect text.contains("\n    Probably a reply to #1 (GUESS)\n") and not text.contains("recorded")
}

test "a reply's subject is shown if it adds a tag" {
  subjects = ["[Bees] [CANCELLED] Picnic", "Re: [BEES] Picnic", "Re: Picnic"]
  replies = subjects.map(subject => mail(subject, 2, "a", subject))
  text = threads_text([mail("a", 1, subject: "[Bees] Picnic")] + replies)
  expect text.count("Subject: ") == 1 and text.contains("Subject: [Bees] [CANCELLED] Picnic\n")
}

test "an envelope's date is marked, and orders the replies" {
  text =
    threads_text([arriving(9, mail("a", 1)), mail("b", 3, "a"), arriving(2, mail("c", none, "a"))])
  expect text.lines().filter(line => line.contains("@")) == [
    "#1 ann@example.org, 1970-01-02 00:00 UTC",
    "    #2 ann@example.org, 1970-01-03 00:00 UTC (on arrival)",
    "    #3 ann@example.org, 1970-01-04 00:00 UTC",
  ]
}
