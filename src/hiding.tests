fn hidden(text: Str, sender: Str = "Ann <ann@x.org>") -> Text { Mask([sender]).hide(text).text }

expect hidden("Write to ann@x.org.") == "Write to ann@…."
expect hidden("Dev <DEV@Mail.Example-2.COM> wrote") == "Dev <DEV@…> wrote"
expect hidden("http://lists.example/options/ann%40x.org") == "http://lists.example/options/ann%40…"
expect hidden("a@x.org@y.org%40z.org") == "a@…@…%40…"
expect hidden("a@1.2.b3.4 a@x.org..uk a@x.org_1") == "a@….4 a@…..uk a@…_1"
expect hidden("a@почта.рф a@例え.jp a@उदाहरण.भारत a@cafe\u{301}.fr") == "a@… a@… a@… a@…"

expect Mask([]).hide("a@x.org, a@x.org and 3@1.50")
  == Masked { text: "a@…, a@… and 3@1.50", count: 2 }

test "what isn't an address stays" {
  text =
    each("3@1.50", "root@localhost or @home.", "a@ x.org", "a@.x.org", "a@x.-y", "x.org", "@", "")
  expect hidden(text) == text
}

test "a sender's address is hidden after at, in any case" {
  expect hidden("[mailto:Ann at X.org] ANN AT X.ORG.") == "[mailto:Ann at …] ANN AT …."
  expect hidden("...ann at x.org, 请联系ann at x.org") == "...ann at …, 请联系ann at …"
  expect hidden("ZOË at Почта.рф", sender: "Zoë@почта.РФ") == "ZOË at …"
}

test "other words before at stay" {
  text = each("Look at x.org", "joann at x.org", "ann at y.org", "ann at x.org.uk", " at x.org")
  expect hidden(text, sender: each("ann@x.org", "k@x.org", "mary.ann@x.org", "")) == text
}

test "a sender's address is found however its header is written" {
  sender = each(
    "ann at x.org (Ann)",
    "ANN AT X.ORG",
    "ann at x.org (Ann <the keeper>)",
    "Ann at home <ann at x.org>",
    "(Ann) ann at x.org",
    "Ann 'ann@x.org'",
    "<mailto:ann@x.org.>",
    "bo@y.org,ann@x.org",
  )
  expect hidden("ann at x.org", sender) == "ann at …"
  expect not hidden(sender, sender).lower_ascii().contains("x.org")
}

test "a name may have any punctuation" {
  name = each("o'neil", "a+b", "_", "\"ann lee\"", "host!ann", "ann%y.org")
  expect hidden("{name} at x.org", sender: "{name} at x.org (Ann)") == "{name} at …"
}

expect hidden("a+b at x.org", sender: "Ann at a+b at x.org <list@y.org>") == "a+b at …"

// The slow model below is written from rule 9 in NOTES.md, for texts that are made of these scraps.
table Scrap | text: Str {
  sign      | "@"
  escape    | "%40"
  at        | " at "
  ann_at    | "ann at "
  loud_at   | "ANN AT "
  domain    | "x.org"
  ending    | ".org"
  letter    | "x"
  accented  | "é"
  digit     | "1"
  dot       | "."
  hyphen    | "-"
  space     | " "
  ellipsis  | "…"
}

fn joined(scraps: [Scrap]) -> Text { scraps.map(scrap => scrap.text).join("") }

fn is_plainly_domain(text: Str) -> Bool {
  runs = text.replace("é", "e").split('.').map(run => "{run}")
  runs.size >= 2
    and runs.all(run => {
      not run.is_empty()
        and run.bytes.all(byte => byte.is_letter() or byte.is_digit() or byte == '-')
    })
    and runs[runs.size - 1][0].is_letter()
}

// Returns the start and the end of each domain that has to be hidden, if ann@x.org is the sender.
fn exposed(text: Str) -> List<(Int, Int)> {
  places: List<Int> = unicode.char_indices(text).map(((at, _)) => at) + [text.size]
  places.filter_map(start => {
    end = try places.last_where(end => end > start and is_plainly_domain(text[start..end]))
    is_anns = " {text[..end].lower_ascii()}".strip_suffix("ann at x.org") is some(before)
      and end - start == "x.org".size
      and not before[before.size - 1].is_letter()
      and not before[before.size - 1].is_digit()
    if is_anns or text[..start].ends_with("@") or text[..start].ends_with("%40") {
      (start, end)
    } else {
      none
    }
  })
}

test "hiding agrees with a slow model, and leaves nothing to hide" (scraps: [Scrap; 12]) {
  text = joined(scraps)
  var expected = copy text
  for _, (start, end) in reverse exposed(text) {
    expected = "{expected[..start]}…{expected[end..]}"
  }

  expect Mask(["ann@x.org"]).hide(text) == Masked { text: expected, count: exposed(text).size }
  expect exposed(hidden(text)).is_empty()
}
