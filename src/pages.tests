import html
import ./helpers { arriving, mail, threads_of }
import ./mailboxes { Attachment, Mail }

// The page of the first thread.
fn page_of(mails: [Mail]) -> Text {
  threads = threads_of(mails)
  site = Site(threads)
  thread_page(site, site.threads[0]).into_text()
}

// What a reader sees below the title, with { and } around replies, and « and » around quotes.
fn seen(source: Str) -> Text {
  var shown = "", closers = List<Text>()
  for token in html.tokens(source.cut_text("</style>\n").1 else panic("a page has a style")) {
    match token {
      :text(text) => shown.add(text)
      :start(tag) if tag.name == "div" => {
        is_replies = tag.get("class") == "replies"
        shown.add(if is_replies { "\{" } else { "" })
        closers.push(if is_replies { "}" } else { "" })
      }
      :end("div") => shown.add(closers.pop() else panic("a div is open"))
      :start(tag) if tag.name == "blockquote" => shown.add("«")
      :end("blockquote") => shown.add("»")
      else => {}
    }
  }

  expect closers.is_empty()
  shown.lines().filter(line => not line.is_empty()).join("\n")
}

fn tags_in(source: Str) -> List<html.Tag> {
  html.tokens(source).filter_map(token => if token is :start(tag) { tag } else { none })
}

test "a thread is nested, with its gaps, links and quotes marked" {
  picture = Attachment { name: "a.png", size: 3, digest: "0f" }
  mails = [
    mail("a", 1, text: "My bees are hanging in a tree."),
    Mail { ..mail("c", 2, "a lost", subject: "Dues", sender: ""), attachments: [picture] },
    mail("d", 3, subject: "Re: Help with bees", text: "> My bees are hanging\n> in a tree.\nOh."),
  ]
  expect seen(page_of(mails)) == """
    All years › 1970
    Help with bees
    #1 ann@…
    1970-01-02 00:00 UTC · Lasting link
    My bees are hanging in a tree.
    \{
    G1 [MISSING message]
    Follows #1 (recorded by #2)
    \{
    #2 (sender unknown)
    1970-01-03 00:00 UTC · Lasting link
    Reply to G1 (recorded)
    Subject: Dues
    Attachment, not shown: a.png (3 bytes)
    }
    #3 ann@…
    1970-01-04 00:00 UTC · Lasting link
    Probably a reply to #1 (GUESS)
    «> My bees are hanging
    > in a tree.
    »Oh.
    }
    """
  expect not page_of(mails).contains("lost")
}

test "an uncertain message is marked, without its ID" {
  source = page_of([mail("r", 1, "twice"), mail("twice", 2), mail("twice", 3)])
  expect seen(source).contains("G1 [UNCERTAIN: one of the 2 messages that share an ID]")
  expect not source.contains("twice")
}

test "the nesting stops growing, and replies still link to their parents" {
  chain = List.filled_by(20, at => mail("m{at}", at, if at == 0 { "" } else { "m{at - 1}" }))
  source = page_of(chain)
  expect seen(source).count("\{") == 12

  anchors = tags_in(source).filter_map(tag => tag.get("id").map(id => "#{id}"))
  links = tags_in(source).filter_map(tag => tag.get("href").map(href => "{href}"))
  expect links
    == ["./index.html", "./year-1970.html", anchors[0]]
      + List.filled_by(19, at => at).flat_map(at => [anchors[at + 1], anchors[at]])
}

fn mails_holding(text: Str) -> List<Mail> {
  attachments = [Attachment { name: text, size: 1, digest: "0f" }]
  [
    Mail { ..mail("a", 1, "lost", subject: text, text: text, sender: text), attachments },
    mail("b", 2, "a", subject: "Or {text}", text: "> {text}", sender: "bo at y.org"),
  ]
}

test "what a message holds is shown as typed, and never acts as markup" {
  typed = each("<script>alert(1)</script> &amp; more", "</title><img src=x>", "\"'><!--", "&#64;")
  source = page_of(mails_holding(typed))
  expect seen(source).count(typed) == 6
  expect tags_in(source).map(tag => tag.name)
    == tags_in(page_of(mails_holding("x"))).map(tag => tag.name)
}

test "addresses are hidden in senders, subjects, quotes and attachments' names" {
  source = page_of(mails_holding("cy@z.org, cy%40z.org, Bo at Y.org"))
  expect seen(source).count("cy@…, cy%40…, Bo at …") == 6 and not source.contains(".org")
}

test "control characters are replaced before addresses are looked for" {
  source = page_of([mail("a", 1, text: "\u{1b}[2J\tb\u{1}o at y.org", sender: "b\u{2}o@y.org")])
  expect seen(source).ends_with("\u{fffd}[2J    b\u{fffd}o at …")
}

test "the index lists the years, and each year lists its threads" {
  threads = threads_of([
    mail("a", none, "lost", subject: "Ask <b>cy@x.org</b>", sender: "Bo <bo@y.org>"),
    mail("b", 1, "a"),
    mail("c", 2, subject: "", sender: ""),
    mail("d", 800),
    mail("e", none),
  ])
  site = Site(threads)
  expect seen(index_page(site).text())
    == "Conversations\n1970 2 threads\n1972 1 thread\nUndated 1 thread"
  expect seen(year_page(site, site.years[0]).text()) == """
    All years
    1970
    Ask <b>cy@…</b>
    Bo <bo@…> · 1970-01-02 00:00 UTC · 2 messages
    (no subject)
    (sender unknown) · 1970-01-03 00:00 UTC · 1 message
    """
  expect seen(year_page(site, site.years[2]).text())
    == "All years\nUndated\nHelp with bees\nann@… · date unknown · 1 message"
}

test "an envelope's date is marked on a thread's page, and in its year's list" {
  (day, listed) = each((3, "01-03 00:00 UTC (on arrival)"), (2, "01-03 00:00 UTC"))
  mails = [mail("a", day), arriving(2, mail("b", none, "a"))]
  expect seen(page_of(mails)).contains("\n1970-01-03 00:00 UTC (on arrival) · Lasting link\n")
  expect seen(page_of(mails)).count("on arrival") == 1

  threads = threads_of(mails)
  site = Site(threads)
  expect seen(year_page(site, site.years[0]).text()).ends_with("1970-{listed} · 2 messages")
}

test "an empty site has an index that says so" {
  threads = threads_of([])
  expect seen(index_page(Site(threads)).text()) == "Conversations\nThere are no threads."
}
