// Writes the site's pages. They're built as Html, which escapes any text that's put in it.
import markup
import ./contents { Thread, Year }
import ./forest { Gap, Link, Node }
import ./message { Message }
import ./quotes
import ./site { Page, Site, index_file, year_file }
import ./titles { Title }
import ./wording { label }

const head: Html = embed "head.html"

// Tells a page that this program wrote, in any release, from one that the site's owner did.
pub const signature: Html = `<meta name="generator" content="mend-threads">`

pub fn render(site: Site, page: Page) -> Html {
  match page {
    :thread(at) => thread_page(site, site.threads[at])
    :year(at) => year_page(site, site.years[at])
    :index => index_page(site)
  }
}

fn document(title: Str, way_back: Html, body: [Html]) -> Html {
  """
    <!doctype html>
    <html lang="en">
    <meta charset="utf-8">
    {signature}
    <title>{title}</title>
    {head}{way_back}
    <main>
    <h1>{title}</h1>
    {body}</main>
    </html>

    """
}

fn year_name(year: Int?) -> Text {
  if year is some(number) { "{number}" } else { "Undated" }
}

fn index_page(site: Site) -> Html {
  if site.years.is_empty() {
    return document("Conversations", "", ["<p>There are no threads.</p>\n"])
  }

  items = site.years.map(year => year_item(year))
  document("Conversations", "", ["<ul>\n{items}</ul>\n"])
}

fn year_item(year: Year) -> Html {
  count = year.threads.size.with_noun("thread")
  "<li>{year_link(year.number)} <span class=\"note\">{count}</span></li>\n"
}

fn year_link(year: Int?) -> Html { "<a href=\"./{year_file(year)}\">{year_name(year)}</a>" }

fn index_link() -> Html { "<a href=\"./{index_file}\">All years</a>" }

fn year_page(site: Site, year: Year) -> Html {
  items = year.threads.map(thread => thread_item(site, thread))
  document(year_name(year.number), "<nav>{index_link()}</nav>", ["<ul>\n{items}</ul>\n"])
}

fn thread_item(site: Site, thread: Thread) -> Html {
  title = site.hidden(Title.of(site.forest, thread.rows).text)
  sender = site.hidden(wording.sender(titles.first_message(site.forest, thread.rows)))
  count = thread.message_count.with_noun("message")
  """
    <li><a href="./{site.thread_file(thread)}">{title}</a>
    <p class="note"><bdi>{sender}</bdi> · {wording.date(thread.date)} · {count}</p></li>

    """
}

fn thread_page(site: Site, thread: Thread) -> Html {
  // Each row is laid out once, in its turn.
  claim article.calls.size == thread.rows.size
  claim before article(_, node, _) { thread.rows.get(article.calls.size)?.node == node }

  title = Title.of(site.forest, thread.rows)
  var body = List<Html>()
  for at, row in thread.rows {
    next_indent = thread.rows.get(at + 1)?.indent() else 0
    body.push("{article(site, row.node, title)}{nesting(row.indent(), next_indent)}")
  }

  document(site.hidden(title.text), "<nav>{index_link()} › {year_link(thread.year())}</nav>", body)
}

// Opens or closes the boxes that replies are in, to get from one indent to the next.
fn nesting(from: Size, to: Size) -> List<Html> {
  tag: Html = if to > from { "<div class=\"replies\">\n" } else { "</div>\n" }
  List.filled((to - from).abs(), tag)
}

fn article(site: Site, node: Node, title: Title) -> Html {
  claim if site.forest.links[node] is some(link) {
    result.text().contains(link_line(site, link).text())
  }

  claim if site.forest.messages.get(node) is some(found) and found.message.date().is_on_arrival {
    result.text().contains(" (on arrival)")
  }

  anchor = site.anchor(node)
  reply: Html = if site.forest.links[node] is some(link) { link_line(site, link) } else { "" }
  if site.forest.gap(node) is some(gap) {
    return """
      <article id="{anchor}" class="gap">
      <h2>{label(site.forest, node)} {gap_heading(gap)}</h2>
      {reply}</article>

      """
  }

  message = site.forest.messages[node].message
  subject: Html = if title.subject_line(message) is some(line) { note(site, line) } else { "" }
  attachments = message.post.attachments.map(each => note(site, wording.attachment(each)))
  """
    <article id="{anchor}">
    <h2>{label(site.forest, node)} <bdi>{site.hidden(wording.sender(message))}</bdi></h2>
    <p class="note">{wording.date(message.date())} · <a href="#{anchor}">Lasting link</a></p>
    {reply}{subject}<div class="text">{text(site, message)}</div>
    {attachments}</article>

    """
}

fn note(site: Site, line: Str) -> Html { "<p class=\"note\">{site.hidden(line)}</p>\n" }

// The ID is left out, since it may be an address.
fn gap_heading(gap: Gap) -> Text {
  if gap.holders.is_empty() { return "[MISSING message]" }
  "[UNCERTAIN: one of the {gap.holders.size} messages that share an ID]"
}

fn link_line(site: Site, link: Link) -> Html {
  claim result.text().ends_with("(GUESS)</strong></p>\n") == (link.basis is :guessed(_))

  parent: Html = "<a href=\"#{site.anchor(link.parent)}\">{label(site.forest, link.parent)}</a>"
  match link.basis {
    :own_headers => "<p class=\"note\">Reply to {parent} (recorded)</p>\n"
    :references_of(witness, _) =>
      "<p class=\"note\">Follows {parent} (recorded by {label(site.forest, witness)})</p>\n"
    :guessed(_) => "<p class=\"guess\"><strong>Probably a reply to {parent} (GUESS)</strong></p>\n"
  }
}

fn text(site: Site, message: Message) -> List<Html> {
  lines = site.lines(message)
  var blocks = List<Html>(), start = 0
  for run in quotes.are_quoted(message.post.text.lines()).chunks_by(is_quoted => is_quoted) {
    block = lines[start..start + run.size].map(line => "{line.text}\n").join("")
    blocks.push(if run[0] { "<blockquote>{block}</blockquote>" } else { "{block}" })
    start += run.size
  }

  blocks
}
