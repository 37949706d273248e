// What the site has in it, and what its pages are called.
import ./hiding { Mask, Masked }
import ./contents { Thread, Year }
import ./forest { Forest, Node }
import ./link_names
import ./mend { Threads }
import ./message { Message }
import ./wording { safe }

pub type Site {
  pub readonly forest: read Forest,
  pub readonly threads: List<Thread>,
  pub readonly years: List<Year>,
  pub readonly names: List<Text>,  // each node's lasting name
  mask: Mask,
}

pub fn Site.new(mended: Threads) -> Site {
  claim result.threads.flat_map(thread => thread.rows) == mended.rows

  threads = contents.threads(mended.forest, mended.rows)
  Site {
    forest: mended.forest,
    years: contents.years(threads),
    threads,
    names: link_names.names(mended.forest),
    mask: Mask(mended.forest.messages.map(found => safe(found.message.sender))),
  }
}

// All that a message holds has to pass through this or `lines` on its way to a page.
pub fn Site.hidden(self, text: Str) -> Text { @mask.hide(text).text }

pub fn Site.lines(self, message: Message) -> List<Masked> {
  message.post.text.lines().map(line => @mask.hide(safe(line)))
}

pub fn Site.summary(self) -> Text {
  hidden = @forest.messages.sum(found => @lines(found.message).sum(line => line.count))
  addresses = hidden.with_noun("address", "addresses")
  "Wrote {@pages().size.with_noun("page")}, and hid {addresses} in the text."
}

// A page has the position of its thread or its year.
pub type Page = thread(Size) | year(Size) | index

// Each page comes before those that list it.
pub fn Site.pages(self) -> List<Page> {
  claim every at in 0..@threads.size { result.count(page => page == :thread(at)) == 1 }

  List.filled_by(@threads.size, at => Page.thread(at))
    + List.filled_by(@years.size, at => Page.year(at))
    + [Page.index]
}

pub fn Site.file_name(self, page: Page) -> Text {
  match page {
    :thread(at) => @thread_file(@threads[at])
    :year(at) => year_file(@years[at].number)
    :index => index_file
  }
}

// A thread's year isn't in its page's name, since an older message may turn up and change it.
pub fn Site.thread_file(self, thread: Thread) -> Text {
  "thread-{@names[thread.rows[0].node]}.html"
}

pub fn Site.anchor(self, node: Node) -> Text { "m-{@names[node]}" }

pub const index_file = "index.html"

pub fn year_file(year: Int?) -> Text {
  if year is some(number) { "year-{number}.html" } else { "undated.html" }
}

// Whether a page of some site could have this name.
pub fn is_page_name(file: Str) -> Bool {
  stem = file.strip_suffix(".html") else return false
  match stem.cut('-') {
    ("thread", some(name)) => link_names.is_name(name)
    ("year", some(number)) => number.parse_digits(10) is not none
    else => file == index_file or file == year_file(none)
  }
}
