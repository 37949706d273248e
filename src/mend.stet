// The whole repair, from what Python read to threads that are ready to print.
import ./archive { Archive, Duplicate, Found, Skipped }
import ./cycles { Cut }
import ./forest { Forest }
import ./guesses { Loose }
import ./mailboxes { Caps, Entry }
import ./outline { Row }
import ./recorded

pub data Threads { forest: Forest, rows: List<Row>, cuts: List<Cut>, loose: List<Loose> }
pub data Mended { threads: Threads, duplicates: List<Duplicate>, skipped: List<Skipped> }

pub fn mend(take entries: List<Entry>, caps: Caps) -> Mended {
  claim identical(result.threads, thread(Archive.gather(old entries, caps).messages))

  Archive { messages, duplicates, skipped } = Archive.gather(entries, caps)
  Mended { threads: thread(messages), duplicates, skipped }
}

fn thread(take messages: List<Found>) -> Threads {
  var forest = Forest.new(messages)
  recorded.link(edit forest)
  loose = guesses.link(edit forest)
  cuts = cycles.break_all(edit forest)
  rows = outline.rows(forest)
  Threads { forest, rows, cuts, loose }
}

pub proof fn order_is_ignored(a: List<Entry>, b: List<Entry>, caps: Caps) {
  require is_permutation(a, b)
  claim if mend(a, caps) returns first {
    if mend(b, caps) returns second { identical(first.threads, second.threads) }
  }

  archive.order_is_ignored(a, b, caps)
}
