// The whole repair, from what Python read to threads that are ready to print.
import ./archive { Archive, Duplicate, Found, Skipped }
import ./cycles { Cut }
import ./forest { Forest }
import ./guesses { Loose }
import ./mailboxes { Caps, Entry }
import ./outline { Row }
import ./recorded

pub data Threads { forest: Forest, rows: List<Row>, cuts: List<Cut>, loose: List<Loose> }
pub data Mended { threads: Threads, duplicates: List<Duplicate>, skipped: List<Skipped> }

pub fn mend(take entries: List<Entry>, caps: Caps) -> Mended {
  claim identical(result.threads, thread(Archive.gather(old entries, caps).messages))
  claim is_complete(result, old entries, caps)
  claim archive.keeps_dates(old entries, result.threads.forest.messages)
  claim respects_headers(result.threads)

  Archive { messages, duplicates, skipped } = Archive.gather(entries, caps)
  Mended { threads: thread(messages), duplicates, skipped }
}

// Each entry has one row in the threads, is a copy of a message that has, or is listed as skipped.
pub spec fn is_complete(mended: Mended, entries: [Entry], caps: Caps) -> Bool {
  kept = mended.threads.forest.messages
  archive.accounts_for(entries, kept, mended.duplicates, mended.skipped)
    and archive.obeys_caps(entries, caps, kept, mended.skipped)
    and archive.are_copies(mended.duplicates, entries, caps, kept)
    and has_a_row_each(mended.threads)
}

spec fn has_a_row_each(threads: Threads) -> Bool {
  every node in 0..threads.forest.messages.size { threads.rows.count(row => row.node == node) == 1 }
}

// A reply stays under the ID that its own headers name, unless that link was cut from a loop.
spec fn respects_headers(threads: Threads) -> Bool {
  every node in 0..threads.forest.messages.size {
    threads.forest.follows_header(node)
      or (threads.forest.links[node] is none and cycles.is_cut(threads.cuts, node))
  }
}

fn thread(take messages: List<Found>) -> Threads {
  claim result.forest.messages == old messages
  claim has_a_row_each(result)
  claim respects_headers(result)

  var forest = Forest.new(messages)
  recorded.link(edit forest)
  loose = guesses.link(edit forest)
  cuts = cycles.break_all(edit forest)
  rows = outline.rows(forest)
  Threads { forest, rows, cuts, loose }
}

pub proof fn order_is_ignored(a: List<Entry>, b: List<Entry>, caps: Caps) {
  require is_permutation(a, b)
  claim if mend(a, caps) returns first {
    if mend(b, caps) returns second { identical(first.threads, second.threads) }
  }

  archive.order_is_ignored(a, b, caps)
}
