// Cuts the rows into threads, and files those by year.
import time
import ./forest { Forest }
import ./message { Date }
import ./outline { Row }

// `date` is that of its earliest dated message.
pub data Thread { rows: List<Row>, date: Date, message_count: Size }

// `number` is none for the undated threads.
pub data Year { number: Int?, threads: List<Thread> }

pub fn Thread.year(self) -> Int? {
  @date.when.moment().map(moment => Int(time.date(moment).year))
}

pub fn threads(forest: Forest, rows: [Row]) -> List<Thread> {
  // No row is lost, repeated or moved.
  claim result.flat_map(thread => thread.rows) == rows

  parts = split(rows)
  all = parts.map(part => thread_of(forest, part))
  proof flat_map_same(all, thread => thread.rows, parts, part => part)
  all
}

fn thread_of(forest: Forest, rows: [Row]) -> Thread {
  claim result.rows == rows

  dates = rows.filter_map(row => forest.messages.get(row.node)?.message.date())
  date = dates.min() else panic("every thread has a message")
  Thread { rows, date, message_count: dates.size }
}

fn split(rows: [Row]) -> List<List<Row>> {
  claim result.flat_map(part => part) == rows

  var parts = List<List<Row>>()
  for at, row in rows {
    invariant parts.flat_map(part => part) == rows[..at]

    if row.depth == 0 { parts.push([]) }
    parts[parts.size - 1].push(row)
  }

  parts
}

// The years and their threads are oldest first. That may not be the order of threads.txt, since a
// reply can be dated before the message that starts its thread.
pub fn years(all: [Thread]) -> List<Year> {
  by_year = all.sorted_by(thread => thread.date.when).group_by(thread => thread.year())
  by_year.map((number, filed) => Year { number, threads: filed })
}
