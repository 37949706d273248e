import ./helpers { arriving, mail, name_of, threads_of }
import ./mailboxes { Mail }

// Lists each year's threads, as the first row's ID and the number of messages.
fn filed(mails: [Mail]) -> List<Text> {
  mended = threads_of(mails)
  years(threads(mended.forest, mended.rows)).map(year => {
    listed =
      year.threads.map(each => "{name_of(mended.forest, each.rows[0].node)}:{each.message_count}")
    "{year.number else 0} {listed.join(" ")}"
  })
}

expect filed([]) == []

test "years with threads are oldest first, and the undated come last" {
  mails = [mail("u", none), mail("c", 800), mail("b", 2), mail("a", 1), mail("r", 400, "a")]
  expect filed(mails) == ["1970 a:2 b:1", "1972 c:1", "0 u:1"]
}

test "a thread has the date of its earliest dated message, wherever that is" {
  mails = [
    mail("a", 400),
    mail("b", 800),
    mail("early", 1, "b"),
    mail("u", none),
    mail("r", 2, "u"),
  ]
  expect filed(mails) == ["1970 b:2 u:2", "1971 a:1"]
}

test "a gap has no date, and isn't counted" {
  expect filed([mail("a", none, "lost"), mail("b", 400, "a")]) == ["1971 lost?:2"]
}

test "a year turns at midnight in UTC, however far off it is" {
  seconds = [-1, 0, 253_402_300_799, 253_402_300_800]
  mails = seconds.map(at => Mail { ..mail("{at}", none), unix_seconds: at })
  expect filed(mails) == ["1969 -1:1", "1970 0:1", "9999 253402300799:1", "0 253402300800:1"]
}

test "an envelope's date files a thread like any other, even in a tie" {
  mails = [arriving(1, mail("a", none)), mail("r", 400, "a"), mail("b", 1), mail("u", none)]
  expect filed(mails) == ["1970 a:2 b:1", "0 u:1"]
}
