const least = Evidence {
  looks_like_reply: true,
  subjects: :same,
  timing: :soon_after,
  quoted_words: 18,
  matched_words: 6,
}

test "the least evidence is enough, and any less isn't" {
  expect least.doubt() is none
  expect Evidence { ..least, looks_like_reply: false }.doubt() == :not_a_reply
  expect Evidence { ..least, timing: :before }.doubt() == :sent_before
  expect Evidence { ..least, timing: :long_after }.doubt() == :sent_long_after
  expect Evidence { ..least, matched_words: 5 }.doubt() == :too_few_words
  expect Evidence { ..least, quoted_words: 19 }.doubt() == :mostly_other_words
}

test "a short or changed subject, or an unknown date, takes a longer quote" {
  other = each(Subjects.too_short, Subjects.different)
  (titles, when, words) = each(
    (other, Timing.soon_after, 20),
    (Subjects.same, Timing.unknown, 20),
    (other, Timing.unknown, 40),
  )
  enough = Evidence { ..least, subjects: titles, timing: when, matched_words: words }
  expect enough.doubt() is none
  expect Evidence { ..enough, matched_words: words - 1 }.doubt() == :too_few_words
}

test "the window is 90 days, with both ends in it" {
  start = Moment.epoch()
  expect timing(start, start - 1s) == :before and timing(start, start) == :soon_after
  expect timing(start, start + 2160h) == :soon_after
  expect timing(start, start + 2160h + 1s) == :long_after
  expect timing(none, start) == :unknown and timing(start, none) == :unknown
}
