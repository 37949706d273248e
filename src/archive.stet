// Sorts what was read into messages to show, true duplicates and skips.
import ./headers
import ./mailboxes { Caps, Entry, Place, Skip }
import ./message { Message, broken_cap, is_within }
import ./order_lemmas { one_sorted_order, permutation_filter_map }
import ./senders { Origin, Senders }

// A message and where it was found.
pub data Found { message: Message, place: Place }
Found is Ordered

// `original` is the index of the message that's shown in its place.
pub data Duplicate { place: Place, original: Size }
pub data Skipped { place: Place, skip: Skip }

// The messages are in order of date, and then of their contents. All later steps go by that order,
// and never by a place, which is why the order of reading doesn't matter.
pub data Archive { messages: List<Found>, duplicates: List<Duplicate>, skipped: List<Skipped> }

pub fn Archive.gather(take entries: List<Entry>, caps: Caps) -> Archive {
  claim accounts_for(old entries, result.messages, result.duplicates, result.skipped)
  claim obeys_caps(old entries, caps, result.messages, result.skipped)
  claim are_copies(result.duplicates, old entries, caps, result.messages)
  claim keeps_dates(old entries, result.messages)
  claim senders_of(old entries, caps) returns _
  claim result.messages == merge(by_date(admitted(old entries, caps).sorted())).0

  var (found, skipped) = screen(entries, caps)
  found.sort()
  skipped.sort_by(each => each.place)
  (messages, duplicates) = merge(by_date(found))
  Archive { messages, duplicates, skipped }
}

// Whatever was read is kept, merged or skipped, and just one of those.
pub spec fn accounts_for(
  entries: [Entry],
  kept: [Found],
  duplicates: [Duplicate],
  skipped: [Skipped],
) -> Bool {
  every place: Place {
    entries.count(each => each.place == place)
      == kept.count(each => each.place == place)
        + duplicates.count(each => each.place == place)
        + skipped.count(each => each.place == place)
  }
}

// Only mail within the caps is kept, and such mail is never skipped. This mustn't call `admit`,
// which is the code that it judges.
pub spec fn obeys_caps(entries: [Entry], caps: Caps, kept: [Found], skipped: [Skipped]) -> Bool {
  (every found in kept {
    any entry in entries { entry.place == found.place and fits(entry, caps) }
  })
    and every skip in skipped {
      any entry in entries { entry.place == skip.place and not fits(entry, caps) }
    }
}

pub spec fn keeps_dates(entries: [Entry], kept: [Found]) -> Bool {
  every found in kept {
    any entry in entries {
      entry.place == found.place
        and entry.finding is :mail(mail)
        and found.message.date().is_true_to(mail)
    }
  }
}

spec fn fits(entry: Entry, caps: Caps) -> Bool {
  entry.finding is :mail(mail) and is_within(mail, caps)
}

// Takes the entries, so that each one's text is freed as soon as its message has been made.
fn screen(take entries: List<Entry>, caps: Caps) -> (List<Found>, List<Skipped>) {
  claim every place: Place {
    (old entries).count(each => each.place == place)
      == result.0.count(each => each.place == place) + result.1.count(each => each.place == place)
  }

  claim senders_of(old entries, caps) returns _
  claim result.0 == admitted(old entries, caps)
  claim obeys_caps(old entries, caps, result.0, result.1)
  claim keeps_dates(old entries, result.0)

  senders = senders_of(entries, caps)
  var found = List<Found>(), skipped = List<Skipped>()
  for at, entry in take entries {
    invariant found == (old entries)[..at].filter_map(each => as_found(each, caps, senders))
    invariant every place: Place {
      (old entries)[..at].count(each => each.place == place)
        == found.count(each => each.place == place) + skipped.count(each => each.place == place)
    }

    match admit(entry, caps, senders) {
      :admitted(message) => found.push(Found { message, place: entry.place })
      :refused(skip) => skipped.push(Skipped { place: entry.place, skip })
    }
  }

  (found, skipped)
}

// The senders of the messages that will be shown. They're sorted, so that the order of reading
// can't matter.
fn senders_of(entries: [Entry], caps: Caps) -> Senders {
  Senders(entries.filter_map(entry => origin(entry, caps)).sorted())
}

fn origin(entry: Entry, caps: Caps) -> Origin? {
  :mail(mail) = entry.finding else return none
  if broken_cap(mail, caps) is not none { return none }
  Origin { id: headers.own_id(mail.message_id), sender: mail.sender }
}

type Admission = admitted(Message) | refused(Skip)

fn admit(entry: Entry, caps: Caps, senders: Senders) -> Admission {
  claim (result is :admitted(_)) == fits(entry, caps)

  match entry.finding {
    :skipped(skip) => refuse(skip, caps)
    :mail(mail) => :admitted(Message.admit(mail, caps, senders) catch reason {
      return refuse(Skip { reason, message_id: mail.message_id }, caps)
    })
  }
}

fn refuse(skip: Skip, caps: Caps) -> Admission {
  :refused(if skip.message_id.size <= caps.header { skip } else { Skip { reason: skip.reason } })
}

// Without an ID, a short reply such as "Thanks" could have been sent twice, so it takes the same
// Date, reply headers and tags to show that it wasn't.
fn is_duplicate(a: Message, b: Message) -> Bool {
  if a.post != b.post { return false }
  if not a.post.id.is_empty() { return true }
  not a.post.sent.is_unknown
    and a.ancestry_if_no_id == b.ancestry_if_no_id
    and a.ancestry == b.ancestry
    and a.tags == b.tags
}

fn is_fuller(a: Message, b: Message) -> Bool {
  (a.ancestry.ancestor_count(), a.ancestry.mentioned.size)
    > (b.ancestry.ancestor_count(), b.ancestry.mentioned.size)
}

// Sorting has put duplicates side by side. They stay that way, since they all get one date.
fn by_date(take sorted: List<Found>) -> List<Found> {
  claim every place: Place {
    result.count(each => each.place == place) == (old sorted).count(each => each.place == place)
  }

  claim every dated in result {
    any given in old sorted { is_redated(dated, given) }
  }

  var found = share_arrivals(sorted)
  found.sort_by(each => each.message.date().when)
  found
}

// Copies of a message may have reached different archives at different times, so each is given the
// earliest. That's passed down a run of them, and then back up it.
fn share_arrivals(take found: List<Found>) -> List<Found> {
  claim are_redated(result, old found)

  for at in 1..found.size { take_earlier_arrival(edit found, at, at - 1) }
  for at in reverse 1..found.size { take_earlier_arrival(edit found, at - 1, at) }
  found
}

fn take_earlier_arrival(edit found: [Found], at: Size, beside: Size) {
  arrived = found[beside].message.arrived
  if arrived < found[at].message.arrived
      and is_duplicate(found[at].message, found[beside].message) {
    found[at].message.arrived = arrived
  }
}

// Whether nothing but its arrival has changed.
spec fn is_redated(dated: Found, given: Found) -> Bool {
  dated.place == given.place
    and dated.message == Message { ..given.message, arrived: dated.message.arrived }
}

spec fn are_redated(dated: [Found], given: [Found]) -> Bool {
  dated.size == given.size and every at in 0..given.size { is_redated(dated[at], given[at]) }
}

// Duplicates have to be side by side. Of each run, this keeps the copy with the most
// ancestors, since some archivers drop the References header.
fn merge(take sorted: List<Found>) -> (List<Found>, List<Duplicate>) {
  claim every place: Place {
    (old sorted).count(each => each.place == place)
      == result.0.count(each => each.place == place) + result.1.count(each => each.place == place)
  }

  // A duplicate was posted with the same ID, date, address, topic, text and attachments as its
  // original.
  claim every duplicate in result.1 { is_copy(duplicate, old sorted, result.0) }
  claim every kept in result.0 { (old sorted).has(kept) }

  var messages = List<Found>(), duplicates = List<Duplicate>()
  for at, found in take sorted {
    invariant every place: Place {
      (old sorted)[..at].count(each => each.place == place)
        == messages.count(each => each.place == place)
          + duplicates.count(each => each.place == place)
    }

    invariant every kept in messages { (old sorted).has(kept) }

    last = messages.size - 1
    if last < 0 or not is_duplicate(messages[last].message, found.message) {
      messages.push(found)
    } else if is_fuller(found.message, messages[last].message) {
      duplicates.push(Duplicate { place: messages[last].place, original: last })
      messages[last] = found
    } else {
      duplicates.push(Duplicate { place: found.place, original: last })
    }
  }

  (messages, duplicates)
}

pub spec fn are_copies(
  duplicates: [Duplicate],
  entries: [Entry],
  caps: Caps,
  kept: [Found],
) -> Bool {
  every duplicate in duplicates { is_copy(duplicate, admitted(entries, caps), kept) }
}

spec fn is_copy(duplicate: Duplicate, all: [Found], kept: [Found]) -> Bool {
  duplicate.original < kept.size and any found in all {
    found.place == duplicate.place and says_same(found.message, kept[duplicate.original].message)
  }
}

spec fn says_same(merged: Message, kept: Message) -> Bool {
  merged.post == kept.post
    and if kept.post.id.size == 0 {
      merged.tags == kept.tags
        and merged.ancestry_if_no_id == kept.ancestry_if_no_id
        and merged.ancestry == kept.ancestry
    }
}

spec fn admitted(entries: [Entry], caps: Caps) -> [Found] {
  senders = senders_of(entries, caps)
  entries.filter_map(entry => as_found(entry, caps, senders))
}

fn as_found(entry: Entry, caps: Caps, senders: Senders) -> Found? {
  if admit(entry, caps, senders) is :admitted(message) {
    Found { message, place: entry.place }
  } else {
    none
  }
}

pub proof fn order_is_ignored(a: List<Entry>, b: List<Entry>, caps: Caps) {
  require is_permutation(a, b)
  claim Archive.gather(a, caps).messages == Archive.gather(b, caps).messages

  // Both orders give the same senders, so they admit the same messages, which sort just one way.
  if senders_of(a, caps) returns senders and senders_of(b, caps) returns _ {
    same_senders(a, b, caps)
    permutation_filter_map(a, b, entry => as_found(entry, caps, senders))
    one_sorted_order(admitted(a, caps), admitted(b, caps))
  }
}

proof fn same_senders(a: List<Entry>, b: List<Entry>, caps: Caps) {
  require is_permutation(a, b)
  claim identical(senders_of(a, caps), senders_of(b, caps))

  permutation_filter_map(a, b, entry => origin(entry, caps))
  one_sorted_order(
    a.filter_map(entry => origin(entry, caps)),
    b.filter_map(entry => origin(entry, caps)),
  )
}
