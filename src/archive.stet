// Sorts what was read into messages to show, true duplicates and skips.
import ./mailboxes { Caps, Entry, Place, Skip }
import ./message { Message }

// A message and where it was found.
pub data Found { message: Message, place: Place }
Found is Ordered

// `original` is the index of the message that's shown in its place.
pub data Duplicate { place: Place, original: Size }
pub data Skipped { place: Place, skip: Skip }

// The messages are in order of date, and then of their contents. All later steps go by that order,
// and never by a place, which is why the order of reading doesn't matter.
pub data Archive { messages: List<Found>, duplicates: List<Duplicate>, skipped: List<Skipped> }

pub fn Archive.gather(take entries: List<Entry>, caps: Caps) -> Archive {
  var found = List<Found>(), skipped = List<Skipped>()
  for entry in take entries {
    match admit(entry, caps) {
      :admitted(message) => found.push(Found { message, place: entry.place })
      :refused(skip) => skipped.push(Skipped { place: entry.place, skip })
    }
  }

  found.sort()
  skipped.sort_by(each => each.place)
  (messages, duplicates) = merge(found)
  Archive { messages, duplicates, skipped }
}

type Admission = admitted(Message) | refused(Skip)

fn admit(entry: Entry, caps: Caps) -> Admission {
  match entry.finding {
    :skipped(skip) => refuse(skip, caps)
    :mail(mail) => :admitted(Message.admit(mail, caps) catch reason {
      return refuse(Skip { reason, message_id: mail.message_id }, caps)
    })
  }
}

fn refuse(skip: Skip, caps: Caps) -> Admission {
  :refused(if skip.message_id.size <= caps.header { skip } else { Skip { reason: skip.reason } })
}

// Without an ID, a short reply such as "Thanks" could have been sent twice, so it takes the same
// date and the same reply headers to show that it wasn't.
fn is_duplicate(a: Message, b: Message) -> Bool {
  a.post == b.post
    and (not a.post.id.is_empty() or (not a.post.sent.is_unknown and a.ancestors == b.ancestors))
}

// Sorting has put duplicates side by side. Of each run, this keeps the copy with the most
// ancestors, since some archivers drop the References header.
fn merge(take sorted: List<Found>) -> (List<Found>, List<Duplicate>) {
  var messages = List<Found>(), duplicates = List<Duplicate>()
  for found in take sorted {
    last = messages.size - 1
    if last < 0 or not is_duplicate(messages[last].message, found.message) {
      messages.push(found)
    } else if found.message.ancestors.size > messages[last].message.ancestors.size {
      duplicates.push(Duplicate { place: messages[last].place, original: last })
      messages[last] = found
    } else {
      duplicates.push(Duplicate { place: found.place, original: last })
    }
  }

  (messages, duplicates)
}
