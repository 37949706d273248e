// Tells a sender's address from a message's ID, since some mailers wrote one where the other
// belongs.
import unicode
import ./headers

// A message's own ID, and its From header.
pub data Origin { id: Text, sender: Text }
Origin is Ordered

pub type Senders { ids: Set<Text>, addresses: Set<Text> }

pub fn Senders.new(origins: [Origin]) -> Senders {
  var addresses = Set<Text>()
  for sender in Set.of(origins.map(origin => origin.sender)) {
    for address in headers.addresses(sender) {
      addresses.extend(spellings(unicode.fold_full(address)))
    }
  }

  Senders { ids: Set.of(origins.map(origin => origin.id)), addresses }
}

// A sender such as "(Ann) ann@x" has more in it than the address. Pipermail's "ann at x" loses its
// spaces in brackets.
fn spellings(address: Str) -> List<Text> {
  words = address.words().filter(word => word.has('@'))
  words.flat_map(word => ["{word}", word.replace("@", "at")]) + ["{address}"]
}

// Whether what's in a pair of brackets is a sender's address, and no message's ID.
pub fn Senders.is_address(self, inside: Str) -> Bool {
  not @ids.has(inside) and @addresses.has(unicode.fold_full(inside))
}
