// Tells a sender's address from a message's ID, since some mailers wrote one where the other
// belongs.
import unicode
import ./from_header

// A message's own ID, and its From header.
pub data Origin { id: Text, sender: Text }
Origin is Ordered

pub type Senders { ids: Set<Text>, addresses: Set<Text> }

pub fn Senders.new(origins: [Origin]) -> Senders {
  var addresses = Set<Text>()
  for sender in Set.of(origins.map(origin => origin.sender)) {
    addresses.extend(from_header.bracketed_forms(sender))
  }

  Senders { ids: Set.of(origins.map(origin => origin.id)), addresses }
}

// Whether what's in a pair of brackets is a sender's address, and no message's ID.
pub fn Senders.is_address(self, inside: Str) -> Bool {
  not @ids.has(inside) and @addresses.has(unicode.fold_full(inside))
}
