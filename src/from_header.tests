test main_address {
  "Ann Lee <Ann@Example.org>"    => "ann@example.org"
  "ann at example.org (Ann Lee)" => "ann@example.org"
  ""                             => ""
}

fn listed(texts: [Text]) -> Text { Set.of(texts).keys().sorted().join(" ") }

fn spelled(addresses: [Address]) -> Text {
  listed(addresses.map(each => "{each.name}@{each.host}"))
}

fn scanned(from: Str) -> Text { spelled(scan(from)) }

test scanned {
  "Pat <Pat@x> (by way of Quin <quin at y.org>)" => "pat@x quin@y.org"
  "mary.ann@x.org, r&d@my_host.org, <_@y.org>"   => "_@y.org mary.ann@x.org r&d@my_host.org"
  "jo@[10.0.0.1], (Bees) at x.org <kim@y.org>"   => "jo@[10.0.0.1] kim@y.org"
}

// What each job takes from one header: its main address, its bracketed forms, and what's hidden.
fn uses_of(from: Str) -> (Text, Text, Text) {
  (main_address(from), listed(bracketed_forms(from)), spelled(addresses_to_hide(from)))
}

test uses_of {
  "Root"          => ("root", "root", "")
  "ann%40x.org"   => ("ann%40x.org", "ann%40x.org ann@x.org annatx.org", "ann@x.org")
  "<mailto:-a@x>" => ("mailto:-a@x", "a@x aatx mailto:-a@x mailto:-aatx", "-a@x a@x")
}

expect spelled(addresses_to_hide("\"Ann ★\"%40x.org")) == "@x.org"

test "no header makes these panic" (from: Text) { _ = uses_of(from) }
