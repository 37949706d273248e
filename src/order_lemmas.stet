// The steps of the proof that the order of reading doesn't matter.

proof fn count_in_filter_map<T: Exact, U: Exact>(items: [T], f: fn(T) -> U?, wanted: U) {
  claim items.filter_map(f).count_of(wanted)
    == items.sum(item => if identical(f(item), some(wanted)) { 1 } else { 0 })

  if items.size > 0 { count_in_filter_map(items[..items.size - 1], f, wanted) }
}

pub proof fn permutation_filter_map<T: Exact, U: Exact>(a: [T], b: [T], f: fn(T) -> U?) {
  require is_permutation(a, b)
  claim is_permutation(a.filter_map(f), b.filter_map(f))

  prove every wanted in a.filter_map(f) + b.filter_map(f) {
    a.filter_map(f).count_of(wanted) == b.filter_map(f).count_of(wanted)
  } by {
    // Each count is a sum over the items.
    count_in_filter_map(a, f, wanted)
    count_in_filter_map(b, f, wanted)

    // Reordering doesn't change a sum.
    permutation_sum(a, b, item => if identical(f(item), some(wanted)) { 1 } else { 0 })
  }
}

// Sorting compares every field, so different items never tie.
pub proof fn one_sorted_order<T: Ordered + Copy>(a: List<T>, b: List<T>) {
  require is_permutation(a, b)
  claim a.sorted() == b.sorted()

  is_in_order(a)
  is_in_order(b)
  in_order_once(a.sorted(), b.sorted())
}

proof fn is_in_order<T: Ordered + Copy>(items: List<T>) {
  claim items.sorted().sorted((x, y) => x < y)

  prove every x in items {
    every y in items { not (x < y and y < x) }
  } by {
    one_way(x, y)
  }

  prove every x in items {
    every y in items {
      every z in items {
        if x < y and y < z { x < z }
      }
    }
  } by {
    chains(x, y, z)
  }

  prove every x in items {
    every y in items { x < y or y < x or identical(x, y) }
  } by {
    never_tie(x, y)
  }
}

proof fn in_order_once<T: Ordered>(a: [T], b: [T]) {
  require is_permutation(a, b), a.sorted((x, y) => x < y), b.sorted((x, y) => x < y)
  claim identical(a, b)

  prove every i in 1..b.size { b[i - 1] < b[i] or identical(b[i - 1], b[i]) } by {
    never_tie(b[i - 1], b[i])
  }

  // With no ties, a list has just one sorted order.
  permutation_sorted(a, b, (x, y) => x < y)
}

proof fn never_tie<T: Ordered>(x: T, y: T) { claim x < y or y < x or identical(x, y) }

proof fn one_way<T: Ordered>(x: T, y: T) { claim not (x < y and y < x) }

proof fn chains<T: Ordered>(x: T, y: T, z: T) {
  claim if x < y and y < z { x < z }
}
