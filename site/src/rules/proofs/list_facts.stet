// Lemmas about lists, which the proofs of several rules use.

pub proof fn filter_twice<T: Exact>(
  items: [T],
  first: fn(T) -> Bool,
  second: fn(T) -> Bool,
  both: fn(T) -> Bool,
) {
  require every item in items { both(item) == (first(item) and second(item)) }
  claim identical(items.filter(first).filter(second), items.filter(both))

  if not items.is_empty() { filter_twice(items[..items.size - 1], first, second, both) }
}

pub proof fn first_of_filter<T: Exact>(
  items: [T],
  first: fn(T) -> Bool,
  second: fn(T) -> Bool,
  both: fn(T) -> Bool,
) {
  require every item in items { both(item) == (first(item) and second(item)) }
  claim identical(items.filter(first).first_where(second), items.first_where(both))

  if not items.is_empty() {
    first_of_filter(items[..items.size - 1], first, second, both)
  }
}

pub proof fn counts_agree<T: Exact, U: Exact>(
  items: [T],
  others: [U],
  test: fn(T) -> Bool,
  other_test: fn(U) -> Bool,
) {
  require items.size == others.size,
    every at, item in items { test(item) == other_test(others[at]) }
  claim items.count(test) == others.count(other_test)

  if not items.is_empty() {
    counts_agree(items[..items.size - 1], others[..others.size - 1], test, other_test)
  }
}
