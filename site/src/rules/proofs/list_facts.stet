// Lemmas about lists, which the proofs of several rules use.

pub proof fn filter_twice<T: Exact>(
  items: [T],
  first: fn(T) -> Bool,
  second: fn(T) -> Bool,
  both: fn(T) -> Bool,
) {
  require every item in items { both(item) == (first(item) and second(item)) }
  claim identical(items.filter(first).filter(second), items.filter(both))

  if not items.is_empty() { filter_twice(items[..items.size - 1], first, second, both) }
}

pub proof fn first_of_filter<T: Exact>(
  items: [T],
  first: fn(T) -> Bool,
  second: fn(T) -> Bool,
  both: fn(T) -> Bool,
) {
  require every item in items { both(item) == (first(item) and second(item)) }
  claim identical(items.filter(first).first_where(second), items.first_where(both))

  if not items.is_empty() {
    first_of_filter(items[..items.size - 1], first, second, both)
  }
}
