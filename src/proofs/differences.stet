// Lemmas for the claims that values which are the same, and in the same order, are never reported.
part of differences

// How many stated quantities come before the position.
spec fn rank(quantities: [Quantity], at: Int) -> Int {
  only_stated(quantities[..max(0, min(at, quantities.size))]).size
}

proof fn next_rank(quantities: [Quantity], at: Int) {
  require 0 <= at < quantities.size

  claim rank(quantities, at + 1) == rank(quantities, at) + Int(quantities[at].role == :stated)
  claim if quantities[at].role == :stated {
    rank(quantities, at) < only_stated(quantities).size
      and identical(only_stated(quantities)[rank(quantities, at)], quantities[at])
  }
}

spec fn place_of_rank(quantities: [Quantity], wanted: Int) -> Int {
  claim if 0 <= wanted < only_stated(quantities).size {
    0 <= result < quantities.size
      and rank(quantities, result) == wanted
      and identical(quantities[result], only_stated(quantities)[wanted])
  }

  if quantities.is_empty() { return 0 }
  earlier = quantities[..quantities.size - 1]
  if wanted < only_stated(earlier).size { place_of_rank(earlier, wanted) } else { earlier.size }
}

spec fn of_sort(quantities: [Quantity], sort: Sort, by_limit: Bool) -> [Quantity] {
  quantities.filter(quantity => sort_of(quantity, by_limit) == sort)
}

spec fn is_in_step(own: [Quantity], others: [Quantity], allowances: [Allowance]) -> Bool {
  own.size == others.size and every at in 0..own.size { agreeing(own[at], others[at], allowances) }
}

proof fn sorts_stay_in_step(
  own: [Quantity],
  others: [Quantity],
  sort: Sort,
  by_limit: Bool,
  allowances: [Allowance],
) {
  require is_in_step(own, others, allowances)

  claim is_in_step(of_sort(own, sort, by_limit), of_sort(others, sort, by_limit), allowances)

  if own.size > 0 {
    sorts_stay_in_step(own[..own.size - 1], others[..own.size - 1], sort, by_limit, allowances)
  }
}

proof fn sorts_are_echoed(
  own: [Quantity],
  others: [Quantity],
  sort: Sort,
  by_limit: Bool,
  allowances: [Allowance],
) {
  claim if is_echoed(own, others, allowances) {
    is_in_step(
      of_sort(only_stated(own), sort, by_limit),
      of_sort(only_stated(others), sort, by_limit),
      allowances,
    )
  }

  if is_echoed(own, others, allowances) {
    sorts_stay_in_step(only_stated(own), only_stated(others), sort, by_limit, allowances)
  }
}
