// Lemmas for the claims that values which are the same, and in the same order, are never reported.
part of differences

// How many stated quantities come before the position.
spec fn rank(quantities: [Quantity], at: Int) -> Int {
  only_stated(quantities[..max(0, min(at, quantities.size))]).size
}

proof fn next_rank(quantities: [Quantity], at: Int) {
  require 0 <= at < quantities.size

  claim rank(quantities, at + 1) == rank(quantities, at) + Int(quantities[at].role == :stated)
  claim if quantities[at].role == :stated {
    rank(quantities, at) < only_stated(quantities).size
      and identical(only_stated(quantities)[rank(quantities, at)], quantities[at])
  }
}

spec fn place_of_rank(quantities: [Quantity], wanted: Int) -> Int {
  claim if 0 <= wanted < only_stated(quantities).size {
    0 <= result < quantities.size
      and rank(quantities, result) == wanted
      and identical(quantities[result], only_stated(quantities)[wanted])
  }

  if quantities.is_empty() { return 0 }
  earlier = quantities[..quantities.size - 1]
  if wanted < only_stated(earlier).size { place_of_rank(earlier, wanted) } else { earlier.size }
}
