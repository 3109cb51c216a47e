type Lengths = List<u8> where it.size <= 5

fn mismatch(japanese: [u8], english: [u8]) -> F64 {
  F64((japanese.sum(length => Int(length)) - english.sum(length => Int(length))).abs())
}

fn pair_by_length(japanese: [u8], english: [u8]) -> List<Pair> {
  everywhere = List.filled(japanese.size + 1, Span { start: 0, end: english.size + 1 })
  cheapest_pairs(
    japanese.size,
    english.size,
    everywhere,
    pair => mismatch(
      japanese[pair.japanese.start..pair.japanese.end],
      english[pair.english.start..pair.english.end],
    ),
  )
}

test "items split, merge and drop out" {
  pairs = pair_by_length([10, 50, 200, 30, 40], [10, 20, 30, 70])
  expect pairs.map(pair => (pair.japanese.size(), pair.english.size()))
    == [(1, 1), (1, 2), (1, 0), (2, 1)]
}

fn first_pair_cost(shape: Shape, japanese: [u8], english: [u8]) -> F64 {
  if shape.japanese == 0 or shape.english == 0 { return shape.cost }
  shape.cost + mismatch(japanese[..shape.japanese], english[..shape.english])
}

fn least_cost(japanese: [u8], english: [u8]) -> F64 {
  if japanese.is_empty() and english.is_empty() { return 0.0 }

  var least = F64.infinity()
  for shape in Shape.all {
    if shape.japanese > japanese.size or shape.english > english.size { continue }
    rest = least_cost(japanese[shape.japanese..], english[shape.english..])
    least = min(least, first_pair_cost(shape, japanese, english) + rest)
  }

  least
}

test "no way of pairing is cheaper" (japanese: Lengths, english: Lengths) {
  var total = 0.0
  for pair in pair_by_length(japanese, english) {
    shape = Shape.all.first_where(
      shape => shape.pair_at(pair.japanese.start, pair.english.start) == pair
    ) else panic("every pair has a shape")
    total += first_pair_cost(shape, japanese[pair.japanese.start..], english[pair.english.start..])
  }

  expect total == least_cost(japanese, english)
}
