// Finds the cheapest way to pair two sequences in order, as Gale and Church's aligner does. What a
// pair costs is up to the caller.

pub data Span { start: Size, end: Size } where start <= end

pub fn Span.size(self) -> Size { @end - @start }
pub fn Span.has(self, at: Int) -> Bool { @start <= at < @end }
pub fn Span.within<T>(self, items: [T]) -> [T] { items[@start..@end] }

// One side is empty if the other has no counterpart.
pub data Pair { japanese: Span, english: Span }

pub const max_merged = 4

// The rarer a shape is in real translations, the more it costs.
table Shape         | japanese: Size | english: Size | cost: F64 {
  one_to_one        | 1              | 1             | 0.0
  dropped           | 1              | 0             | 3.5
  added             | 0              | 1             | 3.5
  split_in_two      | 1              | 2             | 2.0
  merged_from_two   | 2              | 1             | 2.0
  rearranged        | 2              | 2             | 3.0
  split_in_three    | 1              | 3             | 4.0
  merged_from_three | 3              | 1             | 4.0
  split_in_four     | 1              | 4             | 6.0
  merged_from_four  | 4              | 1             | 6.0
}

// Every item of both sequences is in exactly one pair, and the pairs are in order.
pub spec fn covers(pairs: [Pair], japanese_size: Int, english_size: Int) -> Bool {
  (every pair in pairs {
    pair.japanese.end <= japanese_size and pair.english.end <= english_size
  })
    and (every at in 0..japanese_size {
      any pair in pairs { pair.japanese.start <= at < pair.japanese.end }
    })
    and (every at in 0..english_size {
      any pair in pairs { pair.english.start <= at < pair.english.end }
    })
    and every later in 0..pairs.size {
      every earlier in 0..later {
        pairs[earlier].japanese.end <= pairs[later].japanese.start
          and pairs[earlier].english.end <= pairs[later].english.start
      }
    }
}

// Pairs each item with the one at the same position.
pub fn one_to_one(size: Size) -> List<Pair> {
  claim covers(result, size, size)

  var pairs = List<Pair>()
  for at in 0..size { pairs.push(Shape.one_to_one.pair_at(at, at)) }

  pairs
}

// For each English position in `columns`, a row has the cheapest way on from there to the end.
type Row { columns: Span, costs: List<F64> = [], shapes: List<Shape> = [] }

fn Row.cost_from(self, column: Int) -> F64 {
  if @columns.has(column) { @costs[column - @columns.start] } else { F64.infinity() }
}

fn Shape.pair_at(self, row: Size, column: Size) -> Pair {
  Pair {
    japanese: Span { start: row, end: row + @japanese },
    english: Span { start: column, end: column + @english },
  }
}

// For each Japanese position, including the end, `corridor` has the English positions to try.
// `cost` is only asked about pairs with two sides, and may be infinite.
pub fn cheapest_pairs(
  japanese_size: Size,
  english_size: Size,
  corridor: [Span],
  cost: fn(Pair) -> F64,
) -> List<Pair> {
  require corridor.size == japanese_size + 1
  claim covers(result, japanese_size, english_size)

  follow(fill_rows(english_size, corridor, cost), japanese_size, english_size)
}

fn fill_rows(english_size: Size, corridor: [Span], cost: fn(Pair) -> F64) -> List<Row> {
  var rows = corridor.map(columns => Row { columns })
  for row, columns in reverse corridor {
    rows[row].costs = List.filled(columns.size(), 0.0)
    rows[row].shapes = List.filled(columns.size(), Shape.one_to_one)
    for column in reverse columns.start..columns.end {
      if row == corridor.size - 1 and column == english_size { continue }

      var best = F64.infinity()
      for shape in Shape.all {
        pair = shape.pair_at(row, column)
        next = rows.get(pair.japanese.end) else continue
        var total = shape.cost + next.cost_from(pair.english.end)
        if total < F64.infinity() and shape is not :dropped | :added { total += cost(pair) }
        if total < best {
          best = total
          rows[row].shapes[column - columns.start] = shape
        }
      }

      rows[row].costs[column - columns.start] = best
    }

    // No earlier row can reach this one, and its costs would be most of the memory.
    if edit rows.get(row + max_merged) is some(finished) { finished.costs = [] }
  }

  rows
}

fn follow(rows: [Row], japanese_size: Size, english_size: Size) -> List<Pair> {
  claim covers(result, japanese_size, english_size)

  var pairs = List<Pair>(), row: Size = 0, column: Size = 0
  while row != japanese_size or column != english_size {
    invariant covers(pairs, row, column)

    pair = rows[row].shapes[column - rows[row].columns.start].pair_at(row, column)
    pairs.push(pair)
    (row, column) = (pair.japanese.end, pair.english.end)
  }

  pairs
}
