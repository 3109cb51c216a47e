// Narrows the aligner's search to a corridor, so that long manuals don't take quadratic time.
import ./search { Span }

// A Japanese position and an English one that very likely go together.
pub data Landmark { row: Size, column: Size }

// Returns the columns to try in each row. From one landmark to the next, they leave room for all of
// the difference in size to come at any one place, and for `margin` more on both sides.
pub fn through(landmarks: [Landmark], end: Landmark, margin: Size) -> List<Span> {
  require every landmark in landmarks { landmark.row <= end.row and landmark.column <= end.column }
  require margin > 0

  var lows = List.filled(end.row + 1, Int(end.column)), highs = List.filled(end.row + 1, 0)
  var previous = Landmark { row: 0, column: 0 }
  for next in longest_chain(landmarks) + [end] {
    for row in previous.row..=next.row {
      forward = min(previous.column + (row - previous.row), next.column)
      backward = max(next.column - (next.row - row), previous.column)
      lows[row] = min(lows[row], min(forward, backward))
      highs[row] = max(highs[row], max(forward, backward))
    }

    previous = next
  }

  List.filled_by(end.row + 1, row => Span {
    start: max(lows[row] - margin, 0),
    end: min(highs[row] + margin, end.column) + 1,
  })
}

// Returns as many of the landmarks as are in the same order in both manuals, by patience sorting.
fn longest_chain(landmarks: [Landmark]) -> List<Landmark> {
  sorted = landmarks.sorted_by(landmark => (landmark.row, landmark.column))

  // `ends[n]` ends the chain of n + 1 landmarks that has the lowest last column.
  var ends = List<Int>(), predecessors = List<Int?>()
  for at, landmark in sorted {
    size = ends.partition_point(end => sorted[end].column <= landmark.column)
    predecessors.push(ends.get(size - 1))
    if size == ends.size { ends.push(at) } else { ends[size] = at }
  }

  var chain = List<Landmark>(), link: Int? = ends.last()
  while link is some(at) {
    chain.push(sorted[at])
    link = predecessors[at]
  }

  chain.reversed()
}

test "a landmark that's out of order is ignored" {
  landmarks =
    [(10, 10), (20, 90), (30, 30), (40, 40)].map(((row, column)) => Landmark { row, column })
  expect through(landmarks, Landmark { row: 100, column: 100 }, margin: 2)[20]
    == Span { start: 18, end: 23 }
}

test "there's always a way through" (points: List<(u8, u8)>, rows: u8, columns: u8) {
  landmarks =
    points.map(((row, column)) => Landmark { row: min(row, rows), column: min(column, columns) })
  corridor = through(landmarks, Landmark { row: rows, column: columns }, margin: 1)
  pairs = search.cheapest_pairs(rows, columns, corridor, _ => F64.infinity())
  expect pairs.size == Int(rows) + columns
}
