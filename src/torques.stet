// Finds the glossary terms that go with each torque, and checks that they still do in English.
import ./differences { Swap }
import ./facts { Located }
import ./glossary { Glossary }
import ./quantity { Allowance, Quantity, agree }
import ./writing { Language }

pub data Torque { quantity: Quantity, terms: List<Text> }

// Returns the sentence's stated torques, each with its terms.
pub fn find(
  sentence: Located,
  glossary: Glossary,
  language: Language,
  row_terms: [Text],
) -> List<Torque> {
  var placed = List<(Int, Quantity)>()
  for at, one in sentence.facts.quantities {
    if one.unit.dimension == :torque and one.role == :stated {
      placed.push((sentence.starts[at], one))
    }
  }

  if placed.is_empty() { return [] }

  starts = Set.of(placed.map(torque => torque.0)).keys()
  by_start = listed_terms(sentence.text, starts, glossary)
    else terms_by_phrase(sentence.text, starts, glossary, language, row_terms)
  placed.map(((start, quantity)) => Torque { quantity, terms: by_start[start] })
}

// "The bolts and nuts take 10 and 25 N·m, respectively" lists its terms before or after them all.
fn listed_terms(text: Str, starts: [Int], glossary: Glossary) -> Map<Int, List<Text>>? {
  if not text.contains("respectively") and not text.contains("それぞれ") { return none }

  (first, last) = (starts[0], starts[starts.size - 1])
  if first == last or not glossary.terms_in(text[first..last]).is_empty() { return none }

  (before, after) = (glossary.terms_in(text[..first]), glossary.terms_in(text[last..]))
  terms = if before.size >= starts.size { before.last_items(starts.size) } else { after[..] }
  if terms.size < starts.size { return none }
  Map.of_pairs(List.filled_by(starts.size, at => (starts[at], List.filled(1, terms[at]))))
}

// A torque whose phrase has no term shares those of the one before it, as a second stage does, or
// else takes `row_terms`.
fn terms_by_phrase(
  text: Str,
  starts: [Int],
  glossary: Glossary,
  language: Language,
  row_terms: [Text],
) -> Map<Int, List<Text>> {
  leads_with_term = not glossary.terms_in(text[..starts[0]]).is_empty()
  var by_start = Map<Int, List<Text>>(), terms: List<Text> = row_terms
  var begin = 0, has_later_terms = true
  for at, start in starts {
    end = if starts.get(at + 1) is some(next) {
      start + (phrase_size(text[start..next]) else if leads_with_term { 0 } else { next - start })
    } else if language == :japanese and not has_later_terms {
      // The verb at the end belongs to all of the torques, though its object doesn't.
      start + (if text[start..].cut_last_text("を") is (object, some(_)) { object.size } else { 0 })
    } else {
      text.size
    }

    own = glossary.terms_in(text[begin..end])
    if not own.is_empty() { terms = own }
    by_start[start] = terms
    has_later_terms = not glossary.terms_in(text[start..end]).is_empty()
    begin = end
  }

  by_start
}

// Takes the text from one torque up to the next, and says how much of it is the first one's.
fn phrase_size(between: Str) -> Int? {
  for marks in [["、", ", ", ";", " and ", " then "], ["。", ". ", "と", ")", ","]] {
    if marks.filter_map(mark => between.find_bytes(mark)).min() is some(size) { return size }
  }

  none
}

// The terms that one value has in each manual, and where in the English it comes.
type Match {
  japanese: Torque,
  english: Quantity,
  place: Int,
  terms: Set<Text>,
  translated: Set<Text>,
}

// Equal torques can't be told apart, so they pool their terms.
fn match_up(japanese: [Torque], english: [Torque], allowances: [Allowance]) -> List<Match> {
  var is_taken = List.filled(english.size, false), places = List<(Torque, Int)>()
  var terms = Map<Text, Set<Text>>(), translated = Map<Text, Set<Text>>()
  for torque in japanese {
    for place, other in english {
      if is_taken[place] or not agree(torque.quantity, other.quantity, allowances) { continue }

      is_taken[place] = true
      places.push((torque, place))
      terms.get_or_insert("{torque.quantity}", Set()).extend(torque.terms)
      translated.get_or_insert("{torque.quantity}", Set()).extend(other.terms)
      break
    }
  }

  places.map(((torque, place)) => Match {
    japanese: torque,
    english: english[place].quantity,
    place,
    terms: terms["{torque.quantity}"],
    translated: translated["{torque.quantity}"],
  })
}

// Does it have a term in both manuals that the other has in neither?
fn Match.is_told_from(self, other: Match) -> Bool {
  @terms.any(
    term => @translated.has(term) and not other.terms.has(term) and not other.translated.has(term)
  )
}

// Does each of any two torques that have changed places have its own term?
pub fn keep_their_terms(japanese: [Torque], english: [Torque], allowances: [Allowance]) -> Bool {
  matches = match_up(japanese, english, allowances)
  var has_moved = false
  for at, later in matches {
    for earlier in matches[..at] {
      if earlier.place < later.place or earlier.english.limit != later.english.limit { continue }
      if not earlier.is_told_from(later) or not later.is_told_from(earlier) { return false }
      has_moved = true
    }
  }

  has_moved
}

// The torques of a pair of passages.
pub data Sides { japanese: List<Torque>, english: List<Torque> }

pub fn Sides.have_same_terms(self) -> Bool {
  @japanese.map(torque => torque.terms) == @english.map(torque => torque.terms)
}

// A torque that has lost some terms in English, and gained others.
type Change { pair: Int, japanese: Quantity, lost: Set<Text>, gained: Set<Text>, english: Quantity }

// A term is looked for among this many changed torques on either side.
const max_changes_apart = 4

// For each pair, returns the terms that have gone to another torque, in exchange for one of theirs.
pub fn find_exchanges(pairs: [Sides], allowances: [Allowance]) -> List<List<Swap>> {
  claim result.size == pairs.size
  claim every at, sides in pairs { not sides.have_same_terms() or result[at].is_empty() }

  changes = find_changes(pairs, allowances)
  var swaps = List.filled(pairs.size, List<Swap>())
  for at, change in changes {
    // If each term is still in its place, it's the values that have moved. The comparison of values
    // reports that, and a swap here would say it twice.
    if pairs[change.pair].have_same_terms() { continue }
    if find_exchange(changes, at, allowances) is some(swap) { swaps[change.pair].push(swap) }
  }

  swaps
}

// Looks for a torque that has taken a term of the one at `at`, and one that has given it a term.
fn find_exchange(changes: [Change], at: Int, allowances: [Allowance]) -> Swap? {
  change = changes[at]
  near = changes[
    max(at - max_changes_apart, 0)..min(at + max_changes_apart + 1, changes.size)
  ].filter(other => not agree(other.english, change.english, allowances))
  taker = try near.first_where(other => other.gained.has_any(change.lost))
  if not near.any(other => other.lost.has_any(change.gained)) { return none }

  Swap {
    subject: change.lost.intersection(taker.gained).keys()[0],
    japanese: change.japanese,
    english: taker.english,
  }
}

fn find_changes(pairs: [Sides], allowances: [Allowance]) -> List<Change> {
  var changes = List<Change>()
  for pair, sides in pairs {
    for one in match_up(sides.japanese, sides.english, allowances) {
      (lost, gained) = (one.terms.difference(one.translated), one.translated.difference(one.terms))
      if not lost.is_empty() and not gained.is_empty() {
        changes.push(Change {
          pair,
          japanese: one.japanese.quantity,
          lost,
          gained,
          english: one.english,
        })
      }
    }
  }

  changes
}
