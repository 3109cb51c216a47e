// Aligns passages by their kinds, their lengths and the clues that survive translation.
import ./codes
import ./corridor { Landmark }
import ./passages { Kind, Passage, Sentence }
import ./search { Pair, Span }
import ./severity { Severity }
import ./units { Dimension }
import ./writing

type Clue =
  | code(Text)
  | value(Dimension, Text)
  | term(Text)
  | dimension(Dimension)
  | severity(Severity)
  | heading_level(Int)
  | step_number(Int)
  | steps_left(Int)

table weight_of(clue: Clue) -> F64 {
  :code(_)                          => 3.0
  :value(_, _)                      => 2.0
  :term(_)                          => 1.5
  :dimension(_) or :severity(_) or :heading_level(_) => 1.0
  :step_number(_) or :steps_left(_) => 0.25
}

// A clue that only one side has counts against a pair, by this share of its weight. A value
// doesn't, since a wrong number is just what has to be paired.
const absence_share = 0.5

// This is less than leaving both sides unpaired, so absent clues alone never separate a pair.
const max_absence_cost = 6.0

// Only passages of one group pair with each other, and only prose splits or merges.
type Group = heading | step | warning | row | prose

table group_of(kind: Kind) -> Group {
  :heading(_) => :heading
  :step(_)    => :step
  :warning(_) => :warning
  :row        => :row
  :prose      => :prose
}

// This is a clue as a number, which is quick to compare.
type NumberedClue { id: Int, weight: F64, is_value: Bool }

// This describes one passage, or several in a row. Its clues are in the order of their ids.
type Profile {
  group: Group,
  length: F64,
  clues: List<NumberedClue>,
  values: Int,
  begins_paragraph: Bool,
  breaks: Int = 0,  // This many more paragraphs begin inside it.
  // It has its paragraph's only values, and they begin with this.
  sole_dimension: Dimension? = none,
}

// This is about how many letters of English the character turns into.
table length_of(script: writing.Script) -> F64 {
  :kanji    => 3.3
  :katakana => 1.6
  :hiragana => 1.2
  :other    => 1.0
}

fn clues_in(sentence: Sentence) -> List<Clue> {
  var clues = sentence.facts.codes
      .filter(code => codes.has_digit(code))
      .map(code => Clue.code(code))
    + sentence.terms.map(term => Clue.term(term))
  for quantity in sentence.facts.quantities {
    dimension = quantity.unit.dimension
    clues.push(:value(dimension, "{quantity.in_base()}"))
    if quantity.role == :stated { clues.push(:dimension(dimension)) }
  }

  clues
}

fn profile(
  group: Group,
  sentences: [Sentence],
  of_kind: [Clue],
  edit ids: Map<Clue, Int>,
) -> Profile {
  var length = 0.0, clues = List<NumberedClue>()
  for sentence in sentences {
    for c in sentence.text.chars { length += length_of(writing.script_of(c)) }
  }

  for clue in of_kind + sentences.flat_map(clues_in) {
    id = ids.get_or_insert(clue, ids.size)
    clues.push(NumberedClue { id, weight: weight_of(clue), is_value: clue is :value(_, _) })
  }

  Profile {
    group,
    length,
    clues: in_order(clues),
    values: sentences.sum(one => one.facts.quantities.count(quantity => quantity.role == :stated)),
    begins_paragraph: group != :prose or sentences[0].begins_paragraph,
  }
}

fn in_order(take clues: List<NumberedClue>) -> List<NumberedClue> {
  clues.sort_by(clue => clue.id)
  clues.dedup_by(clue => clue.id)
  clues
}

// When a step is dropped and the rest are renumbered, those before it keep their numbers, and those
// after it keep their distance from the end. With both as clues, no place for the gap is favored.
fn profile_passages(passages: [Passage], edit ids: Map<Clue, Int>) -> List<Profile> {
  var profiles = List<Profile>(), next_step = 0, last_step = 0
  for passage in reverse passages {
    of_kind: List<Clue> = match passage.kind {
      :heading(level) => [:heading_level(level)]
      :warning(severity) => [:severity(severity)]
      :step(number) => {
        if number >= next_step { last_step = number }
        next_step = number
        [:step_number(number), :steps_left(last_step - number)]
      }
      :row | :prose => []
    }

    profiles.push(profile(group_of(passage.kind), passage.sentences, of_kind, edit ids))
  }

  profiles.reverse()
  find_sole_values(passages, edit profiles)
  profiles
}

fn first_dimension(passage: Passage) -> Dimension? {
  quantities = passage.sentences.flat_map(sentence => sentence.facts.quantities)
  quantities.first_where(one => one.role == :stated)?.unit.dimension
}

fn find_sole_values(passages: [Passage], edit profiles: [Profile]) {
  var first: Int? = none
  for at, passage in passages {
    if profiles[at].begins_paragraph { first = none }
    dimension = first_dimension(passage) else continue
    if first is some(earlier) {
      profiles[earlier].sole_dimension = none
    } else {
      profiles[at].sole_dimension = dimension
      first = at
    }
  }
}

// For each position, returns the profiles of the runs that begin there, shortest first.
fn list_runs(profiles: [Profile]) -> List<List<Profile>> {
  List.filled_by(profiles.size, start => {
    var runs: List<Profile> = [profiles[start]]
    for next in profiles[start + 1..].first_items(search.max_merged - 1) {
      run = runs[runs.size - 1]
      if run.group != :prose or next.group != :prose { break }
      breaks = run.breaks + Int(next.begins_paragraph)
      runs.push(Profile {
        group: :prose,
        length: run.length + next.length,
        clues: in_order(run.clues + next.clues),
        values: run.values + next.values,
        begins_paragraph: run.begins_paragraph,
        breaks,
        sole_dimension: if breaks == 0 {
          run.sole_dimension else next.sole_dimension
        } else {
          none
        },
      })
    }

    runs
  })
}

// Two pairs at this cost are still cheaper than matching one's value and leaving out the others.
const max_alike_cost = 2.0

// A translation's length varies by chance, and also by the translator's style.
fn length_cost(japanese: Profile, english: Profile) -> F64 {
  total = japanese.length + english.length + 1.0
  cost = (japanese.length - english.length).powi(2) / (3.0 * total + 0.02 * total * total)

  // Two paragraphs that give the same kind of value likely go together, whatever their lengths.
  are_alike =
    japanese.sole_dimension is not none and japanese.sole_dimension == english.sole_dimension
  if are_alike { max_alike_cost * cost / (max_alike_cost + cost) } else { cost }
}

// A translation mostly keeps its paragraphs, and their values with them.
fn paragraph_cost(own: Profile, other: Profile) -> F64 {
  if own.breaks > 0 and own.values > other.values > 0 { return 2.0 }
  if own.sole_dimension is none { return 0.0 }
  if other.values == 0 { return 1.0 }

  is_offset = own.begins_paragraph and not other.begins_paragraph
  if is_offset and own.sole_dimension == other.sole_dimension { 2.0 } else { 0.0 }
}

fn clue_cost(japanese: [NumberedClue], english: [NumberedClue], trusts_values: Bool) -> F64 {
  var shared = 0.0, absent = 0.0, at = 0
  for clue in english {
    if not clue.is_value { absent += clue.weight }
  }

  for clue in japanese {
    while at < english.size and english[at].id < clue.id { at += 1 }
    is_shared = at < english.size and english[at].id == clue.id
    if is_shared and (trusts_values or not clue.is_value) { shared += clue.weight }
    if not clue.is_value {
      absent += if is_shared { -clue.weight } else { clue.weight }
    }
  }

  min(absent * absence_share, max_absence_cost) - shared
}

// Returns the position of each clue that only one passage has, by its id.
fn unique_clues(profiles: [Profile]) -> Map<Int, Size> {
  var positions = Map<Int, Size>(), repeated = Set<Int>()
  for at, one in profiles {
    for clue in one.clues {
      if positions.has(clue.id) { repeated.add(clue.id) } else { positions[clue.id] = at }
    }
  }

  positions.retain((id, _) => not repeated.has(id))
  positions
}

// Manuals with up to this many pairs of positions are searched in full.
const full_search_size = 1_000_000
const min_margin = 100

fn positions_to_try(japanese: [Profile], english: [Profile]) -> List<Span> {
  columns = unique_clues(english)
  landmarks = unique_clues(japanese)
    .filter_map((id, row) => columns.get(id).map(column => Landmark { row, column }))
  margin = max(full_search_size / (japanese.size + 1), min_margin)
  corridor.through(landmarks, Landmark { row: japanese.size, column: english.size }, margin)
}

fn align(japanese: [Profile], english: [Profile]) -> List<Pair> {
  claim search.covers(result, japanese.size, english.size)

  (japanese_runs, english_runs) = (list_runs(japanese), list_runs(english))
  to_try = positions_to_try(japanese, english)
  search.cheapest_pairs(japanese.size, english.size, to_try, pair => {
    left =
      japanese_runs[pair.japanese.start].get(pair.japanese.size() - 1) else return F64.infinity()
    right = english_runs[pair.english.start].get(pair.english.size() - 1) else return F64.infinity()
    if left.group != right.group { return F64.infinity() }

    // Otherwise two sentences whose numbers were swapped would be merged, and then agree.
    trusts_values = pair.japanese.size() == 1 or pair.english.size() == 1

    // Sentences only change places within a paragraph.
    if not trusts_values and left.breaks + right.breaks > 0 { return F64.infinity() }
    paragraph_cost(left, right)
      + paragraph_cost(right, left)
      + length_cost(left, right)
      + clue_cost(left.clues, right.clues, trusts_values)
  })
}

pub fn align_passages(japanese: [Passage], english: [Passage]) -> List<Pair> {
  claim search.covers(result, japanese.size, english.size)

  var ids = Map<Clue, Int>()
  japanese_profiles = profile_passages(japanese, edit ids)
  align(japanese_profiles, profile_passages(english, edit ids))
}

// Aligns the sentences inside two steps or two warnings.
pub fn align_sentences(japanese: [Sentence], english: [Sentence]) -> List<Pair> {
  claim search.covers(result, japanese.size, english.size)

  align_passages(japanese.map(as_prose), english.map(as_prose))
}

fn as_prose(sentence: Sentence) -> Passage {
  Passage { kind: :prose, line: sentence.line, sentences: [sentence] }
}
