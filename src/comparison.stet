// Aligns two manuals, and lists what's wrong with each pair of passages. The claims here hold
// however well or badly the aligner chose its pairs.
import ./alignment
import ./codes
import ./differences { Listing, Swap }
import ./passages { Kind, Passage, Sentence }
import ./quantity { Allowance, Quantity, Side, agreeing }
import ./search { Pair, Span }
import ./severity { Severity }
import ./torques { Sides, Torque }
import ./writing { Language }

// The quantities that found no counterpart.
pub data Surplus { japanese: List<Quantity>, english: List<Quantity> }
  where not japanese.is_empty() or not english.is_empty()

// Where a case has a language, that's the manual that has the thing.
pub type Problem =
  | lone_passage(Language, Kind)
  | lone_sentence(Language, Text)
  | severities(japanese: Severity, english: Severity)
  | quantities(Surplus)
  | codes(japanese: List<Text>, english: List<Text>)
  | limits(japanese: Side, english: Side)
  | swap(Swap)
  | reordered_torques

// `parts` says which of the pair's sentences were compared with which.
pub data Comparison { pair: Pair, parts: ProofOnly<List<Pair>>, problems: List<Problem> }

// Each warning, step or heading of `own` is alone there, and faces one of the same kind.
spec fn has_counterparts(own: [Passage], others: [Passage]) -> Bool {
  every passage in own {
    match passage.kind {
      :warning(severity) =>
        own.size == 1 and others.size == 1 and others[0].kind == :warning(severity)
      :step(_) => own.size == 1 and others.size == 1 and others[0].kind is :step(_)
      :heading(_) => own.size == 1 and others.size == 1 and others[0].kind is :heading(_)
      else => true
    }
  }
}

spec fn has_no_digit(code: Str) -> Bool {
  every byte in code.bytes { byte is not '0'..='9' }
}

// `others` repeats each quantity of the sentence, and each of its codes that has a digit.
spec fn is_repeated(sentence: Sentence, others: [Sentence], allowances: [Allowance]) -> Bool {
  (every quantity in sentence.facts.quantities {
    quantity.role == :optional or any other in others {
      any answer in other.facts.quantities { agreeing(quantity, answer, allowances) }
    }
  })
    and every code in sentence.facts.codes {
      has_no_digit(code) or any other in others { other.facts.codes.has(code) }
    }
}

spec fn say_the_same(japanese: [Sentence], english: [Sentence], allowances: [Allowance]) -> Bool {
  (every sentence in japanese { is_repeated(sentence, english, allowances) })
    and every sentence in english { is_repeated(sentence, japanese, allowances) }
}

spec fn all_sentences(passages: [Passage]) -> [Sentence] {
  passages.flat_map(passage => passage.sentences)
}

spec fn all_quantities(sentences: [Sentence]) -> [Quantity] {
  sentences.flat_map(sentence => sentence.facts.quantities)
}

spec fn is_faithful(japanese: [Passage], english: [Passage], allowances: [Allowance]) -> Bool {
  has_counterparts(japanese, english)
    and has_counterparts(english, japanese)
    and say_the_same(all_sentences(japanese), all_sentences(english), allowances)
}

// What one side states twice, the other does too.
spec fn state_as_often(japanese: [Sentence], english: [Sentence], allowances: [Allowance]) -> Bool {
  (left, right) = (all_quantities(japanese), all_quantities(english))
  differences.has_own_answers(left, right, allowances)
    and differences.has_own_answers(right, left, allowances)
}

spec fn is_one_for_one(
  parts: [Pair],
  japanese: [Sentence],
  english: [Sentence],
  allowances: [Allowance],
) -> Bool {
  search.covers(parts, japanese.size, english.size) and every part in parts {
    state_as_often(
      japanese[part.japanese.start..part.japanese.end],
      english[part.english.start..part.english.end],
      allowances,
    )
  }
}

// They're one warning each of the same severity, one step each or one heading each, or else there
// are none of those.
spec fn are_alike(japanese: [Passage], english: [Passage]) -> Bool {
  (every passage in japanese + english { passage.kind is :prose | :row })
    or (japanese.size == 1 and english.size == 1 and match (japanese[0].kind, english[0].kind) {
      (:warning(first), :warning(second)) => first == second
      (:step(_), :step(_)) | (:heading(_), :heading(_)) => true
      else => false
    })
}

spec fn all_codes(sentences: [Sentence]) -> [Text] {
  sentences.flat_map(sentence => sentence.facts.codes)
}

spec fn all_torques(sentences: [Sentence]) -> [Torque] {
  sentences.flat_map(sentence => sentence.torques)
}

spec fn all_loose_limits(sentences: [Sentence]) -> [Side] {
  sentences.flat_map(sentence => sentence.facts.loose_limits)
}

// Both have the same values, codes and loose limits, in the same order.
spec fn are_echoes(japanese: [Sentence], english: [Sentence], allowances: [Allowance]) -> Bool {
  (left, right) = (all_quantities(japanese), all_quantities(english))
  differences.is_echoed(left, right, allowances)
    and differences.is_echoed(right, left, allowances)
    and all_codes(japanese) == all_codes(english)
    and all_loose_limits(japanese) == all_loose_limits(english)
}

// Only a step's or a warning's sentence has to face one.
spec fn is_echo(
  part: Pair,
  japanese: [Sentence],
  english: [Sentence],
  needs_both: Bool,
  allowances: [Allowance],
) -> Bool {
  (not needs_both or (part.japanese.size() > 0 and part.english.size() > 0))
    and are_echoes(
      japanese[part.japanese.start..part.japanese.end],
      english[part.english.start..part.english.end],
      allowances,
    )
}

// Each torque has the same glossary terms as the one in its place.
spec fn keeps_terms(pair: Pair, japanese: [Passage], english: [Passage]) -> Bool {
  own = all_torques(all_sentences(japanese[pair.japanese.start..pair.japanese.end]))
  others = all_torques(all_sentences(english[pair.english.start..pair.english.end]))
  own.map(torque => torque.terms) == others.map(torque => torque.terms)
}

// Its pair has no problem if both sides say the same.
spec fn Comparison.invents_nothing(
  self,
  japanese: [Passage],
  english: [Passage],
  allowances: [Allowance],
) -> Bool {
  left = japanese[@pair.japanese.start..@pair.japanese.end]
  right = english[@pair.english.start..@pair.english.end]
  (own, others) = (all_sentences(left), all_sentences(right))
  is_divided = left.size == 1 and left[0].kind is :step(_) | :warning(_) | :row
  is_strict = left.size == 1 and left[0].kind is :step(_) | :warning(_)
  says_the_same = if is_divided {
    search.covers(@parts, own.size, others.size)
      and every part in @parts { is_echo(part, own, others, is_strict, allowances) }
  } else {
    are_echoes(own, others, allowances)
  }

  @problems.is_empty()
    or not (are_alike(left, right) and says_the_same and keeps_terms(@pair, japanese, english))
}

// Its pair has a problem if anything is missing from either side.
spec fn Comparison.misses_nothing(
  self,
  japanese: [Passage],
  english: [Passage],
  allowances: [Allowance],
) -> Bool {
  left = japanese[@pair.japanese.start..@pair.japanese.end]
  right = english[@pair.english.start..@pair.english.end]
  not @problems.is_empty()
    or (is_faithful(left, right, allowances)
      and is_one_for_one(@parts, all_sentences(left), all_sentences(right), allowances))
}

pub fn compare(
  japanese: [Passage],
  english: [Passage],
  allowances: [Allowance],
) -> List<Comparison> {
  claim search.covers(result.map(one => one.pair), japanese.size, english.size)
  claim every one in result { one.misses_nothing(japanese, english, allowances) }
  claim every one in result { one.invents_nothing(japanese, english, allowances) }

  pairs = alignment.align_passages(japanese, english)
  exchanges =
    torques.find_exchanges(pairs.map(pair => sides_of(pair, japanese, english)), allowances)
  List.filled_by(
    pairs.size,
    at => compare_pair(pairs[at], japanese, english, exchanges[at], allowances),
  )
}

fn torques_of(sentences: [Sentence]) -> List<Torque> {
  claim identical(result, all_torques(sentences))

  sentences.flat_map(sentence => sentence.torques)
}

fn sides_of(pair: Pair, japanese: [Passage], english: [Passage]) -> Sides {
  claim result.have_same_terms() == keeps_terms(pair, japanese, english)

  Sides {
    japanese: torques_of(pair.japanese.within(japanese).flat_map(passage => passage.sentences)),
    english: torques_of(pair.english.within(english).flat_map(passage => passage.sentences)),
  }
}

fn compare_pair(
  pair: Pair,
  all_japanese: [Passage],
  all_english: [Passage],
  exchanges: [Swap],
  allowances: [Allowance],
) -> Comparison {
  claim result.pair == pair
  claim result.misses_nothing(all_japanese, all_english, allowances)
  claim if exchanges.is_empty() or not keeps_terms(pair, all_japanese, all_english) {
    result.invents_nothing(all_japanese, all_english, allowances)
  }

  (japanese, english) = (pair.japanese.within(all_japanese), pair.english.within(all_english))
  left = japanese.flat_map(passage => passage.sentences)
  right = english.flat_map(passage => passage.sentences)
  division = division_of(japanese, english)
  parts = division.parts_of(left, right)
  in_sentences = compare_parts(parts, division, left, right, allowances)
  is_named = in_sentences.any(problem => problem is :swap(_) | :reordered_torques)
  of_terms: List<Problem> = if is_named { [] } else { exchanges.map(swap => Problem.swap(swap)) }
  Comparison {
    pair,
    parts: proof_only(parts),
    problems: compare_kinds(japanese, english) + in_sentences + of_terms,
  }
}

// How the sentences of a pair are divided into the parts that are compared.
type Division = whole | by_cell | by_sentence

fn division_of(japanese: [Passage], english: [Passage]) -> Division {
  match (japanese, english) {
    ([left], [right]) if left.kind == :row and left.sentences.size == right.sentences.size =>
      :by_cell
    ([left], [_]) if left.kind is :step(_) | :warning(_) => :by_sentence
    else => :whole
  }
}

fn Division.parts_of(self, japanese: [Sentence], english: [Sentence]) -> List<Pair> {
  require self != :by_cell or japanese.size == english.size
  claim search.covers(result, japanese.size, english.size)

  match self {
    :whole => [
      Pair {
        japanese: Span { start: 0, end: japanese.size },
        english: Span { start: 0, end: english.size },
      },
    ]
    :by_cell => search.one_to_one(japanese.size)
    :by_sentence => alignment.align_sentences(japanese, english)
  }
}

fn compare_kinds(japanese: [Passage], english: [Passage]) -> List<Problem> {
  claim if result.is_empty() {
    has_counterparts(japanese, english) and has_counterparts(english, japanese)
  }

  claim if are_alike(japanese, english) { result.is_empty() }

  if japanese is [left] and english is [right] {
    match (left.kind, right.kind) {
      (:warning(first), :warning(second)) => return if first == second {
        []
      } else {
        [:severities(first, second)]
      }
      (:step(_), :step(_)) | (:heading(_), :heading(_)) => return []
      else => {}
    }
  }

  lone_passages(japanese, :japanese) + lone_passages(english, :english)
}

fn lone_passages(passages: [Passage], language: Language) -> List<Problem> {
  claim result.is_empty() == every passage in passages { passage.kind is :prose | :row }

  passages
    .filter(passage => passage.kind is not :prose | :row)
    .map(passage => Problem.lone_passage(language, passage.kind))
}

fn compare_parts(
  parts: [Pair],
  division: Division,
  japanese: [Sentence],
  english: [Sentence],
  allowances: [Allowance],
) -> List<Problem> {
  proved require search.covers(parts, japanese.size, english.size)
  claim if result.is_empty() { say_the_same(japanese, english, allowances) }
  claim if result.is_empty() { is_one_for_one(parts, japanese, english, allowances) }
  claim if every part in parts {
    is_echo(part, japanese, english, division == :by_sentence, allowances)
  } {
    result.is_empty()
  }

  var problems = List<Problem>()
  for at, part in parts {
    invariant if problems.is_empty() {
      every done in 0..at { is_pair_repeated(parts[done], japanese, english, allowances) }
    }

    problems += compare_within(part, division, japanese, english, allowances)
  }

  problems
}

spec fn is_pair_repeated(
  pair: Pair,
  japanese: [Sentence],
  english: [Sentence],
  allowances: [Allowance],
) -> Bool {
  (every at, sentence in japanese {
    if pair.japanese.start <= at < pair.japanese.end { is_repeated(sentence, english, allowances) }
  })
    and every at, sentence in english {
      if pair.english.start <= at < pair.english.end { is_repeated(sentence, japanese, allowances) }
    }
}

fn compare_within(
  pair: Pair,
  division: Division,
  japanese: [Sentence],
  english: [Sentence],
  allowances: [Allowance],
) -> List<Problem> {
  claim if result.is_empty() { is_pair_repeated(pair, japanese, english, allowances) }
  claim if result.is_empty() {
    state_as_often(
      japanese[pair.japanese.start..pair.japanese.end],
      english[pair.english.start..pair.english.end],
      allowances,
    )
  }

  claim if is_echo(pair, japanese, english, division == :by_sentence, allowances) {
    result.is_empty()
  }

  (left, right) = (pair.japanese.within(japanese), pair.english.within(english))
  lone: List<Problem> = match (left, right) {
    ([sentence], []) if division == :by_sentence => [:lone_sentence(:japanese, sentence.text)]
    ([], [sentence]) if division == :by_sentence => [:lone_sentence(:english, sentence.text)]
    else => []
  }

  lone + compare_sentences(left, right, allowances)
}

fn compare_sentences(
  japanese: [Sentence],
  english: [Sentence],
  allowances: [Allowance],
) -> List<Problem> {
  claim if result.is_empty() { say_the_same(japanese, english, allowances) }
  claim if result.is_empty() { state_as_often(japanese, english, allowances) }
  claim if are_echoes(japanese, english, allowances) { result.is_empty() }

  (left, right) = (quantities_of(japanese), quantities_of(english))
  left_over = differences.unmatched(left, right, allowances)
  right_over = differences.unmatched(right, left, allowances)
  in_quantities: List<Problem> = if left_over.is_empty() and right_over.is_empty() {
    compare_order(japanese, english, allowances)
  } else {
    [:quantities(Surplus { japanese: left_over, english: right_over })]
  }

  in_quantities
    + compare_loose_limits(japanese, english)
    + compare_codes(codes_of(japanese), codes_of(english))
}

// A word such as "minimum" may be only a manner of speech, so it can conflict but can't be missing.
fn compare_loose_limits(japanese: [Sentence], english: [Sentence]) -> List<Problem> {
  claim if all_loose_limits(japanese) == all_loose_limits(english) { result.is_empty() }

  left = japanese.flat_map(sentence => sentence.facts.loose_limits)
  right = english.flat_map(sentence => sentence.facts.loose_limits)
  if left.is_empty() or right.is_empty() or left.any(side => right.has(side)) { return [] }
  [:limits(left[0], right[0])]
}

fn compare_codes(japanese: [Text], english: [Text]) -> List<Problem> {
  claim if result.is_empty() {
    every code in japanese { english.has(code) }
  }

  claim if result.is_empty() {
    every code in english { has_no_digit(code) or japanese.has(code) }
  }

  claim if japanese == english { result.is_empty() }

  // In English, hyphenated capitals may be just a word, such as E-STOP.
  left = japanese.filter(code => not english.has(code))
  right = english.filter(code => codes.has_digit(code) and not japanese.has(code))
  if left.is_empty() and right.is_empty() { [] } else { [:codes(left, right)] }
}

fn quantities_of(sentences: [Sentence]) -> List<Quantity> {
  claim identical(result, all_quantities(sentences))
  claim every sentence in sentences {
    every one in sentence.facts.quantities { result.has(one) }
  }

  claim every one in result {
    any sentence in sentences { sentence.facts.quantities.has(one) }
  }

  sentences.flat_map(sentence => sentence.facts.quantities)
}

fn codes_of(sentences: [Sentence]) -> List<Text> {
  claim result.all_distinct(code => code)
  claim every sentence in sentences {
    every code in sentence.facts.codes { result.has(code) }
  }

  claim every code in result {
    any sentence in sentences { sentence.facts.codes.has(code) }
  }

  Set.of(sentences.flat_map(sentence => sentence.facts.codes)).keys()
}

fn terms_of(sentences: [Sentence]) -> List<Text> {
  claim result.all_distinct(term => term)

  Set.of(sentences.flat_map(sentence => sentence.terms)).keys()
}

fn listing_of(sentences: [Sentence]) -> Listing {
  Listing {
    subjects: codes_of(sentences).filter(code => codes.has_digit(code)),
    quantities: quantities_of(sentences),
  }
}

// Both sides have the same quantities, but some may have changed places.
fn compare_order(
  japanese: [Sentence],
  english: [Sentence],
  allowances: [Allowance],
) -> List<Problem> {
  claim if are_echoes(japanese, english, allowances) { result.is_empty() }

  var left = listing_of(japanese), right = listing_of(english)
  by_code = differences.find_swaps(left, right, allowances)
  if left.subjects != right.subjects or not by_code.is_empty() {
    return by_code.map(swap => Problem.swap(swap))
  }

  // Grammar alone reorders ordinary nouns, so once it has, only torques can be followed.
  terms = terms_of(japanese)
  is_rearranged = terms != terms_of(english)
  if not is_rearranged {
    (left.subjects, right.subjects) = (terms, terms)
    by_term = differences.find_swaps(left, right, allowances)
    if not by_term.is_empty() { return by_term.map(swap => Problem.swap(swap)) }
  }

  if not differences.has_reordered_torques(left.quantities, right.quantities, allowances) {
    return []
  }

  is_excused = is_rearranged
    and torques.keep_their_terms(torques_of(japanese), torques_of(english), allowances)
  if is_excused { [] } else { [:reordered_torques] }
}
