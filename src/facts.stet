// Reads what a sentence states: its quantities, each with its limit, and its part codes.
import unicode
import ./codes
import ./conditions
import ./measures
import ./negations { Scope }
import ./phrases
import ./quantity { Limit, Quantity, Side, Usage }
import ./tokens { Cue, Token }
import ./units { Unit }
import ./values { Part, Value }
import ./writing { Language }

pub data Facts {
  quantities: List<Quantity> = [],
  codes: List<Text> = [],
  loose_limits: List<Side> = [],
}

pub data GivenUnit {
  unit: Unit,
  ending: Text = "",          // This is the /rad of N·m/rad.
  in_brackets: Unit? = none,  // This is the lb of "kg (lb)".
}

// What a caption such as "Max. torque (N·m)" says about the bare numbers under it.
pub data Caption {
  unit: GivenUnit? = none,
  limit: Limit? = none,
  has_min: Bool = false,     // "(min)" means minutes over a time, and a minimum over anything else.
  noted_unit: Unit? = none,  // This is from above the table, and gives way to `unit`.
  other_unit: Unit? = none,  // The numbers may be meant in this unit instead.
  is_cell: Bool = false,
  gives_unit: Bool = false,  // The cell ends in a unit for others, so m/s^2 states no 2.
}

pub fn Caption.or_else(self, other: Caption) -> Caption {
  Caption {
    unit: @unit else other.unit,
    limit: @limit else other.limit,
    has_min: @has_min or other.has_min,
    noted_unit: @noted_unit else other.noted_unit,
    other_unit: if @unit is none { @other_unit else other.other_unit } else { @other_unit },
    is_cell: @is_cell or other.is_cell,
    gives_unit: @gives_unit or other.gives_unit,
  }
}

fn Caption.limit_on(self, unit: Unit) -> Limit? {
  if @limit is none and @has_min and unit.dimension != :time { :at_least } else { @limit }
}

pub fn read_caption(text: Str) -> Caption {
  folded = writing.fold(text)
  words = folded.replace("(min)", "").replace("[min]", "")
  limits = tokens.split(words.replace("min^-1", "").replace("min-1", ""))
    .filter_map(token => if token is :cue(:extreme(limit)) { some(limit) } else { none })
  Caption {
    unit: caption_unit(folded) else first_loose_symbol(folded),
    limit: limits.first(),
    has_min: words != folded,
  }
}

const brackets = ascii_set("()[]")

// The unit stands alone, or in brackets at the end. The caption is folded.
pub fn caption_unit(caption: Str) -> GivenUnit? {
  if caption is "Min" | "MIN" { return none }  // This is a minimum, and not minutes.

  pieces = caption.split_in(brackets).filter(piece => not piece.is_blank())
  var rest = (try pieces.last()).trim()
  last = try eat_given_unit(edit rest)
  if not rest.is_empty() { return none }

  first = ending_unit(pieces.get(pieces.size - 2) else "") else return last
  is_pair = first != last.unit and first.dimension == last.unit.dimension
  if is_pair { GivenUnit { unit: first, in_brackets: last.unit } } else { last }
}

fn eat_given_unit(edit rest: Str) -> GivenUnit? {
  unit = try measures.eat_unit(edit rest)
  if unit == :number { none } else { with_ending(unit, edit rest) }
}

fn with_ending(unit: Unit, edit rest: Str) -> GivenUnit {
  var ending = measures.eat_unit_ending(edit rest), ahead = rest.trim_start()
  if measures.eat_per(edit ahead) is some(per) {
    ending.add("/{per.symbol()}")
    rest = ahead
  }

  GivenUnit { unit, ending }
}

// Returns the kg of "Mass kg". One capital is a name there, as in "Voltage V (mV)".
fn ending_unit(text: Str) -> Unit? {
  var word = unicode.split_suffix_where(text.trim(), c => c != ' ' and not writing.is_japanese(c)).1
  if word.bytes is ['A'..='Z'] { return none }

  unit = try measures.eat_unit(edit word)
  if word.is_empty() { unit } else { none }
}

const unit_padding = ascii_set(" ()[]")

// Reads a cell that holds only a unit, and maybe a limit, as in N·m以下 or "max. kg (lb)".
pub fn read_unit_cell(cell: Str) -> Caption? {
  folded = writing.fold(cell)
  if folded is "Min" | "MIN" { return none }

  var rest = folded.trim_chars(unit_padding), ahead = rest
  begins_with_unit = measures.eat_unit(edit ahead) is not none and not ahead.starts_with(".")
  before = if begins_with_unit { none } else { tokens.eat_limit(edit rest) }
  rest = rest.trim_start_chars(unit_padding)
  unit = try eat_given_unit(edit rest)
  rest = rest.trim_start_chars(unit_padding)
  limit = before else tokens.eat_limit(edit rest)
  if rest.is_empty() { return Caption { unit, limit } }

  pair = try caption_unit(folded)
  if pair.in_brackets is none or pair.unit != unit.unit { none } else { Caption { unit: pair } }
}

const note_endings = ascii_set(" .:_")
const unit_leads = phrases.of<Bool>([(true, "単位:,unit:,units:,in")])

// Returns the unit that ends a note such as 単位：mm or "Dimensions (in mm)".
pub fn noted_unit(note: Str) -> Unit? {
  folded = writing.fold(note).replace(" :", ":")
  text = folded.trim_suffix("。").trim_end_chars(note_endings)
  for (start, _) in unicode.char_indices(text) {
    var rest = text[start..]
    is_inside_word =
      writing.starts_with_letter(rest) and text.get(start - 1) is some(byte) and byte.is_letter()
    if is_inside_word or unit_leads.eat(edit rest) is none { continue }

    rest = rest.trim().trim_start_chars(brackets).trim()
    if measures.eat_unit(edit rest) is some(unit)
        and unit != :number
        and rest.trim_chars(brackets).is_blank() {
      return unit
    }
  }

  none
}

// Is there any word in it, apart from units and words such as "maximum"?
pub fn has_words(text: Str) -> Bool { tokens.split(writing.fold(text)).has(:word) }

// Finds a symbol that has no number of its own.
fn first_loose_symbol(caption: Str) -> GivenUnit? {
  var rest = caption
  while not rest.is_empty() {
    if measures.eat_measure(edit rest) is not none or codes.eat_code(edit rest) is not none {
      continue
    }

    if measures.eat_symbol(edit rest) is some(unit) { return with_ending(unit, edit rest) }
    _ = tokens.eat_other(edit rest)
  }

  none
}

pub fn read(sentence: Str, caption: Caption = Caption {}, language: Language = :english) -> Facts {
  var facts = read_as_captioned(sentence, caption, language).0
  if caption.gives_unit {
    (title, _) = read_as_captioned(before_unit(writing.fold(sentence)), caption, language)
    facts.quantities =
      facts.quantities.map(one => if title.quantities.has(one) { one } else { as_implied(one) })
  }

  unit = caption.other_unit else return facts
  (others, _) =
    read_as_captioned(sentence, Caption { ..caption, unit: GivenUnit { unit } }, language)
  facts.quantities += others.quantities.filter(one => not facts.quantities.has(one)).map(as_implied)
  facts
}

// Returns the title of "Axis 2 (m/s^2)", or nothing for a unit alone.
fn before_unit(cell: Str) -> Text {
  if read_unit_cell(cell) is not none { return "" }
  unicode.split_suffix_where(cell, c => c is not '(' | '[').0
}

fn as_implied(one: Quantity) -> Quantity { Quantity { ..one, role: :implied, restated_in: none } }

// Returns each stated torque with its `Measure.start`.
pub fn locate_torques(
  sentence: Str,
  caption: Caption,
  language: Language,
) -> List<(Int, Quantity)> {
  (facts, parts) = read_as_captioned(sentence, caption, language)
  written = parts.flat_map(part => if part is :values(group) { group } else { List<Value>() })
  List
    .filled_by(written.size, at => (written[at].start, facts.quantities[at]))
    .filter(((_, one)) => one.unit.dimension == :torque and one.role == :stated)
}

fn read_as_captioned(sentence: Str, caption: Caption, language: Language) -> (Facts, List<Part>) {
  folded = writing.fold(sentence)
  var all_tokens = tokens.split(folded)
  own_unit = if folded.cut(':') is (own_caption, some(_))
      and own_caption.find_in(brackets) is not none {
    caption_unit(own_caption)
  } else {
    none
  }

  given = own_unit else caption.unit
  given_unit = given?.unit
  if (given is none and caption.noted_unit is not none) or caption.other_unit is not none {
    keep_counts(edit all_tokens)
  }

  if given is some(unit) { apply_details(edit all_tokens, unit) }

  var facts = Facts {}, start = 0
  var parts = values.join(all_tokens, given_unit else caption.noted_unit else :number)
  if language == :japanese { values.bound_open_ranges(edit parts) }
  in_condition = conditions.find(parts)
  scope = Scope(parts, in_condition)
  forbids = forbids_something(folded, all_tokens)
  for clause in parts.split_where(part => part is :other(:cue(:clause_end | :conjunction))) {
    quantities = read_clause(clause, caption, scope, start, forbids)
    start += clause.size + 1
    facts.loose_limits += sides_named(clause)
      .filter(side => not quantities.any(one => one.limit.side() == side))
    facts.quantities += quantities
  }

  for token in all_tokens {
    :code(code) = token else continue
    if (given_unit else caption.noted_unit) is some(unit) and codes.is_series(code) {
      facts.codes.push_unique("{code} {unit.symbol()}")
    } else {
      facts.codes.push_unique(code)
    }
  }

  (facts, parts)
}

// As if each bare number had the unit's ending after it, or in brackets the unit that's there.
fn apply_details(edit sentence: List<Token>, given: GivenUnit) {
  var in_brackets = false, compounds = List<Token>()
  for edit token in sentence {
    if token is :cue(:open | :close) { in_brackets = token is :cue(:open) }
    if edit token is :measure(measure) and measure.unit is none {
      if in_brackets { measure.unit = given.in_brackets }
      if not given.ending.is_empty() {
        compounds.push(:code("{measure.amount} {given.unit.symbol()}{given.ending}"))
      }
    }
  }

  sentence += compounds
}

// A note covers a whole table, which may also say "4 bolts" or "one side".
fn keep_counts(edit sentence: [Token]) {
  for edit token in sentence {
    if edit token is :measure(measure)
        and measure.unit is none
        and (measure.has_noun or measure.is_implied) {
      measure.unit = :number
    }
  }
}

// 触れないこと forbids, but 傷がないこと and 触れないことがある only describe.
fn forbids_something(sentence: Str, all_tokens: [Token]) -> Bool {
  verbs = sentence.replace("がない", "").replace("のない", "").trim_suffix("。").trim_suffix(".")
  ["ないこと", "使えません", "行えません"].any(ending => verbs.ends_with(ending))
    or ["にし", "にす", "に注意", "にご注意", "注意", "ご注意"].any(
      verb => verbs.contains("ないよう{verb}")
    )
    or all_tokens.any(token => token is :cue(cue) and cue.forbids())
}

// The clause begins at `start` in its sentence.
fn read_clause(
  clause: [Part],
  caption: Caption,
  scope: Scope,
  start: Int,
  forbids: Bool,
) -> List<Quantity> {
  extremes = find_extremes(clause)
  var quantities = List<Quantity>()
  for at, part in clause {
    :values(group) = part else continue
    extreme: Limit? = extremes.get(at)
    wording = comparison(clause, at, extreme)
    limit = wording?.limit else extreme else caption.limit_on(group[0].unit)
    usage: Usage = if limit is none and group[0].end == :whole {
      :statement
    } else {
      scope.usage_at(start + at, is_reversible: wording?.is_reversible == true)
    }

    for value in group { quantities.push(with_limit(value, limit, usage, forbids)) }
  }

  quantities
}

// 以下 only counts at the end of a phrase, since 以下の手順 means "the following steps".
fn sides_named(clause: [Part]) -> List<Side> {
  var sides = List<Side>()
  for at in 0..clause.size {
    ends_phrase = at == clause.size - 1 or cue_at(clause, at + 1) == :close
    limit: Limit = match cue_at(clause, at) {
      some(:extreme(named)) => named
      some(:after(named)) if ends_phrase => named
      else => continue
    }

    sides.push_unique(limit.side() else panic("a cue's limit has a side"))
  }

  sides
}

// A limit on a range is a limit on the distance from its middle, so "within ±1 mm" is the range
// itself, and "more than ±1 mm" is all that's outside it.
fn with_limit(value: Value, limit: Limit?, usage: Usage, forbids: Bool) -> Quantity {
  own_limit: Limit = match value.end {
    :whole => limit else :exactly
    :low => (limit else :at_most).mirror()
    :high => limit else :at_most
  }

  // "One or more" is no manner of speech.
  role = if value.role == :implied and own_limit != :exactly {
    quantity.Role.stated
  } else {
    value.role
  }

  Quantity {
    amount: value.amount,
    unit: value.unit,
    limit: own_limit,
    usage: if own_limit == :exactly { :statement } else { usage },
    sentence_forbids: forbids,
    role,
    restated_in: value.restated_in,
  }
}

fn cue_at(clause: [Part], at: Int) -> Cue? {
  if clause.get(at) is some(:other(:cue(cue))) { cue } else { none }
}

// A prohibition reverses "more than", but not "at least".
type Wording { limit: Limit, is_reversible: Bool = false }

// Returns the limit that a comparison gives the values at `at`, as it's written.
fn comparison(clause: [Part], at: Int, extreme: Limit?) -> Wording? {
  (previous, next) = (find_prefix(clause, at), find_suffix(clause, at))

  // A comparison that stands between two values belongs to the second.
  is_last = clause.get(next + 1) is not some(:values(_))
  (limit, is_negated): (Limit, Bool) = match (cue_at(clause, previous), cue_at(clause, next)) {
    (some(:bound(limit)), _) => return Wording { limit }
    (_, some(:as_far_as)) => return Wording { limit: extreme else :at_most }
    (_, some(:after(limit))) =>
      (limit, is_negation(cue_at(clause, at - 1)) or cue_at(clause, next + 1) == :closing_negation)
    (some(:before(limit) | :inequality(limit)), _) =>
      (limit, is_negation(cue_at(clause, previous - 1)))
    (_, some(:bound(limit))) if is_last and not is_word(clause.get(next + 1)) => return Wording {
      limit,
    }
    (_, some(:inequality(limit))) if is_last and next == at + 1 => return Wording {
      limit: limit.mirror(),
    }
    else => return none
  }

  Wording { limit: if is_negated { limit.complement() } else { limit }, is_reversible: true }
}

fn is_negation(cue: Cue?) -> Bool { cue is some(:negation | :absence) }
fn is_word(part: Part?) -> Bool { part is some(:other(token)) and token.is_word() }

// This many words may come between a value and its comparison.
const max_words_between = 4

fn is_noun_phrase(part: Part) -> Bool {
  part is :other(:word | :code(_) | :cue(:label | :of | :heat))
}

// Looks past the noun of "above the rated load of 5 kg", or "above the rated load (5 kg)".
fn find_prefix(clause: [Part], at: Int) -> Int {
  if cue_at(clause, at - 1) is not some(:of | :open) { return at - 1 }

  words = clause[..at - 1].last_items(max_words_between).reversed()
  count = words.find_where(part => not is_noun_phrase(part)) else words.size
  if count == 0 { at - 1 } else { at - 2 - count }
}

// Looks past the noun of "4 bolts or more", and the brackets of (5kg)以下 or 5kg(ハンド含む)以下.
fn find_suffix(clause: [Part], at: Int) -> Int {
  if cue_at(clause, at - 1) == :open and cue_at(clause, at + 1) == :close { return at + 2 }

  following = clause[at + 1..]
  if cue_at(following, 0) == :open and following.find(:other(:cue(:close))) is some(close) {
    // The brackets may hold the comparison itself, as in "5 kg (or less)".
    return if cue_at(following, 1) is some(:after(_) | :bound(_)) and close == 2 {
      at + 2
    } else {
      at + close + 2
    }
  }

  words = following.first_items(max_words_between)
  at + 1 + (words.find_where(part => not is_noun_phrase(part)) else words.size)
}

fn is_pause(part: Part) -> Bool {
  part is :other(:cue(:pause | :japanese_comma | :condition | :closing_condition))
}

// Returns the limit that each word such as "maximum" sets, by the position of its values.
fn find_extremes(clause: [Part]) -> Map<Int, Limit> {
  var extremes = Map<Int, Limit>()
  for at, part in clause {
    :other(:cue(:extreme(limit))) = part else continue
    previous = if cue_at(clause, at - 1) == :open { at - 2 } else { at - 1 }
    may_be_suffix = clause.get(previous) is some(:values(_)) and not extremes.has(previous)
    ends_phrase = clause.get(at + 1) is some(next)
      and (is_pause(next) or next is :other(:mark | :cue(:close | :alternative | :full_stop)))
    target = find_described(clause[at + 1..])
    if may_be_suffix and (target is none or (ends_phrase and has_unit(clause[previous]))) {
      extremes[previous] = limit
    } else if find_subject(clause, at, target, ends_phrase) is some(subject)
        and not extremes.has(subject) {
      extremes[subject] = limit
    } else if target is some(offset) {
      extremes[at + 1 + offset] = limit
    }
  }

  extremes
}

// Finds the value of "5 kg is the maximum" or 5kgが最大です, unless a later one is what's limited.
fn find_subject(clause: [Part], extreme: Int, target: Int?, ends_phrase: Bool) -> Int? {
  words = clause[..extreme].last_items(max_words_between).reversed()
  verb = extreme - 1 - (try words.find_where(part => part is not :other(:word)))
  if cue_at(clause, verb) != :copula { return none }

  // A count has its noun, as in "four bolts".
  has_noun = is_word(clause.get(verb - 1))
  subject = verb - 1 - Int(has_noun)
  part = try clause.get(subject)
  if part is not :values(_) { return none }

  is_count = not has_unit(part)
  if (has_noun and not is_count) or (is_count and is_name(clause, subject)) { return none }

  // In 5kgを最大速度で運ぶ, the word's noun isn't what the value is.
  if verb == extreme - 1 and not ends_phrase and not is_last_noun(clause[extreme + 1..]) {
    return none
  }

  offset = target else return subject
  follows_word = clause[extreme + offset] is :other(:word | :cue(:label))
  if not is_count and (ends_phrase or (verb < extreme - 1 and follows_word)) {
    subject
  } else {
    none
  }
}

fn is_last_noun(rest: [Part]) -> Bool {
  noun_size = rest.find_where(part => part is not :other(:word)) else rest.size
  rest[noun_size..].all(part => part is :other(:mark | :cue(:pause | :link | :full_stop)))
}

// This is true of "axis 2", 第2軸 and 軸2.
fn is_name(clause: [Part], at: Int) -> Bool {
  clause.get(at - 1) is some(:other(:word | :cue(:label)))
}

fn has_unit(part: Part) -> Bool { part is :values(group) and group[0].unit != :number }

// In "the maximum speed of axis 2 with a 5 kg load is 90°/s", it's the speed that has a limit.
fn find_described(following: [Part]) -> Int? {
  if following.first() is some(:values(_)) { return 0 }

  end = following.find_where(part => part is :other(:cue(:extreme(_)))) else following.size
  for at in 1..end {
    if following[at] is :values(_) and cue_at(following, at - 1) == :copula { return at }
  }

  following[..end].find_where(has_unit) else following[..end].find_last_where(
    part => part is :values(group) and group[0].role == :stated
  )
}
