// Reads what a sentence states: its quantities, each with its limit, and its part codes.
import unicode
import ./codes
import ./conditions
import ./measures
import ./negations { Scope }
import ./phrases
import ./quantity { Limit, Quantity, Side, Usage }
import ./tokens { Cue, Token }
import ./units { Unit }
import ./values { Part, Value }
import ./writing { Language }

pub data Facts {
  quantities: List<Quantity> = [],
  codes: List<Text> = [],
  loose_limits: List<Side> = [],  // Their numbers are elsewhere, as after "Maximum load:".
}

// What a caption such as "Max. torque (N·m)" says about the bare numbers under it.
pub data Caption {
  unit: Unit? = none,
  limit: Limit? = none,
  has_min: Bool = false,     // "(min)" means minutes over a time, and a minimum over anything else.
  noted_unit: Unit? = none,  // This is from above the table, and gives way to `unit`.
  is_cell: Bool = false,
}

pub fn Caption.or_else(self, other: Caption) -> Caption {
  Caption {
    unit: @unit else other.unit,
    limit: @limit else other.limit,
    has_min: @has_min or other.has_min,
    noted_unit: @noted_unit else other.noted_unit,
    is_cell: @is_cell or other.is_cell,
  }
}

fn Caption.limit_on(self, unit: Unit) -> Limit? {
  if @limit is none and @has_min and unit.dimension != :time { :at_least } else { @limit }
}

pub fn read_caption(text: Str) -> Caption {
  folded = writing.fold(text)
  words = folded.replace("(min)", "").replace("[min]", "")
  limits = tokens.split(words.replace("min^-1", "").replace("min-1", ""))
    .filter_map(token => if token is :cue(:extreme(limit)) { some(limit) } else { none })
  Caption {
    unit: caption_unit(folded) else first_loose_symbol(folded),
    limit: limits.first(),
    has_min: words != folded,
  }
}

const brackets = ascii_set("()[]")

// The unit stands alone, or in brackets at the end. The caption is folded.
pub fn caption_unit(caption: Str) -> Unit? {
  if caption is "Min" | "MIN" { return none }  // This is a minimum, and not minutes.

  var rest = (try caption.trim().trim_end_chars(brackets).split_in(brackets).last()).trim()
  unit = try measures.eat_unit(edit rest)
  if rest.is_empty() and unit != :number { unit } else { none }
}

const note_endings = ascii_set(" .:_")
const unit_leads = phrases.of<Bool>([(true, "単位:,unit:,units:,in")])

// Returns the unit that ends a note such as 単位：mm or "Dimensions (in mm)".
pub fn noted_unit(note: Str) -> Unit? {
  folded = writing.fold(note).replace(" :", ":")
  text = folded.trim_suffix("。").trim_end_chars(note_endings)
  for (start, _) in unicode.char_indices(text) {
    var rest = text[start..]
    is_inside_word =
      writing.starts_with_letter(rest) and text.get(start - 1) is some(byte) and byte.is_letter()
    if is_inside_word or unit_leads.eat(edit rest) is none { continue }

    rest = rest.trim().trim_start_chars(brackets).trim()
    if measures.eat_unit(edit rest) is some(unit)
        and unit != :number
        and rest.trim_chars(brackets).is_blank() {
      return unit
    }
  }

  none
}

// Is there any word in it, apart from units and words such as "maximum"?
pub fn has_words(text: Str) -> Bool { tokens.split(writing.fold(text)).has(:word) }

// Finds a symbol that has no number of its own.
fn first_loose_symbol(caption: Str) -> Unit? {
  var rest = caption
  while not rest.is_empty() {
    if measures.eat_measure(edit rest) is not none or codes.eat_code(edit rest) is not none {
      continue
    }

    if measures.eat_symbol(edit rest) is some(unit) { return unit }
    _ = tokens.eat_other(edit rest)
  }

  none
}

pub fn read(sentence: Str, caption: Caption = Caption {}, language: Language = :english) -> Facts {
  folded = writing.fold(sentence)
  var all_tokens = tokens.split(folded)
  own_unit = if folded.cut(':') is (own_caption, some(_))
      and own_caption.find_in(brackets) is not none {
    caption_unit(own_caption)
  } else {
    none
  }

  given_unit = own_unit else caption.unit
  if given_unit is none and caption.noted_unit is not none { keep_counts(edit all_tokens) }

  var facts = Facts {}, start = 0
  var parts = values.join(all_tokens, given_unit else caption.noted_unit else :number)
  if language == :japanese { values.bound_open_ranges(edit parts) }
  in_condition = conditions.find(parts)
  scope = Scope(parts, in_condition)
  forbids = forbids_something(folded, all_tokens)
  for clause in parts.split_where(part => part is :other(:cue(:clause_end | :conjunction))) {
    quantities = read_clause(clause, caption, scope, start, forbids)
    start += clause.size + 1
    facts.loose_limits += sides_named(clause)
      .filter(side => not quantities.any(one => one.limit.side() == side))
    facts.quantities += quantities
  }

  for token in all_tokens {
    :code(code) = token else continue
    if (given_unit else caption.noted_unit) is some(unit) and codes.is_series(code) {
      facts.codes.push_unique("{code} {unit.symbol()}")
    } else {
      facts.codes.push_unique(code)
    }
  }

  facts
}

// A note covers a whole table, which may also say "4 bolts" or "one side".
fn keep_counts(edit sentence: [Token]) {
  for edit token in sentence {
    if edit token is :measure(measure)
        and measure.unit is none
        and (measure.has_noun or measure.is_implied) {
      measure.unit = :number
    }
  }
}

// 触れないこと forbids, but 傷がないこと and 触れないことがある only describe.
fn forbids_something(sentence: Str, all_tokens: [Token]) -> Bool {
  verbs = sentence.replace("がない", "").replace("のない", "").trim_suffix("。").trim_suffix(".")
  ["ないこと", "使えません", "行えません"].any(ending => verbs.ends_with(ending))
    or ["にし", "にす", "に注意", "にご注意", "注意", "ご注意"].any(
      verb => verbs.contains("ないよう{verb}")
    )
    or all_tokens.any(token => token is :cue(cue) and cue.forbids())
}

// The clause begins at `start` in its sentence.
fn read_clause(
  clause: [Part],
  caption: Caption,
  scope: Scope,
  start: Int,
  forbids: Bool,
) -> List<Quantity> {
  extremes = find_extremes(clause)
  var quantities = List<Quantity>()
  for at, part in clause {
    :values(group) = part else continue
    extreme: Limit? = extremes.get(at)
    wording = comparison(clause, at, extreme)
    limit = wording?.limit else extreme else caption.limit_on(group[0].unit)
    usage: Usage = if limit is none and group[0].end == :whole {
      :statement
    } else {
      scope.usage_at(start + at, is_reversible: wording?.is_reversible == true)
    }

    for value in group { quantities.push(with_limit(value, limit, usage, forbids)) }
  }

  quantities
}

// 以下 only counts at the end of a phrase, since 以下の手順 means "the following steps".
fn sides_named(clause: [Part]) -> List<Side> {
  var sides = List<Side>()
  for at in 0..clause.size {
    ends_phrase = at == clause.size - 1 or cue_at(clause, at + 1) == :close
    limit: Limit = match cue_at(clause, at) {
      some(:extreme(named)) => named
      some(:after(named)) if ends_phrase => named
      else => continue
    }

    sides.push_unique(limit.side() else panic("a cue's limit has a side"))
  }

  sides
}

// A limit on a range is a limit on the distance from its middle, so "within ±1 mm" is the range
// itself, and "more than ±1 mm" is all that's outside it.
fn with_limit(value: Value, limit: Limit?, usage: Usage, forbids: Bool) -> Quantity {
  own_limit: Limit = match value.end {
    :whole => limit else :exactly
    :low => (limit else :at_most).mirror()
    :high => limit else :at_most
  }

  // "One or more" is no manner of speech.
  role = if value.role == :implied and own_limit != :exactly {
    quantity.Role.stated
  } else {
    value.role
  }

  Quantity {
    amount: value.amount,
    unit: value.unit,
    limit: own_limit,
    usage: if own_limit == :exactly { :statement } else { usage },
    sentence_forbids: forbids,
    role,
    restated_in: value.restated_in,
  }
}

fn cue_at(clause: [Part], at: Int) -> Cue? {
  if clause.get(at) is some(:other(:cue(cue))) { cue } else { none }
}

// A prohibition reverses "more than", but not "at least".
type Wording { limit: Limit, is_reversible: Bool = false }

// Returns the limit that a comparison gives the values at `at`, as it's written.
fn comparison(clause: [Part], at: Int, extreme: Limit?) -> Wording? {
  (previous, next) = (find_prefix(clause, at), find_suffix(clause, at))

  // A comparison that stands between two values belongs to the second.
  is_last = clause.get(next + 1) is not some(:values(_))
  (limit, is_negated): (Limit, Bool) = match (cue_at(clause, previous), cue_at(clause, next)) {
    (some(:bound(limit)), _) => return Wording { limit }
    (_, some(:as_far_as)) => return Wording { limit: extreme else :at_most }
    (_, some(:after(limit))) =>
      (limit, is_negation(cue_at(clause, at - 1)) or cue_at(clause, next + 1) == :closing_negation)
    (some(:before(limit) | :inequality(limit)), _) =>
      (limit, is_negation(cue_at(clause, previous - 1)))
    (_, some(:bound(limit))) if is_last and not is_word(clause.get(next + 1)) => return Wording {
      limit,
    }
    (_, some(:inequality(limit))) if is_last and next == at + 1 => return Wording {
      limit: limit.mirror(),
    }
    else => return none
  }

  Wording { limit: if is_negated { limit.complement() } else { limit }, is_reversible: true }
}

fn is_negation(cue: Cue?) -> Bool { cue is some(:negation | :absence) }
fn is_word(part: Part?) -> Bool { part is some(:other(token)) and token.is_word() }

// This many words may come between a value and its comparison.
const max_words_between = 4

fn is_noun_phrase(part: Part) -> Bool {
  part is :other(:word | :code(_) | :cue(:label | :of | :heat))
}

// Looks past the noun of "above the rated load of 5 kg", or "above the rated load (5 kg)".
fn find_prefix(clause: [Part], at: Int) -> Int {
  if cue_at(clause, at - 1) is not some(:of | :open) { return at - 1 }

  words = clause[..at - 1].last_items(max_words_between).reversed()
  count = words.find_where(part => not is_noun_phrase(part)) else words.size
  if count == 0 { at - 1 } else { at - 2 - count }
}

// Looks past the noun of "4 bolts or more", and the brackets of (5kg)以下 or 5kg(ハンド含む)以下.
fn find_suffix(clause: [Part], at: Int) -> Int {
  if cue_at(clause, at - 1) == :open and cue_at(clause, at + 1) == :close { return at + 2 }

  following = clause[at + 1..]
  if cue_at(following, 0) == :open and following.find(:other(:cue(:close))) is some(close) {
    // The brackets may hold the comparison itself, as in "5 kg (or less)".
    return if cue_at(following, 1) is some(:after(_) | :bound(_)) and close == 2 {
      at + 2
    } else {
      at + close + 2
    }
  }

  words = following.first_items(max_words_between)
  at + 1 + (words.find_where(part => not is_noun_phrase(part)) else words.size)
}

fn is_pause(part: Part) -> Bool {
  part is :other(:cue(:pause | :japanese_comma | :condition | :closing_condition))
}

// Returns the limit that each word such as "maximum" sets, by the position of its values.
fn find_extremes(clause: [Part]) -> Map<Int, Limit> {
  var extremes = Map<Int, Limit>()
  for at, part in clause {
    :other(:cue(:extreme(limit))) = part else continue
    previous = if cue_at(clause, at - 1) == :open { at - 2 } else { at - 1 }
    may_be_suffix = clause.get(previous) is some(:values(_)) and not extremes.has(previous)
    ends_phrase = clause.get(at + 1) is some(next)
      and (is_pause(next) or next is :other(:mark | :cue(:close | :alternative | :full_stop)))
    target = find_described(clause[at + 1..])
    if may_be_suffix and (target is none or (ends_phrase and has_unit(clause[previous]))) {
      extremes[previous] = limit
    } else if target is some(offset) {
      extremes[at + 1 + offset] = limit
    }
  }

  extremes
}

fn has_unit(part: Part) -> Bool { part is :values(group) and group[0].unit != :number }

// In "the maximum speed of axis 2 with a 5 kg load is 90°/s", it's the speed that has a limit.
fn find_described(following: [Part]) -> Int? {
  if following.first() is some(:values(_)) { return 0 }

  end = following.find_where(part => part is :other(:cue(:extreme(_)))) else following.size
  for at in 1..end {
    if following[at] is :values(_) and cue_at(following, at - 1) == :copula { return at }
  }

  following[..end].find_where(has_unit) else following[..end].find_last_where(
    part => part is :values(group) and group[0].role == :stated
  )
}
