// Joins a sentence's measures into signed values, ranges, tolerances and restatements.
import ./fraction { Fraction }
import ./measures { Measure }
import ./quantity { Limit, Role }
import ./tokens { Token }
import ./units { Unit }

pub type End = whole | low | high

pub data Value {
  amount: Fraction,
  unit: Unit,
  end: End = :whole,
  role: Role = :stated,
  restated_in: Unit? = none,
  start: Int = 0,  // This is the `Measure.start` of its part's first measure.
}

// One limit, such as 以下, covers all the values of a part.
pub type Part = values(List<Value>) | other(Token)

// A bare number gets `default_unit`, unless it shares the unit of a number after it.
pub fn join(sentence: [Token], default_unit: Unit) -> List<Part> {
  var settled = apply_prefixes(sentence)
  settle_units(edit settled, default_unit)

  var parts = List<Part>(), rest = settled[..]
  while rest.first() is some(token) {
    is_name = parts.last() is some(:other(:cue(:label)))
    if read_values(rest, is_name) is some((size, values)) {
      (extra, restated) = read_restatement(rest[size..], values[0].unit) else (0, List<Value>())
      start = rest[..size].filter_map(start_of).first() else 0
      originals = values.map(value => Value { ..value, restated_in: restated.first()?.unit, start })
      parts.push(:values(originals + restated))
      rest = rest[size + extra..]
    } else {
      parts.push(:other(token))
      rest = rest[1..]
    }
  }

  parts
}

fn start_of(token: Token) -> Int? {
  if token is :measure(measure) { measure.start } else { none }
}

// Merges a minus sign, or the 毎秒 of 毎秒250mm, into the measure that follows it.
fn apply_prefixes(sentence: [Token]) -> List<Token> {
  var merged = List<Token>()
  for token in sentence {
    if merged.last() is some(prefix)
        and token is :measure(measure)
        and with_prefix(prefix, measure) is some(whole) {
      merged[merged.size - 1] = :measure(whole)
    } else {
      merged.push(token)
    }
  }

  merged
}

fn with_prefix(prefix: Token, measure: Measure) -> Measure? {
  match prefix {
    :cue(:minus) => Measure { ..measure, amount: measure.amount.negated() }
    :per(per) => Measure { ..measure, unit: try measures.rate_of(try measure.unit, per) }
    else => none
  }
}

// Returns the unit that a bare number takes from what follows it, as in "10 to 20 mm".
fn shared_unit(following: [Token]) -> Unit? {
  [:cue(:to | :wave | :conjunction | :alternative | :plus_or_minus), :measure(next), ..] =
    following else return none
  next.unit
}

fn mentions_heat(token: Token) -> Bool { token is :cue(:heat | :fahrenheit) }

fn scale_after(earlier: [Token]) -> Unit {
  if earlier.last_where(mentions_heat) is some(:cue(:fahrenheit)) { :fahrenheit } else { :celsius }
}

fn settle_units(edit sentence: List<Token>, default_unit: Unit) {
  is_about_heat = sentence.any(mentions_heat)
  for at in reverse 0..sentence.size {
    :measure(measure) = sentence[at] else continue
    is_name = sentence.get(at - 1) is some(:cue(:label))
    unwritten: Unit = if is_name {
      :number
    } else {
      shared_unit(sentence[at + 1..]) else default_unit
    }

    var unit = measure.unit else unwritten
    if unit == :degree and is_about_heat { unit = scale_after(sentence[..at]) }
    if edit sentence[at] is :measure(settled) { settled.unit = unit }
  }
}

fn value_of(measure: Measure, end: End = :whole) -> Value {
  Value {
    amount: measure.amount,
    unit: measure.unit else panic("every unit has been settled"),
    end,
    role: if measure.is_implied and measure.unit == :number { :optional } else { :stated },
  }
}

// Reads one value, or both ends of a range, and says how many tokens that took. Numbers that name
// things, as in "steps 3 to 5", aren't limits.
fn read_values(rest: [Token], is_name: Bool) -> (Int, List<Value>)? {
  match rest {
    [:measure(first), :cue(:to | :wave), :measure(last), :cue(:as_far_as), ..]
      if is_name and last.unit == :number => (4, [value_of(first), value_of(last)])
    [:measure(low), :cue(:to | :wave), :measure(high), ..]
      if is_range(low, high) and not (is_name and low.unit == :number) =>
        (3, [value_of(low, :low), value_of(high, :high)])
    [:cue(:between), :measure(low), :cue(:conjunction), :measure(high), ..]
      if is_range(low, high) => (4, [value_of(low, :low), value_of(high, :high)])
    [:measure(middle), :cue(:plus_or_minus), :measure(spread), ..]
      if tolerance(value_of(middle), value_of(spread)) is some(ends) => (3, ends)
    [:measure(middle), :cue(:open), :cue(:plus_or_minus), :measure(spread), :cue(:close), ..]
      if tolerance(value_of(middle), value_of(spread)) is some(ends) => (5, ends)
    [:cue(:plus_or_minus), :measure(spread), ..] => (2, around_zero(value_of(spread)))
    [:measure(measure), ..] => (1, [value_of(measure)])
    [:per(unit), ..] => (1, [Value { amount: Fraction(1), unit }])
    else => none
  }
}

fn is_range(first: Measure, second: Measure) -> Bool {
  (low, high) = (value_of(first), value_of(second))
  low.unit.dimension == high.unit.dimension
    and low.unit.to_base(low.amount).is_at_most(high.unit.to_base(high.amount))
}

// Returns the ends of "25 ± 2 N·m" or "200 V ± 10%".
fn tolerance(middle: Value, spread: Value) -> List<Value>? {
  unit = middle.unit
  distance = if spread.unit.dimension == unit.dimension {
    // A difference of temperatures is scaled, but has no zero to shift.
    spread.amount.times(spread.unit.scale()).times(Fraction(unit.per, unit.times))
  } else if spread.unit.dimension == :ratio {
    middle.amount.abs().times(spread.unit.to_base(spread.amount))
  } else {
    return none
  }

  [
    Value { amount: middle.amount.minus(distance), unit, end: :low },
    Value { amount: middle.amount.plus(distance), unit, end: :high },
  ]
}

fn around_zero(spread: Value) -> List<Value> {
  unit: Unit = if spread.unit.dimension == :temperature { :celsius } else { spread.unit }
  tolerance(Value { amount: Fraction(0), unit }, spread) else panic("the dimensions are the same")
}

// Reads the "(22 lb)" of "10 kg (22 lb)", or the "/ 22 lb" of "10 kg / 22 lb".
fn read_restatement(rest: [Token], original: Unit) -> (Int, List<Value>)? {
  if rest.first() is not some(:cue(:open | :alternative)) { return none }

  (size, values) = try read_values(rest[1..], is_name: false)
  unit = values[0].unit
  if unit == original or unit.dimension != original.dimension { return none }

  restated = values.map(value => Value { ..value, role: :restated })
  if rest[0] is :cue(:alternative) { return (size + 1, restated) }
  if rest.get(size + 1) is some(:cue(:close)) { (size + 2, restated) } else { none }
}

// Rewrites 〜5kg as "at most 5 kg", and 5kg〜 as "at least 5 kg".
pub fn bound_open_ranges(edit parts: [Part]) {
  for at in 0..parts.size {
    if parts[at] is not :other(:cue(:wave)) { continue }

    before = parts[..at].last_items(max_range_parts).reversed()
    limit = open_limit(before, parts[at + 1..].first_items(max_range_parts)) else continue
    parts[at] = :other(:cue(:bound(limit)))
    if limit == :at_least { parts.swap(at - 1, at) }
  }
}

// The other end of a range is looked for this far from its 〜.
const max_range_parts = 20

// Both lists run outward from the 〜.
fn open_limit(before: [Part], after: [Part]) -> Limit? {
  match (before, after) {
    (_, [:values(high), ..]) => if has_other_end(high[0], before) { none } else { :at_most }
    ([:values(_), :other(:cue(:label)), ..], _) => none
    ([:values(low), ..], _) if low[0].end == :whole and not has_other_end(low[0], after) =>
      :at_least
    else => none
  }
}

// A range may not have been joined, as in 20〜10kg, 5kg(ハンド含む)〜10kg, CN1〜4 or 9時〜17時.
fn has_other_end(end: Value, beyond: [Part]) -> Bool {
  skipped = match beyond.first() {
    some(:values(_)) => 0
    some(:other(:code(_))) => return end.unit == :number
    some(:other(:cue(:close))) => (beyond.find(:other(:cue(:open))) else return false) + 1
    some(:other(:cue(:extreme(_) | :label))) => 1
    else => {
      if end.unit != :number { return false }
      beyond.find_where(part => part is not :other(:word)) else return false
    }
  }

  beyond.get(skipped) is some(:values([other, ..]))
    and (other.unit.dimension == end.unit.dimension or (skipped == 0 and end.unit == :number))
}
