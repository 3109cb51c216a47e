// Gives each value of a sentence the limit that the words around it set, such as 以下 or "maximum".
import ./captions { Caption }
import ./conditions
import ./negations { Scope }
import ./quantity { Limit, Quantity, Side, Usage }
import ./tokens { Cue, Token }
import ./values { Part, Value }

// Returns one quantity for each value, in order, and the side of each limit that found no value.
pub fn read(parts: [Part], caption: Caption, forbids: Bool) -> (List<Quantity>, List<Side>) {
  in_condition = conditions.find(parts)
  scope = Scope(parts, in_condition)
  var quantities = List<Quantity>(), loose_limits = List<Side>(), start = 0
  for clause in parts.split_where(part => part is :other(:cue(:clause_end | :conjunction))) {
    own = read_clause(clause, caption, scope, start, forbids)
    start += clause.size + 1
    loose_limits += sides_named(clause).filter(side => not own.any(one => one.limit.side() == side))
    quantities += own
  }

  (quantities, loose_limits)
}

// 触れないこと forbids, but 傷がないこと and 触れないことがある only describe.
pub fn forbids_something(sentence: Str, all_tokens: [Token]) -> Bool {
  verbs = sentence.replace("がない", "").replace("のない", "").trim_suffix("。").trim_suffix(".")
  ["ないこと", "使えません", "行えません"].any(ending => verbs.ends_with(ending))
    or ["にし", "にす", "に注意", "にご注意", "注意", "ご注意"].any(
      verb => verbs.contains("ないよう{verb}")
    )
    or all_tokens.any(token => token is :cue(cue) and cue.forbids())
}

// The clause begins at `start` in its sentence.
fn read_clause(
  clause: [Part],
  caption: Caption,
  scope: Scope,
  start: Int,
  forbids: Bool,
) -> List<Quantity> {
  extremes = find_extremes(clause)
  var quantities = List<Quantity>()
  for at, part in clause {
    :values(group) = part else continue
    extreme: Limit? = extremes.get(at)
    written = comparison(clause, at, extreme)
    limit = written?.limit else extreme else caption.limit_on(group[0].unit)
    usage: Usage = if limit is none and group[0].end == :whole {
      :statement
    } else {
      scope.usage_at(start + at, is_reversible: written?.is_reversible == true)
    }

    for value in group { quantities.push(with_limit(value, limit, usage, forbids)) }
  }

  quantities
}

// 以下 only counts at the end of a phrase, since 以下の手順 means "the following steps".
fn sides_named(clause: [Part]) -> List<Side> {
  var sides = List<Side>()
  for at in 0..clause.size {
    ends_phrase = at == clause.size - 1 or cue_at(clause, at + 1) == :close
    limit: Limit = match cue_at(clause, at) {
      some(:extreme(named)) => named
      some(:after(named)) if ends_phrase => named
      else => continue
    }

    sides.push_unique(limit.side() else panic("a cue's limit has a side"))
  }

  sides
}

// A limit on a range is a limit on the distance from its middle, so "within ±1 mm" is the range
// itself, and "more than ±1 mm" is all that's outside it.
fn with_limit(value: Value, limit: Limit?, usage: Usage, forbids: Bool) -> Quantity {
  own_limit: Limit = match value.end {
    :whole => limit else :exactly
    :low => (limit else :at_most).mirror()
    :high => limit else :at_most
  }

  // "One or more" is no manner of speech.
  role = if value.role == :optional and own_limit != :exactly {
    quantity.Role.stated
  } else {
    value.role
  }

  Quantity {
    amount: value.amount,
    unit: value.unit,
    limit: own_limit,
    usage: if own_limit == :exactly { :statement } else { usage },
    sentence_forbids: forbids,
    role,
    restated_in: value.restated_in,
  }
}

fn cue_at(clause: [Part], at: Int) -> Cue? {
  if clause.get(at) is some(:other(:cue(cue))) { cue } else { none }
}

// A prohibition reverses "more than", but not "at least".
type WrittenLimit { limit: Limit, is_reversible: Bool = false }

// Returns the limit that a comparison gives the values at `at`, as it's written.
fn comparison(clause: [Part], at: Int, extreme: Limit?) -> WrittenLimit? {
  (previous, next) = (find_prefix(clause, at), find_suffix(clause, at))

  // A comparison that stands between two values belongs to the second.
  is_last = clause.get(next + 1) is not some(:values(_))
  (limit, is_negated): (Limit, Bool) = match (cue_at(clause, previous), cue_at(clause, next)) {
    (some(:bound(limit)), _) => return WrittenLimit { limit }
    (_, some(:as_far_as)) => return WrittenLimit { limit: extreme else :at_most }
    (_, some(:after(limit))) =>
      (limit, is_negation(cue_at(clause, at - 1)) or cue_at(clause, next + 1) == :closing_negation)
    (some(:before(limit) | :inequality(limit)), _) =>
      (limit, is_negation(cue_at(clause, previous - 1)))
    (_, some(:bound(limit)))
      if is_last and not is_word(clause.get(next + 1)) => return WrittenLimit { limit }
    (_, some(:inequality(limit))) if is_last and next == at + 1 => return WrittenLimit {
      limit: limit.mirror(),
    }
    else => return none
  }

  WrittenLimit { limit: if is_negated { limit.complement() } else { limit }, is_reversible: true }
}

fn is_negation(cue: Cue?) -> Bool { cue is some(:negation | :absence) }
fn is_word(part: Part?) -> Bool { part is some(:other(token)) and token.is_word() }

// This many words may come between a value and its comparison.
const max_words_between = 4

fn is_noun_phrase(part: Part) -> Bool {
  part is :other(:word | :code(_) | :cue(:label | :of | :heat))
}

// Looks past the noun of "above the rated load of 5 kg", or "above the rated load (5 kg)".
fn find_prefix(clause: [Part], at: Int) -> Int {
  if cue_at(clause, at - 1) is not some(:of | :open) { return at - 1 }

  words = clause[..at - 1].last_items(max_words_between).reversed()
  count = words.find_where(part => not is_noun_phrase(part)) else words.size
  if count == 0 { at - 1 } else { at - 2 - count }
}

// Looks past the noun of "4 bolts or more", and the brackets of (5kg)以下 or 5kg(ハンド含む)以下.
fn find_suffix(clause: [Part], at: Int) -> Int {
  if cue_at(clause, at - 1) == :open and cue_at(clause, at + 1) == :close { return at + 2 }

  following = clause[at + 1..]
  if cue_at(following, 0) == :open and following.find(:other(:cue(:close))) is some(close) {
    // The brackets may hold the comparison itself, as in "5 kg (or less)".
    return if cue_at(following, 1) is some(:after(_) | :bound(_)) and close == 2 {
      at + 2
    } else {
      at + close + 2
    }
  }

  words = following.first_items(max_words_between)
  at + 1 + (words.find_where(part => not is_noun_phrase(part)) else words.size)
}

fn is_phrase_break(part: Part) -> Bool {
  part is :other(:cue(:pause | :japanese_comma | :condition | :closing_condition))
}

// Returns the limit that each word such as "maximum" sets, by the position of its values.
fn find_extremes(clause: [Part]) -> Map<Int, Limit> {
  var extremes = Map<Int, Limit>()
  for at, part in clause {
    :other(:cue(:extreme(limit))) = part else continue
    previous = if cue_at(clause, at - 1) == :open { at - 2 } else { at - 1 }
    may_be_suffix = clause.get(previous) is some(:values(_)) and not extremes.has(previous)
    ends_phrase = clause.get(at + 1) is some(next)
      and (is_phrase_break(next)
        or next is :other(:mark | :cue(:close | :alternative | :full_stop)))
    target = find_described(clause[at + 1..])
    if may_be_suffix and (target is none or (ends_phrase and has_unit(clause[previous]))) {
      extremes[previous] = limit
    } else if find_subject(clause, at, target, ends_phrase) is some(subject)
        and not extremes.has(subject) {
      extremes[subject] = limit
    } else if target is some(offset) {
      extremes[at + 1 + offset] = limit
    }
  }

  extremes
}

// Finds the value of "5 kg is the maximum" or 5kgが最大です, unless a later one is what's limited.
fn find_subject(clause: [Part], extreme: Int, target: Int?, ends_phrase: Bool) -> Int? {
  words = clause[..extreme].last_items(max_words_between).reversed()
  verb = extreme - 1 - (try words.find_where(part => part is not :other(:word)))
  if cue_at(clause, verb) != :copula { return none }

  // A count has its noun, as in "four bolts".
  has_noun = is_word(clause.get(verb - 1))
  subject = verb - 1 - Int(has_noun)
  part = try clause.get(subject)
  if part is not :values(_) { return none }

  is_count = not has_unit(part)
  if (has_noun and not is_count) or (is_count and is_name(clause, subject)) { return none }

  // In 5kgを最大速度で運ぶ, the word's noun isn't what the value is.
  if verb == extreme - 1 and not ends_phrase and not is_last_noun(clause[extreme + 1..]) {
    return none
  }

  offset = target else return subject
  follows_word = clause[extreme + offset] is :other(:word | :cue(:label))
  if not is_count and (ends_phrase or (verb < extreme - 1 and follows_word)) {
    subject
  } else {
    none
  }
}

fn is_last_noun(rest: [Part]) -> Bool {
  noun_size = rest.find_where(part => part is not :other(:word)) else rest.size
  rest[noun_size..].all(part => part is :other(:mark | :cue(:pause | :link | :full_stop)))
}

// This is true of "axis 2", 第2軸 and 軸2.
fn is_name(clause: [Part], at: Int) -> Bool {
  clause.get(at - 1) is some(:other(:word | :cue(:label)))
}

fn has_unit(part: Part) -> Bool { part is :values(group) and group[0].unit != :number }

// In "the maximum speed of axis 2 with a 5 kg load is 90°/s", it's the speed that has a limit.
fn find_described(following: [Part]) -> Int? {
  if following.first() is some(:values(_)) { return 0 }

  end = following.find_where(part => part is :other(:cue(:extreme(_)))) else following.size
  for at in 1..end {
    if following[at] is :values(_) and cue_at(following, at - 1) == :copula { return at }
  }

  following[..end].find_where(has_unit) else following[..end].find_last_where(
    part => part is :values(group) and group[0].role == :stated
  )
}
