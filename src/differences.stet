// Finds what one side of a pair states and the other doesn't.
part proofs/differences

import ./quantity { Allowance, Limit, Quantity, agree, agreeing }
import ./units { Dimension }

pub spec fn is_answered(quantity: Quantity, others: [Quantity], allowances: [Allowance]) -> Bool {
  quantity.role == :optional or any other in others { agreeing(quantity, other, allowances) }
}

// "10 kg (22 lb)" is one value. Its second half answers for pounds, and its first for all else.
pub spec fn answers(other: Quantity, quantity: Quantity, allowances: [Allowance]) -> Bool {
  agreeing(quantity, other, allowances)
    and other.restated_in != quantity.unit
    and (other.role != :restated or other.unit == quantity.unit)
}

// For each of `others`, `owners` has the position in `own` of the one value that it answers for.
pub spec fn is_matching(
  owners: [Int?],
  own: [Quantity],
  others: [Quantity],
  allowances: [Allowance],
) -> Bool {
  owners.size == others.size and every at, quantity in own {
    quantity.role != :stated
      or any place, other in others { owners[place] == at and answers(other, quantity, allowances) }
  }
}

// Each stated quantity has a counterpart of its own, so 10, 10, 20 doesn't match 10, 20, 20.
pub spec fn has_own_answers(own: [Quantity], others: [Quantity], allowances: [Allowance]) -> Bool {
  any owners: List<Int?> { is_matching(owners, own, others, allowances) }
}

pub spec fn only_stated(quantities: [Quantity]) -> [Quantity] {
  quantities.filter(quantity => quantity.role == :stated)
}

// Both state the same values, or ones within an allowance, in the same order.
pub spec fn is_echoed(own: [Quantity], others: [Quantity], allowances: [Allowance]) -> Bool {
  (mine, theirs) = (only_stated(own), only_stated(others))
  mine.size == theirs.size
    and (every at in 0..mine.size { answers(theirs[at], mine[at], allowances) })
    and every quantity in own {
      quantity.role != :restated or is_answered(quantity, others, allowances)
    }
}

pub proof fn one_value_never_answers_for_two(
  own: [Quantity],
  other: Quantity,
  allowances: [Allowance],
) {
  require own.size == 2, own[0].role == :stated, own[1].role == :stated

  claim not has_own_answers(own, [other], allowances)
}

pub fn unmatched(own: [Quantity], others: [Quantity], allowances: [Allowance]) -> List<Quantity> {
  claim every quantity in own {
    result.has(quantity) or is_answered(quantity, others, allowances)
  }

  claim if result.is_empty() { has_own_answers(own, others, allowances) }
  claim if is_echoed(own, others, allowances) { result.is_empty() }

  left = left_over(own, others, allowances, prefers_exact: false)
  if left.is_empty() or allowances.is_empty() { return left }

  // A rounded value may have taken another's only counterpart.
  left_over(own, others, allowances, prefers_exact: true)
}

fn left_over(
  own: [Quantity],
  others: [Quantity],
  allowances: [Allowance],
  prefers_exact: Bool,
) -> List<Quantity> {
  claim every quantity in own {
    result.has(quantity) or is_answered(quantity, others, allowances)
  }

  claim if result.is_empty() { has_own_answers(own, others, allowances) }
  claim if is_echoed(own, others, allowances) and not prefers_exact { result.is_empty() }

  var owners: List<Int?> = List.filled(others.size, none)
  if prefers_exact { take_counterparts(own, others, edit owners, []) }
  take_counterparts(own, others, edit owners, allowances)

  var left = List<Quantity>()
  for at, quantity in own {
    is_matched = match quantity.role {
      :stated => owners.has(at)
      :restated => others.any(other => agree(quantity, other, allowances))
      :optional => true
    }

    if not is_matched { left.push(quantity) }
  }

  prove if left.is_empty() { is_matching(owners, own, others, allowances) }
  left
}

// Gives a free counterpart to each stated quantity that has none yet.
fn take_counterparts(
  own: [Quantity],
  others: [Quantity],
  edit owners: [Int?],
  allowances: [Allowance],
) {
  require owners.size == others.size
  claim every place, owner in owners {
    owner == (old owners)[place]
      or (owner is some(at) and 0 <= at < own.size and answers(others[place], own[at], allowances))
  }

  claim every place, owner in old owners { owner is none or owners[place] == owner }
  claim if is_echoed(own, others, allowances) and (old owners).all(owner => owner is none) {
    every at, quantity in own { quantity.role != :stated or owners.has(at) }
  }

  spec is_easy = is_echoed(own, others, allowances) and owners.all(owner => owner is none)
  for at, quantity in own {
    // The nth stated value takes the nth of `others` or an earlier one, so the next is still free.
    invariant if is_easy {
      every place, owner in owners { owner is none or rank(others, place) < rank(own, at) }
    }

    proof next_rank(own, at)
    if quantity.role != :stated or owners.has(at) { continue }

    spec echo = place_of_rank(others, rank(own, at))
    prove if is_easy {
      0 <= echo < others.size
        and owners[echo] is none
        and answers(others[echo], quantity, allowances)
    }

    if find_counterpart(quantity, others, owners, allowances) is some(place) { owners[place] = at }
  }
}

fn find_counterpart(
  quantity: Quantity,
  others: [Quantity],
  owners: [Int?],
  allowances: [Allowance],
) -> Size? {
  require owners.size == others.size
  claim if result is some(place) {
    place < others.size and owners[place] is none and answers(others[place], quantity, allowances)
  }

  claim every place, other in others {
    if owners[place] is none and answers(other, quantity, allowances) {
      result is some(found) and found <= place
    }
  }

  for place, other in others {
    is_other_half = other.restated_in == quantity.unit
      or (other.role == :restated and other.unit != quantity.unit)
    if owners[place] is none and not is_other_half and agree(quantity, other, allowances) {
      return place
    }
  }

  none
}

// These are the things that a sentence names and the quantities that it states, each in order.
pub data Listing { subjects: List<Text>, quantities: List<Quantity> }
pub data Swap { subject: Text, japanese: Quantity, english: Quantity }

// "M6 takes 10 N·m and M8 takes 25 N·m" has as many torques as subjects, so the first goes with the
// first. Returns each subject whose quantity is then different in the two languages.
pub fn find_swaps(japanese: Listing, english: Listing, allowances: [Allowance]) -> List<Swap> {
  claim if japanese.subjects == english.subjects
      and japanese.subjects.all_distinct(subject => subject)
      and is_echoed(japanese.quantities, english.quantities, allowances) {
    result.is_empty()
  }

  if japanese.subjects.size < 2 or japanese.subjects.sorted() != english.subjects.sorted() {
    return []
  }

  // Across limits, the two ends of a range would look swapped whenever two subjects were.
  swaps = swaps_within_sorts(japanese, english, allowances, by_limit: true)
  if not swaps.is_empty() or japanese.subjects != english.subjects { return swaps }
  swaps_within_sorts(japanese, english, allowances, by_limit: false)
}

fn swaps_within_sorts(
  japanese: Listing,
  english: Listing,
  allowances: [Allowance],
  by_limit: Bool,
) -> List<Swap> {
  claim if japanese.subjects == english.subjects
      and japanese.subjects.all_distinct(subject => subject)
      and is_echoed(japanese.quantities, english.quantities, allowances) {
    result.is_empty()
  }

  if japanese.subjects == english.subjects
      and are_in_step(japanese.quantities, english.quantities, allowances) {
    return []
  }

  var swaps = List<Swap>()
  english_groups = by_sort(english.quantities, japanese.quantities, by_limit)
  for sort, own in by_sort(japanese.quantities, english.quantities, by_limit) {
    others = english_groups.get(sort) else continue
    if own.size != japanese.subjects.size or others.size != own.size { continue }

    for at, subject in japanese.subjects {
      other = others[english.subjects.find(subject) else panic("both sides have each subject")]
      if not agree(own[at], other, allowances) {
        swaps.push(Swap { subject, japanese: own[at], english: other })
      }
    }
  }

  swaps
}

// Bolts are often tightened in stages, so the order of torques matters even with no subjects.
pub fn has_reordered_torques(
  japanese: [Quantity],
  english: [Quantity],
  allowances: [Allowance],
) -> Bool {
  claim if is_echoed(japanese, english, allowances) { not result }

  if are_in_step(japanese, english, allowances) { return false }

  english_groups = by_sort(english, japanese, by_limit: true)
  for (dimension, limit), own in by_sort(japanese, english, by_limit: true) {
    others = english_groups.get((dimension, limit)) else continue
    if dimension != :torque or own.size != others.size { continue }

    for at, torque in own {
      if not agree(torque, others[at], allowances) { return true }
    }
  }

  false
}

fn stated_in(quantities: [Quantity]) -> List<Quantity> {
  quantities.filter(quantity => quantity.role == :stated)
}

// Each value agrees with the one in its own place, so none has moved.
fn are_in_step(japanese: [Quantity], english: [Quantity], allowances: [Allowance]) -> Bool {
  claim if is_echoed(japanese, english, allowances) { result }

  (own, others) = (stated_in(japanese), stated_in(english))
  if own.size != others.size { return false }
  for at, quantity in own {
    if not agree(quantity, others[at], allowances) { return false }
  }

  true
}

type Sort = (Dimension, Limit?)

// Two limits that agree should be of one sort. Only a forbidden one differs as it's written and as
// it's meant, so a dimension is sorted as written just if something in it may match one that way.
fn by_sort(own: [Quantity], others: [Quantity], by_limit: Bool) -> Map<Sort, List<Quantity>> {
  as_written = Set.of(
    (own + others)
      .filter(one => one.usage.may_match_forbidden_as_written())
      .map(one => one.unit.dimension)
  )
  stated_in(own).group_by(one => {
    limit = if as_written.has(one.unit.dimension) { one.limit } else { one.meant_limit() }
    (one.unit.dimension, if by_limit { some(limit) } else { none })
  })
}
