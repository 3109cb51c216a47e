// Finds what one side of a pair states and the other doesn't.
import ./quantity { Allowance, Limit, Quantity, agree, agreeing }
import ./units { Dimension }

pub spec fn is_answered(quantity: Quantity, others: [Quantity], allowances: [Allowance]) -> Bool {
  quantity.role == :implied or any other in others { agreeing(quantity, other, allowances) }
}

// "10 kg (22 lb)" is one value. Its second half answers for pounds, and its first for all else.
pub spec fn answers(other: Quantity, quantity: Quantity, allowances: [Allowance]) -> Bool {
  agreeing(quantity, other, allowances)
    and other.restated_in != quantity.unit
    and (other.role != :restated or other.unit == quantity.unit)
}

// For each of `others`, `owners` has the position in `own` of the one value that it answers for.
pub spec fn is_matching(
  owners: [Int?],
  own: [Quantity],
  others: [Quantity],
  allowances: [Allowance],
) -> Bool {
  owners.size == others.size and every at, quantity in own {
    quantity.role != :stated
      or any place, other in others { owners[place] == at and answers(other, quantity, allowances) }
  }
}

// Each stated quantity has a counterpart of its own, so 10, 10, 20 doesn't match 10, 20, 20.
pub spec fn has_own_answers(own: [Quantity], others: [Quantity], allowances: [Allowance]) -> Bool {
  any owners: List<Int?> { is_matching(owners, own, others, allowances) }
}

pub proof fn one_value_never_answers_for_two(
  own: [Quantity],
  other: Quantity,
  allowances: [Allowance],
) {
  require own.size == 2, own[0].role == :stated, own[1].role == :stated

  claim not has_own_answers(own, [other], allowances)
}

pub fn unmatched(own: [Quantity], others: [Quantity], allowances: [Allowance]) -> List<Quantity> {
  claim every quantity in own {
    result.has(quantity) or is_answered(quantity, others, allowances)
  }

  claim if result.is_empty() { has_own_answers(own, others, allowances) }

  // Exact matches go first, so that a rounded value can't take another's only counterpart.
  var owners: List<Int?> = List.filled(others.size, none)
  take_counterparts(own, others, edit owners, [])
  take_counterparts(own, others, edit owners, allowances)

  var left = List<Quantity>()
  for at, quantity in own {
    invariant if left.is_empty() {
      every done in 0..at { own[done].role != :stated or owners.has(done) }
    }

    is_matched = match quantity.role {
      :stated => owners.has(at)
      :restated => others.any(other => agree(quantity, other, allowances))
      :implied => true
    }

    if not is_matched { left.push(quantity) }
  }

  prove if left.is_empty() { is_matching(owners, own, others, allowances) }
  left
}

// Gives a free counterpart to each stated quantity that has none yet.
fn take_counterparts(
  own: [Quantity],
  others: [Quantity],
  edit owners: [Int?],
  allowances: [Allowance],
) {
  require owners.size == others.size
  claim every place, owner in owners {
    owner == (old owners)[place]
      or (owner is some(at) and 0 <= at < own.size and answers(others[place], own[at], allowances))
  }

  for at, quantity in own {
    invariant every place, owner in owners {
      owner == (old owners)[place]
        or (owner is some(done)
          and 0 <= done < own.size
          and answers(others[place], own[done], allowances))
    }

    if quantity.role != :stated or owners.has(at) { continue }
    if find_counterpart(quantity, others, owners, allowances) is some(place) { owners[place] = at }
  }
}

fn find_counterpart(
  quantity: Quantity,
  others: [Quantity],
  owners: [Int?],
  allowances: [Allowance],
) -> Size? {
  require owners.size == others.size
  claim if result is some(place) {
    place < others.size and answers(others[place], quantity, allowances)
  }

  for place, other in others {
    is_other_half = other.restated_in == quantity.unit
      or (other.role == :restated and other.unit != quantity.unit)
    if owners[place] is none and not is_other_half and agree(quantity, other, allowances) {
      return place
    }
  }

  none
}

// These are the things that a sentence names and the quantities that it states, each in order.
pub data Listing { subjects: List<Text>, quantities: List<Quantity> }
pub data Swap { subject: Text, japanese: Quantity, english: Quantity }

// "M6 takes 10 N·m and M8 takes 25 N·m" has as many torques as subjects, so the first goes with the
// first. Returns each subject whose quantity is then different in the two languages.
pub fn find_swaps(japanese: Listing, english: Listing, allowances: [Allowance]) -> List<Swap> {
  count = japanese.subjects.size
  if count < 2 or japanese.subjects.sorted() != english.subjects.sorted() { return [] }

  var swaps = List<Swap>()
  english_groups = by_sort(english.quantities)
  for sort, own in by_sort(japanese.quantities) {
    others = english_groups.get(sort) else continue
    if own.size != count or others.size != count { continue }

    for at, subject in japanese.subjects {
      other = others[english.subjects.find(subject) else panic("both sides have each subject")]
      if not agree(own[at], other, allowances) {
        swaps.push(Swap { subject, japanese: own[at], english: other })
      }
    }
  }

  swaps
}

// Bolts are often tightened in stages, so the order of torques matters even with no subjects.
pub fn has_reordered_torques(
  japanese: [Quantity],
  english: [Quantity],
  allowances: [Allowance],
) -> Bool {
  english_groups = by_sort(english)
  for (dimension, limit), own in by_sort(japanese) {
    others = english_groups.get((dimension, limit)) else continue
    if dimension != :torque or own.size != others.size { continue }

    for at, torque in own {
      if not agree(torque, others[at], allowances) { return true }
    }
  }

  false
}

fn by_sort(quantities: [Quantity]) -> Map<(Dimension, Limit), List<Quantity>> {
  stated = quantities.filter(quantity => quantity.role == :stated)
  stated.group_by(quantity => (quantity.unit.dimension, quantity.limit))
}
