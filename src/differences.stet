// Finds what one side of a pair states and the other doesn't.
import ./quantity { Allowance, Limit, Quantity, agree, agreeing }
import ./units { Dimension }

pub spec fn is_answered(quantity: Quantity, others: [Quantity], allowances: [Allowance]) -> Bool {
  quantity.role == :implied or any other in others { agreeing(quantity, other, allowances) }
}

// Each stated quantity needs a counterpart of its own, so 10, 10, 20 doesn't match 10, 20, 20.
pub fn unmatched(own: [Quantity], others: [Quantity], allowances: [Allowance]) -> List<Quantity> {
  claim every quantity in own {
    result.has(quantity) or is_answered(quantity, others, allowances)
  }

  // Exact matches go first, so that a rounded value can't take another's only counterpart.
  var is_taken = List.filled(others.size, false)
  inexact = take_counterparts(own, others, edit is_taken, [])
  take_counterparts(inexact, others, edit is_taken, allowances)
}

// Returns the quantities that found none.
fn take_counterparts(
  own: [Quantity],
  others: [Quantity],
  edit is_taken: [Bool],
  allowances: [Allowance],
) -> List<Quantity> {
  claim every quantity in own {
    result.has(quantity) or is_answered(quantity, others, allowances)
  }

  var left = List<Quantity>()
  for quantity in own {
    is_matched = match quantity.role {
      :stated => take_counterpart(quantity, others, edit is_taken, allowances)
      :restated => others.any(other => agree(quantity, other, allowances))
      :implied => true
    }

    if not is_matched { left.push(quantity) }
  }

  left
}

fn take_counterpart(
  quantity: Quantity,
  others: [Quantity],
  edit is_taken: [Bool],
  allowances: [Allowance],
) -> Bool {
  claim if result {
    any other in others { agreeing(quantity, other, allowances) }
  }

  for at, other in others {
    if not is_taken[at] and agree(quantity, other, allowances) {
      is_taken[at] = true
      return true
    }
  }

  false
}

// These are the things that a sentence names and the quantities that it states, each in order.
pub data Listing { subjects: List<Text>, quantities: List<Quantity> }
pub data Swap { subject: Text, japanese: Quantity, english: Quantity }

// "M6 takes 10 N·m and M8 takes 25 N·m" has as many torques as subjects, so the first goes with the
// first. Returns each subject whose quantity is then different in the two languages.
pub fn find_swaps(japanese: Listing, english: Listing, allowances: [Allowance]) -> List<Swap> {
  count = japanese.subjects.size
  if count < 2 or japanese.subjects.sorted() != english.subjects.sorted() { return [] }

  var swaps = List<Swap>()
  english_groups = by_sort(english.quantities)
  for sort, own in by_sort(japanese.quantities) {
    others = english_groups.get(sort) else continue
    if own.size != count or others.size != count { continue }

    for at, subject in japanese.subjects {
      other = others[english.subjects.find(subject) else panic("both sides have each subject")]
      if not agree(own[at], other, allowances) {
        swaps.push(Swap { subject, japanese: own[at], english: other })
      }
    }
  }

  swaps
}

// Bolts are often tightened in stages, so the order of torques matters even with no subjects.
pub fn has_reordered_torques(
  japanese: [Quantity],
  english: [Quantity],
  allowances: [Allowance],
) -> Bool {
  english_groups = by_sort(english)
  for (dimension, limit), own in by_sort(japanese) {
    others = english_groups.get((dimension, limit)) else continue
    if dimension != :torque or own.size != others.size { continue }

    for at, torque in own {
      if not agree(torque, others[at], allowances) { return true }
    }
  }

  false
}

fn by_sort(quantities: [Quantity]) -> Map<(Dimension, Limit), List<Quantity>> {
  stated = quantities.filter(quantity => quantity.role == :stated)
  stated.group_by(quantity => (quantity.unit.dimension, quantity.limit))
}
