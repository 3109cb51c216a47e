// A quantity as a manual states it, and the rule for when two of them agree.
import ./fraction { Fraction }
import ./units { Dimension, Unit }

pub table Limit | wording: Str {
  exactly       | ""
  at_most       | "at most "
  below         | "less than "
  at_least      | "at least "
  above         | "more than "
}

pub type Side = upper | lower

pub fn Limit.side(self) -> Side? {
  claim (result == :upper) == @admits(-1) and (result == :lower) == @admits(1)

  match self {
    :exactly => none
    :at_most | :below => :upper
    :at_least | :above => :lower
  }
}

// Does the limit allow a value that's this far above its number?
spec fn Limit.admits(self, excess: Int) -> Bool {
  match self {
    :exactly => excess == 0
    :at_most => excess <= 0
    :below => excess < 0
    :at_least => excess >= 0
    :above => excess > 0
  }
}

// What "not" makes of the limit.
pub fn Limit.complement(self) -> Limit {
  claim every excess: Int { result.admits(excess) != @admits(excess) }

  match self {
    :exactly => panic("only a comparison is negated")
    :at_most => :above
    :below => :at_least
    :at_least => :below
    :above => :at_most
  }
}

// The same limit, facing the other way.
pub fn Limit.mirror(self) -> Limit {
  claim every excess: Int { result.admits(excess) == @admits(-excess) }

  match self {
    :exactly => :exactly
    :at_most => :at_least
    :below => :above
    :at_least => :at_most
    :above => :below
  }
}

// What a quantity asks of the other manual. A number is optional if it may be only a manner of
// speech, as "one" and "both" are, or if it's a doubtful reading of a table's cell.
pub type Role =
  | stated    // The other manual has to state it too.
  | restated  // It repeats its neighbor in another unit, as 22 lb does in "10 kg (22 lb)".
  | optional  // It can answer for a value there, but needs no answer itself.

// What a sentence does with a limit. From `statement` to `forbidden`, a negation reaches it more
// and more surely.
pub type Usage =
  | statement   // "Load more than 5 kg."
  | apart       // "It's more than 5 kg, which cannot be changed."
  | joined      // "Never tilt it and load more than 5 kg."
  | unreversed  // "Never touch it for at least 5 minutes."
  | negated     // "It doesn't lift more than 5 kg."
  | forbidden   // "Never load more than 5 kg."
  | condition   // "If it's more than 5 kg, never lift it."

// Is the limit in a condition, or does the wording leave it open whether a negation reverses it?
// Then it's compared as it's written, and so is the limit that faces it.
pub fn Usage.is_as_written(self) -> Bool { self is not :statement | :forbidden }

// The two that are left out take the negation to be of something else, so they never match a
// forbidden limit at all.
pub fn Usage.may_match_forbidden_as_written(self) -> Bool {
  @is_as_written() and self is not :apart | :joined
}

// A range is two quantities: its lower limit and its upper limit.
pub data Quantity {
  amount: Fraction,
  unit: Unit,
  limit: Limit = :exactly,  // This is as it's written, whatever the sentence forbids.
  usage: Usage = :statement,
  sentence_forbids: Bool = false,
  role: Role = :stated,
  restated_in: Unit? = none,  // This is the lb of "10 kg (22 lb)".
}

pub fn Quantity.meant_limit(self) -> Limit {
  claim every excess: Int {
    result.admits(excess)
      == (@limit.admits(excess) != (@usage == :forbidden and @limit != :exactly))
  }

  if @usage == :forbidden and @limit != :exactly { @limit.complement() } else { @limit }
}

pub Quantity is Shown {
  fn text(self) -> Text {
    "{@meant_limit().wording}{@amount} {@unit.symbol()}".trim_end()
  }
}

// How far apart two quantities may be, and still agree.
pub type Allowance =
  | share(Fraction)              // This is a share of the one that's nearer to zero.
  | margin(Dimension, Fraction)  // This is in the dimension's base unit.

pub fn Quantity.in_base(self) -> Fraction { @unit.to_base(@amount) }

// In its base unit, a quantity is exactly `top() / bottom()`.
pub spec fn Quantity.top(self) -> Int {
  (@amount.top() * 100 - units.zero_in_hundredths(@unit) * @amount.bottom()) * @unit.times
}

pub spec fn Quantity.bottom(self) -> Int { @amount.bottom() * 100 * @unit.per }

spec fn magnitude(n: Int) -> Int { max(n, -n) }

// Both sides of each inequality are multiplied by all of the denominators.
pub spec fn is_allowed(allowance: Allowance, a: Quantity, b: Quantity) -> Bool {
  gap = magnitude(a.top() * b.bottom() - b.top() * a.bottom())
  match allowance {
    :share(share) => gap * (share.bottom() * a.bottom())
        <= share.top() * magnitude(a.top()) * (a.bottom() * b.bottom())
      and gap * (share.bottom() * b.bottom())
        <= share.top() * magnitude(b.top()) * (a.bottom() * b.bottom())
    :margin(dimension, margin) => dimension == a.unit.dimension
      and gap * margin.bottom() <= margin.top() * (a.bottom() * b.bottom())
  }
}

fn is_within_share(gap: Fraction, share: Fraction, whole: Fraction) -> Bool {
  claim result
    == (gap.top() * (share.bottom() * whole.bottom())
      <= share.top() * magnitude(whole.top()) * gap.bottom())

  gap.is_at_most(share.times(whole.abs()))
}

fn Allowance.covers(self, a: Quantity, b: Quantity) -> Bool {
  claim result == is_allowed(self, a, b)

  (first, second) = (a.in_base(), b.in_base())
  gap = first.minus(second).abs()
  prove first.top() == a.top() and first.bottom() == a.bottom()
  prove second.top() == b.top() and second.bottom() == b.bottom()
  prove gap.top() == magnitude(a.top() * b.bottom() - b.top() * a.bottom())
  prove gap.bottom() == a.bottom() * b.bottom()
  match self {
    :share(share) => is_within_share(gap, share, first) and is_within_share(gap, share, second)
    :margin(dimension, margin) => dimension == a.unit.dimension and gap.is_at_most(margin)
  }
}

pub spec fn agreeing(a: Quantity, b: Quantity, allowances: [Allowance]) -> Bool {
  is_equal = a.top() * b.bottom() == b.top() * a.bottom()
  is_rounded = a.unit.dimension != :count and any one in allowances { is_allowed(one, a, b) }
  is_same_limit = if a.usage == :condition or b.usage == :condition {
    a.limit == b.limit and a.sentence_forbids == b.sentence_forbids
  } else if a.usage is :statement | :forbidden and b.usage is :statement | :forbidden {
    a.meant_limit() == b.meant_limit()
  } else {
    a.limit == b.limit and match (a.usage, b.usage) {
      (:negated | :forbidden, :statement | :apart | :joined) => false
      (:statement | :apart | :joined, :negated | :forbidden) => false
      (:joined, _) | (_, :joined) => a.sentence_forbids == b.sentence_forbids
      else => true
    }
  }

  is_same_limit and a.unit.dimension == b.unit.dimension and (is_equal or is_rounded)
}

pub fn has_condition(a: Quantity, b: Quantity) -> Bool {
  a.usage == :condition or b.usage == :condition
}

pub fn are_compared_as_written(a: Quantity, b: Quantity) -> Bool {
  a.usage.is_as_written() or b.usage.is_as_written()
}

// Does a negation cover both limits, or neither?
pub fn are_negated_alike(a: Quantity, b: Quantity) -> Bool {
  if (a.usage == :joined or b.usage == :joined) and a.sentence_forbids != b.sentence_forbids {
    return false
  }

  a.usage == :unreversed
    or b.usage == :unreversed
    or (a.usage is :negated | :forbidden) == (b.usage is :negated | :forbidden)
}

fn limits_agree(a: Quantity, b: Quantity) -> Bool {
  if not are_compared_as_written(a, b) { return a.meant_limit() == b.meant_limit() }
  if a.limit != b.limit { return false }
  if has_condition(a, b) {
    a.sentence_forbids == b.sentence_forbids
  } else {
    are_negated_alike(a, b)
  }
}

// A number with no unit is never rounded, since 100 bolts aren't 101.
pub fn agree(a: Quantity, b: Quantity, allowances: [Allowance]) -> Bool {
  claim result == agreeing(a, b, allowances)

  if not limits_agree(a, b) or a.unit.dimension != b.unit.dimension { return false }
  if a.in_base().equals(b.in_base()) { return true }
  a.unit.dimension != :count and allowances.any(allowance => allowance.covers(a, b))
}

// This and the next claim cover every pair of usages.
pub proof fn a_settled_upper_limit_never_matches_a_settled_lower_one(
  upper: Quantity,
  lower: Quantity,
  allowances: [Allowance],
) {
  require upper.usage is :statement | :forbidden, lower.usage is :statement | :forbidden
  require upper.meant_limit() is :at_most | :below, lower.meant_limit() is :at_least | :above

  claim not agree(upper, lower, allowances) and not agree(lower, upper, allowances)
}

// A limit is only turned round to match if both sentences settle what they negate, and neither has
// it in a condition. This holds whatever either sentence forbids.
pub proof fn a_doubtful_or_conditional_limit_never_matches_its_opposite(
  upper: Quantity,
  lower: Quantity,
  allowances: [Allowance],
) {
  require upper.usage is not :statement | :forbidden or lower.usage is not :statement | :forbidden
  require upper.limit is :at_most | :below, lower.limit is :at_least | :above

  claim not agree(upper, lower, allowances) and not agree(lower, upper, allowances)
}

pub proof fn a_negation_is_never_dropped(
  negated: Quantity,
  plain: Quantity,
  allowances: [Allowance],
) {
  require negated.usage is :negated | :forbidden, plain.usage is :statement | :apart | :joined
  require negated.limit != :exactly, negated.limit == plain.limit

  claim not agree(negated, plain, allowances) and not agree(plain, negated, allowances)
}

pub proof fn a_changed_digit_is_noticed(a: Quantity, b: Quantity) {
  require a.unit == b.unit, a.amount.bottom() == b.amount.bottom(), a.amount.top() != b.amount.top()

  claim not agree(a, b, [])

  prove a.bottom() == b.bottom() and a.bottom() > 0
  prove a.top() != b.top()
  prove a.top() * b.bottom() != b.top() * a.bottom()
}

pub proof fn a_faithful_copy_agrees(quantity: Quantity, allowances: [Allowance]) {
  claim agree(quantity, quantity, allowances)
}
