// Says how far a sentence's negations reach a limit. The search runs outward from the value, and
// what it passes on the way weakens any negation beyond.
import ./quantity { Usage }
import ./tokens { Cue }
import ./values { Part }

// For each part, `depths` has how many asides it's in.
pub type Scope { parts: [Part], in_condition: [Bool], depths: List<Int>, negates: Bool }

pub fn Scope.new(parts: [Part], in_condition: [Bool]) -> Scope {
  negates = parts.any(part => part is :other(:cue(cue)) and cue.negates())
  Scope { parts, in_condition, depths: find_depths(parts), negates }
}

// An aside is in brackets, or runs from ", which" to the next comma. In "the rated load (5 kg)",
// the brackets make none.
fn find_depths(parts: [Part]) -> List<Int> {
  var depths = List<Int>(), brackets = 0, in_relative = false
  for at, part in parts {
    if part is :other(:cue(:close)) { brackets = max(brackets - 1, 0) }
    if part is :other(:cue(:clause_end | :full_stop)) { in_relative = false }
    opens_relative = parts[at..] is [:other(:cue(:pause)), :other(:cue(:relative)), ..]
    is_alone =
      parts[max(at - 1, 0)..] is [:other(:cue(:open)), :values(_), :other(:cue(:close)), ..]
    depths.push(brackets + Int(in_relative or opens_relative) - Int(is_alone and at > 0))
    if part is :other(:cue(:pause)) { in_relative = opens_relative }
    if part is :other(:cue(:open)) { brackets += 1 }
  }

  depths
}

fn Scope.cue(self, at: Int) -> Cue? {
  if @parts.get(at) is some(:other(:cue(cue))) { cue } else { none }
}

// Unlike `Token.is_word`, this leaves out "which" and the links between verbs.
fn Scope.is_plain_word(self, at: Int) -> Bool { @parts.get(at) is some(:other(:word)) }

fn weaker(a: Usage, b: Usage) -> Usage {
  if Int(a) <= Int(b) { a } else { b }
}

fn stronger(a: Usage, b: Usage) -> Usage {
  if Int(a) >= Int(b) { a } else { b }
}

// Where a negation may be. A Japanese one only reaches back.
type Route = english_before | english_after | japanese_after

// What has been passed on the way from the values at `start`. `reach` is the most that a negation
// can still make of them.
type Search {
  route: Route,
  start: Int,
  reach: Usage = :forbidden,
  has_paused: Bool = false,
  has_passed_values: Bool = false,
}

// Takes the position of values that have a limit.
pub fn Scope.usage_at(self, at: Int, is_reversible: Bool) -> Usage {
  if @in_condition[at] { return :condition }
  if not @negates { return :statement }

  var usage = Usage.statement
  for route in Route.all { usage = stronger(usage, @search(route, at)) }
  if usage is :negated | :forbidden and not is_reversible { :unreversed } else { usage }
}

fn Scope.search(self, route: Route, start: Int) -> Usage {
  step = if route == :english_before { -1 } else { 1 }
  var search = Search { route, start }, found = Usage.statement
  var depth = @depths[start], at = start + step
  while search.reach != :statement and 0 <= at < @parts.size {
    if @depths[at] > depth {
      found = stronger(found, weaker(@effect(search, at), :apart))
    } else {
      if @depths[at] < depth { search.reach = weaker(search.reach, :negated) }
      depth = @depths[at]
      found = stronger(found, @effect(search, at))
      @pass(edit search, at)
    }

    at += step
  }

  found
}

// What the part at `at` makes of the limit, if it's a negation.
fn Scope.effect(self, search: Search, at: Int) -> Usage {
  cue = @cue(at) else return :statement
  if not cue.negates() or cue.closes() != (search.route == :japanese_after) { return :statement }

  if @is_attached(at) {
    // The limit's wording has taken in the "not" of "not more than".
    is_near =
      search.route != :english_after and not search.has_paused and search.reach == :forbidden
    is_own = is_near and not search.has_passed_values
    if is_own and not cue.forbids() { return :statement }
    if is_own { return :forbidden }

    // It's another comparison's, and only reaches on as in "must not exceed this or fall below".
    if not is_near {
      return if cue.forbids() { weaker(search.reach, :apart) } else { :statement }
    }
  }

  usage = weaker(search.reach, @strength(search, at, cue))

  // Only a prohibition is looked for in the other sentence.
  if usage == :joined and not cue.forbids() { :apart } else { usage }
}

// Is the negation directly beside a comparison?
fn Scope.is_attached(self, at: Int) -> Bool {
  match @cue(at) {
    some(:closing_negation | :closing_prohibition) => @cue(at - 1) is some(:after(_))
    some(:negation | :absence | :prohibition) => @cue(at + 1) is some(:before(_) | :inequality(_))
      or (@parts.get(at + 1) is some(:values(_)) and @cue(at) != :prohibition)
    else => false
  }
}

// The most that the negation can make of a limit, going by its own words.
fn Scope.strength(self, search: Search, at: Int, cue: Cue) -> Usage {
  is_before = search.route == :english_before
  is_relative = @cue(at - 1) == :relative or (@cue(at - 2) == :relative and @cue(at - 1) == :copula)
  if is_relative {
    // "A stand that cannot bear more than 5 kg" has its limit inside the clause.
    return if is_before and search.reach == :forbidden { :negated } else { :apart }
  }

  // "If it does not move, wait."
  if is_before and search.has_paused and @in_condition.get(at - 1) == true {
    return if cue.forbids() { :joined } else { :statement }
  }

  match cue {
    :prohibition => :forbidden
    // 変更できない重り only describes the weight.
    :closing_prohibition => if @is_plain_word(at + 1) or @cue(at + 1) == :closing_condition {
      :negated
    } else {
      :forbidden
    }
    :avoidance => if is_before and not search.has_paused { :forbidden } else { :apart }
    :closing_avoidance => if search.has_paused { :joined } else { :forbidden }
    :exception | :closing_exception => :apart
    :absence if not is_before => :apart
    :negation if not is_before and @cue(at - 1) == :pause => :apart
    :closing_negation if @is_side_remark(search, at) => :apart
    else => :negated
  }
}

// 載せないようにする is about the limit, but not 結露しない場所, 倒れないように固定する or
// 以下で傷がないこと.
fn Scope.is_side_remark(self, search: Search, at: Int) -> Bool {
  gives_purpose = @cue(at + 1) == :purpose
  goes_on = gives_purpose or @parts[at + 1..] is [:other(:mark), _, ..]
  @is_plain_word(at + 1)
    or (goes_on and search.has_paused)
    or (gives_purpose and (@is_plain_word(at + 2) or @is_plain_word(at + 3)))
}

fn Scope.pass(self, edit search: Search, at: Int) {
  reach: Usage = match @cue(at) {
    some(:clause_end | :full_stop) => if search.route == :japanese_after and @cue(at - 1) == :link {
      :apart
    } else {
      :statement
    }
    some(:exception | :closing_exception) => :joined
    some(cue) if cue.negates() and not @is_attached(at) => :negated
    _ if @is_other_limit(search.start, at) => :negated
    else => match search.route {
      :english_before => @reach_before(at)
      :english_after => @reach_after(at)
      :japanese_after => @japanese_reach(search.start, at)
    }
  }

  search.reach = weaker(search.reach, reach)
  if @parts[at] is :values(_) { search.has_passed_values = true }
  if @is_pause(at) { search.has_paused = true }
}

// Neither ", or" nor では interrupts a clause, and nor does the comma after は.
fn Scope.is_pause(self, at: Int) -> Bool {
  match @cue(at) {
    some(:pause) => @cue(at + 1) is not some(:alternative | :copula)
    some(:japanese_comma) => @cue(at - 1) != :copula
    some(:conjunction | :condition | :closing_condition) => true
    else => false
  }
}

// In "never load more than 5 kg above 1 m/s", one of the two limits only says when.
fn Scope.is_other_limit(self, start: Int, at: Int) -> Bool {
  (@cue(at - 1) is some(:before(_)) or @cue(at + 1) is some(:after(_)))
    and @parts[start] is :values(own)
    and @parts[at] is :values(other)
    and own[0].unit.dimension != other[0].unit.dimension
}

// How far does a negation that comes before this part reach a limit after it?
fn Scope.reach_before(self, at: Int) -> Usage {
  match @cue(at) {
    some(:conjunction) if @cue(at - 1) == :pause => :statement
    // In "do not lift and carry", both verbs have one object.
    some(:conjunction) if @cue(at - 2) == :prohibition and @is_plain_word(at - 1) => :negated
    some(:conjunction | :link) => :joined
    some(:relative) if @cue(at - 1) == :pause => :apart
    some(:copula) if @cue(at - 1) != :relative => :negated
    else => if @is_pause(at) { :negated } else { :forbidden }
  }
}

// A later prohibition only reverses a limit in its own subject, as in "loads over 5 kg cannot".
fn Scope.reach_after(self, at: Int) -> Usage {
  match @parts[at] {
    :other(:cue(:conjunction)) => if @cue(at - 1) == :pause or @cue(at + 1) == :prohibition {
      :statement
    } else {
      :apart
    }
    :other(:cue(:link)) => :joined
    :other(:cue(:copula)) => if @is_plain_word(at + 2) { :negated } else { :forbidden }
    :other(:mark | :cue(:pause | :condition | :relative | :to)) => :negated
    else => :forbidden
  }
}

fn Scope.japanese_reach(self, start: Int, at: Int) -> Usage {
  is_time = @parts[start] is :values(own) and own[0].unit.dimension == :time
  follows_comparison = at == start + 2 and @cue(at - 1) is some(:after(_))

  // 5分以上押さない may forbid pressing for that long, or until then.
  if is_time and follows_comparison and (@is_plain_word(at) or @cue(at) == :copula) {
    return :negated
  }

  match @cue(at) {
    some(:waiting) if @cue(at + 1) == :link and @is_plain_word(at + 2) => :apart
    some(:until | :as_far_as) if at > start + 1 => if is_time { :apart } else { :joined }
    some(:link) if not follows_comparison => @reach_past_link(start, at)
    // The で of 質量は5kg以下で may end a clause.
    some(:pause) if follows_comparison and @cue(start - 1) == :copula and @is_pause(at) => if @cue(
      at + 1
    ) != :japanese_comma {
      :negated
    } else if @parts[at..].has(:other(:cue(:closing_prohibition))) {
      :apart
    } else {
      :statement
    }
    some(:japanese_comma) if @is_pause(at) => :negated
    else => :forbidden
  }
}

// A verb that ends in て or し may be what's negated, or part of it, or another action.
fn Scope.reach_past_link(self, start: Int, at: Int) -> Usage {
  if @cue(at + 1) is some(next) and (next == :link or next.negates()) { return :forbidden }

  // In 1m以上離れてアームに触れない, the limit is the first verb's, and the second has an object.
  describes_noun = @parts[start + 1..] is [_, :other(:mark), :other(:word), ..]
  rest = @parts[at + 1..]
  noun_size = rest.find_where(part => part is not :other(:word | :code(_))) else rest.size
  has_object = noun_size > 0
    and rest[noun_size..] is [:other(:mark | :cue(:copula)), next, ..]
    and next is :other(:word | :mark | :cue(:copula))
  if has_object and not describes_noun { :joined } else { :negated }
}
