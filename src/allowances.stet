// Reads the rounding allowances that a user declares.
import ./measures
import ./quantity { Allowance }
import ./writing

// Reads a share such as "0.5%", or a margin such as "0.05 N·m".
pub fn parse(text: Str) -> Allowance? {
  folded = writing.fold(text)
  var rest = folded.trim().trim_prefix("±")
  measure = try measures.eat_measure(edit rest)
  unit = try measure.unit
  if not rest.is_empty() or unit == :number { return none }

  // A margin is a difference, so a temperature scale's zero doesn't apply to it.
  size = measure.amount.times(unit.scale())
  if unit.dimension == :ratio { :share(size) } else { :margin(unit.dimension, size) }
}

test "a share or a margin" {
  expect parse("０．５％") is some(:share(share)) and "{share}" == "0.005"
  expect parse("5 N·cm") is some(:margin(:torque, torque)) and "{torque}" == "0.05"
  expect parse("±0.9°F") is some(:margin(:temperature, heat)) and "{heat}" == "0.5"
  expect parse(each("", "1", "-1%", "2本", "1 mm or so")) is none
}
