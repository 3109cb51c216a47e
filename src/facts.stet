// Reads what a sentence states: its quantities, each with its limit, and its part codes.
import unicode
import ./captions { Caption, GivenUnit }
import ./codes
import ./limits
import ./quantity { Quantity, Side }
import ./tokens { Token }
import ./values { Part, Value }
import ./writing { Language }

pub data Facts {
  quantities: List<Quantity> = [],
  codes: List<Text> = [],
  loose_limits: List<Side> = [],
}

pub fn read(sentence: Str, caption: Caption = Caption {}, language: Language = :english) -> Facts {
  var facts = read_as_captioned(sentence, caption, language).0
  if caption.gives_unit {
    (title, _) = read_as_captioned(before_unit(writing.fold(sentence)), caption, language)
    facts.quantities =
      facts.quantities.map(one => if title.quantities.has(one) { one } else { as_implied(one) })
  }

  unit = caption.other_unit else return facts
  (others, _) =
    read_as_captioned(sentence, Caption { ..caption, unit: GivenUnit { unit } }, language)
  facts.quantities += others.quantities.filter(one => not facts.quantities.has(one)).map(as_implied)
  facts
}

// Returns the title of "Axis 2 (m/s^2)", or nothing for a unit alone.
fn before_unit(cell: Str) -> Text {
  if captions.read_unit_cell(cell) is not none { return "" }
  unicode.split_suffix_where(cell, c => c is not '(' | '[').0
}

fn as_implied(one: Quantity) -> Quantity { Quantity { ..one, role: :implied, restated_in: none } }

// Returns each stated torque with its `Measure.start`.
pub fn locate_torques(
  sentence: Str,
  caption: Caption,
  language: Language,
) -> List<(Int, Quantity)> {
  (facts, parts) = read_as_captioned(sentence, caption, language)
  written = parts.flat_map(part => if part is :values(group) { group } else { List<Value>() })
  List
    .filled_by(written.size, at => (written[at].start, facts.quantities[at]))
    .filter(((_, one)) => one.unit.dimension == :torque and one.role == :stated)
}

fn read_as_captioned(sentence: Str, caption: Caption, language: Language) -> (Facts, List<Part>) {
  folded = writing.fold(sentence)
  var all_tokens = tokens.split(folded)
  given = captions.unit_before_colon(folded) else caption.unit
  given_unit = given?.unit
  if (given is none and caption.noted_unit is not none) or caption.other_unit is not none {
    keep_counts(edit all_tokens)
  }

  if given is some(unit) { apply_details(edit all_tokens, unit) }

  var parts = values.join(all_tokens, given_unit else caption.noted_unit else :number)
  if language == :japanese { values.bound_open_ranges(edit parts) }
  (quantities, loose_limits) =
    limits.read(parts, caption, limits.forbids_something(folded, all_tokens))
  var facts = Facts { quantities, loose_limits }
  for token in all_tokens {
    :code(code) = token else continue
    if (given_unit else caption.noted_unit) is some(unit) and codes.is_series(code) {
      facts.codes.push_unique("{code} {unit.symbol()}")
    } else {
      facts.codes.push_unique(code)
    }
  }

  (facts, parts)
}

// As if each bare number had the unit's ending after it, or in brackets the unit that's there.
fn apply_details(edit sentence: List<Token>, given: GivenUnit) {
  var in_brackets = false, compounds = List<Token>()
  for edit token in sentence {
    if token is :cue(:open | :close) { in_brackets = token is :cue(:open) }
    if edit token is :measure(measure) and measure.unit is none {
      if in_brackets { measure.unit = given.in_brackets }
      if not given.ending.is_empty() {
        compounds.push(:code("{measure.amount} {given.unit.symbol()}{given.ending}"))
      }
    }
  }

  sentence += compounds
}

// A note covers a whole table, which may also say "4 bolts" or "one side".
fn keep_counts(edit sentence: [Token]) {
  for edit token in sentence {
    if edit token is :measure(measure)
        and measure.unit is none
        and (measure.has_noun or measure.is_implied) {
      measure.unit = :number
    }
  }
}
