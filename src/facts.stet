// Reads what a sentence states: its quantities, each with its limit, and its part codes.
import ./captions { Caption, GivenUnit }
import ./codes
import ./limits
import ./quantity { Quantity, Side }
import ./tokens { Split, Token }
import ./values
import ./writing { Language }

pub data Facts {
  quantities: List<Quantity> = [],
  codes: List<Text> = [],
  loose_limits: List<Side> = [],
}

// A sentence that has been split into tokens, once, so that it can be read under several captions.
pub type Source { pub readonly folded: Text, split: Split }

pub fn Source.new(sentence: Str) -> Source {
  folded = writing.fold(sentence)
  split = tokens.split(folded)
  Source { folded, split }
}

// For each of the quantities, `starts` says where in `text` it's written.
pub data Located { facts: Facts, text: Str, starts: List<Int> }

pub fn read(sentence: Str, caption: Caption = Caption {}, language: Language = :english) -> Facts {
  source = Source(sentence)
  var located = source.read(caption, language)
  take located.facts
}

pub fn Source.read(self, caption: Caption, language: Language) -> Located {
  var all_tokens = copy @split.tokens
  given = captions.unit_before_colon(@folded) else caption.unit
  given_unit = given?.unit
  if (given is none and caption.noted_unit is not none) or caption.other_unit is not none {
    keep_counts(edit all_tokens)
  }

  if given is some(unit) { apply_details(edit all_tokens, unit) }

  var parts = values.join(all_tokens, given_unit else caption.noted_unit else :number)
  if language == :japanese { values.bound_open_ranges(edit parts) }
  (quantities, loose_limits) =
    limits.read(parts, caption, limits.forbids_something(@folded, all_tokens))
  var facts = Facts { quantities, loose_limits }
  for token in all_tokens {
    :code(code) = token else continue
    if (given_unit else caption.noted_unit) is some(unit) and codes.is_series(code) {
      facts.codes.push_unique("{code} {unit.symbol()}")
    } else {
      facts.codes.push_unique(code)
    }
  }

  var starts = List<Int>()
  for part in parts {
    :values(group) = part else continue
    for value in group { starts.push(value.start) }
  }

  Located { facts, text: @split.text, starts }
}

// As if each bare number had the unit's ending after it, or in brackets the unit that's there.
fn apply_details(edit sentence: List<Token>, given: GivenUnit) {
  var in_brackets = false, compounds = List<Token>()
  for edit token in sentence {
    if token is :cue(:open | :close) { in_brackets = token is :cue(:open) }
    if edit token is :measure(measure) and measure.unit is none {
      if in_brackets { measure.unit = given.in_brackets }
      if not given.ending.is_empty() {
        compounds.push(:code("{measure.amount} {given.unit.symbol()}{given.ending}"))
      }
    }
  }

  sentence += compounds
}

// A note covers a whole table, which may also say "4 bolts" or "one side".
fn keep_counts(edit sentence: [Token]) {
  for edit token in sentence {
    if edit token is :measure(measure)
        and measure.unit is none
        and (measure.has_noun or measure.is_implied) {
      measure.unit = :number
    }
  }
}
