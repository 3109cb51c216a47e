// Reads the unit and the limit that a title, a cell or a note gives to numbers elsewhere.
import unicode
import ./codes
import ./measures
import ./phrases
import ./quantity { Limit }
import ./tokens
import ./units { Unit }
import ./writing

pub data GivenUnit {
  unit: Unit,
  ending: Text = "",          // This is the /rad of N·m/rad.
  in_brackets: Unit? = none,  // This is the lb of "kg (lb)".
}

// What a caption such as "Max. torque (N·m)" says about the bare numbers under it.
pub data Caption {
  unit: GivenUnit? = none,
  limit: Limit? = none,
  has_min: Bool = false,     // "(min)" means minutes over a time, and a minimum over anything else.
  noted_unit: Unit? = none,  // This is from above the table, and gives way to `unit`.
  other_unit: Unit? = none,  // The numbers may be meant in this unit instead.
}

pub fn Caption.or_else(self, other: Caption) -> Caption {
  Caption {
    unit: @unit else other.unit,
    limit: @limit else other.limit,
    has_min: @has_min or other.has_min,
    noted_unit: @noted_unit else other.noted_unit,
    other_unit: if @unit is none { @other_unit else other.other_unit } else { @other_unit },
  }
}

pub fn Caption.limit_on(self, unit: Unit) -> Limit? {
  if @limit is none and @has_min and unit.dimension != :time { :at_least } else { @limit }
}

pub fn read(text: Str) -> Caption {
  folded = writing.fold(text)
  words = folded.replace("(min)", "").replace("[min]", "")
  limits = tokens.split(words.replace("min^-1", "").replace("min-1", "")).tokens
    .filter_map(token => if token is :cue(:extreme(limit)) { some(limit) } else { none })
  Caption {
    unit: final_unit(folded) else first_loose_symbol(folded),
    limit: limits.first(),
    has_min: words != folded,
  }
}

const brackets = ascii_set("()[]")

// The unit stands alone, or in brackets at the end. The caption is folded.
pub fn final_unit(caption: Str) -> GivenUnit? {
  if caption is "Min" | "MIN" { return none }  // This is a minimum, and not minutes.

  pieces = caption.split_in(brackets).filter(piece => not piece.is_blank())
  var rest = (try pieces.last()).trim()
  last = try eat_given_unit(edit rest)
  if not rest.is_empty() { return none }

  first = ending_unit(pieces.get(pieces.size - 2) else "") else return last
  is_pair = first != last.unit and first.dimension == last.unit.dimension
  if is_pair { GivenUnit { unit: first, in_brackets: last.unit } } else { last }
}

// A sentence may have a caption of its own, as "Torque (N·m): 25" does. It's folded.
pub fn unit_before_colon(sentence: Str) -> GivenUnit? {
  (caption, some(_)) = sentence.cut(':') else return none
  if caption.find_in(brackets) is none { none } else { final_unit(caption) }
}

fn eat_given_unit(edit rest: Str) -> GivenUnit? {
  unit = try measures.eat_unit(edit rest)
  if unit == :number { none } else { with_ending(unit, edit rest) }
}

fn with_ending(unit: Unit, edit rest: Str) -> GivenUnit {
  var ending = measures.eat_unit_ending(edit rest), ahead = rest.trim_start()
  if measures.eat_per(edit ahead) is some(per) {
    ending.add("/{per.symbol()}")
    rest = ahead
  }

  GivenUnit { unit, ending }
}

// Returns the kg of "Mass kg". One capital is a name there, as in "Voltage V (mV)".
fn ending_unit(text: Str) -> Unit? {
  var word = unicode.split_suffix_where(text.trim(), c => c != ' ' and not writing.is_japanese(c)).1
  if word.bytes is ['A'..='Z'] { return none }

  unit = try measures.eat_unit(edit word)
  if word.is_empty() { unit } else { none }
}

const unit_padding = ascii_set(" ()[]")

// Reads a cell that holds only a unit, and maybe a limit, as in N·m以下 or "max. kg (lb)".
pub fn read_unit_cell(cell: Str) -> Caption? {
  folded = writing.fold(cell)
  if folded is "Min" | "MIN" { return none }

  var rest = folded.trim_chars(unit_padding), ahead = rest
  begins_with_unit = measures.eat_unit(edit ahead) is not none and not ahead.starts_with(".")
  before = if begins_with_unit { none } else { tokens.eat_limit(edit rest) }
  rest = rest.trim_start_chars(unit_padding)
  unit = try eat_given_unit(edit rest)
  rest = rest.trim_start_chars(unit_padding)
  limit = before else tokens.eat_limit(edit rest)
  if rest.is_empty() { return Caption { unit, limit } }

  pair = try final_unit(folded)
  if pair.in_brackets is none or pair.unit != unit.unit { none } else { Caption { unit: pair } }
}

const note_endings = ascii_set(" .:_")
const unit_leads = phrases.of<Bool>([(true, "単位:,unit:,units:,in")])

// Returns the unit that ends a note such as 単位：mm or "Dimensions (in mm)".
pub fn noted_unit(note: Str) -> Unit? {
  folded = writing.fold(note).replace(" :", ":")
  text = folded.trim_suffix("。").trim_end_chars(note_endings)
  for (start, _) in unicode.char_indices(text) {
    var rest = text[start..]
    is_inside_word =
      writing.starts_with_letter(rest) and text.get(start - 1) is some(byte) and byte.is_letter()
    if is_inside_word or unit_leads.eat(edit rest) is none { continue }

    rest = rest.trim().trim_start_chars(brackets).trim()
    if measures.eat_unit(edit rest) is some(unit)
        and unit != :number
        and rest.trim_chars(brackets).is_blank() {
      return unit
    }
  }

  none
}

// Finds a symbol that has no number of its own.
fn first_loose_symbol(caption: Str) -> GivenUnit? {
  var rest = caption
  while not rest.is_empty() {
    if measures.eat_measure(edit rest) is not none or codes.eat_code(edit rest) is not none {
      continue
    }

    if measures.eat_symbol(edit rest) is some(unit) { return with_ending(unit, edit rest) }
    _ = tokens.eat_other(edit rest)
  }

  none
}
