// Decides whether a dash before a number is a minus sign. It may also be a bullet, a pause, the end
// of a label or the middle of a range.
import unicode
import ./measures
import ./tokens
import ./wrapping
import ./writing { eat, ends_in_numeral, ends_in_operand, starts_with_digit }

// Where a dash is.
type Place =
  | value_start     // Only a value can begin here, as after a colon, は or a cell's edge.
  | sentence_start  // It may be a bullet, as in ―4本 or "– 10 mm wrench".
  | after_lead      // A value is likely, as after a particle or "at".
  | elsewhere       // It may be a pause, as in "Room temperature — 20°C".

// A dash, with any spaces after it, and the text from its number on.
type Dashed { dash: Str, number: Str }

// This finds the dash of ―10 and "− 10".
fn dashed(text: Str) -> Dashed? {
  var rest = text
  if rest.next_char() is not some('-' | '－' | '−' | '–' | '—' | '―') { return none }

  (_, number) = unicode.split_prefix_where(rest, c => c.is_space())
  if not unicode.is_digit(try number.chars.first()) { return none }
  Dashed { dash: text[..text.size - number.size], number }
}

fn Dashed.is_minus(self, place: Place) -> Bool {
  match place {
    :value_start => true
    // A hyphen is left to `is_touching_hyphen`.
    :sentence_start => not @dash.starts_with("-") and @opens_with_sign()
    :after_lead => starts_with_temperature(@number)
    :elsewhere => false
  }
}

fn Dashed.opens_with_sign(self) -> Bool {
  folded = writing.fold(@number)
  var rest: Str = folded
  is_count =
    measures.eat_measure(edit rest) is some(first) and (first.unit == :number or first.has_noun)
  starts_with_temperature(folded)
    or ((@dash.starts_with("−") or @dash.char_count() == 1) and not is_count)
}

// This is true of 10℃, and of 10〜40℃.
fn starts_with_temperature(text: Str) -> Bool {
  var rest = text
  first = measures.eat_measure(edit rest) else return false
  if first.unit is some(unit) { return unit.dimension == :temperature }

  tokens.eat_range_word(edit rest)
    and measures.eat_measure(edit rest)?.unit?.dimension == :temperature
}

// A hyphen that touches its number is a sign in any place, except in 10-20 or DC-24V.
fn is_touching_hyphen(done: Str, rest: Str) -> Bool {
  number = rest.strip_prefix("-") else return false
  is_kanji = number.chars.first() is some(first)
    and "〇一二三四五六七八九十百千".chars.has(first)
    and not ends_in_numeral(done)
  (starts_with_digit(number.trim_prefix(".")) or is_kanji) and not ends_in_operand(done)
}

// The reader asks three times, in the order of the functions below, since each stage knows a place
// that the next can't see.

// Takes what follows a label's word. Returns the ―10℃ of 注意：―10℃, whose dash would otherwise end
// the label.
pub fn after_label(after_word: Str, is_padding: fn(Char) -> Bool) -> Text? {
  (ending, text) = unicode.split_prefix_where(after_word, c => is_padding(c) or c is ':' | '：')
  place: Place = if ending.chars.any(c => c is ':' | '：') { :value_start } else { :elsewhere }
  if (try dashed(text)).is_minus(place) { text } else { none }
}

// Takes a sentence as it's written, and says whether a cell's edge or a label comes just before it.
// A sign at its start becomes a hyphen that touches its number, and a bullet after a <br> a dot.
pub fn with_plain_start(written: Str, follows_edge: Bool) -> Text {
  text = written.replace("{writing.inner_break}- ", " •")
  start = dashed(text.trim_start_chars("*")) else return text

  // The first bullet of such a list has no <br> before it.
  is_bullet = text != written and text.starts_with("- ")
  place: Place = if follows_edge and not is_bullet { :value_start } else { :sentence_start }
  if start.is_minus(place) { "-{start.number}" } else { text }
}

// Reads a sign inside a folded sentence, of which `done` has been read.
pub fn eat_minus(done: Str, edit rest: Str) -> Bool {
  if is_touching_hyphen(done, rest) { return eat(edit rest, "-") }

  next = dashed(rest) else return false
  if not next.is_minus(place_after(done.trim_end())) { return false }
  rest = next.number
  true
}

fn place_after(text: Str) -> Place {
  if [":", "は", "~"].any(lead => text.ends_with(lead)) { return :value_start }

  is_led = wrapping.breaks_off(text) or text.chars.last() is some('で' | 'ら' | '、' | '(' | '約')
  if is_led { :after_lead } else { :elsewhere }
}
