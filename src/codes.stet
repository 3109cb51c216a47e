// Recognizes part codes, such as RX-200, M6×20, 6204ZZ and 3.2.1, in folded text.
// Each `eat_` function removes what it reads, and leaves `rest` alone if it returns none.
import ./phrases
import ./writing { digit_set, eat, starts_with_digit, starts_with_letter }

const capitals = ascii_set_where(c => c is 'A'..='Z')
const lower_case = ascii_set_where(c => c is 'a'..='z')
const alphanumerics = ascii_set_where(c => c is '0'..='9' | 'a'..='z' | 'A'..='Z')

// Returns the letters and digits that `text` begins with, and any dots between two digits.
fn first_part(text: Str) -> Str {
  var end = text.skip(0, alphanumerics)
  while end > 0
      and text[end - 1].is_digit()
      and text[end..].starts_with(".")
      and starts_with_digit(text[end + 1..]) {
    end = text.skip(end + 1, alphanumerics)
  }

  text[..end]
}

// Returns the J of J6.
fn series(part: Str) -> Str? {
  end = part.skip(0, capitals)
  if 0 < end < part.size and part.skip(end, digit_set) == part.size { part[..end] } else { none }
}

// A hyphen doesn't lengthen a code before a word, as in J1-axis, or in a range, as in J1-J6. A
// slash adds a variant, as in RX-200/A, but not a second code, as in J1/J2.
fn continues(code: Str, joiner: u8, part: Str) -> Bool {
  if part.is_empty() { return false }

  // A title may have J1-Axis, but RX-200-Pro is a model.
  word_start = if series(code) is none and starts_with_letter(code) { 0 } else { 1 }
  is_word =
    part.size >= 3 and starts_with_letter(part) and part.skip(word_start, lower_case) == part.size
  is_range = series(part) is some(letters) and series(code) == letters
  match joiner {
    '-' => not is_word and not is_range
    '/' => has_digit(code) and part.skip(0, capitals) == part.size
    else => true
  }
}

pub fn eat_code(edit rest: Str) -> Text? {
  if eat_screw_size(edit rest) is some(screw) { return screw }

  var ahead = rest
  body = ["ISO ", "IEC ", "EN ", "UL ", "IP "].first_where(body => eat(edit ahead, body)) else ""
  if not body.is_empty() and not starts_with_digit(ahead) { return none }

  var end = first_part(ahead).size
  while end > 0 and ahead.get(end) is some('-' | '/' | '_') {
    part = first_part(ahead[end + 1..])
    if not continues(ahead[..end], ahead[end], part) { break }
    end += 1 + part.size
  }

  code = "{body.trim()}{ahead[..end]}"
  is_hyphenated_capitals = code.has('-') and code == code.upper_ascii()
  if not has_digit(code) and not is_hyphenated_capitals { return none }

  rest = ahead[end..]
  code
}

// Returns what's joined to the end of a code but may not be part of it, as in R2000-Pro or X1+.
pub fn loose_ending(after_code: Str) -> Str? {
  from after_code

  first = try after_code.chars.first()
  if first is 'α'..='ω' { return after_code.first_chars(1) }
  if first is not '+' | '-' { return none }

  // The sign of J1-軸 or M6+ワッシャ only joins two words.
  if after_code[1..].chars.first() is some(next)
      and (next is '軸' | '型' or writing.script_of(next) == :katakana) {
    return none
  }

  // J1-J6 and J1+J2 are two codes each.
  word = first_part(after_code[1..])
  if has_digit(word) { none } else { after_code[..1 + word.size] }
}

pub fn has_digit(code: Str) -> Bool { code.bytes.any(byte => byte is '0'..='9') }

fn eat_size(edit rest: Str) -> Text? {
  var end = rest.skip(0, digit_set)
  if end == 0 { return none }
  if rest[end..].starts_with(".") and starts_with_digit(rest[end + 1..]) {
    end = rest.skip(end + 1, digit_set)
  }

  size: Text = rest[..end]
  rest = rest[end..]
  size
}

const times_signs = phrases.of<Bool>([(true, "×,x")])

// M6×20, M6x20 and "M6 x 20 mm" are one screw.
fn eat_screw_size(edit rest: Str) -> Text? {
  var ahead = try rest.strip_prefix("M")
  var screw = "M{try eat_size(edit ahead)}"
  loop {
    var next = ahead.trim_start()
    if times_signs.eat(edit next) is none { break }
    next = next.trim_start()
    size = eat_size(edit next) else break
    screw += "×{size}"
    ahead = next.trim_start().strip_prefix("mm") else next
  }

  if not screw.contains("×") { return none }
  suffix = first_part(ahead)
  rest = ahead[suffix.size..]
  screw + suffix
}

// Says whether the digits that `text` begins with are a name and not an amount: 0042, 3.2.1,
// 1234-05 or 1234-56-78.
pub fn starts_with_numeric_code(text: Str) -> Bool {
  first = text.skip(0, digit_set)
  if first >= 3 and text.starts_with("0") { return true }

  separator = text.get(first) else return false
  if first == 0 or separator is not '.' | '-' { return false }
  second = text.skip(first + 1, digit_set)
  if text[first..].starts_with("-0") and second > first + 2 { return true }
  second > first + 1 and text.get(second) == separator and starts_with_digit(text[second + 1..])
}

const series_chars = ascii_set("0123456789.-")

// Returns the 5-10-15 of 5-10-15mm.
pub fn leading_numbers(text: Str) -> Str { text[..text.skip(0, series_chars)] }

// This is true of 5-10-15, which may be amounts, but not of 3.2.1 or 1234-05-06.
pub fn is_series(code: Str) -> Bool {
  leading_numbers(code) == code
    and code.count("-") >= 2
    and code.split('-')
      .all(number => not (number.starts_with("0") and starts_with_digit(number[1..])))
}
