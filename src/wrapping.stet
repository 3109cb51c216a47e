// Tells a line break that wrapping put in mid-sentence from one that divides two things.
import unicode
import ./measures
import ./writing { fold, is_japanese }

// A sentence seldom ends in one of these, and a number often follows it.
const leading_words = """
  to of is are be at by in from than and or about approximately most least within under over below
  above exceed exceeds see page step steps Step Steps Figure Table Section Chapter Fig. No.
  """

// Does the line stop where a number is likely to come next?
pub fn breaks_off(line: Str) -> Bool {
  line.chars.last() is some('は' | 'を' | 'が' | 'に' | 'の')
    or leading_words.words().has(unicode.split_suffix_where(line, c => not c.is_space()).1)
}

fn open_brackets(line: Str) -> Int {
  line.count("(") + line.count("（") - line.count(")") - line.count("）")
}

// This is true of "Tighten it (torque" and "25) now".
pub fn divides_brackets(above: Str, below: Str) -> Bool {
  open_brackets(above) > 0 and open_brackets(below) < 0
}

// Only this much on each side of a line break is searched for a measure.
const max_measure_bytes = 48

fn is_full_width(c: Char) -> Bool { c is '！'..='～' | '・' }
fn is_wide(c: Char) -> Bool { is_japanese(c) or is_full_width(c) }

// Does the break between these lines stand for a space? Japanese wraps anywhere, even inside a
// word or a number, and English after a hyphen too.
pub fn stands_for_space(above: Str, below: Str) -> Bool {
  last = above.chars.last() else return false
  first = below.chars.first() else return true
  if (is_japanese(last) and is_japanese(first)) or first is '、' | '。' { return false }
  if not is_wide(last) and not is_wide(first) and last != '-' { return true }

  (before, after) =
    (fold(above.last_bytes(max_measure_bytes)), fold(below.first_bytes(max_measure_bytes)))
  word = unicode.split_suffix_where(before, c => c is '!'..='~' | '·').1
  if word.size > 1 and word.ends_with("-") and word[word.size - 2] != '-' { return false }

  // After a digit, the next line may as well begin a new code, as in a column of them.
  is_inside_word =
    is_full_width(last) and is_full_width(first) and not word.bytes.any(byte => byte.is_digit())
  not is_inside_word and not divides_measure(before, after)
}

fn divides_measure(before: Str, after: Str) -> Bool {
  if divides_code_from_value(before, after) { return false }

  joined = before + after
  for (start, _) in unicode.char_indices(before) {
    var rest = joined[start..]
    if measures.eat_measure(edit rest) is not none and rest.size < after.size { return true }
  }

  false
}

const amount_chars = ascii_set("0123456789.,~ ")

// This is true of M8 and 25N·m, but not of AC2 and 4V, M1 and 2ボルト, or M6×2 and 5mm.
fn divides_code_from_value(before: Str, after: Str) -> Bool {
  (_, code) = unicode.split_suffix_where(before, c => c is '0'..='9' | 'A'..='Z' | '-' | '×' | 'x')
  is_code = code.get(0) is some('A'..='Z')
    and not ["AC", "DC", "MAX", "MIN"].any(word => code.starts_with(word))
  begins_number = after.get(0) is some('1'..='9') or after.starts_with("0.")
  if not is_code or not begins_number { return false }

  var rest = after.trim_start_chars(amount_chars).trim_prefix("±").trim_start_chars(amount_chars)
  if rest.starts_with("ボルト") { return false }

  unit = measures.eat_unit(edit rest) else return false
  is_screw_length = unit == :millimeter and (code.contains("×") or code.has('x'))
  unit != :number and not is_screw_length
}

// This is true of ２５Ｎ and ・ｍで締める, which isn't a bullet.
pub fn divides_unit(above: Str, below: Str) -> Bool {
  if not below.starts_with("・") { return false }

  after = fold(below.first_bytes(max_measure_bytes))
  word = unicode.split_suffix_where(
    fold(above.last_bytes(max_measure_bytes)),
    c => c is 'a'..='z' | 'A'..='Z' or writing.script_of(c) == :katakana,
  ).1
  joined = word + after
  var rest: Str = joined
  measures.eat_unit(edit rest) is not none and rest.size < after.size
}
