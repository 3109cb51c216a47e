// Says what one line of Markdown or plain text is, without looking at the lines around it.
import unicode
import ./margin { Margin }
import ./markup
import ./measures
import ./numerals { eat_digits }
import ./phrases
import ./writing { eat, starts_with_digit }

pub type Form =
  | blank
  | underline(level: Int)  // This is a line of = or -, which may make a heading of the line above.
  | rule                   // This is a closing :::, or a ruled line that never makes a heading.
  | table_rule             // This is the line under a table's header.
  | heading(level: Int)
  | step(number: Int)
  | bullet
  | row
  | plain

// `text` is the line as it was written, without its marker, its number or its markup.
// `marked_text` still has the marker or the number.
// `is_indented` goes by the spaces or the tab at its very start, outside any quotation.
pub data Line { form: Form, text: Text, marked_text: Text, margin: Margin, is_indented: Bool }

// This is how the line reads if it only looks as if it had a marker.
pub fn Line.as_plain(self) -> Line { Line { ..self, form: :plain, text: @marked_text } }

pub fn Line.is_quoted(self) -> Bool { @margin.quotes > 0 }

// A line may end in LF, CR LF or a lone CR. This makes them all LF.
pub fn unify_breaks(text: Str) -> Text { text.replace("\r\n", "\n").replace("\r", "\n") }

pub fn classify(written: Str) -> Line {
  line = markup.remove(written)
  (margin, content) = unicode.split_prefix_where(
    line,
    c => c is ' ' | '\t' | '\u{3000}' | '\u{feff}' | '>' or c == writing.inner_break,
  )

  // "> 5 kg" may be a quotation, but ">5 kg" is a limit.
  is_limit = margin.ends_with(">")
    and starts_with_digit(content.trim_prefix("="))
    and not margin.ends_with(">>")
  start = if is_limit { margin.size - 1 } else { margin.size }
  marked_text = unicode.trim(line[start..])
  (form, text) = read_marker(marked_text)
  Line {
    form,
    text: unicode.trim(text),
    marked_text,
    margin: Margin(line[..start]),
    is_indented: margin.starts_with("  ") or margin.starts_with("\t"),
  }
}

const rule_chars = ascii_set("|-: ")

// Japanese has several dashes, and Markdown allows "- - -" and "* * *".
fn is_rule(line: Str) -> Bool {
  is_drawn_with(line, "-=－＝―—–─━═ー") or is_drawn_with(line, ":") or is_drawn_with(line, "*")
}

fn is_drawn_with(line: Str, marks: Str) -> Bool {
  line.chars.all(c => c == ' ' or marks.chars.has(c)) and line.char_count() - line.count(" ") >= 3
}

// A line that closes its own backticks is text.
pub fn is_code_fence(line: Str) -> Bool {
  line.starts_with("```") and not line.trim_start_chars("`").has('`')
}

fn read_marker(line: Str) -> (Form, Text) {
  if line.is_empty() or is_code_fence(line) { return (:blank, "") }
  if line.size >= 3 and line.trim_chars("=").is_empty() { return (:underline(1), "") }
  if line.size >= 3 and line.trim_chars("-").is_empty() { return (:underline(2), "") }
  if line.contains("--") and line.trim_chars(rule_chars).is_empty() { return (:table_rule, "") }
  if is_rule(line) { return (:rule, "") }
  if line.starts_with("|") or line.contains(" | ") {
    return (:row, line.trim_prefix("|").trim_suffix("|"))
  }

  for bullet in ["- ", "* ", "+ ", "・", "･", "•", "●"] {
    if line.strip_prefix(bullet) is some(text) { return (:bullet, text) }
  }

  level = line.skip(0, "#")
  if level == 0 or starts_with_digit(line[level..]) { return read_number(line) else (:plain, line) }

  title = unicode.trim(line.trim_chars("#"))
  match read_number(title, is_heading: true) {
    some((_, text)) => (:heading(level), text)
    none => (:heading(level), title)
  }
}

// Only this much of a line is folded to look for its number.
const max_marker_bytes = 60

fn read_number(line: Str, is_heading: Bool = false) -> (Form, Text)? {
  folded = writing.fold(line.first_bytes(max_marker_bytes))
  var rest: Str = folded
  is_sentence = line.ends_with("。") or line.ends_with(".")
  form: Form = if eat_step_number(edit rest) is some(number) {
    :step(number)
  } else if is_heading or not is_sentence {
    :heading(try eat_section_number(edit rest, is_heading))
  } else {
    return none
  }

  (form, writing.after_folded(line, folded[..folded.size - rest.size]).trim_prefix("** "))
}

fn starts_in_lower_case(text: Str) -> Bool { text.trim_start().get(0) is some('a'..='z') }

const step_words = phrases.of<Bool>([(true, "step,手順,ステップ")])

// Reads "1.", "1)", "(1)", "(a)", "Step 1:" or 手順1.
fn eat_step_number(edit rest: Str) -> Int? {
  var ahead = rest
  is_named = step_words.eat(edit ahead) is not none
  ahead = ahead.trim_start().trim_prefix("(")
  if ahead.get(0) is some(letter) and letter is 'a'..='z' and ahead[1..].starts_with(")") {
    rest = ahead[2..]
    return Int(letter - 'a') + 1
  }

  digits = if is_named and not starts_with_digit(ahead) {
    "{(try numerals.eat_numeral(edit ahead)).value}"
  } else {
    eat_digits(edit ahead)
  }

  number = try digits.to_int()
  has_mark = eat(edit ahead, ".") or eat(edit ahead, ")") or (is_named and eat(edit ahead, ":"))
  is_decimal = rest[..rest.size - ahead.size].ends_with(".") and starts_with_digit(ahead)
  stands_apart = ahead.is_empty() or (ahead.starts_with(" ") and not starts_in_lower_case(ahead))
  if is_decimal or digits.size > 3 or not (has_mark or (is_named and stands_apart)) { return none }

  rest = ahead
  number
}

const section_words = phrases.of<Int>([(1, "chapter,章"), (2, "section,節")])
const section_number_chars = ascii_set("0123456789.")

// With more than this before its first dot, it's a value or an address such as 192.168.0.1.
const max_section_digits = 2

// Reads "Chapter 3", 第3章 or "3.2", and returns the heading's level.
fn eat_section_number(edit rest: Str, is_heading: Bool) -> Int? {
  var ahead = rest
  level = if eat(edit ahead, "第") {
    _ = try numerals.eat_numeral(edit ahead)
    try section_words.eat(edit ahead)
  } else {
    named_level = section_words.eat(edit ahead)
    ahead = ahead.trim_start()
    if not starts_with_digit(ahead) { return none }

    number = ahead[..ahead.skip(0, section_number_chars)]
    if named_level is none and number.cut('.').0.size > max_section_digits { return none }

    ahead = ahead[number.size..]
    dots = number.trim_suffix(".").count(".")
    if dots == 0 { try named_level } else { dots + 1 }
  }

  title = try ahead.trim_prefix(":").strip_prefix(" ")
  if starts_with_digit(rest) and continues_value(title) { return none }
  if not is_heading and may_be_quantity(title) { return none }

  rest = title
  level
}

const value_joiners = phrases.of<Bool>([(true, "±,+/-,~,-,×,x,/,to")])

// This is true of "N·m", "(mm)" and "± 0.5", which begin no title.
fn continues_value(after_number: Str) -> Bool {
  if after_number.strip_prefix("- ") is some(title) and is_numbered_title(title) { return false }

  var rest = after_number
  if value_joiners.eat(edit rest) is not none { return starts_with_digit(rest.trim_start()) }
  if eat(edit rest, "倍") { return rest.chars.first().map(writing.script_of) != :kanji }

  rest = rest.trim_prefix("(").trim_prefix("[")
  measures.eat_symbol(edit rest) is not none
}

// This is true of 6軸 and "6-axis robots", but not of 6 mm or 6倍, which may end a range.
fn is_numbered_title(text: Str) -> Bool {
  var rest = text
  if eat_digits(edit rest).is_empty() { return false }

  noun = rest.trim_start().trim_prefix("-")
  rest = noun
  if measures.eat_unit(edit rest) is some(unit) {
    return unit == :number and not noun.starts_with("倍") and not noun.starts_with("times")
  }

  // A shorter word may be a unit that isn't known.
  measures.starts_with_japanese_noun(noun) or noun.skip(0, letters) > 3
}

const letters = ascii_set_where(c => c is 'a'..='z' | 'A'..='Z')

// When in doubt, "2.5 秒待つ" stays in the text, where it's compared.
fn may_be_quantity(after_number: Str) -> Bool {
  var rest = after_number
  starts_in_lower_case(rest)
    or rest.starts_with("以")
    or (not rest.starts_with("ボルト")
      and measures.eat_unit(edit rest) is some(unit)
      and unit != :number)
}
