// Reads the file of accepted differences, which holds entries of a report with a reason under each.
import unicode
import ./report_phrases { flag, no_counterpart, nothing_at_end, nothing_before, ok, step }
import ./writing { Language }

// What an entry says, without the file names, line numbers and step numbers that revisions change.
pub data Wording { quotes: List<Text>, problems: List<Text> }

// An entry that's accepted. `line` is that of its ok:.
pub data Entry { wording: Wording, line: Int, reason: Text }

pub table Fault | message: Str {
  no_reason     | "expected a reason after \"ok:\""
  no_entry      | "expected an entry directly above \"ok:\""
}

pub data BadLine { line: Int, fault: Fault }

// Takes the lines that quote a pair and that give its problems, as a report prints them.
pub fn Wording.of(quotes: [Text], problems: [Text]) -> Wording {
  Wording {
    quotes: quotes.map(line => plain_quote(quoted_in(line) else panic("the line is a quote"))),
    problems: problems.map(line => plain_problem(unicode.trim(line))),
  }
}

pub fn parse(text: Str) -> List<Entry> {
  var entries = List<Entry>(), quotes = List<Text>(), problems = List<Text>()
  for index, written in text.trim_prefix("\u{feff}").lines() {
    line = unicode.trim(written)
    is_under_entry = quotes.size >= 2 and not problems.is_empty()
    if reason_in(line) is some(reason) and (is_under_entry or not names_file_ok(line)) {
      if reason.is_empty() { fail BadLine { line: index + 1, fault: :no_reason } }
      if not is_under_entry { fail BadLine { line: index + 1, fault: :no_entry } }

      entries.push(Entry { wording: Wording.of(quotes, problems), line: index + 1, reason })
      (quotes, problems) = ([], [])
    } else if line.starts_with(flag) {
      problems.push(line)
    } else if quoted_in(line) is some(quoted) {
      if not problems.is_empty() { (quotes, problems) = ([], []) }
      if not (quotes.is_empty() and is_report_note(quoted)) { quotes.push(line) }
    } else {
      (quotes, problems) = ([], [])
    }
  }

  entries
}

fn reason_in(line: Str) -> Str? {
  if not line.first_bytes(ok.size).equals_no_case_ascii(ok) { return none }

  rest = line[ok.size..]
  unicode.trim(try (rest.strip_prefix(":") else rest.strip_prefix("：")))
}

// A report has lines such as "ok:3: …" if one of its files is named ok.
fn names_file_ok(line: Str) -> Bool {
  line.cut(':') is (name, some(rest))
    and name.equals_no_case_ascii(ok)
    and (after_line_number(rest) is not none or rest == " {nothing_at_end}")
}

fn is_report_note(text: Str) -> Bool {
  report_phrases.note_starts.any(start => text.starts_with(start))
}

// Returns what follows the file's name and the line's number. A name may have colons of its own.
fn quoted_in(written: Str) -> Str? {
  line = unicode.trim(written)
  var rest = line
  while rest.cut(':').1 is some(after) {
    if after_line_number(after) is some(text) { return text }
    rest = after
  }

  if line.ends_with(": {nothing_at_end}") { nothing_at_end } else { none }
}

fn after_line_number(text: Str) -> Str? {
  rest = try after_number(text)
  if rest == ":" { "" } else { rest.strip_prefix(": ") }
}

fn after_number(text: Str) -> Str? {
  size = text.skip(0, writing.digit_set)
  if size == 0 { none } else { text[size..] }
}

// Every step gets the number 0, so that its tag still counts.
fn plain_quote(text: Str) -> Text {
  if text == nothing_before { return nothing_at_end }
  if text.strip_prefix("[{step}") is some(tail)
      and after_number(tail) is some(rest)
      and rest.starts_with("]") {
    return "[{step}0{rest}"
  }

  text
}

fn plain_problem(line: Str) -> Text {
  for language in Language.all {
    start = "{flag}{no_counterpart(language, step)}"
    if line.strip_prefix(start) is some(number) and after_number(number) == "" { return start }
  }

  line
}
