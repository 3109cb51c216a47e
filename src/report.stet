// Writes the comparison of two manuals for a translator to read.
import printf
import ./acceptance { Acceptance }
import ./comparison { Comparison, Problem, Surplus }
import ./entries { Wording }
import ./manual { Manual }
import ./passages { Kind, Passage }
import ./quantity { Quantity, are_compared_as_written, are_negated_alike, has_condition }
import ./report_phrases { left_out_of_warning, no_counterpart, nothing_at_end, nothing_before }
import ./search { Span }
import ./units { Dimension, Unit }
import ./writing { Language }

spec fn has_warning(manual: Manual, span: Span) -> Bool {
  any at, passage in manual.passages { span.start <= at < span.end and passage.kind is :warning(_) }
}

// Shows each pair that has an open problem or an accepted warning, or with `shows_all` every pair,
// and then the unused entries, the lines left out of warnings, any count of footers and a summary.
pub fn write(
  japanese: Manual,
  english: Manual,
  comparisons: [Comparison],
  acceptance: Acceptance,
  shows_all: Bool,
  counts_footers: Bool,
) -> Text {
  require acceptance.taken.size == comparisons.size
  claim every at, one in comparisons {
    one.problems.is_empty()
      or acceptance.taken[at] is not none
      or result.contains(entry(japanese, english, one, none))
  }

  // Accepting a warning never hides it.
  claim every at, one in comparisons {
    if not one.problems.is_empty()
        and (has_warning(japanese, one.pair.japanese) or has_warning(english, one.pair.english)) {
      result.contains(entry(japanese, english, one, acceptance.reason_for(at)))
    }
  }

  claim every line in quote_cut(japanese) + quote_cut(english) { result.contains(printable(line)) }
  claim result.ends_with(no_problems) == every one in comparisons { one.problems.is_empty() }

  var text = ""
  for at, one in comparisons {
    invariant every place, done in comparisons[..at] {
      done.problems.is_empty()
        or acceptance.taken[place] is not none
        or text.contains(entry(japanese, english, done, none))
    }

    invariant every place, done in comparisons[..at] {
      if not done.problems.is_empty()
          and (has_warning(japanese, done.pair.japanese)
            or has_warning(english, done.pair.english)) {
        text.contains(entry(japanese, english, done, acceptance.reason_for(place)))
      }
    }

    reason = acceptance.reason_for(at)
    needs_reading =
      not one.problems.is_empty() and (reason is none or holds_warning(japanese, english, one))
    if shows_all or needs_reading { text.add(entry(japanese, english, one, reason)) }
  }

  counts: Text = if counts_footers { count_left_out(japanese, english) } else { "" }
  text
    + list_unused(acceptance)
    + list_cut(japanese, english)
    + counts
    + summary(comparisons, acceptance)
}

fn holds_warning(japanese: Manual, english: Manual, one: Comparison) -> Bool {
  one.pair.japanese.within(japanese.passages).any(passage => passage.kind is :warning(_))
    or one.pair.english.within(english.passages).any(passage => passage.kind is :warning(_))
}

// Returns what each pair's entry says, or none for a pair that has no problem. It's read from the
// lines as they're printed, so that a saved report always fits its own pairs.
pub fn wordings(japanese: Manual, english: Manual, comparisons: [Comparison]) -> List<Wording?> {
  claim result.size == comparisons.size
  claim every at, one in comparisons { (result[at] is none) == one.problems.is_empty() }

  comparisons.map(one => if one.problems.is_empty() {
    none
  } else {
    some(Wording.of(quotes(japanese, english, one).map(printable), flags(one).map(printable)))
  })
}

// Quotes both sides of a pair, explains each of its problems, and gives any reason for accepting
// it.
fn entry(japanese: Manual, english: Manual, one: Comparison, reason: Str?) -> Text {
  claim every line in quote(japanese, one.pair.japanese) { result.contains(printable(line)) }
  claim every line in quote(english, one.pair.english) { result.contains(printable(line)) }
  claim every problem in one.problems {
    every message in explain(problem) { result.contains(printable(flagged(message))) }
  }

  var text = ""
  add_lines(edit text, quotes(japanese, english, one))
  add_lines(edit text, flags(one))
  if reason is some(why) { text.add(printable("  {report_phrases.ok}: {why}")) }
  text + "\n"
}

fn quotes(japanese: Manual, english: Manual, one: Comparison) -> List<Text> {
  quote(japanese, one.pair.japanese) + quote(english, one.pair.english)
}

fn flags(one: Comparison) -> List<Text> {
  one.problems.flat_map(explain).map(message => flagged(message))
}

fn add_lines(edit text: Text, lines: [Text]) {
  claim text.starts_with(old text)
  claim every line in lines { text.contains(printable(line)) }

  for line in lines { text.add(printable(line)) }
}

fn flagged(message: Str) -> Text { "  {report_phrases.flag}{message}" }
fn printable(line: Str) -> Text { printf.replace_control_chars(line.replace("\t", " ")) + "\n" }

fn list_unused(acceptance: Acceptance) -> Text {
  var text = ""
  for one in acceptance.unused {
    why: Text = if one.crowd is some(count) {
      "{report_phrases.fits_several}{count} pairs): "
    } else {
      report_phrases.no_pair_left
    }

    text.add(printable("{acceptance.file.name}:{one.entry.line}: {why}{one.entry.reason}"))
  }

  if text.is_empty() { text } else { text + "\n" }
}

fn quote_cut(manual: Manual) -> List<Text> {
  claim result.size == manual.cut_lines.size

  manual.cut_lines.map(cut => "{manual.name}:{cut.line}: {left_out_of_warning}{cut.text}")
}

fn list_cut(japanese: Manual, english: Manual) -> Text {
  claim every line in quote_cut(japanese) + quote_cut(english) { result.contains(printable(line)) }

  var text = ""
  add_lines(edit text, quote_cut(japanese) + quote_cut(english))
  if text.is_empty() { text } else { text + "\n" }
}

fn count_left_out(japanese: Manual, english: Manual) -> Text {
  "Lines left out: {japanese.body.left_out} in Japanese, {english.body.left_out} in English.\n"
}

const no_problems = "no problems found.\n"

fn summary(comparisons: [Comparison], acceptance: Acceptance) -> Text {
  claim result.size >= no_problems.size
  claim result.ends_with(no_problems) == every one in comparisons { one.problems.is_empty() }

  faulty = comparisons.count(one => not one.problems.is_empty())
  accepted = acceptance.taken.count(place => place is not none)
  verdict: Text = if faulty == 0 {
    no_problems
  } else if accepted == 0 {
    "problems in {faulty}.\n"
  } else {
    "problems in {faulty - accepted}, accepted in {accepted}.\n"
  }

  "Compared {comparisons.size.with_noun("passage", "passages")}: {verdict}"
}

fn quote(manual: Manual, span: Span) -> List<Text> {
  claim result.size == max(span.size(), 1)

  if span.size() == 0 {
    next = manual.passages.get(span.start) else return ["{manual.name}: {nothing_at_end}"]
    return ["{place_of(manual, next)}: {nothing_before}"]
  }

  span.within(manual.passages).map(passage => "{place_of(manual, passage)}: {tagged(passage)}")
}

pub fn quote_lost(manual: Manual) -> List<Text> {
  manual.lost_steps.map(passage => "{place_of(manual, passage)}: {tagged(passage)}")
}

fn tagged(passage: Passage) -> Text {
  separator = if passage.kind == :row { " | " } else { " " }
  text = passage.sentences.map(sentence => sentence.text).join(separator)
  tag: Text = if passage.kind == :prose { "" } else { "[{name_of(passage.kind)}] " }
  "{tag}{text}"
}

fn place_of(manual: Manual, passage: Passage) -> Text { "{manual.name}:{passage.line}" }

fn name_of(kind: Kind) -> Text {
  match kind {
    :heading(_) => "heading"
    :step(number) => "{report_phrases.step}{number}"
    :warning(severity) => severity.english
    :row => "row"
    :prose => "sentence"
  }
}

fn explain(problem: Problem) -> List<Text> {
  claim not result.is_empty()

  match problem {
    :lone_passage(language, kind) => [no_counterpart(language, name_of(kind))]
    :lone_sentence(language, text) => [no_counterpart(language, "sentence: {text}")]
    :severities(japanese, english) => [
      contrast("severity", ["{japanese.japanese} ({japanese.english})"], [english.english]),
    ]
    :quantities(surplus) => explain_surplus(surplus)
    :codes(japanese, english) => [contrast("code", japanese, english)]
    :limits(japanese, english) => [contrast("limit", ["{japanese.name}"], ["{english.name}"])]
    :swap(swap) => [contrast_values("value for {swap.subject}", [swap.japanese], [swap.english])]
    :reordered_torques => ["the torques come in a different order"]
  }
}

fn explain_surplus(surplus: Surplus) -> List<Text> {
  claim not result.is_empty()

  spec first = if surplus.japanese.is_empty() { surplus.english[0] } else { surplus.japanese[0] }
  var messages = List<Text>()
  for at, dimension in Dimension.all {
    invariant at <= Int(first.unit.dimension) or not messages.is_empty()

    if contrast_quantities(dimension, surplus.japanese, surplus.english) is some(message) {
      messages.push(message)
    }
  }

  messages
}

fn contrast(topic: Str, japanese: [Text], english: [Text]) -> Text {
  if english.is_empty() { return "{topic}: {japanese.join(", ")} only in Japanese" }
  if japanese.is_empty() { return "{topic}: {english.join(", ")} only in English" }
  "{topic}: {japanese.join(", ")} in Japanese, but {english.join(", ")} in English"
}

fn contrast_quantities(dimension: Dimension, japanese: [Quantity], english: [Quantity]) -> Text? {
  claim (result is not none)
    == ((any one in japanese { one.unit.dimension == dimension })
      or any one in english { one.unit.dimension == dimension })

  left = japanese.filter(one => one.unit.dimension == dimension)
  right = english.filter(one => one.unit.dimension == dimension)
  if left.is_empty() and right.is_empty() { return none }

  topic: Text = if dimension == :count { "number" } else { "{dimension.name}".replace("_", " ") }
  contrast_values(topic, left, right)
}

fn contrast_values(topic: Str, japanese: [Quantity], english: [Quantity]) -> Text {
  left = as_compared(japanese, english).map(one => "{one}")
  right = as_compared(english, japanese)
    .map(one => with_conversion(one, japanese.first()?.unit else one.unit))
  remark = remark_on(japanese, english) else return contrast(topic, left, right)
  if left == right { return "{topic}: {left.join(", ")} in both, but {remark}" }
  "{contrast(topic, left, right)}, and {remark}"
}

fn count_as_written(quantities: [Quantity]) -> Int {
  quantities.count(one => one.usage.is_as_written())
}

// A forbidden limit is shown as it's written if it faces a condition or a doubtful limit.
fn as_compared(own: [Quantity], others: [Quantity]) -> List<Quantity> {
  if count_as_written(others) <= count_as_written(own) { return own }
  own.map(one => Quantity { ..one, usage: :statement })
}

// Says what keeps two limits from agreeing, if their wording doesn't show it.
fn remark_on(japanese: [Quantity], english: [Quantity]) -> Text? {
  for left in japanese {
    for right in english {
      if has_condition(left, right) {
        if left.limit == right.limit and left.sentence_forbids != right.sentence_forbids {
          language: Language = if left.sentence_forbids { :japanese } else { :english }
          return "only the {language.title} forbids something"
        }
      } else if are_compared_as_written(left, right) and not are_negated_alike(left, right) {
        has_limits = left.limit != :exactly and right.limit != :exactly
        if has_limits { return "a negation may reverse only one of them" }
      }
    }
  }

  none
}

fn with_conversion(quantity: Quantity, unit: Unit) -> Text {
  if quantity.unit == unit { return "{quantity}" }
  "{quantity} (= {unit.from_base(quantity.in_base())} {unit.symbol()})"
}
