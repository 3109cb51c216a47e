// Writes the comparison of two manuals for a translator to read.
import printf
import ./comparison { Comparison, Problem }
import ./manual { Kind, Passage }
import ./quantity { Quantity }
import ./search { Span }
import ./units { Dimension, Unit }

pub data Manual { name: Text, passages: List<Passage> }

// Shows each pair that has a problem, or with `shows_all` every pair, and then a summary.
pub fn write(
  japanese: Manual,
  english: Manual,
  comparisons: [Comparison],
  shows_all: Bool,
) -> Text {
  var lines = List<Text>()
  for one in comparisons {
    if one.problems.is_empty() and not shows_all { continue }

    lines += quote(japanese, one.pair.japanese) + quote(english, one.pair.english)
    lines += one.problems.flat_map(explain).map(message => "  ! {message}")
    lines.push("")
  }

  lines.push(summary(comparisons))
  lines.map(line => printf.replace_control_chars(line.replace("\t", " ")) + "\n").join("")
}

fn summary(comparisons: [Comparison]) -> Text {
  faulty = comparisons.count(one => not one.problems.is_empty())
  verdict: Text = if faulty == 0 { "no problems found" } else { "problems in {faulty}" }
  "Compared {comparisons.size.with_noun("passage", "passages")}: {verdict}."
}

fn quote(manual: Manual, span: Span) -> List<Text> {
  if span.size() == 0 {
    next = manual.passages.get(span.start) else return ["{manual.name}: (nothing, at the end)"]
    return ["{manual.name}:{next.line}: (nothing, before this)"]
  }

  span.within(manual.passages).map(passage => {
    separator = if passage.kind == :row { " | " } else { " " }
    text = passage.sentences.map(sentence => sentence.text).join(separator)
    tag: Text = if passage.kind == :prose { "" } else { "[{name_of(passage.kind)}] " }
    "{manual.name}:{passage.line}: {tag}{text}"
  })
}

fn name_of(kind: Kind) -> Text {
  match kind {
    :heading(_) => "heading"
    :step(number) => "step {number}"
    :warning(severity) => severity.english
    :row => "row"
    :prose => "sentence"
  }
}

fn explain(problem: Problem) -> List<Text> {
  match problem {
    :lone_passage(language, kind) => ["no counterpart for the {language.title} {name_of(kind)}"]
    :lone_sentence(language, text) => ["no counterpart for the {language.title} sentence: {text}"]
    :severities(japanese, english) => [
      contrast("severity", ["{japanese.japanese} ({japanese.english})"], [english.english]),
    ]
    :quantities(japanese, english) =>
      Dimension.all.filter_map(dimension => contrast_quantities(dimension, japanese, english))
    :codes(japanese, english) => [contrast("code", japanese, english)]
    :swap(swap) => [
      contrast(
        "value for {swap.subject}",
        ["{swap.japanese}"],
        [with_conversion(swap.english, swap.japanese.unit)],
      ),
    ]
    :reordered_torques => ["the torques come in a different order"]
  }
}

fn contrast(topic: Str, japanese: [Text], english: [Text]) -> Text {
  if english.is_empty() { return "{topic}: {japanese.join(", ")} only in Japanese" }
  if japanese.is_empty() { return "{topic}: {english.join(", ")} only in English" }
  "{topic}: {japanese.join(", ")} in Japanese, but {english.join(", ")} in English"
}

fn contrast_quantities(dimension: Dimension, japanese: [Quantity], english: [Quantity]) -> Text? {
  left = japanese.filter(one => one.unit.dimension == dimension)
  right = english.filter(one => one.unit.dimension == dimension)
  if left.is_empty() and right.is_empty() { return none }

  contrast(
    if dimension == :count { "number" } else { "{dimension.name}".replace("_", " ") },
    left.map(one => "{one}"),
    right.map(one => with_conversion(one, left.first()?.unit else one.unit)),
  )
}

fn with_conversion(quantity: Quantity, unit: Unit) -> Text {
  if quantity.unit == unit { return "{quantity}" }
  "{quantity} (= {unit.from_base(quantity.in_base())} {unit.symbol()})"
}
