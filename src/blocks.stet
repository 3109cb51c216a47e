// Groups a manual's lines into blocks: paragraphs, list items, headings and rows.
import unicode
import ./lines { Line }
import ./margin { Margin }
import ./sentences { Excerpt }
import ./severity { Labels, Severity, is_only_hazard }
import ./wrapping
import ./writing

// `first` is its first line.
pub data Block {
  first: Line,
  lines: List<Excerpt>,
  margins: List<Margin>,  // There's one for each line.
  follows_blank: Bool,
  follows_gap: Bool,
  lone_label: Severity?,    // The first line holds only a label, of this level.
  awaits_text: Bool,        // So far it's only a label such as 危険（感電）：.
  searched_lines: Int = 0,  // This many lines are known to have no label.
}

// A lone label is left out, since 警告 joined to the next line would read like 警告ランプ.
pub fn Block.sentences(self, labels: Labels) -> List<Excerpt> {
  start = if @lone_label is none { 0 } else { 1 }
  sentences.split(@lines[start..], labels)
}

pub fn Block.has_label(self, labels: Labels) -> Bool {
  @lone_label is not none
    or sentences.split(@lines[@searched_lines..], labels)
      .any(one => labels.split(one.text) is not none)
}

pub fn Block.ends_like_sentence(self) -> Bool {
  (text, _) = unicode.split_suffix_where(@lines[@lines.size - 1].text, sentences.is_closer)
  text.chars.last() is some('。' | '．' | '！' | '.' | '!')
}

// Returns the lines of a sentence, given where it begins and where any next one does.
pub fn Block.lines_from(self, first: Int, next: Int?) -> [Excerpt] {
  rest = @lines[@lines.partition_point(excerpt => excerpt.line < first)..]
  end = next else return rest
  rest[..rest.partition_point(excerpt => excerpt.line < max(end, first + 1))]
}

// A step, a bullet or a quotation may have several paragraphs.
pub fn Block.has_blank_above(self, number: Int) -> Bool {
  at = @lines.partition_point(excerpt => excerpt.line < number)
  @lines.get(at - 1)?.line != number - 1
}

// The margin of the text from the given line on. A wrapped line stays in a quotation even with no >
// of its own.
pub fn Block.margin_from(self, number: Int) -> Margin {
  start = @lines.partition_point(excerpt => excerpt.line < number)
  var margin = @margins[start]
  for later in @margins[start..] { margin.indent = min(margin.indent, later.indent) }
  margin
}

pub type Grouper {
  pub open: Block? = none,  // This is the latest block, which may get more lines.
  last_step: Int = 0,
  pub readonly follows_blank: Bool = true,
  // A blank line inside a quotation isn't a gap, since it doesn't end it.
  pub readonly follows_gap: Bool = true,
}

pub fn Grouper.new() -> Grouper { Grouper {} }

// Wrapping may begin a line with a value, which would be lost if it were taken for a step's number.
pub fn Grouper.is_wrapped(self, line: Line) -> Bool {
  block = @open else return false
  if @follows_blank or block.first.form is :heading(_) | :row { return false }

  above = block.lines[block.lines.size - 1].text
  match line.form {
    :step(number) => {
      is_next = number == 1 or number == @last_step + 1
      wrapping.divides_brackets(above, line.marked_text)
        or (wrapping.breaks_off(above) and (not is_next or line.text.is_empty()))
        or (not is_next and writing.fold(line.marked_text) == "{number}.")
    }
    :heading(_) => wrapping.breaks_off(above) and not line.marked_text.starts_with("#")
    :bullet => wrapping.divides_unit(above, line.marked_text)
    else => false
  }
}

// `label` is any that the line begins with, and the text after that.
pub fn Grouper.begin(edit self, line: Line, excerpt: Excerpt, label: (Severity, Text)?) {
  // A row's labels are found cell by cell.
  lone_label: Severity? = if label is some((level, "")) and line.form != :row {
    level
  } else {
    none
  }

  if line.form is :step(step) { @last_step = step }
  @open = Block {
    first: line,
    lines: [excerpt],
    margins: [line.margin],
    follows_blank: @follows_blank,
    follows_gap: @follows_gap,
    lone_label,
    awaits_text: label is some((_, body)) and is_only_hazard(body),
  }
}

pub fn Grouper.extend(edit self, line: Line, excerpt: Excerpt) {
  edit block = @open else panic("a block is open")
  block.lines.push(excerpt)
  block.margins.push(line.margin)
  block.awaits_text = false
}

// Every line comes here last, whether or not it has text.
pub fn Grouper.end_line(edit self, line: Line) {
  @follows_blank = line.form is :blank | :underline(_) | :rule
  @follows_gap = @follows_blank and not line.is_quoted()
}
