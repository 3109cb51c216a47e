// Reads a manual into the passages that are aligned: headings, steps, warnings, table rows, and
// the single sentences of everything else.
import ./blocks { Block, Grouper }
import ./boxes
import ./cells { Cell }
import ./facts { Facts }
import ./glossary { Glossary }
import ./hidden
import ./lines { Form, Line }
import ./passages { Draft, Kind, Passage }
import ./reach { OpenLabel, Reach }
import ./sentences { Excerpt }
import ./severity { Labels, Severity }
import ./tables { Table }
import ./torques { Torque }
import ./writing { Language }

// The numbers of the lines that --footer mustn't lose unseen.
pub data WarningLines {
  with_label: Set<Int> = Set(),
  // Each line of a warning is here with that warning's level.
  levels: Set<(Int, Severity)> = Set(),
}

pub data Reading { passages: List<Passage> = [], warning_lines: WarningLines = WarningLines {} }

// Lines go into `grouper`, and each block that it finishes goes into `draft`.
type Reader {
  labels: read Labels,
  grouper: Grouper = Grouper(),
  reach: Reach = Reach(),
  table: Table = Table(""),
  draft: Draft,
  warning_lines: WarningLines = WarningLines {},
}

pub fn read(text: Str, language: Language, glossary: Glossary) -> List<Passage> {
  read_with_lines(text, language, glossary).passages
}

pub fn read_with_lines(text: Str, language: Language, glossary: Glossary) -> Reading {
  labels = Labels(glossary, language)
  var reader = Reader { labels, draft: Draft(glossary, language) }
  shown = hidden.remove(lines.unify_breaks(text.trim_prefix("\u{feff}")))
  for one in boxes.split(shown, labels) {
    line = lines.classify(one.written)
    match one.edge {
      some(:opens(severity)) => reader.enter_box(one.number, line, severity)
      some(:closes) => reader.leave_box(one.number, line)
      none => reader.add_line(one.number, line)
    }
  }

  reader.finish_block()
  Reader { draft, warning_lines, .. } = take reader
  Reading { passages: draft.finish(), warning_lines }
}

fn Reader.add_line(edit self, number: Int, line: Line) {
  match line.form {
    :blank | :table_rule => {}
    :underline(_) | :rule => @add_rule(line)
    _ if @grouper.is_wrapped(line) => @add_text(number, line.as_plain())
    else => @add_text(number, line)
  }

  @grouper.end_line(line)
}

fn Reader.enter_box(edit self, number: Int, opener: Line, severity: Severity) {
  @finish_block()

  // A lone label above the box is its title, but an empty box that has closed isn't.
  if @reach.label is not none { @draft.remove_title(severity) }

  @add_line(number, opener)
  block = @grouper.open else panic("a label begins a block")
  label = OpenLabel { severity, first: opener, line: number }
  @reach.enter_box(label, block, @label_around(block), first_passage: @draft.passages.size)
}

fn Reader.leave_box(edit self, number: Int, fence: Line) {
  @finish_block()
  first_passage = @reach.leave_box(fence)
  @add_line(number, fence)
  @draft.remove_spare_opener(first_passage)
}

fn Reader.add_rule(edit self, rule: Line) {
  if rule.form is :underline(level) and @follows_title() and edit @grouper.open is some(title) {
    title.first.form = :heading(level)
  }

  // An ordinary step may go on, as it does after a :::note. A row's labels aren't known yet.
  if @grouper.open is some(block)
      and (block.first.form == :row
        or @label_around(block) is not none
        or block.has_label(@labels)) {
    @finish_block()
  }

  if edit @grouper.open is some(ordinary) { ordinary.searched_lines = ordinary.lines.size }

  // A rule may come between a label and its text.
  if @draft.ending() != :bare_label { @reach.end_at_rule(rule) }
}

// Would an underline here make a heading?
fn Reader.follows_title(self) -> Bool {
  block = @grouper.open else return false
  if @grouper.follows_gap or block.first.form != :plain or @reach.is_in_box() { return false }

  if block.has_label(@labels) {
    return block.lone_label is not none and block.lines.size == 1
  }

  // A label that's a heading reaches up to the next heading, which may be an underlined one.
  label = @label_around(block) else return true
  not label.adjoins(block) and not block.ends_like_sentence()
}

fn Reader.add_text(edit self, number: Int, line: Line) {
  excerpt = Excerpt { line: number, text: @labels.retitle(line.text) else line.text }
  label = @labels.split(excerpt.text, is_whole_line: true)
  if label is none and @continues_block(line) { return @grouper.extend(line, excerpt) }

  @finish_block()
  @grouper.begin(line, excerpt, label)
}

fn Reader.continues_block(self, line: Line) -> Bool {
  block = @grouper.open else return false
  if line.form != :plain or (line.is_quoted() and not block.first.is_quoted()) { return false }
  if block.awaits_text and block.first.form == :plain { return true }
  if @grouper.follows_blank and @reach.is_in_box() { return false }
  match block.first.form {
    // A warning in a step is indented, and so is the ordinary paragraph after its list.
    :bullet if @grouper.follows_gap and @label_around(block) is not none =>
      line.margin.is_indented_under(block.first.margin)
    :step(_) | :bullet => not @grouper.follows_gap or line.is_indented
    :plain => not @grouper.follows_gap
    else => false
  }
}

fn Reader.finish_block(edit self) {
  if @grouper.open.take() is some(block) { @add_block(block) }
}

fn Reader.label_around(self, block: Block) -> OpenLabel? {
  @reach.label_around(block, @draft.ending())
}

table ordinary_kind(form: Form) -> Kind {
  :heading(level) => :heading(level)
  :step(number)   => :step(number)
  :row            => :row
  else            => :prose
}

fn Reader.split_block(edit self, block: Block, kind: Kind) -> List<(Excerpt, Cell?)> {
  if block.first.form != :row {
    excerpts = block.sentences(@labels)
    @table = Table(excerpts.last()?.text else "")
    return excerpts.map(sentence => (sentence, none))
  }

  if block.follows_gap { @table.end() }
  row = Excerpt { line: block.lines[0].line, text: block.first.text }
  @table.split_row(row, kind is :warning(_), @labels).map(((piece, cell)) => (piece, some(cell)))
}

// Wherever a label appears, it makes a warning of the rest of its block.
fn Reader.add_block(edit self, block: Block) {
  around = @label_around(block)
  @reach.begin_block(block, around)
  var kind = ordinary_kind(block.first.form)
  if around is some(label) { kind = :warning(label.severity) }

  first_line = block.lines[0]
  if block.lone_label is some(severity) {
    icon = @labels.icon_before(block.first.text, is_whole_line: true)
    kind = @begin_warning(severity, block, first_line.line, icon)
    @draft.add_hazard(first_line.line, @labels.hazard_of(first_line.text))
  }

  pieces = @split_block(block, kind)
  has_label = pieces.first() is some((first, _)) and @labels.split(first.text) is not none
  fills_warning = @draft.ending() == :bare_label and @draft.passages.last()?.kind == kind
  if kind != :prose and not has_label and not fills_warning { @draft.begin(kind, first_line.line) }

  for at, (piece, cell) in pieces {
    begins_paragraph =
      at == 0 or (pieces[at - 1].0.line < piece.line and block.has_blank_above(piece.line))
    if @labels.split(piece.text) is some((severity, body)) {
      kind = @begin_warning(severity, block, piece.line, @labels.icon_before(piece.text))
      if not body.is_empty() {
        @draft.add_sentence(piece.line, body, cell, begins_paragraph)
      }
    } else {
      if kind == :prose { @draft.begin(kind, piece.line) }
      @draft.add_sentence(piece.line, piece.text, cell, begins_paragraph)
    }

    if kind is :warning(severity) {
      lines_covered = block.lines_from(piece.line, pieces.get(at + 1).map(next => next.0.line))
      for excerpt in lines_covered { @warning_lines.levels.add((excerpt.line, severity)) }
    }
  }

  if kind is :warning(_) {
    @reach.end_warning(block, around, @draft.text_line())
  } else {
    @reach.end_ordinary(block, around)
  }
}

// Takes the line of the block that has the label, and returns the kind of the new passage.
fn Reader.begin_warning(
  edit self,
  severity: Severity,
  block: Block,
  line: Int,
  icon: Str?,
) -> Kind {
  @draft.add_icon(line, icon)
  @draft.begin(:warning(severity), line)
  @reach.label = OpenLabel { severity, first: block.first, line }
  @warning_lines.with_label.add(line)
  @warning_lines.levels.add((line, severity))
  :warning(severity)
}
