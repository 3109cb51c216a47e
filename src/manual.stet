// Reads a manual into the passages that are aligned: headings, steps, warnings, table rows, and
// the single sentences of everything else.
import ./blocks { Block, Grouper }
import ./boxes
import ./captions { Caption }
import ./cells { Cell }
import ./facts { Facts, Source }
import ./glossary { Glossary }
import ./hidden
import ./lines { Line }
import ./margin { Margin }
import ./measures
import ./passages { Draft, Kind, Passage }
import ./sentences { Excerpt }
import ./severity { Labels, Severity, is_only_hazard }
import ./tables { Table }
import ./tokens
import ./torques { Torque }
import ./wrapping
import ./writing { Language }

// `warning_lines` has the number of each line that's part of a warning, with that warning's level.
pub data Reading {
  passages: List<Passage> = [],
  label_lines: Set<Int> = Set(),
  warning_lines: Set<(Int, Severity)> = Set(),
}

// The blocks after a label may be warnings too, as in a list under the word WARNING.
type WarningBox {
  severity: Severity,
  label: Line,
  label_line: Int,
  text_margin: Margin? = none,  // This is what all of its text so far shares.
}

// The latest item of a list that may go on.
type OpenBullet {
  margin: Margin,
  box: WarningBox?,    // This may be from the item's own label.
  owner: WarningBox?,  // The whole list belongs to this warning.
}

// A box that has a closing ::: or </div> further on. The lists around it wait until then.
type Enclosure { box: WarningBox, first_passage: Int, outer_bullets: List<OpenBullet> }

type Reader {
  draft: Draft,
  grouper: Grouper = Grouper(),
  label_lines: Set<Int> = Set(),
  warning_lines: Set<(Int, Severity)> = Set(),
  table: Table = Table(""),
  open_box: WarningBox? = none,
  open_bullets: List<OpenBullet> = [],  // The outermost list comes first.
  enclosures: List<Enclosure> = [],     // The outermost box comes first.
}

pub fn read(text: Str, language: Language, glossary: Glossary) -> List<Passage> {
  read_with_lines(text, language, glossary).passages
}

pub fn read_with_lines(text: Str, language: Language, glossary: Glossary) -> Reading {
  labels = Labels(glossary, language)
  var reader = Reader { draft: Draft(glossary, language) }
  shown = hidden.remove(lines.unify_breaks(text.trim_prefix("\u{feff}")))
  for one in boxes.split(shown, labels) {
    line = lines.classify(one.written)
    match one.edge {
      some(:opens(severity)) => reader.enter_box(one.number, line, severity, labels)
      some(:closes) => reader.leave_box(one.number, line, labels)
      none => reader.add_line(one.number, line, labels)
    }
  }

  reader.finish_block(labels)
  Reader { draft, label_lines, warning_lines, .. } = take reader
  Reading { passages: draft.finish(), label_lines, warning_lines }
}

fn Reader.add_line(edit self, number: Int, line: Line, labels: Labels) {
  match line.form {
    :blank | :table_rule => {}
    :underline(_) | :rule => @add_rule(line, labels)
    _ if @grouper.is_wrapped(line) => @add_text(number, line.as_plain(), labels)
    else => @add_text(number, line, labels)
  }

  @grouper.end_line(line)
}

fn Reader.enter_box(edit self, number: Int, label: Line, severity: Severity, labels: Labels) {
  @finish_block(labels)

  // A lone label above the box is its title, but an empty box that has closed isn't.
  if @open_box is not none { @draft.remove_title(severity) }

  @add_line(number, label, labels)
  block = @grouper.open else panic("a label begins a block")
  around = @box_around(block)
  @record_bullet(block, around, box: around)
  @open_box = none
  outer_bullets = replace(edit @open_bullets, [])
  @enclosures.push(Enclosure {
    box: WarningBox { severity, label, label_line: number },
    first_passage: @draft.passages.size,
    outer_bullets,
  })
}

fn Reader.leave_box(edit self, number: Int, fence: Line, labels: Labels) {
  @finish_block(labels)
  enclosure = @enclosures.pop() else panic("a box opens before it closes")
  @open_bullets =
    enclosure.outer_bullets.filter(bullet => fence.margin.is_indented_under(bullet.margin))
  @open_box = none
  @add_line(number, fence, labels)
  @draft.remove_spare_opener(enclosure.first_passage)
}

fn Reader.add_rule(edit self, rule: Line, labels: Labels) {
  if rule.form is :underline(level)
      and @follows_title(labels)
      and edit @grouper.open is some(title) {
    title.first.form = :heading(level)
  }

  // An ordinary step may go on, as it does after a :::note. A row's labels aren't known yet.
  if @grouper.open is some(block)
      and (block.first.form == :row or @box_around(block) is not none or block.has_label(labels)) {
    @finish_block(labels)
  }

  if edit @grouper.open is some(ordinary) { ordinary.searched_lines = ordinary.lines.size }
  @close_box(rule)
}

// Would an underline here make a heading?
fn Reader.follows_title(self, labels: Labels) -> Bool {
  block = @grouper.open else return false
  if @grouper.follows_gap or block.first.form != :plain or not @enclosures.is_empty() {
    return false
  }

  if block.has_label(labels) {
    return block.lone_label is not none and block.lines.size == 1
  }

  // A label that's a heading reaches up to the next heading, which may be an underlined one.
  box = @box_around(block) else return true
  not box.adjoins(block) and not block.ends_like_sentence()
}

fn Reader.close_box(edit self, rule: Line) {
  box = @open_box else return

  // A rule may come between a label and its text.
  if @draft.ending() == :bare_label { return }

  // If the warning was inside a bullet, that bullet's list goes on.
  @open_bullets.retain(
    bullet => rule.margin.is_indented_under(bullet.margin)
      and bullet.box?.label_line != box.label_line
  )
  @open_box = none
}

fn Reader.add_text(edit self, number: Int, line: Line, labels: Labels) {
  excerpt = Excerpt { line: number, text: labels.retitle(line.text) else line.text }
  label = labels.split(excerpt.text, is_whole_line: true)
  if label is none and @continues_block(line) { return @grouper.extend(line, excerpt) }

  @finish_block(labels)
  @grouper.begin(line, excerpt, label)
}

fn Reader.continues_block(self, line: Line) -> Bool {
  block = @grouper.open else return false
  if line.form != :plain or (line.is_quoted() and not block.first.is_quoted()) { return false }
  if block.awaits_text and block.first.form == :plain { return true }
  if @grouper.follows_blank and not @enclosures.is_empty() { return false }
  match block.first.form {
    // A warning in a step is indented, and so is the ordinary paragraph after its list.
    :bullet if @grouper.follows_gap and @box_around(block) is not none =>
      line.margin.is_indented_under(block.first.margin)
    :step(_) | :bullet => not @grouper.follows_gap or line.is_indented
    :plain => not @grouper.follows_gap
    else => false
  }
}

fn Reader.finish_block(edit self, labels: Labels) {
  if @grouper.open.take() is some(block) { @add_block(block, labels) }
}

fn WarningBox.is_section(self) -> Bool { @label.form is :heading(_) }

fn WarningBox.is_container(self) -> Bool {
  @label.form == :bullet or ["!!!", "???", ".. "].any(mark => @label.text.starts_with(mark))
}

// This is true of a paragraph that any label would cover, whether or not it's a heading.
fn WarningBox.adjoins(self, paragraph: Block) -> Bool {
  @text_margin is none
    or not paragraph.follows_gap
    or paragraph.first.margin.is_indented_under(@label.margin)
}

fn WarningBox.holds(self, block: Block) -> Bool {
  margin = block.first.margin
  match block.first.form {
    :bullet => not (block.follows_blank and @text_margin is some(text) and margin.has_left(text))
    :plain => @is_section() or @adjoins(block)
    :row => @label.form == :row and not block.follows_gap and not block.first.text.has('|')
    else => false
  }
}

// In a closed box, a label only covers its own text, and the bullet, quotation or indented box that
// it begins.
fn Reader.reaches(self, box: WarningBox, block: Block) -> Bool {
  if not box.holds(block) { return false }

  enclosure = @enclosures.last() else return true
  margin = block.first.margin
  box.text_margin is none
    or block.first.form == :row
    or (box.is_container() and margin.is_indented_under(box.label.margin))
    or (not block.follows_gap
      and min(margin.quotes, box.label.margin.quotes) > enclosure.box.label.margin.quotes)
}

fn Reader.box_around(self, block: Block) -> WarningBox? {
  claim if not @enclosures.is_empty() and block.first.form is :plain | :bullet {
    result is not none
  }

  if @label_over(block) is some(box) { return box }
  if block.first.form is :plain | :bullet { @enclosures.last()?.box } else { none }
}

// Only a list's first bullet is judged by what's above it, so blank lines can't divide a list.
fn Reader.label_over(self, block: Block) -> WarningBox? {
  holder: WarningBox? = if @open_box is some(box) and @reaches(box, block) { box } else { none }
  if block.first.form != :bullet {
    return holder else @open_bullets
      .filter_map(bullet => bullet.owner)
      .last_where(owner => @reaches(owner, block))
  }

  margin = block.first.margin
  previous = @previous_bullet(margin)
  if previous?.owner is some(owner) { return owner }
  if @draft.ending() == :bare_label { return holder }
  if previous is some(bullet) { return bullet.box }

  if holder is not none and @draft.ending() == :warning { return holder }
  parent = try @open_bullets.last_where(bullet => margin.is_indented_under(bullet.margin))
  parent.box
}

fn Reader.previous_bullet(self, margin: Margin) -> OpenBullet? {
  @open_bullets.last_where(bullet => margin.is_level_with(bullet.margin))
}

fn Reader.kind_of(edit self, block: Block, around: WarningBox?) -> Kind {
  if around is some(box) {
    @open_box = box
    return :warning(box.severity)
  }

  // A label that's a heading still covers the paragraphs after an ordinary list.
  if not (block.first.form == :bullet and @open_box is some(box) and box.is_section()) {
    @open_box = none
  }

  match block.first.form {
    :heading(level) => :heading(level)
    :step(number) => :step(number)
    :row => :row
    else => :prose
  }
}

fn Reader.split_block(
  edit self,
  block: Block,
  kind: Kind,
  labels: Labels,
) -> List<(Excerpt, Cell?)> {
  if block.first.form != :row {
    excerpts = block.sentences(labels)
    @table = Table(excerpts.last()?.text else "")
    return excerpts.map(sentence => (sentence, none))
  }

  if block.follows_gap { @table.end() }
  row = Excerpt { line: block.lines[0].line, text: block.first.text }
  @table.split_row(row, kind is :warning(_), labels).map(((piece, cell)) => (piece, some(cell)))
}

// Wherever a label appears, it makes a warning of the rest of its block.
fn Reader.add_block(edit self, block: Block, labels: Labels) {
  around = @box_around(block)
  var kind = @kind_of(block, around)
  first_line = block.lines[0]
  if block.lone_label is some(severity) {
    icon = labels.icon_before(block.first.text, is_whole_line: true)
    kind = @begin_warning(severity, block, first_line.line, icon)
    @draft.add_hazard(first_line.line, labels.hazard_of(first_line.text))
  }

  pieces = @split_block(block, kind, labels)
  has_label = pieces.first() is some((first, _)) and labels.split(first.text) is not none
  fills_warning = @draft.ending() == :bare_label and @draft.passages.last()?.kind == kind
  if kind != :prose and not has_label and not fills_warning { @draft.begin(kind, first_line.line) }

  for at, (piece, cell) in pieces {
    begins_paragraph =
      at == 0 or (pieces[at - 1].0.line < piece.line and block.has_blank_above(piece.line))
    if labels.split(piece.text) is some((severity, body)) {
      kind = @begin_warning(severity, block, piece.line, labels.icon_before(piece.text))
      if not body.is_empty() {
        @draft.add_sentence(piece.line, body, cell, begins_paragraph)
      }
    } else {
      if kind == :prose { @draft.begin(kind, piece.line) }
      @draft.add_sentence(piece.line, piece.text, cell, begins_paragraph)
    }

    if kind is :warning(severity) {
      lines_covered = block.lines_from(piece.line, pieces.get(at + 1).map(next => next.0.line))
      for excerpt in lines_covered { @warning_lines.add((excerpt.line, severity)) }
    }
  }

  @record_margins(block, around, ends_in_warning: kind is :warning(_))
}

// Takes the line of the block that has the label, and returns the kind of the new passage.
fn Reader.begin_warning(
  edit self,
  severity: Severity,
  block: Block,
  line: Int,
  icon: Str?,
) -> Kind {
  @draft.add_icon(line, icon)
  @draft.begin(:warning(severity), line)
  @open_box = WarningBox { severity, label: block.first, label_line: line }
  @label_lines.add(line)
  @warning_lines.add((line, severity))
  :warning(severity)
}

fn Reader.record_margins(edit self, block: Block, around: WarningBox?, ends_in_warning: Bool) {
  if ends_in_warning and @draft.text_line() is some(text_line) and edit @open_box is some(box) {
    // The text of "1. WARNING" is as deep as the step, whether it's beside the label or under it.
    start = if block.first.form == :plain { text_line } else { box.label_line }
    of_text = block.margin_from(start)
    box.text_margin = of_text.shared_with(box.text_margin else of_text)
  }

  @record_bullet(block, around, box: if ends_in_warning { @open_box } else { none })
}

fn Reader.record_bullet(edit self, block: Block, around: WarningBox?, box: WarningBox?) {
  is_bullet = block.first.form == :bullet
  margin = if is_bullet { block.first.margin } else { block.margin_from(block.lines[0].line) }
  owner = if @previous_bullet(margin) is some(previous) {
    previous.owner
  } else {
    around.map(outer => WarningBox { ..outer, text_margin: outer.text_margin else margin })
  }

  @open_bullets.retain(bullet => margin.is_indented_under(bullet.margin))
  if is_bullet { @open_bullets.push(OpenBullet { margin, box, owner }) }
}
