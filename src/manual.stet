// Reads a manual into the passages that are aligned: headings, steps, warnings, table rows, and
// the single sentences of everything else.
import unicode
import ./facts { Caption, Facts }
import ./glossary { Glossary }
import ./lines { Line }
import ./sentences { Excerpt }
import ./severity { Labels, Severity }
import ./writing

pub type Kind = heading(level: Int) | step(number: Int) | warning(Severity) | row | prose

// A table's cell counts as a sentence.
pub data Sentence { line: Int, text: Text, facts: Facts, terms: List<Text> }
pub data Passage { kind: Kind, line: Int, sentences: List<Sentence> }

// A paragraph, a list item, a heading or a row. `first` is its first line.
type Block {
  first: Line,
  lines: List<Excerpt>,
  follows_gap: Bool,
  lone_label: Severity?,     // The first line holds only a label, of this level.
  is_hanging: Bool = false,  // A later line is indented, and the first isn't.
}

fn Block.is_continued_by(self, line: Line, follows_gap: Bool) -> Bool {
  if line.form != :plain or (line.is_quoted and not @first.is_quoted) { return false }
  match @first.form {
    :step(_) | :bullet => not follows_gap or line.is_indented
    :plain => not follows_gap
    else => false
  }
}

// A lone label is left out, since 警告 joined to the next line would read like 警告ランプ.
fn Block.sentences(self, labels: Labels) -> List<Excerpt> {
  start = if @lone_label is none { 0 } else { 1 }
  sentences.split(@lines[start..], labels)
}

fn cells_of(row: Str) -> List<Text> { row.split('|').map(cell => Text(unicode.trim(cell))) }

// A bare number takes its unit from the next cell, its column's header or the start of its row.
fn captions_of(cells: [Text], header: [Caption]) -> List<Caption> {
  own = cells.map(cell => facts.read_caption(cell))
  var captions = List<Caption>(), of_row = Caption {}
  for at, cell in cells {
    of_next = Caption { unit: own.get(at + 1)?.unit }
    captions.push(of_next.or_else(header.get(at) else Caption {}).or_else(of_row))
    if at == 0 or not cell.chars.any(unicode.is_digit) { of_row = own[at].or_else(of_row) }
  }

  captions
}

// The blocks after a label may be warnings too, as in a list under the word WARNING.
// A label stands alone if it's a whole sentence: it ends its paragraph, or it's exclaimed.
type WarningBox { severity: Severity, label: Line, stands_alone: Bool, is_hanging: Bool = false }

type Reader {
  glossary: read Glossary,
  passages: List<Passage> = [],
  header: List<Caption> = [],
  open_box: WarningBox? = none,
  open_block: Block? = none,  // It may get more lines, so it isn't in the passages yet.
  follows_gap: Bool = true,
}

pub fn read(text: Str, glossary: Glossary) -> List<Passage> {
  labels = Labels(glossary)
  var reader = Reader { glossary }
  for index, written in text.lines() { reader.add_line(index + 1, lines.classify(written), labels) }
  reader.finish_block(labels)
  reader.passages
}

fn Reader.add_line(edit self, number: Int, line: Line, labels: Labels) {
  match line.form {
    :blank | :table_rule => {}
    :underline(level) => if not @follows_gap
        and edit @open_block is some(block)
        and block.first.form == :plain {
      block.first.form = :heading(level)
    }
    else => @add_text(number, line, labels)
  }

  // A blank line inside a quotation doesn't end it.
  @follows_gap = line.form is :blank | :underline(_) and not line.is_quoted
}

fn Reader.add_text(edit self, number: Int, line: Line, labels: Labels) {
  excerpt = Excerpt { line: number, text: line.text }
  label = labels.split(line.text, is_whole_line: true)
  if label is none
      and edit @open_block is some(block)
      and block.is_continued_by(line, @follows_gap) {
    block.lines.push(excerpt)
    if line.is_indented and not block.first.is_indented { block.is_hanging = true }
    return
  }

  // A row's labels are found cell by cell.
  lone_label: Severity? = if label is some((level, "")) and line.form != :row {
    level
  } else {
    none
  }

  @finish_block(labels)
  @open_block = Block { first: line, lines: [excerpt], follows_gap: @follows_gap, lone_label }
}

fn Reader.finish_block(edit self, labels: Labels) {
  if @open_block.take() is some(block) { @add_block(block, labels) }
}

fn Reader.awaits_warning_text(self) -> Bool {
  @passages.last() is some(last) and last.kind is :warning(_) and last.sentences.is_empty()
}

fn WarningBox.holds(self, block: Block, is_empty: Bool) -> Bool {
  is_section = @label.form is :heading(_)
  is_nested = block.first.is_indented and (@stands_alone or @is_hanging)
  match block.first.form {
    :bullet => @stands_alone or not block.follows_gap or is_nested
    :plain => is_empty or is_section or not block.follows_gap or is_nested
    :row => @label.form == :row and not block.follows_gap and not block.first.text.has('|')
    else => false
  }
}

fn Reader.kind_of(edit self, block: Block) -> Kind {
  if @open_box is some(box) and box.holds(block, is_empty: @awaits_warning_text()) {
    return :warning(box.severity)
  }

  @open_box = none
  match block.first.form {
    :heading(level) => :heading(level)
    :step(number) => :step(number)
    :row => :row
    else => :prose
  }
}

fn Reader.split_block(edit self, block: Block, labels: Labels) -> List<(Excerpt, Caption)> {
  if block.follows_gap or block.first.form != :row { @header = [] }
  if block.first.form != :row {
    return block.sentences(labels).map(sentence => (sentence, Caption {}))
  }

  cells = cells_of(block.first.text)
  captions = captions_of(cells, @header)
  if @header.is_empty() { @header = cells.map(cell => facts.read_caption(cell)) }
  List.filled_by(
    cells.size,
    at => (Excerpt { line: block.lines[0].line, text: cells[at] }, captions[at]),
  )
}

// Wherever a label appears, it makes a warning of the rest of its block.
fn Reader.add_block(edit self, block: Block, labels: Labels) {
  var kind = @kind_of(block)
  if block.lone_label is some(severity) {
    kind = :warning(severity)
    @begin(kind, block.lines[0].line)
    @open_box = WarningBox {
      severity,
      label: block.first,
      stands_alone: block.lines.size == 1 or writing.fold(block.first.text).ends_with("!"),
      is_hanging: block.is_hanging,
    }
  }

  pieces = @split_block(block, labels)
  has_label = pieces.first() is some((first, _)) and labels.split(first.text) is not none
  fills_warning = kind is :warning(_) and @awaits_warning_text()
  if kind != :prose and not has_label and not fills_warning { @begin(kind, block.lines[0].line) }

  for (piece, caption) in pieces {
    if labels.split(piece.text) is some((severity, body)) {
      kind = :warning(severity)
      @begin(kind, piece.line)
      @open_box = WarningBox { severity, label: block.first, stands_alone: body.is_empty() }
      if not body.is_empty() { @add_sentence(piece.line, body, caption) }
    } else {
      if kind == :prose { @begin(kind, piece.line) }
      @add_sentence(piece.line, piece.text, caption)
    }
  }
}

fn Reader.begin(edit self, kind: Kind, line: Int) {
  @passages.push(Passage { kind, line, sentences: [] })
}

fn Reader.add_sentence(edit self, line: Int, text: Str, caption: Caption) {
  edit passage = @passages.last() else panic("a passage has begun")
  passage.sentences.push(Sentence {
    line,
    text,
    facts: facts.read(text, caption),
    terms: @glossary.terms_in(text),
  })
}
