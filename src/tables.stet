// Divides a table's rows into cells, and finds the unit and the limit that each cell's bare numbers
// take from the rest of the table.
import unicode
import ./captions { Caption, GivenUnit }
import ./cells { Cell }
import ./facts
import ./measures
import ./sentences { Excerpt }
import ./severity { Labels }
import ./tokens
import ./units { Unit }
import ./writing

// `text_above` is the sentence just before the table, until its first row has been read.
pub type Table { text_above: Text, header: List<Column> = [], noted_unit: Unit? = none }

pub fn Table.new(text_above: Str) -> Table { Table { text_above } }

// An ordinary cell is kept whole. A warning has sentences here as it does anywhere else.
pub fn Table.split_row(
  edit self,
  row: Excerpt,
  begins_in_warning: Bool,
  labels: Labels,
) -> List<(Excerpt, Cell)> {
  texts = row.text.split('|').map(text => Text(unicode.trim(text)))
  var pieces = List<(Excerpt, Cell)>(), is_warning = begins_in_warning
  for at, cell in @add_row(texts) {
    whole = Excerpt { line: row.line, text: texts[at] }
    divided = sentences.split([whole], labels)
    is_warning = is_warning or divided.any(one => labels.split(one.text) is not none)
    if is_warning {
      for sentence in divided { pieces.push((sentence, cell)) }
    } else {
      pieces.push((whole, cell))
    }
  }

  pieces
}

// The next row begins another table.
pub fn Table.end(edit self) { @header = [] }

fn Table.add_row(edit self, texts: [Text]) -> List<Cell> {
  if not @header.is_empty() { return cells_of(texts, @header, @noted_unit) }

  @noted_unit = captions.noted_unit(replace(edit @text_above, ""))
  @header = texts.map(title => read_column(title, @noted_unit))
  cells_of(texts, [], @noted_unit)
}

// A column's header says whether it holds units, counts or anything else.
type Content = untitled | units | counts | other

type Column {
  caption: Caption = Caption {},
  content: Content = :untitled,
  may_be_word: Bool = false,
}

const unit_titles = ["単位", "unit", "units", "uom"]

// A title of counts ends in one of these.
const count_titles = """
  本数 個数 数量 台数 枚数 員数 回数 番号 軸 ピン no. # number qty qty. quantity count pcs bolts screws axis
  joint pin
  """

fn read_column(title: Str, noted_unit: Unit?) -> Column {
  folded = writing.fold(title).lower_ascii()
  content: Content = if folded.is_blank() {
    :untitled
  } else if folded.words().any(word => unit_titles.has(word))
      or captions.read_unit_cell(title) is not none {
    :units
  } else if folded.starts_with("number of")
      or count_titles.words().any(word => folded.ends_with(word)) {
    :counts
  } else {
    :other
  }

  Column { caption: read_title(title, noted_unit), content, may_be_word: may_be_word(title) }
}

// A title such as 時間 or 回転 may only look like a unit, so it gives way to one beside the value.
fn may_be_word(title: Str) -> Bool {
  folded = writing.fold(title)
  var rest: Str = folded
  measures.eat_symbol(edit rest) is none
    and measures.eat_unit(edit rest) is not none
    and rest.is_empty()
}

// Under a note such as 単位：mm, L and W name sizes, and aren't liters and watts.
fn is_size_name(cell: Str, noted_unit: Unit?) -> Bool {
  noted_unit is not none and writing.fold(cell).bytes is ['A'..='Z']
}

fn read_title(cell: Str, noted_unit: Unit?) -> Caption {
  if is_size_name(cell, noted_unit) { Caption {} } else { captions.read(cell) }
}

// What a cell says about the others. A doubtful one gives way to any other unit.
type Hint =
  | symbol(Caption)    // It's only a unit, which can't be a word.
  | unit(Caption)      // It's only a unit such as A or 分, and its column agrees.
  | doubtful(Caption)  // It's only such a unit, and may be a class or a name.
  | text

fn hint_of(cell: Str, column: Column, row_title: Caption, noted_unit: Unit?) -> Hint {
  caption = captions.read_unit_cell(cell) else return :text
  folded = writing.fold(cell)
  var rest = folded.trim_prefix("(").trim_prefix("[")
  if measures.eat_symbol(edit rest) is not none { return :symbol(caption) }

  // A column that's titled "Unit" may name a part of the machine.
  is_expected = column.content == :untitled or (column.content == :units and row_title.unit is none)
  if is_expected { return :unit(caption) }
  :doubtful(if is_size_name(cell, noted_unit) { Caption {} } else { caption })
}

// Is there any word in it, apart from units and words such as "maximum"?
fn has_words(text: Str) -> Bool { tokens.split(writing.fold(text)).tokens.has(:word) }

fn has_digit(cell: Str) -> Bool { cell.chars.any(unicode.is_digit) }

// A bare number takes its unit from a symbol in the next cell, its column's header, a later cell
// that's only a unit, or an earlier cell, or else from the note above its table.
fn cells_of(texts: [Text], header: [Column], noted_unit: Unit?) -> List<Cell> {
  columns = List.filled_by(texts.size, at => header.get(at) else Column {})
  var of_row = read_title(texts[0], noted_unit), of_doubtful = Caption {}
  if may_be_word(texts[0]) { swap(edit of_row, edit of_doubtful) }

  hints = List.filled_by(texts.size, at => hint_of(texts[at], columns[at], of_row, noted_unit))
  later = later_units(texts, columns, hints)
  has_numbers = any at in 0..texts.size { hints[at] == :text and has_digit(texts[at]) }
  var found = List<Cell>()
  for at, cell in texts {
    next: Hint = hints.get(at + 1) else Hint.text
    of_next = match next {
      :text => Caption { unit: captions.final_unit(writing.fold(texts.get(at + 1) else "")) }
      :symbol(caption) | :unit(caption) | :doubtful(caption) => caption
    }

    // The number in a title, such as 軸2, is a name.
    is_title = noted_unit is not none and (at == 0 or header.is_empty()) and has_words(cell)
    of_table = Caption { noted_unit: if is_title { none } else { noted_unit } }
    is_next_first = next is :symbol(_) or columns[at].may_be_word
    var caption = if is_next_first { of_next } else { Caption {} }
    for other in [columns[at].caption, later[at], of_row, of_next, of_doubtful, of_table] {
      caption = caption.or_else(other)
    }

    gives_unit = (has_numbers or header.is_empty()) and (hints[at] != :text or ends_in_unit(cell))
    found.push(Cell { caption, gives_unit })
    match hints[at] {
      _ if at == 0 => {}
      :symbol(own) | :unit(own) => of_row = own.or_else(of_row)
      :doubtful(own) => of_doubtful = own
      :text => of_row = read_inner_title(cell).or_else(of_row)
    }
  }

  found
}

// "J4 (N·m)" is a title, but "25 (N·m)" is a value.
fn is_value_in(cell: Str, given: GivenUnit) -> Bool {
  facts.read(cell).quantities.any(one => one.unit.dimension == given.unit.dimension)
}

fn ends_in_unit(cell: Str) -> Bool {
  captions.final_unit(writing.fold(cell)) is some(given) and not is_value_in(cell, given)
}

fn read_inner_title(cell: Str) -> Caption {
  caption = captions.read(cell)
  if not has_digit(cell) { return caption }

  given = caption.unit else return Caption {}
  Caption { unit: if is_value_in(cell, given) { none } else { given } }
}

// A cell that's only a unit serves the values before it, and in a column of units it does so even
// past words. Those further off may be counts, so they can answer for either.
fn later_units(texts: [Text], columns: [Column], hints: [Hint]) -> List<Caption> {
  var found = List.filled(texts.size, Caption {}), source: Int? = none
  for at in reverse 0..texts.size {
    if hints[at] is :symbol(_) | :unit(_) { source = at }
    place = source else continue
    (:symbol(caption) | :unit(caption)) = hints[place] else panic("the source is a unit")
    if place == at { continue }

    is_worded = has_words(texts[at])
    is_count =
      is_worded or columns[at].content == :counts or (at == 0 and columns[at].caption.limit is none)
    found[at] = if place == at + 1 {
      caption
    } else if is_count {
      Caption { other_unit: caption.unit?.unit }
    } else {
      Caption { ..caption, other_unit: Unit.number }
    }

    if is_worded and columns[place].content != :units { source = none }
  }

  found
}
