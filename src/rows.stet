// Finds the unit and the limit that a table gives the bare numbers in each cell of a row.
import unicode
import ./captions { Caption, GivenUnit }
import ./facts
import ./measures
import ./tokens
import ./units { Unit }
import ./writing

// A column's header says whether it holds units, counts or anything else.
type Content = untitled | units | counts | other

pub type Column {
  caption: Caption = Caption {},
  content: Content = :untitled,
  may_be_word: Bool = false,
}

const unit_titles = ["単位", "unit", "units", "uom"]

// A title of counts ends in one of these.
const count_titles = """
  本数 個数 数量 台数 枚数 員数 回数 番号 軸 ピン no. # number qty qty. quantity count pcs bolts screws axis
  joint pin
  """

pub fn read_column(title: Str, noted_unit: Unit?) -> Column {
  folded = writing.fold(title).lower_ascii()
  content: Content = if folded.is_blank() {
    :untitled
  } else if folded.words().any(word => unit_titles.has(word))
      or captions.read_unit_cell(title) is not none {
    :units
  } else if folded.starts_with("number of")
      or count_titles.words().any(word => folded.ends_with(word)) {
    :counts
  } else {
    :other
  }

  Column { caption: read_title(title, noted_unit), content, may_be_word: may_be_word(title) }
}

// A title such as 時間 or 回転 may only look like a unit, so it gives way to one beside the value.
fn may_be_word(title: Str) -> Bool {
  folded = writing.fold(title)
  var rest: Str = folded
  measures.eat_symbol(edit rest) is none
    and measures.eat_unit(edit rest) is not none
    and rest.is_empty()
}

// Under a note such as 単位：mm, L and W name sizes, and aren't liters and watts.
fn is_size_name(cell: Str, noted_unit: Unit?) -> Bool {
  noted_unit is not none and writing.fold(cell).bytes is ['A'..='Z']
}

fn read_title(cell: Str, noted_unit: Unit?) -> Caption {
  if is_size_name(cell, noted_unit) { Caption {} } else { captions.read(cell) }
}

// What a cell says about the others. A doubtful one gives way to any other unit.
type Hint =
  | symbol(Caption)    // It's only a unit, which can't be a word.
  | unit(Caption)      // It's only a unit such as A or 分, and its column agrees.
  | doubtful(Caption)  // It's only such a unit, and may be a class or a name.
  | text

fn hint_of(cell: Str, column: Column, row_title: Caption, noted_unit: Unit?) -> Hint {
  caption = captions.read_unit_cell(cell) else return :text
  folded = writing.fold(cell)
  var rest = folded.trim_prefix("(").trim_prefix("[")
  if measures.eat_symbol(edit rest) is not none { return :symbol(caption) }

  // A column that's titled "Unit" may name a part of the machine.
  is_expected = column.content == :untitled or (column.content == :units and row_title.unit is none)
  if is_expected { return :unit(caption) }
  :doubtful(if is_size_name(cell, noted_unit) { Caption {} } else { caption })
}

// Is there any word in it, apart from units and words such as "maximum"?
fn has_words(text: Str) -> Bool { tokens.split(writing.fold(text)).has(:word) }

fn has_digit(cell: Str) -> Bool { cell.chars.any(unicode.is_digit) }

// A bare number takes its unit from a symbol in the next cell, its column's header, a later cell
// that's only a unit, or an earlier cell, or else from the note above its table.
pub fn captions_of(cells: [Text], header: [Column], noted_unit: Unit?) -> List<Caption> {
  columns = List.filled_by(cells.size, at => header.get(at) else Column {})
  var of_row = read_title(cells[0], noted_unit), of_doubtful = Caption {}
  if may_be_word(cells[0]) { swap(edit of_row, edit of_doubtful) }

  hints = List.filled_by(cells.size, at => hint_of(cells[at], columns[at], of_row, noted_unit))
  later = later_units(cells, columns, hints)
  has_numbers = any at in 0..cells.size { hints[at] == :text and has_digit(cells[at]) }
  var found = List<Caption>()
  for at, cell in cells {
    next: Hint = hints.get(at + 1) else Hint.text
    of_next = match next {
      :text => Caption { unit: captions.final_unit(writing.fold(cells.get(at + 1) else "")) }
      :symbol(caption) | :unit(caption) | :doubtful(caption) => caption
    }

    // The number in a title, such as 軸2, is a name.
    is_title = noted_unit is not none and (at == 0 or header.is_empty()) and has_words(cell)
    of_table = Caption {
      noted_unit: if is_title { none } else { noted_unit },
      is_cell: true,
      gives_unit: (has_numbers or header.is_empty()) and (hints[at] != :text or ends_in_unit(cell)),
    }

    is_next_first = next is :symbol(_) or columns[at].may_be_word
    var caption = if is_next_first { of_next } else { Caption {} }
    for other in [columns[at].caption, later[at], of_row, of_next, of_doubtful, of_table] {
      caption = caption.or_else(other)
    }

    found.push(caption)
    match hints[at] {
      _ if at == 0 => {}
      :symbol(own) | :unit(own) => of_row = own.or_else(of_row)
      :doubtful(own) => of_doubtful = own
      :text => of_row = read_inner_title(cell).or_else(of_row)
    }
  }

  found
}

// "J4 (N·m)" is a title, but "25 (N·m)" is a value.
fn is_value_in(cell: Str, given: GivenUnit) -> Bool {
  facts.read(cell).quantities.any(one => one.unit.dimension == given.unit.dimension)
}

fn ends_in_unit(cell: Str) -> Bool {
  captions.final_unit(writing.fold(cell)) is some(given) and not is_value_in(cell, given)
}

fn read_inner_title(cell: Str) -> Caption {
  caption = captions.read(cell)
  if not has_digit(cell) { return caption }

  given = caption.unit else return Caption {}
  Caption { unit: if is_value_in(cell, given) { none } else { given } }
}

// A cell that's only a unit serves the values before it, and in a column of units it does so even
// past words. Those further off may be counts, so they can answer for either.
fn later_units(cells: [Text], columns: [Column], hints: [Hint]) -> List<Caption> {
  var found = List.filled(cells.size, Caption {}), source: Int? = none
  for at in reverse 0..cells.size {
    if hints[at] is :symbol(_) | :unit(_) { source = at }
    place = source else continue
    (:symbol(caption) | :unit(caption)) = hints[place] else panic("the source is a unit")
    if place == at { continue }

    is_worded = has_words(cells[at])
    is_count =
      is_worded or columns[at].content == :counts or (at == 0 and columns[at].caption.limit is none)
    found[at] = if place == at + 1 {
      caption
    } else if is_count {
      Caption { other_unit: caption.unit?.unit }
    } else {
      Caption { ..caption, other_unit: Unit.number }
    }

    if is_worded and columns[place].content != :units { source = none }
  }

  found
}
