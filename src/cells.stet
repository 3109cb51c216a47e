// Adds what a table leaves in doubt to the quantities that were read from one of its cells.
import unicode
import ./captions { Caption, GivenUnit }
import ./facts { Source }
import ./quantity { Quantity }
import ./writing { Language }

// What its table says about a cell. `gives_unit` is true if it ends in a unit for other cells.
pub data Cell { caption: Caption, gives_unit: Bool }

// Takes the quantities that the cell has under its own caption.
pub fn Cell.allow_for_doubt(
  self,
  edit quantities: List<Quantity>,
  source: Source,
  language: Language,
) {
  if quantities.is_empty() { return }

  // The 2 of m/s^2 is part of a unit, so only the numbers in the title before it are sure.
  if @gives_unit {
    in_title = facts.read(title_of(source.folded), @caption, language).quantities
    quantities = quantities.map(one => if in_title.has(one) { one } else { as_optional(one) })
  }

  // A number that's far from its row's unit may be a count, and can answer for either.
  unit = @caption.other_unit else return
  other = source.read(Caption { ..@caption, unit: GivenUnit { unit } }, language)
  quantities += other.facts.quantities.filter(one => not quantities.has(one)).map(as_optional)
}

// Returns the title of "Axis 2 (m/s^2)", or nothing for a unit alone.
fn title_of(cell: Str) -> Text {
  if captions.read_unit_cell(cell) is not none { return "" }
  unicode.split_suffix_where(cell, c => c is not '(' | '[').0
}

fn as_optional(one: Quantity) -> Quantity { Quantity { ..one, role: :optional, restated_in: none } }
