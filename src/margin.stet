// How deep a line is, in quotations and in indentation.

// `indent` counts columns, apart from each > and the space after it.
pub data Margin { quotes: Int, indent: Int }

const tab_width = 4

// Less than this is a stray space, or the full-width one that opens a Japanese paragraph.
const min_indent = 2

pub fn Margin.new(written: Str) -> Margin {
  var indent = 0
  for c in written.replace("> ", "").chars {
    if c is ' ' | '\u{3000}' { indent += 1 }
    if c == '\t' { indent += tab_width - indent % tab_width }
  }

  Margin { quotes: written.count(">"), indent }
}

fn Margin.is_right_of(self, other: Margin) -> Bool { @indent - other.indent >= min_indent }

pub fn Margin.has_left(self, other: Margin) -> Bool {
  @quotes < other.quotes or other.is_right_of(self)
}

pub fn Margin.is_indented_under(self, other: Margin) -> Bool {
  @is_right_of(other) and not @has_left(other)
}

pub fn Margin.is_level_with(self, other: Margin) -> Bool {
  not @has_left(other) and not other.has_left(self)
}

pub fn Margin.shared_with(self, other: Margin) -> Margin {
  Margin { quotes: min(@quotes, other.quotes), indent: min(@indent, other.indent) }
}

test "a margin is measured however it's typed" {
  expect Margin(each("    ", "\t", "  \t", "\u{feff}    ")) == Margin { quotes: 0, indent: 4 }
  expect Margin(each(">>", "> > ")) == Margin { quotes: 2, indent: 0 }
  expect Margin(each(">   ", "  >")) == Margin { quotes: 1, indent: 2 }
  expect Margin(each(" ", "\u{3000}")).is_level_with(Margin(""))
}
