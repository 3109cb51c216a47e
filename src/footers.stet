// Leaves out a manual's running headers and footers.
import unicode
import ./lines
import ./manual { Passage }

// A line that has this anywhere in it is a footer.
pub type Mark = Text where not unicode.trim(it).is_empty(), "can't be empty or only spaces"

// A manual without its footers. `numbers` says where in the file each line of `text` is.
pub data Body { text: Text, numbers: List<Int>, left_out: Int }

pub fn remove(file: Str, marks: [Mark]) -> Body {
  unified = lines.unify_breaks(file)
  written = unified.split('\n').list()
  var kept = List<Str>(), numbers = List<Int>()
  for at, line in written {
    if not marks.any(mark => line.contains(mark)) {
      kept.push(line)
      numbers.push(at + 1)
    }
  }

  Body { text: kept.join("\n"), numbers, left_out: written.size - kept.size }
}

// Takes the number of a line in `text`, and returns its number in the file.
pub fn Body.line_in_file(self, line: Int) -> Int { @numbers[line - 1] }

// A real warning or step may have a mark in it. This returns those that were read from the whole
// file, and have none of their kind on the same line among the body's passages.
pub fn Body.find_lost(self, of_file: [Passage], of_body: [Passage]) -> List<Passage> {
  kept = Set.of(of_body.map(passage => (@line_in_file(passage.line), passage.kind)))
  of_file.filter(
    passage => passage.kind is :warning(_) | :step(_) and not kept.has((passage.line, passage.kind))
  )
}
