// Leaves out a manual's running headers and footers.
import unicode
import ./lines
import ./manual { Passage }

// A line that has this anywhere in it is a footer.
pub type Mark = Text where not unicode.trim(it).is_empty(), "can't be empty or only spaces"

// A manual without its footers. `numbers` says where in the file each line of `text` is.
pub data Body { text: Text, numbers: List<Int>, left_out: Int }

fn lines_of(file: Str) -> List<Text> {
  lines.unify_breaks(file).split('\n').map(line => Text(line))
}

spec fn is_footer(line: Str, marks: [Mark]) -> Bool {
  any mark in marks { line.contains(mark) }
}

pub fn remove(file: Str, marks: [Mark]) -> Body {
  spec all = lines_of(file)

  // Just the footers are left out and counted, and each other line keeps its order and its number.
  claim every at, line in all { result.numbers.has(at + 1) == not is_footer(line, marks) }
  claim every number in result.numbers { 1 <= number <= all.size }
  claim every at in 1..result.numbers.size { result.numbers[at - 1] < result.numbers[at] }
  claim result.text == result.numbers.map(number => all[number - 1]).join("\n")
  claim result.left_out == all.count(line => is_footer(line, marks))

  written = lines_of(file)
  var kept = List<Text>(), numbers = List<Int>()
  for at, line in written {
    invariant kept == numbers.map(number => written[number - 1])

    if not marks.any(mark => line.contains(mark)) {
      kept.push(line)
      numbers.push(at + 1)
    }
  }

  Body { text: kept.join("\n"), numbers, left_out: written.size - kept.size }
}

// Takes the number of a line in `text`, and returns its number in the file.
pub fn Body.line_in_file(self, line: Int) -> Int { @numbers[line - 1] }

// A real warning or step may have a mark in it. This returns those that were read from the whole
// file, and have none of their kind on the same line among the body's passages.
pub fn Body.find_lost(self, of_file: [Passage], of_body: [Passage]) -> List<Passage> {
  claim every one in of_file {
    if one.kind is :warning(_) | :step(_) {
      result.has(one) or any kept in of_body {
        kept.kind == one.kind and @numbers[kept.line - 1] == one.line
      }
    }
  }

  kept = Set.of(of_body.map(passage => (@line_in_file(passage.line), passage.kind)))
  of_file.filter(
    passage => passage.kind is :warning(_) | :step(_) and not kept.has((passage.line, passage.kind))
  )
}
