// Leaves out a manual's running headers and footers.
import unicode
import ./lines
import ./passages { Passage }
import ./reader { WarningLines }
import ./sentences { Excerpt }

// A line that has this anywhere in it is a footer.
pub type Mark = Text where not unicode.trim(it).is_empty(), "can't be empty or only spaces"

// A manual without its footers. `numbers` says where in the file each line of `text` is.
pub data Body { text: Text, numbers: List<Int>, left_out: Int }

fn lines_of(file: Str) -> List<Text> {
  lines.unify_breaks(file).split('\n').map(line => Text(line))
}

// A line with a warning's label is no footer, whatever else it has.
spec fn is_footer(number: Int, line: Str, marks: [Mark], label_lines: Set<Int>) -> Bool {
  not label_lines.has(number) and any mark in marks { line.contains(mark) }
}

pub fn remove(file: Str, marks: [Mark], label_lines: Set<Int>) -> Body {
  spec all = lines_of(file)

  // Just the footers are left out and counted, and each other line keeps its order and its number.
  claim every at, line in all {
    result.numbers.has(at + 1) == not is_footer(at + 1, line, marks, label_lines)
  }

  claim every number in result.numbers { 1 <= number <= all.size }
  claim every at in 1..result.numbers.size { result.numbers[at - 1] < result.numbers[at] }
  claim result.text == result.numbers.map(number => all[number - 1]).join("\n")
  claim result.left_out == all.size - result.numbers.size

  written = lines_of(file)
  var kept = List<Text>(), numbers = List<Int>()
  for at, line in written {
    invariant kept == numbers.map(number => written[number - 1])
    invariant every number in numbers { 1 <= number <= at }
    invariant every done in 0..at {
      numbers.has(done + 1) == not is_footer(done + 1, written[done], marks, label_lines)
    }

    if label_lines.has(at + 1) or not marks.any(mark => line.contains(mark)) {
      kept.push(line)
      numbers.push(at + 1)
    }
  }

  Body { text: kept.join("\n"), numbers, left_out: written.size - kept.size }
}

// Takes the number of a line in `text`, and returns its number in the file.
pub fn Body.line_in_file(self, line: Int) -> Int { @numbers[line - 1] }

// Takes the number in the file of a line that was kept, and returns its number in `text`.
pub fn Body.line_in_text(self, line: Int) -> Int { @numbers.partition_point(kept => kept <= line) }

// A real step may have a mark in it. This returns those that were read from the whole file, and
// have none like them on the same line among the passages that were kept.
pub fn find_lost_steps(of_file: [Passage], kept: [Passage]) -> List<Passage> {
  claim every one in of_file {
    if one.kind is :step(_) {
      result.has(one) or any other in kept { other.kind == one.kind and other.line == one.line }
    }
  }

  places = Set.of(kept.map(passage => (passage.line, passage.kind)))
  of_file.filter(one => one.kind is :step(_) and not places.has((one.line, one.kind)))
}

// Returns each line of the file's warnings that isn't in one of the same level in the body. It's
// a footer itself, unless a footer took a closing mark such as --> with it.
pub fn Body.find_cut_lines(
  self,
  file: Str,
  of_file: WarningLines,
  of_body: WarningLines,
) -> List<Excerpt> {
  claim every (number, level) in of_file.levels.keys() {
    (any (line, kept) in of_body.levels.keys() { kept == level and @numbers[line - 1] == number })
      or result.has(Excerpt { line: number, text: unicode.trim(lines_of(file)[number - 1]) })
  }

  kept = Set.of(of_body.levels.keys().map(((line, level)) => (@line_in_file(line), level)))
  cut = of_file.levels.keys().filter(one => not kept.has(one)).map(((number, _)) => number)
  written = lines_of(file)
  Set.of(cut)
    .keys()
    .map(number => Excerpt { line: number, text: unicode.trim(written[number - 1]) })
}
