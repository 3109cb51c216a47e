// A manual as it's compared, which is without its footers, and what it has lost with them.
import ./footers { Body, Mark }
import ./glossary { Glossary }
import ./passages { Passage, Sentence }
import ./reader { Reading }
import ./sentences { Excerpt }
import ./writing { Language }

// The line of each passage, sentence and excerpt is its number in the file.
pub data Manual {
  name: Text,
  body: Body,
  passages: List<Passage>,
  lost_steps: List<Passage>,
  cut_lines: List<Excerpt>,  // These were left out of warnings.
}

// A line with a label is no footer, and labels can only be found by reading. So a file that may
// have footers is read twice: first as it is, and then without them.
pub fn read(name: Str, file: Str, language: Language, terms: Glossary, marks: [Mark]) -> Manual {
  claim result.body == footers.remove(
    file,
    marks,
    read_whole(file, language, terms, marks).warning_lines.with_label,
  )
  claim are_renumbered(result.passages, reader.read(result.body.text, language, terms), result.body)

  whole = read_whole(file, language, terms, marks)
  body = footers.remove(file, marks, whole.warning_lines.with_label)
  var kept = reader.read_with_lines(body.text, language, terms)
  number_as_in_file(edit kept.passages, body)
  lost_steps = footers.find_lost_steps(whole.passages, kept.passages)
  cut_lines = body.find_cut_lines(file, whole.warning_lines, kept.warning_lines)
  Manual { name, body, passages: take kept.passages, lost_steps, cut_lines }
}

fn read_whole(file: Str, language: Language, terms: Glossary, marks: [Mark]) -> Reading {
  if not marks.any(mark => file.contains(mark)) { return Reading {} }
  reader.read_with_lines(file, language, terms)
}

spec fn is_renumbered(in_file: Passage, in_body: Passage, body: Body) -> Bool {
  in_file.kind == in_body.kind
    and body.numbers.get(in_body.line - 1) == in_file.line
    and in_file.sentences.size == in_body.sentences.size
    and every at, one in in_body.sentences {
      in_file.sentences[at] == Sentence { ..one, line: in_file.sentences[at].line }
    }
}

// They differ only in that the first have the file's line numbers, and the second the body's.
spec fn are_renumbered(in_file: [Passage], in_body: [Passage], body: Body) -> Bool {
  in_file.size == in_body.size
    and every at, one in in_file { is_renumbered(one, in_body[at], body) }
}

fn number_as_in_file(edit found: [Passage], body: Body) {
  claim are_renumbered(found, old found, body)

  for edit passage in found {
    passage.line = body.line_in_file(passage.line)
    for edit sentence in passage.sentences { sentence.line = body.line_in_file(sentence.line) }
  }
}

// Footers don't count, and nor do the lines that they take up.
pub fn Manual.has_same_text(self, other: Manual) -> Bool {
  @passages.size == other.passages.size
    and every at in 0..@passages.size { @as_in_body(at) == other.as_in_body(at) }
}

fn Manual.as_in_body(self, at: Int) -> Passage {
  passage = @passages[at]
  moved = passage.sentences.map(one => Sentence { ..one, line: @body.line_in_text(one.line) })
  Passage { kind: passage.kind, line: @body.line_in_text(passage.line), sentences: moved }
}
