// The passages that are aligned, and the draft that collects them while a manual is read.
import ./captions { Caption }
import ./cells { Cell }
import ./facts { Facts, Source }
import ./glossary { Glossary }
import ./severity { Severity }
import ./signs
import ./torques { Torque }
import ./writing { Language }

pub type Kind = heading(level: Int) | step(number: Int) | warning(Severity) | row | prose

// A table's cell counts as a sentence.
pub data Sentence {
  line: Int,
  text: Text,
  facts: Facts,
  terms: List<Text>,
  torques: List<Torque>,  // These have their own terms, so there are none without a glossary.
  begins_paragraph: Bool,
}

pub data Passage { kind: Kind, line: Int, sentences: List<Sentence> }

pub type Draft {
  glossary: read Glossary,
  language: Language,
  pub readonly passages: List<Passage> = [],
  label_sentences: Int = 0,  // This many of the latest passage's sentences are from its label.
}

pub fn Draft.new(glossary: Glossary, language: Language) -> Draft { Draft { glossary, language } }

pub fn Draft.finish(take self) -> List<Passage> { take @passages }

// What the latest passage is. A bare label is a warning that has no text yet.
pub type Ending = bare_label | warning | ordinary

pub fn Draft.ending(self) -> Ending {
  last = @passages.last() else return :ordinary
  if last.kind is not :warning(_) { return :ordinary }
  if last.sentences.size == @label_sentences { :bare_label } else { :warning }
}

// Returns the line where the latest passage's own text begins, if it has any.
pub fn Draft.text_line(self) -> Int? {
  (try @passages.last()).sentences.get(@label_sentences)?.line
}

pub fn Draft.begin(edit self, kind: Kind, line: Int) {
  @passages.push(Passage { kind, line, sentences: [] })
  @label_sentences = 0
}

// A picture before a label is ordinary text if its description has anything to compare.
pub fn Draft.add_icon(edit self, line: Int, icon: Str?) {
  if icon is some(text) and facts.read(text) != (Facts {}) {
    @begin(:prose, line)
    @add_sentence(line, text)
  }
}

// A lone label's hazard is only kept if it has anything to compare.
pub fn Draft.add_hazard(edit self, line: Int, hazard: Str?) {
  if hazard is some(text) and facts.read(text) != (Facts {}) {
    @add_sentence(line, text)
    @label_sentences = 1
  }
}

pub fn Draft.add_sentence(
  edit self,
  line: Int,
  written: Str,
  cell: Cell? = none,
  begins_paragraph: Bool = true,
) {
  edit passage = @passages.last() else panic("a passage has begun")
  follows_edge = cell is not none or (passage.kind is :warning(_) and passage.sentences.is_empty())
  source = Source(signs.with_plain_start(written, follows_edge))
  var located = source.read(cell?.caption else Caption {}, @language)
  text = written.replace("{writing.inner_break}", " ")
  var terms = List<Text>(), with_terms = List<Torque>()
  if not @glossary.terms.is_empty() {
    row_terms: [Text] = if cell is none { [] } else { passage.sentences.first()?.terms else [] }
    with_terms = torques.find(located, @glossary, @language, row_terms)
    terms = @glossary.terms_in(text)
  }

  var stated = take located.facts
  if cell is some(own) {
    own.allow_for_doubt(edit stated.quantities, source, @language)
  }

  passage.sentences.push(Sentence {
    line,
    text,
    facts: stated,
    terms,
    torques: with_terms,
    begins_paragraph,
  })
}

// Removes the latest passage, if it's only a label of this level.
pub fn Draft.remove_title(edit self, severity: Severity) {
  if @passages.last() is some(title)
      and title.kind == :warning(severity)
      and title.sentences.is_empty() {
    _ = @passages.pop()
  }
}

// A box begins at `start` with an empty warning if a label or a heading comes first in it. That's
// only needed to keep its level, so it goes if a later passage has the level.
pub fn Draft.remove_spare_opener(edit self, start: Int) {
  if @passages[start..] is [first, ..]
      and first.sentences.is_empty()
      and @passages[start + 1..].any(later => later.kind == first.kind) {
    _ = @passages.remove(start)
  }
}
