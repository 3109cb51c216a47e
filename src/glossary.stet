// The translators' list of terms, with a line such as `ボルト | ねじ = bolt | screw` for each.
import ./phrases { Phrases }
import ./writing { fold, starts_with_letter }

// A term is all of its folded spellings, in both languages.
pub type Glossary { pub readonly terms: List<List<Text>>, by_spelling: Phrases<Int> }

pub data BadLine { line: Int }

pub fn empty() -> Glossary { Glossary { terms: [], by_spelling: phrases.empty<Int>() } }

// A tab may stand for the equals sign, so that two columns can be pasted from a spreadsheet.
pub fn parse(text: Str) -> Glossary {
  var glossary = empty()
  for index, line in text.lines() {
    entry = fold(if line.has('=') { line } else { line.trim().replace("\t", "=") })
    if entry.is_blank() or entry.trim().starts_with("#") { continue }

    [japanese, english] = entry.split('=').list() else fail BadLine { line: index + 1 }
    spellings = "{japanese}|{english}".split('|').map(spelling => Text(spelling.trim()))
    if spellings.has("") { fail BadLine { line: index + 1 } }
    glossary.add(spellings)
  }

  glossary
}

fn Glossary.add(edit self, spellings: [Text]) {
  for spelling in spellings {
    for ending in ["", "s", "es", "d", "ed", "ing"] {
      if ending.is_empty() or spelling.is_ascii() {
        @by_spelling.add(spelling + ending, @terms.size, ignores_case: true)
      }
    }
  }

  @terms.push(spellings)
}

// Returns the first spelling of each term that the sentence uses, in order and once each.
pub fn Glossary.terms_in(self, sentence: Str) -> List<Text> {
  folded = fold(sentence)
  var found = List<Text>(), rest: Str = folded
  while not rest.is_empty() {
    if @by_spelling.eat(edit rest) is some(term) {
      found.push_unique(@terms[term][0])
    } else if starts_with_letter(rest) {
      while starts_with_letter(rest) { rest = rest[1..] }
    } else {
      _ = rest.next_char()
    }
  }

  found
}

test "terms are found in either language" {
  glossary = parse("\u{feff}# parts\nボルト｜ねじ＝bolt | screw\n\nアーム\tarm\n")
  expect glossary.terms_in(each("ｱｰﾑのねじとボルト", "Arm bolts")) == ["アーム", "ボルト"]
  expect glossary.terms_in("An alarm in the armature").is_empty()
}

test "a line needs both languages" {
  expect parse(
    "アーム = arm\n{each("ボルト", "ボルト =", "= bolt", "a = b = c", "a || b = c")}"
  ) fails BadLine { line: 2 }
}
