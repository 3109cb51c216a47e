// The levels of warning, and the labels that announce them.
import unicode
import ./glossary { Glossary }
import ./phrases { Phrases }
import ./writing

pub table Severity | japanese: Str | english: Str | other_labels: Str {
  danger           | "危険"        | "DANGER"     | "危 険"
  warning          | "警告"        | "WARNING"    | "警 告,warnings"
  caution          | "注意"        | "CAUTION"    | "注 意,ご注意,cautions"
  notice           | "通知"        | "NOTICE"     | "通告,重要,important"
}

pub type Labels { words: Phrases<Severity> }

// A glossary line such as `注記 = NOTICE` makes each of its spellings a label of that level, unless
// it's a label already.
pub fn Labels.new(glossary: Glossary) -> Labels {
  var words = phrases.empty<Severity>()
  for level in Severity.all {
    words.add_words("{level.japanese},{level.english.lower_ascii()},{level.other_labels}", level)
  }

  for term in glossary.terms {
    level = term.filter_map(spelling => level_named(words, spelling)).first() else continue
    for spelling in term {
      if level_named(words, spelling) is none { words.add(spelling, level, ignores_case: true) }
    }
  }

  Labels { words }
}

fn level_named(words: Phrases<Severity>, name: Str) -> Severity? {
  var rest = name
  level = try words.eat(edit rest)
  if rest.is_empty() { level } else { none }
}

// Only this much of a text is folded to look for a label, since the text may be a long paragraph.
const max_label_bytes = 120

fn is_alphanumeric(c: Char) -> Bool { unicode.is_letter(c) or unicode.is_digit(c) }

fn is_decoration(c: Char) -> Bool { not is_alphanumeric(c) and c is not '「' | '『' | '"' | '“' }

fn is_quotation_mark(c: Char) -> Bool {
  "「」『』｢｣\"“”'‘’«»\u{301d}\u{301f}\u{ff02}\u{ff07}".chars.has(c)
}

fn ends_clause(c: Char) -> Bool { ".。．｡,、，､;；".chars.has(c) }

fn is_padding(c: Char) -> Bool { c is ' ' | '\t' | '\u{a0}' | '\u{3000}' | '*' | '_' }

fn ends_label(c: Char) -> Bool { ":：!！—⚠\u{fe0f})）]］】》〕>＞".chars.has(c) }

// If the text begins with a label, returns its level and the text after it. A sentence that only
// begins with the same word, such as "Warning lamps are red" or 注意して運ぶ, has none.
pub fn Labels.split(self, text: Str, is_whole_line: Bool = false) -> (Severity, Text)? {
  (decoration, undecorated) = unicode.split_prefix_where(text, is_decoration)
  folded = writing.fold(undecorated.first_bytes(max_label_bytes))
  var after_word: Str = folded
  level = try @words.eat(edit after_word)
  word = folded[..folded.size - after_label_number(after_word).size]

  (gap, body) = unicode.split_prefix_where(
    writing.after_folded(undecorated, word),
    c => is_padding(c) or ends_label(c),
  )
  is_marked = decoration.chars.any(c => c is '⚠' | '!' | '△' | '▲' | ':')
  is_only_word = not body.chars.any(is_alphanumeric)

  // A wrapped line may begin with the word in lower case, so that needs a mark. On a line of its
  // own any mark will do, except the backtick that quotes code.
  is_marked_line =
    is_whole_line and is_only_word and not decoration.is_empty() and not decoration.has('`')
  if word.is_ascii() and word == word.lower_ascii() and not (is_marked or is_marked_line) {
    return none
  }

  if is_only_word {
    if decoration.chars.any(is_quotation_mark) { return none }
    if not body.chars.any(c => is_quotation_mark(c) or ends_clause(c)) { return (level, "") }
    if not gap.chars.any(c => c is ':' | '：') { return none }
  }

  is_emphasized = decoration.has('*') and gap.has('*')
  is_shouted = word == word.upper_ascii() and starts_sentence(body)
  is_set_apart =
    is_marked or is_emphasized or is_shouted or body.starts_with("- ") or body.starts_with("– ")
  if gap.chars.any(ends_label) or (is_set_apart and not gap.is_empty()) {
    (level, body)
  } else {
    none
  }
}

const number_chars = ascii_set("0123456789 ")

// Skips the number of "WARNING 2:".
fn after_label_number(text: Str) -> Str {
  rest = text.trim_start_chars(number_chars)
  if rest.starts_with(":") or rest.starts_with("】") { rest } else { text }
}

// This is true of "Hot surface" and 高温です, but not of "LABELS" or "indicates a hazard".
fn starts_sentence(text: Str) -> Bool {
  if not writing.starts_with_letter(text) { return true }
  text.get(0) is some('A'..='Z')
    and (text != text.upper_ascii() or not text.is_ascii() or text.ends_with("."))
}
