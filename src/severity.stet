// The levels of warning, and the labels that announce them.
import unicode
import ./glossary { Glossary }
import ./phrases { Phrases }
import ./writing { Language }

pub table Severity | japanese: Str | english: Str | other_labels: Str {
  danger           | "危険"        | "DANGER"     | "危 険"
  warning          | "警告"        | "WARNING"    | "警 告,warnings"
  caution          | "注意"        | "CAUTION"    | "注 意,ご注意,cautions"
  notice           | "通知"        | "NOTICE"     | "通告,重要,important"
}

pub type Labels { words: Phrases<Severity>, language: Language }

// A glossary line such as `注記 = NOTICE` makes each of its spellings a label of that level, unless
// it's a label already.
pub fn Labels.new(glossary: Glossary, language: Language) -> Labels {
  var words = phrases.empty<Severity>()
  for level in Severity.all {
    words.add_words("{level.japanese},{level.english.lower_ascii()},{level.other_labels}", level)
  }

  for term in glossary.terms {
    level = term.filter_map(spelling => level_named(words, spelling)).first() else continue
    for spelling in term {
      if level_named(words, spelling) is none { words.add(spelling, level, ignores_case: true) }
    }
  }

  Labels { words, language }
}

pub fn Labels.level_of(self, word: Str) -> Severity? { level_named(@words, word) }

fn level_named(words: Phrases<Severity>, name: Str) -> Severity? {
  var rest = name
  level = try words.eat(edit rest)
  if rest.is_empty() { level } else { none }
}

// Only this much of a text is folded to look for a label, since the text may be a long paragraph.
const max_label_bytes = 120

// Unicode counts the information icon as a letter, and also ー, which people type for a dash.
fn is_alphanumeric(c: Char) -> Bool {
  (unicode.is_letter(c) and c is not '\u{2139}' | 'ー') or unicode.is_digit(c)
}

fn is_decoration(c: Char) -> Bool { not is_alphanumeric(c) and c is not '「' | '『' | '"' | '“' }

fn is_quotation_mark(c: Char) -> Bool {
  "「」『』｢｣\"“”'‘’«»\u{301d}\u{301f}\u{ff02}\u{ff07}".chars.has(c)
}

fn ends_clause(c: Char) -> Bool { ".。．｡,、，､;；".chars.has(c) }

// Tells the decoration that draws the eye from that which punctuates a sentence or quotes code.
fn is_ornament(c: Char) -> Bool {
  not (c.is_space() or is_quotation_mark(c) or ends_clause(c) or c == '`')
}

fn is_padding(c: Char) -> Bool { c is ' ' | '\t' | '\u{a0}' | '\u{3000}' | '*' | '_' }

fn ends_label(c: Char) -> Bool {
  c == writing.inner_break or ":：!！—―⚠\u{fe0f})）]］】》〕>＞".chars.has(c)
}

// If the text begins with a label, returns its level and the text after it. A sentence that only
// begins with the same word, such as "Warning lamps are red" or 注意して運ぶ, has none.
pub fn Labels.split(self, text: Str, is_whole_line: Bool = false) -> (Severity, Text)? {
  if after_icon(text) is some(rest) and @split_at_word(rest, is_whole_line) is some(label) {
    return label
  }

  @split_at_word(text, is_whole_line)
}

// Does the text begin with a label that's in Japanese or in capitals, and has a colon?
pub fn Labels.begins_unmistakably(self, text: Str) -> Bool {
  (label, rest) = unicode.split_prefix_where(
    text.first_bytes(max_label_bytes),
    c => not c.is_space() and c is not ':' | '：' | '`',
  )
  starts_with_colon(rest) and label == label.upper_ascii() and @split(label) is some((_, ""))
}

fn starts_with_colon(text: Str) -> Bool { text.chars.first() is some(':' | '：') }

// This is true of the （感電）： of 危険（感電）：触れない.
fn starts_with_hazard(text: Str) -> Bool {
  var rest =
    unicode.split_prefix_where(text.first_bytes(max_label_bytes), c => c is not ')' | '）').1
  text.chars.first() is some('(' | '（')
    and rest.next_char() is not none
    and starts_with_colon(rest)
}

// Returns the icon that `split` leaves out, if there's one before the label.
pub fn Labels.icon_before(self, text: Str, is_whole_line: Bool = false) -> Text? {
  rest = try after_icon(text)
  _ = try @split_at_word(rest, is_whole_line)
  text[..text.size - rest.size]
}

// An icon's own name, as in ![warning] or :warning:, only counts if no label follows it.
fn after_icon(text: Str) -> Str? {
  from text

  text.strip_prefix(":warning:") else (try text.strip_prefix("![")).cut(']').1
}

fn Labels.split_at_word(self, text: Str, is_whole_line: Bool) -> (Severity, Text)? {
  (decoration, undecorated) = unicode.split_prefix_where(text, is_decoration)
  folded = writing.fold(undecorated.first_bytes(max_label_bytes))
  var after_word: Str = folded
  level = try @words.eat(edit after_word)
  word = folded[..folded.size - after_label_number(after_word).size]

  rest = writing.after_folded(undecorated, word)
  (gap, body) = unicode.split_prefix_where(rest, c => is_padding(c) or ends_label(c))
  is_marked = decoration.chars.any(c => c is '⚠' | '!' | '△' | '▲' | ':')
  is_only_word = not body.chars.any(is_alphanumeric)

  // A wrapped line may begin with the word in lower case, so that needs a mark. On a line of its
  // own, any ornament will do.
  is_marked_line = is_whole_line and is_only_word and decoration.chars.any(is_ornament)
  if word.is_ascii() and word == word.lower_ascii() and not (is_marked or is_marked_line) {
    return none
  }

  if is_only_word {
    if decoration.chars.any(is_quotation_mark) { return none }
    if not body.chars.any(c => is_quotation_mark(c) or ends_clause(c)) { return (level, "") }
    if not gap.chars.any(c => c is ':' | '：') { return none }
  }

  if starts_with_hazard(body) { return (level, body) }

  // The label has both squares of "■警告■ 高温", and the dash of "Warning - Hot".
  if after_marks(body, c => closes_decoration(c, decoration)) is some(own_text) {
    return (level, own_text)
  }

  if gap.is_empty() { return none }
  if after_marks(body, c => c is '-' | '–') is some(own_text) { return (level, own_text) }

  is_emphasized = ["*", "__"].any(mark => decoration.contains(mark) and gap.contains(mark))
  is_shouted = word == word.upper_ascii() and starts_sentence(body)
  if is_marked or is_emphasized or is_shouted or gap.chars.any(ends_label) {
    (level, rest[closing_part(gap, decoration).size..])
  } else {
    none
  }
}

// A bracket is closed by another character, so "<警告> < 5 kg" has a limit.
fn closes_decoration(c: Char, decoration: Str) -> Bool {
  decoration.chars.has(c) and is_ornament(c) and not "(（[［【《〔<＜".chars.has(c)
}

// If the text begins with marks and then a space, returns the rest of it.
fn after_marks(text: Str, is_mark: fn(Char) -> Bool) -> Text? {
  (marks, rest) = unicode.split_prefix_where(text, is_mark)
  (space, after_space) = unicode.split_prefix_where(rest, c => c.is_space())
  if marks.is_empty() or space.is_empty() { none } else { after_space }
}

// Marks that close nothing belong to the text, as in "警告：**高温**" and "CAUTION: >5 kg".
fn closing_part(gap: Str, decoration: Str) -> Str {
  from gap

  var closing = gap
  for (opener, closer) in [("<", ">"), ("＜", "＞"), ("_", "_"), ("*", "*")] {
    for _ in decoration.count(opener)..gap.count(closer) { closing = closing.trim_suffix(closer) }
  }

  // In 注意＞5kg, the mark is all that sets the label apart.
  if closing.is_empty() { gap } else { closing }
}

const number_chars = ascii_set("0123456789 ")

// Skips the number of "WARNING 2:".
fn after_label_number(text: Str) -> Str {
  rest = text.trim_start_chars(number_chars)
  if rest.starts_with(":") or rest.starts_with("】") { rest } else { text }
}

// This is true of "Hot surface" and 高温です, but not of "LABELS" or "indicates a hazard".
fn starts_sentence(text: Str) -> Bool {
  if not writing.starts_with_letter(text) { return true }
  text.get(0) is some('A'..='Z')
    and (text != text.upper_ascii() or not text.is_ascii() or text.ends_with("."))
}
