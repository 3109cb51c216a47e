// The levels of warning, and the labels that announce them.
import unicode
import ./glossary { Glossary }
import ./phrases { Phrases }
import ./signs
import ./writing { Language, eat }

pub table Severity | japanese: Str | english: Str | other_labels: Str {
  danger           | "危険"        | "DANGER"     | "危 険"
  warning          | "警告"        | "WARNING"    | "警 告,warnings"
  caution          | "注意"        | "CAUTION"    | "注 意,ご注意,cautions"
  notice           | "通知"        | "NOTICE"     | "通告,重要,important"
}

pub type Labels { words: Phrases<Severity>, language: Language }

// A glossary line such as `注記 = NOTICE` makes each of its spellings a label of that level, unless
// it's a label already.
pub fn Labels.new(glossary: Glossary, language: Language) -> Labels {
  var words = phrases.empty<Severity>()
  for level in Severity.all {
    words.add_words("{level.japanese},{level.english.lower_ascii()},{level.other_labels}", level)
  }

  for term in glossary.terms {
    level = term.filter_map(spelling => level_named(words, spelling)).first() else continue
    for spelling in term {
      if level_named(words, spelling) is none { words.add(spelling, level, ignores_case: true) }
    }
  }

  Labels { words, language }
}

pub fn Labels.level_of(self, word: Str) -> Severity? { level_named(@words, word) }

fn level_named(words: Phrases<Severity>, name: Str) -> Severity? {
  var rest = name
  level = try words.eat(edit rest)
  if rest.is_empty() { level } else { none }
}

// Only this much of a text is folded to look for a label, since the text may be a long paragraph.
const max_label_bytes = 120

// Unicode counts the information icon as a letter, and also ー, which people type for a dash.
fn is_alphanumeric(c: Char) -> Bool {
  (unicode.is_letter(c) and c is not '\u{2139}' | 'ー') or unicode.is_digit(c)
}

fn is_decoration(c: Char) -> Bool { not is_alphanumeric(c) and c is not '「' | '『' | '"' | '“' }

fn is_quotation_mark(c: Char) -> Bool {
  "「」『』｢｣\"“”'‘’«»\u{301d}\u{301f}\u{ff02}\u{ff07}".chars.has(c)
}

fn ends_clause(c: Char) -> Bool { ".。．｡,、，､;；".chars.has(c) }

// Tells the decoration that draws the eye from that which punctuates a sentence or quotes code.
fn is_ornament(c: Char) -> Bool {
  not (c.is_space() or is_quotation_mark(c) or ends_clause(c) or c == '`')
}

fn is_padding(c: Char) -> Bool { c is ' ' | '\t' | '\u{a0}' | '\u{3000}' | '*' | '_' }

fn ends_label(c: Char) -> Bool {
  c == writing.inner_break or ":：!！—―⚠\u{fe0f})）]］】》〕>＞".chars.has(c)
}

// If the text begins with a label, returns its level and the text after it. A sentence that only
// begins with the same word, such as "Warning lamps are red" or 注意して運ぶ, has none.
pub fn Labels.split(self, text: Str, is_whole_line: Bool = false) -> (Severity, Text)? {
  if after_icon(text) is some(rest) and @split_at_word(rest, is_whole_line) is some(label) {
    return label
  }

  if @split_at_word(text, is_whole_line) is some(label) { return label }

  (_, without_hazard) = try cut_kanji_hazard(text)
  @split_at_word(without_hazard, is_whole_line)
}

// Returns the 高温 of 高温注意：, and the text without it.
fn cut_kanji_hazard(text: Str) -> (Text, Text)? {
  (decoration, undecorated) =
    unicode.split_prefix_where(text.first_bytes(max_label_bytes), is_decoration)
  (kanji, rest) = unicode.split_prefix_where(undecorated, c => writing.script_of(c) == :kanji)
  hazard = try (kanji.strip_suffix("注意") else kanji.strip_suffix("危険"))
  if hazard.is_empty() or not starts_with_colon(after_padding(rest).trim_prefix("】")) {
    return none
  }

  (hazard, decoration + text[decoration.size + hazard.size..])
}

// Rewrites `!!! note "警告"` as `!!! 警告`, since the title is what a reader sees.
pub fn Labels.retitle(self, line: Str) -> Text? {
  if not line.starts_with("!!!") and not line.starts_with("???") { return none }

  title = try (try line.cut('"').1).strip_suffix("\"")
  is_label = @level_of(title) is not none or @split(title, is_whole_line: true) is not none
  if is_label { "!!! {title}" } else { none }
}

// Does the text begin with a label that's in Japanese or in capitals, and has a colon?
pub fn Labels.begins_unmistakably(self, text: Str) -> Bool {
  (label, rest) = unicode.split_prefix_where(
    text.first_bytes(max_label_bytes),
    c => not c.is_space() and c is not ':' | '：' | '`',
  )
  starts_with_colon(rest)
    and label == label.upper_ascii()
    and (@split(label) is some((_, "")) or cut_kanji_hazard("{label}:") is not none)
}

fn starts_with_colon(text: Str) -> Bool { text.chars.first() is some(':' | '：') }

// Skips the （感電） of 危険（感電）：触れない.
fn after_hazard(text: Str) -> Str? {
  from text

  if text.chars.first() is not some('(' | '（') { return none }
  (inside, _) =
    unicode.split_prefix_where(text.first_bytes(max_label_bytes), c => c is not ')' | '）')
  text[inside.size..].strip_prefix(")") else text[inside.size..].strip_prefix("）")
}

// This is true of （感電）： with no text after it.
pub fn is_only_hazard(text: Str) -> Bool {
  after_hazard(text) is some(rest)
    and not rest.chars.any(c => is_alphanumeric(c) or ends_clause(c) or is_quotation_mark(c))
}

// Returns the hazard that `split` leaves out of a lone label, such as 警告（感電）.
pub fn Labels.hazard_of(self, lone_label: Str) -> Text? {
  (before, inside) = unicode.split_suffix_where(lone_label, c => c is not '(' | '（')
  label = try (before.strip_suffix("(") else before.strip_suffix("（"))
  hazard = before[label.size..] + inside
  if @split(label, is_whole_line: true) is none or after_number(hazard) is not none {
    none
  } else {
    hazard
  }
}

// Returns the icon or the kanji that `split` leaves out, if there are any before the label's word.
pub fn Labels.icon_before(self, text: Str, is_whole_line: Bool = false) -> Text? {
  rest = after_icon(text) else return cut_kanji_hazard(text).map(parts => parts.0)
  _ = try @split_at_word(rest, is_whole_line)
  text[..text.size - rest.size]
}

// An icon's own name, as in ![warning] or :warning:, only counts if no label follows it.
fn after_icon(text: Str) -> Str? {
  from text

  text.strip_prefix(":warning:") else (try text.strip_prefix("![")).cut(']').1
}

fn Labels.split_at_word(self, text: Str, is_whole_line: Bool) -> (Severity, Text)? {
  found = try @find_word(text, is_whole_line)
  if found.is_ordinary() { return none }
  (found.level, try found.own_text())
}

// A label's word at the start of a text, which may still be ordinary. In "**Warning 2:** Hot",
// `decoration` is the first **, `rest` follows the 2, and that's divided into `gap` and `body`.
type Candidate {
  level: Severity,
  word: Text,  // This is folded.
  decoration: Str,
  rest: Str,
  gap: Str,
  body: Str,
  is_whole_line: Bool,
}

fn Labels.find_word(self, text: Str, is_whole_line: Bool) -> Candidate? {
  from text

  (decoration, undecorated) = unicode.split_prefix_where(text, is_decoration)

  // Folding drops asterisks, and would make one word of **WARNING**Hot.
  (head, _) =
    unicode.split_prefix_where(undecorated.first_bytes(max_label_bytes), c => c is not '*' | '＊')
  folded = writing.fold(head)
  var after_word: Str = folded
  var level = try @words.eat(edit after_word)
  word = folded[..folded.size - after_word.size]

  var rest = writing.after_folded(undecorated, word)
  if @translation(word, rest) is some((other_level, after_other)) {
    if word.is_ascii() != (@language == :english) { level = other_level }
    rest = after_other
  }

  rest = after_label_number(rest, decoration, is_whole_line) else rest
  (gap, body) = unicode.split_prefix_where(rest, c => is_padding(c) or ends_label(c))
  Candidate { level, word, decoration, rest, gap, body, is_whole_line }
}

fn Candidate.is_marked(self) -> Bool {
  @decoration.chars.any(c => is_alert_sign(c) or c is '!' | ':')
    or (@decoration.trim() == ".." and @gap.starts_with("::"))
}

// This is true of a line of only 警告（感電）.
fn Candidate.has_lone_hazard(self) -> Bool {
  @is_whole_line and is_only_hazard(@body) and not has_colon(@rest)
}

fn Candidate.is_only_word(self) -> Bool {
  @has_lone_hazard() or not @body.chars.any(is_alphanumeric)
}

// Does only decoration follow the word, and no punctuation of a sentence?
fn Candidate.stands_alone(self) -> Bool {
  @has_lone_hazard()
    or not @body.chars.any(c => is_alphanumeric(c) or is_quotation_mark(c) or ends_clause(c))
}

// Each of these rules out a label, in any order.
fn Candidate.is_ordinary(self) -> Bool {
  is_only_word = @is_only_word()
  is_quoted = is_only_word and @decoration.chars.any(is_quotation_mark)
  ends_sentence = is_only_word and not @stands_alone() and not has_colon(@gap)

  // A wrapped line may begin with the word in lower case, so that needs a mark. On a line of its
  // own, any ornament will do.
  is_marked_line = @is_whole_line and is_only_word and @decoration.chars.any(is_ornament)
  is_lower_case = @word.is_ascii() and @word == @word.lower_ascii()
  is_quoted or ends_sentence or (is_lower_case and not @is_marked() and not is_marked_line)
}

// Returns the text after the label, or none if nothing sets the word apart from it. The four steps
// depend on their order, for the reasons that they give.
fn Candidate.own_text(self) -> Text? {
  // A later step would take a lone label's hazard or ornaments for its text.
  if @stands_alone() { return "" }

  // A later step would take the sign of 注意：―10℃ for the label's end.
  if signs.after_label(@rest, is_padding) is some(signed) { return signed }

  // These two never both fit. The gap alone would miss such a label, or end it elsewhere.
  if (@text_from_hazard() else @text_after_closers()) is some(text) { return text }

  if @gap.is_empty() { @text_without_gap() } else { @text_after_gap() }
}

// The text of 危険（感電）：触れない begins with its hazard.
fn Candidate.text_from_hazard(self) -> Text? {
  if starts_with_colon(try after_hazard(@body)) { @body } else { none }
}

// The label has both squares of "■警告■ 高温".
fn Candidate.text_after_closers(self) -> Text? {
  if after_marks(@body, c => closes_decoration(c, @decoration)) is some(text) { return text }

  // The marks of ■警告■高温 need no space after them, but those of /WARNING/log only join words.
  (closers, text) = unicode.split_prefix_where(@body, c => closes_decoration(c, @decoration))
  if closers is "" | "/" | "-" or has_colon(@gap) { none } else { text }
}

// This reads ⚠警告高温です, :::caution[Heat] and 警告－高温です.
fn Candidate.text_without_gap(self) -> Text? {
  follows_sign =
    @decoration.chars.any(is_alert_sign) and not @word.is_ascii() and begins_own_text(@body)
  is_fence_title = @decoration.starts_with(":::") and @body.get(0) is some('[' | '{')
  if follows_sign or is_fence_title { return @body }
  unicode.trim(try (@body.strip_prefix("－") else @body.strip_prefix("−")))
}

// The dash of "Warning - Hot" is enough to make a label, and is part of it.
fn Candidate.text_after_gap(self) -> Text? {
  if after_marks(@body, is_dash) is some(text) { return text }

  is_emphasized = ["*", "__"].any(mark => @decoration.contains(mark) and @gap.contains(mark))
  is_shouted = @word == @word.upper_ascii() and starts_sentence(@body)
  if @is_marked() or is_emphasized or is_shouted or @gap.chars.any(ends_label) {
    @rest[closing_part(@gap, @decoration).size..]
  } else {
    none
  }
}

fn is_alert_sign(c: Char) -> Bool { c is '⚠' | '△' | '▲' }

// With one of these after it, the word is part of a sentence or of a longer noun.
const word_endings = """
  を が の に な です である して します しな する ください
  ランプ ラベル メッセージ マーク 灯 音 表示 事項 書き 区域 点 箇所 部品
  """

// This is true of the 高温です of ⚠警告高温です, but not of the ランプ of ⚠警告ランプ.
fn begins_own_text(text: Str) -> Bool {
  text.chars.first() is some(first)
    and is_alphanumeric(first)
    and not word_endings.words().any(ending => text.starts_with(ending))
}

// A bracket is closed by another character, so "<警告> < 5 kg" has a limit. The first mark of
// ●警告● has already been taken for a bullet.
fn closes_decoration(c: Char, decoration: Str) -> Bool {
  (decoration.chars.has(c) or c == '●') and is_ornament(c) and not "(（[［【《〔<＜".chars.has(c)
}

// If the text begins with marks and then a space, returns the rest of it.
fn after_marks(text: Str, is_mark: fn(Char) -> Bool) -> Text? {
  (marks, rest) = unicode.split_prefix_where(text, is_mark)
  (space, after_space) = unicode.split_prefix_where(rest, c => c.is_space())
  if marks.is_empty() or space.is_empty() { none } else { after_space }
}

// Marks that close nothing belong to the text, as in "警告：**高温**" and "CAUTION: >5 kg".
fn closing_part(gap: Str, decoration: Str) -> Str {
  from gap

  var closing = gap
  for (opener, closer) in [("<", ">"), ("＜", "＞"), ("_", "_"), ("*", "*")] {
    for _ in decoration.count(opener)..gap.count(closer) { closing = closing.trim_suffix(closer) }
  }

  // In 注意＞5kg, the mark is all that sets the label apart.
  if closing.is_empty() { gap } else { closing }
}

fn after_padding(text: Str) -> Str { unicode.split_prefix_where(text, is_padding).1 }

// Reads the "/WARNING" of 警告/WARNING, and returns its level and what follows it.
fn Labels.translation(self, word: Str, after_word: Str) -> (Severity, Str)? {
  from after_word

  (joiner, text) =
    unicode.split_prefix_where(after_word, c => is_padding(c) or c is '/' | '\u{ff0f}' | '(' | '（')
  folded = writing.fold(text.first_bytes(max_label_bytes))
  var after_other: Str = folded
  level = try @words.eat(edit after_other)
  other = folded[..folded.size - after_other.size]
  if joiner.is_empty() or other.is_ascii() == word.is_ascii() { return none }

  rest = writing.after_folded(text, other)
  (marks, body) =
    unicode.split_prefix_where(rest, c => not unicode.is_letter(c) and not ends_clause(c))
  if body.is_empty() or has_colon(marks) { (level, rest) } else { none }
}

fn has_colon(text: Str) -> Bool { text.chars.any(c => c is ':' | '：') }

// Skips "2", "3-1", "(2)", "No. 2" or ②.
fn after_number(text: Str) -> Str? {
  from text

  var rest =
    after_padding(text.strip_prefix("No.") else text.strip_prefix("NO.") else text.trim_prefix("#"))
  is_bracketed = eat(edit rest, "(") or eat(edit rest, "（")
  (written, _) = unicode.split_prefix_where(rest, c => is_numeral(c) or c is '.' | '．' | '-')
  (number, _) = unicode.split_suffix_where(written, c => not is_numeral(c))
  if not is_numeral(try number.chars.first()) { return none }

  rest = rest[number.size..]
  if is_bracketed { rest.strip_prefix(")") else rest.strip_prefix("）") } else { rest }
}

fn is_numeral(c: Char) -> Bool { unicode.is_digit(c) or c is '①'..='⑳' }

// Skips the number of "WARNING 2:", but not that of "WARNING 2 kg" or "CAUTION 5 - 10 kg".
fn after_label_number(after_word: Str, decoration: Str, is_whole_line: Bool) -> Str? {
  from after_word

  if after_word.starts_with("_") { return none }

  rest = try after_number(after_padding(after_word))
  (marks, text) = unicode.split_prefix_where(
    rest,
    c => is_padding(c) or ends_label(c) or is_dash(c) or closes_decoration(c, decoration),
  )
  if starts_with_colon(after_padding(marks)) or after_padding(marks).starts_with("】") {
    return rest
  }

  if after_hazard(text) is some(after) and starts_with_colon(after) { return rest }
  if text.is_empty() or is_only_hazard(text) {
    return if is_whole_line { rest } else { none }
  }

  is_set_apart = marks is "－" | "−" | "―" | "—"
    or marks.chars.any(c => c != '-' and closes_decoration(c, decoration))
    or (marks.chars.any(c => c.is_space())
      and not unicode.trim(marks).is_empty()
      and marks.chars.last() != '-')
  begins_text =
    starts_sentence(text) and text.chars.first() is some(first) and not is_numeral(first)
  if (is_set_apart and begins_text) or marks.chars.has(writing.inner_break) { rest } else { none }
}

fn is_dash(c: Char) -> Bool { c is '-' | '–' | '−' | '－' }

// This is true of "Hot surface" and 高温です, but not of "LABELS" or "indicates a hazard".
fn starts_sentence(text: Str) -> Bool {
  if not writing.starts_with_letter(text) { return true }
  text.get(0) is some('A'..='Z')
    and (text != text.upper_ascii() or not text.is_ascii() or text.ends_with("."))
}
