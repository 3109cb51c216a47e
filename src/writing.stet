// The scripts that manuals are written in, and the folding of their variant forms into one.
import unicode

pub table Language | title: Str {
  japanese         | "Japanese"
  english          | "English"
}

pub type Script = kanji | hiragana | katakana | other

pub table script_of(c: Char) -> Script {
  '一'..='\u{9fff}' or '々' or '〇' => :kanji
  'ぁ'..='ゖ'                       => :hiragana
  'ァ'..='ヺ' or 'ー' or 'ｦ'..='ﾟ'  => :katakana
  else                              => :other
}

// This stands for a break inside a line, such as <br>. It's a space, but a label may follow it.
pub const inner_break: Char = '\u{2028}'

pub fn is_japanese(c: Char) -> Bool { script_of(c) != :other }

// A Japanese manual may have any number of Latin letters, and an English one some Japanese.
pub fn Language.is_ruled_out_for(self, text: Str) -> Bool {
  japanese_letters = text.char_list().count(is_japanese)
  latin_letters = text.bytes.count(byte => byte.is_letter())
  match self {
    :japanese => japanese_letters == 0 and latin_letters > 0
    :english => japanese_letters > latin_letters
  }
}

pub const digit_set = ascii_set("0123456789")

pub fn starts_with_digit(text: Str) -> Bool { text.get(0) is some('0'..='9') }
pub fn starts_with_letter(text: Str) -> Bool { text.get(0) is some('a'..='z' | 'A'..='Z') }

pub fn ends_in_operand(text: Str) -> Bool {
  text.bytes.last() is some('0'..='9' | 'a'..='z' | 'A'..='Z' | '%') or text.ends_with("°")
}

pub fn ends_in_numeral(text: Str) -> Bool {
  text.chars.last() is some(last) and "0123456789一二三四五六七八九十".chars.has(last)
}

// Removes `prefix` from the front of `rest`, if it's there.
pub fn eat(edit rest: Str, prefix: Str) -> Bool {
  rest = rest.strip_prefix(prefix) else return false
  true
}

fn is_superscript(c: Char) -> Bool { c is '¹' | '²' | '³' | '⁰' | '⁴'..='⁻' }

table plain_form(c: Char) -> Char {
  '‐'..='–' or '−'          => '-'
  '〜' or '∼'               => '~'
  '・' or '⋅' or '∙' or '•' => '·'
  '\u{2215}'                => '/'
  '’'                       => '\''
  '≦' or '⩽'                => '≤'
  '≧' or '⩾'                => '≥'
  '\t' or '\u{2028}'        => ' '
  else                      => c
}

fn distance(first: Char, c: Char) -> Int { Int(c) - Int(first) }

// NFKC alone would run the digits of 10³ or 1½ together, and split a number at its thin spaces.
fn protect_numbers(text: Str) -> Text {
  var protected = "", previous = Char(' ')
  for c in text.chars {
    if is_superscript(c) and not is_superscript(previous) { protected.push('^') }
    if c is '¼'..='¾' | '⅐'..='⅞' { protected.push(' ') }
    match c {
      '①'..='⑳' | '㉑'..='㉟' | '㊱'..='㊿' => protected.add("({c})")
      // NFKC leaves these alone. The first are three sets of ten.
      '❶'..='➓' => protected.add("({distance('❶', c) % 10 + 1})")
      '⓫'..='⓴' => protected.add("({distance('⓫', c) + 11})")
      '⓵'..='⓾' => protected.add("({distance('⓵', c) + 1})")
      'º' | '˚' => protected.add("°")
      '\u{2009}' | '\u{202f}' => protected.push_char(thin_space)
      else => if not unicode.is_default_ignorable(c) { protected.push_char(c) }
    }

    previous = c
  }

  protected
}

// This stands in for a thin space, since NFKC leaves it alone.
const thin_space: Char = '\u{2063}'

fn is_alphanumeric(c: Char?) -> Bool { c is some('0'..='9' | 'a'..='z' | 'A'..='Z') }

// Gives full-width letters, unit symbols such as ㎜, dashes and the like one form each, and drops
// Markdown's emphasis and repeated spaces.
pub fn fold(text: Str) -> Text {
  chars = unicode.nfkc(protect_numbers(text)).char_list()
  var folded = ""
  for at, c in chars {
    (before, after) = (chars.get(at - 1), chars.get(at + 1))
    is_in_number = before is some('0'..='9') and after is some('0'..='9')
    match plain_form(c) {
      '*' if is_in_number => folded.add("×")
      '*' | '`' | '\\' => {}
      'ー' if is_alphanumeric(before) and is_alphanumeric(after) => folded.push('-')
      'ー' if after is some('0'..='9') and before.map(script_of) != :katakana => folded.push('-')
      space if space == thin_space and is_in_number => folded.push(',')
      space if space == ' ' or space == thin_space => if not folded.ends_with(" ") {
        folded.push(' ')
      }
      plain => folded.push_char(plain)
    }
  }

  folded
}

// Given how `text` begins once it's folded, returns the rest of it as it was written.
pub fn after_folded(text: Str, folded_prefix: Str) -> Str {
  from text

  var rest = text
  while fold(text[..text.size - rest.size]).size < folded_prefix.size {
    _ = rest.next_char() else panic("the text begins with the prefix")
  }

  rest
}

test "variant forms are folded" {
  expect fold("ＲＸ－２００：２５．５　Ｎ・ｍ") == "RX-200:25.5 N·m"
  expect fold("−１０℃～４０℃、５㎏、ﾎﾞﾙﾄ") == "-10°C~40°C、5kg、ボルト"
  expect fold("ＲＸー２００のモーター") == "RX-200のモーター"
  expect fold("**25**  `mm`") == "25 mm"
}

test "folding doesn't run two numbers together, or split one" {
  expect fold("10³ 1½ 2① 10*20") == "10^3 1 1\u{2044}2 2(1) 10×20"
  expect fold("1\u{2009}000\u{2009}mm 2\u{200b}5") == "1,000 mm 25"
}
