// Reads a number together with its unit or its counter, from folded text.
import ./fraction { Fraction }
import ./numerals
import ./phrases { Phrases }
import ./units { Unit }
import ./writing { eat, starts_with_digit, starts_with_letter }

// A bare number has no unit, and may take a neighbor's. One with a counter has the unit `number`.
pub data Measure {
  amount: Fraction,
  unit: Unit?,
  is_implied: Bool = false,
  has_noun: Bool = false,  // It's bare, but what it counts follows it, as in "4 bolts".
  start: Int = 0,          // This is where it is in the text of its `tokens.Split`.
}

// Some of these are only here so that 3分割 isn't read as three minutes, or 3D as a code.
const counters = [
  "本,個,台,枚,回,つ,人,名,組,対,式,件,点,軸,相,極,芯,層,段,桁,倍,種,面,列,行,方向,系統,ピン,ページ",
  "箇所,個所,か所,ヶ所,カ所,章,節,項,条,番,号,版,月,分割,分岐,分類,分解,割り",
  "st,nd,rd,th,D,pcs,times",
]

const unit_spellings = list_unit_spellings()

fn list_unit_spellings() -> Phrases<Unit> {
  var spellings = phrases.empty<Unit>()
  for listed in counters { spellings.add_words(listed, :number) }
  for unit in Unit.all {
    if unit == :number { continue }
    for pattern in unit.spellings.split(',') {
      for spelling in expand(pattern) {
        is_word = spelling.char_count() >= 3 and spelling == spelling.lower_ascii()
        spellings.add(spelling, unit, ignores_case: is_word)
      }
    }
  }

  spellings
}

fn expand(pattern: Str) -> List<Text> {
  var spellings = List<Text>()
  for plural in ["", "s"] {
    for product in ["·", " · ", " ", "-", ".", ""] {
      for power in ["^", ""] {
        spellings.push_unique(
          pattern.replace("(s)", plural).replace("·", product).replace("^", power)
        )
      }
    }
  }

  spellings
}

// The word "in" is a preposition unless one of these follows it, or no word does.
const words_after_inches = phrases.of<Bool>([
  (true, "or,to,and,x,of,from,per,long,wide,high,deep,thick,apart,away,max,min,maximum,minimum"),
])

fn starts_with_preposition(text: Str) -> Bool {
  var next = text.strip_prefix("in ") else return text.starts_with("in-line")
  (starts_with_letter(next) or starts_with_digit(next))
    and words_after_inches.eat(edit next) is none
}

pub table rate_of(unit: Unit, per: Unit) -> Unit? {
  :millimeter | :second => :mm_per_second
  :centimeter | :second => :cm_per_second
  :meter      | :second => :meter_per_second
  :inch       | :second => :inch_per_second
  :foot       | :second => :foot_per_second
  :degree     | :second => :degree_per_second
  :radian     | :second => :radian_per_second
  :millimeter | :minute => :mm_per_minute
  :centimeter | :minute => :cm_per_minute
  :meter      | :minute => :meter_per_minute
  :turn       | :minute => :rpm
  :liter      | :minute => :liter_per_minute
  :kilometer  | :hour   => :km_per_hour
  _           | _       => none
}

pub fn eat_unit(edit rest: Str) -> Unit? {
  if starts_with_preposition(rest) and not rest.starts_with("in lb") { return none }

  unit = try unit_spellings.eat(edit rest)
  var ahead = rest.trim_start()
  per = eat_per(edit ahead) else return unit
  rate = rate_of(unit, per) else return unit
  rest = ahead
  rate
}

// Reads a unit only if it can't be a word or a name, as N·m and kgf can't, but A, Bar and 分 can.
pub fn eat_symbol(edit rest: Str) -> Unit? {
  var ahead = rest
  unit = try eat_unit(edit ahead)
  written = rest[..rest.size - ahead.size]
  is_word = written.bytes.all(byte => byte.is_letter() or byte == ' ')
    and (written.size == 1
      or written is "in" | "min"
      or (written.size > 2 and written != unit.symbol()))
  if is_word or unit == :number or written.chars.any(writing.is_japanese) { return none }

  rest = ahead
  unit
}

const per_words = phrases.of<Bool>([(true, "/,per,every,each,毎")])

const periods = phrases.of<Unit>([
  (:second, "秒速"),
  (:minute, "分速,a minute"),
  (:hour, "時速,毎時,毎時間,an hour,hourly"),
  (:day, "a day,daily,日常点検,日次"),
  (:week, "a week,weekly,週次"),
  (:month, "毎月,月次,a month,monthly"),
  (:year, "年次,a year,yearly,annual,annually"),
])

const frequency_periods =
  phrases.of<Unit>([(:day, "日に"), (:week, "週,週に"), (:month, "月,月に"), (:year, "年,年に")])

// Reads the 年に of 年に2回.
fn eat_frequency(edit rest: Str) -> Unit? {
  var count = rest
  period = try frequency_periods.eat(edit count)
  var counter = count
  _ = try numerals.eat_numeral(edit counter)
  if not counter.starts_with("回") and not counter.starts_with("度") { return none }
  rest = count
  period
}

// Reads the second half of a rate, such as "/min", "per day", "daily" or 毎秒.
pub fn eat_per(edit rest: Str) -> Unit? {
  if (periods.eat(edit rest) else eat_frequency(edit rest)) is some(period) { return period }

  var ahead = rest
  _ = try per_words.eat(edit ahead)
  ahead = ahead.trim_start()
  unit = try unit_spellings.eat(edit ahead)
  if unit.dimension is not :time | :calendar_time | :length | :area | :volume or unit == :inch {
    return none
  }

  rest = ahead
  unit
}

// Reads what makes a compound of a unit, such as the ·s of N·s or the /rad of N·m/rad.
pub fn eat_unit_ending(edit rest: Str) -> Text {
  var ending = ""
  while eat_factor(edit rest) is some(factor) { ending.add(factor) }
  ending
}

const factor_signs = phrases.of<Char>([('·', "·,-"), ('/', "/,per")])

// By itself, "Rev." is a revision.
const factor_spellings = phrases.of<Unit>([(:turn, "rev")])

// A dot or a slash may as well divide a list, as in 100V・Aタイプ or 24V/A1.
fn eat_factor(edit rest: Str) -> Text? {
  var ahead = if rest.starts_with(" per ") { rest[1..] } else { rest }
  var period = ahead
  if eat_per(edit period) is not none { return none }

  sign = try factor_signs.eat(edit ahead)
  if sign == '/' { ahead = ahead.trim_start() }
  first = try ahead.chars.first()
  unit = try (unit_spellings.eat(edit ahead) else factor_spellings.eat(edit ahead))
  is_unit = if sign == '·' {
    first is 'a'..='z'
  } else {
    not writing.is_japanese(first) or unit.dimension == :angle
  }

  if not is_unit or unit == :number or starts_with_digit(ahead) { return none }

  rest = ahead
  "{sign}{unit.symbol()}"
}

const measures_in_words = phrases.of<(Int, Unit)>([
  ((30, :minute), "half an hour"),
  ((12, :hour), "half a day,半日"),
  ((6, :month), "half a year,半年"),
  ((180, :degree), "half a turn,half turn,半回転"),
  ((90, :degree), "quarter turn,quarter of a turn"),
  ((2, :number), "twice"),
])

// Round brackets may hold a name, as in "Use 2 (A)", so they need a symbol.
fn eat_bracketed_unit(edit rest: Str) -> Unit? {
  var ahead = rest
  is_square = eat(edit ahead, "[")
  if not is_square and not eat(edit ahead, "(") { return none }

  unit = if is_square { try eat_unit(edit ahead) } else { try eat_symbol(edit ahead) }
  rest = try ahead.strip_prefix(if is_square { "]" } else { ")" })
  unit
}

const padding = ascii_set(" _")

// Reads "25 N·m", "10-mm", 四本 or a bare number, without its sign.
pub fn eat_measure(edit rest: Str) -> Measure? {
  if measures_in_words.eat(edit rest) is some((amount, unit)) {
    return Measure { amount: Fraction(amount), unit }
  }

  // English may say "one half" for it, or only "half".
  if eat(edit rest, "半分") {
    return Measure { amount: Fraction(1, 2), unit: :number, is_implied: true }
  }

  start = rest
  numeral = try numerals.eat_numeral(edit rest)
  amount = numeral.value
  var ahead = rest.strip_prefix("-") else rest.trim_start_chars(padding)
  if numeral.style == :fraction_words { _ = eat(edit ahead, "of a ") or eat(edit ahead, "of an ") }
  unit = (eat_unit(edit ahead) else eat_bracketed_unit(edit ahead)) else {
    // A lone kanji is usually part of a word, as in 二重, and "one" and "zero" are seldom counts.
    is_implied = match numeral.style {
      :digits | :fraction_words => false
      :kanji => start[..start.size - rest.size].char_count() == 1
      :words => amount.is_at_most(Fraction(1))
    }

    return Measure { amount, unit: none, is_implied, has_noun: starts_with_noun(ahead, amount) }
  }

  is_repetition =
    numeral.style == :kanji and rest.starts_with("度") and amount.is_at_most(Fraction(3))
  is_calendar_year = rest.starts_with("年") and Fraction(1900).is_at_most(amount)
  is_ordinal = rest.starts_with("月") or rest.starts_with("章") or rest.starts_with("番")
  rest = ahead
  if unit == :number or is_repetition or is_calendar_year {
    // English says "a bolt" for ボルト1本.
    return Measure {
      amount,
      unit: :number,
      is_implied: amount.equals(Fraction(1)) and not is_ordinal,
    }
  }

  if eat(edit rest, "半") { return Measure { amount: amount.plus(Fraction(1, 2)), unit } }
  eat_smaller_parts(edit rest, amount, unit)
}

pub fn starts_with_japanese_noun(text: Str) -> Bool {
  text.chars.first().map(writing.script_of) is some(:kanji | :katakana)
    and not ["以", "未満", "超", "程度", "前後", "最"].any(word => text.starts_with(word))
}

fn starts_with_noun(text: Str, count: Fraction) -> Bool {
  if starts_with_japanese_noun(text) { return true }

  word = text[..text.skip(0, lower_case)]
  if word.size <= 3 or word is "plus" | "minus" | "maximum" | "minimum" | "through" { return false }
  word.ends_with("s") or count.equals(Fraction(1))
}

const lower_case = ascii_set_where(c => c is 'a'..='z')

table subdivision(unit: Unit) -> (Int, Unit)? {
  :year   => (12, :month)
  :hour   => (60, :minute)
  :minute => (60, :second)
  :foot   => (12, :inch)
  :pound  => (16, :ounce)
  else    => none
}

// Reads the rest of 1時間30分 or "5 ft 3 in", and returns the total in the smallest unit.
fn eat_smaller_parts(edit rest: Str, amount: Fraction, unit: Unit) -> Measure {
  whole = Measure { amount, unit }
  (parts, smaller) = subdivision(unit) else return whole
  var ahead = rest.trim_start().trim_prefix("and ")
  numeral = numerals.eat_numeral(edit ahead) else return whole
  ahead = ahead.trim_start()
  if eat_unit(edit ahead) != smaller or Fraction(parts).is_at_most(numeral.value) { return whole }

  rest = ahead
  eat_smaller_parts(edit rest, amount.times(Fraction(parts)).plus(numeral.value), smaller)
}
