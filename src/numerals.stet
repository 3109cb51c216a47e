// Reads a number from folded text, whether it's in digits, in kanji or in English words.
// Each `eat_` function removes what it reads, and leaves `rest` alone if it returns none.
import ./fraction { Fraction }
import ./phrases
import ./writing { digit_set, eat, starts_with_digit }

pub type Style = digits | kanji | words | fraction_words
pub data Numeral { value: Fraction, style: Style }

pub fn eat_numeral(edit rest: Str) -> Numeral? {
  if eat_english_fraction(edit rest) is some(value) {
    return Numeral { value, style: :fraction_words }
  }

  if eat_english(edit rest) is some(value) {
    part = if eat(edit rest, " and a half") {
      Fraction(1, 2)
    } else {
      eat_english_places(edit rest) else Fraction(0)
    }

    return Numeral { value: value.plus(part), style: :words }
  }

  style: Style = if rest.first_chars(1).is_ascii() { :digits } else { :kanji }
  value = try (eat_fraction(edit rest) else eat_with_multipliers(edit rest))
  Numeral { value: eat_continuation(edit rest, value) else value, style }
}

pub fn eat_digits(edit rest: Str) -> Text {
  digits: Text = rest[..rest.skip(0, digit_set)]
  rest = rest[digits.size..]
  digits
}

// Reads the rest of "1 000". A group has to begin with 0, since "2 100 mm bolts" has two numbers.
fn eat_spaced_groups(edit rest: Str) -> Text? {
  var end = 0
  while rest[end..].starts_with(" ") and rest.skip(end + 1, digit_set) == end + 4 { end += 4 }

  groups = rest[..end]
  if not groups.contains(" 0") { return none }

  rest = rest[end..]
  groups.replace(" ", "")
}

// Reads 12, 1,200.5 or .5. A comma belongs to the number only if exactly three digits follow it.
fn eat_decimal(edit rest: Str) -> Fraction? {
  var digits = eat_digits(edit rest)
  may_have_commas = 1 <= digits.size <= 3 and digits != "0"
  if may_have_commas and eat_spaced_groups(edit rest) is some(groups) { digits += groups }
  while may_have_commas and rest.starts_with(",") and rest.skip(1, digit_set) == 4 {
    digits += rest[1..4]
    rest = rest[4..]
  }

  if rest.strip_prefix(".") is some(places) and starts_with_digit(places) {
    rest = places
    digits += ".{eat_digits(edit rest)}"
  }

  Fraction.parse(digits)
}

const kanji_digits = phrases.of<Int>([
  (0, "〇,零"),
  (1, "一,壱"),
  (2, "二,弐"),
  (3, "三"),
  (4, "四"),
  (5, "五"),
  (6, "六"),
  (7, "七"),
  (8, "八"),
  (9, "九"),
])

fn eat_kanji_digits(edit rest: Str) -> Text {
  var digits = ""
  while kanji_digits.eat(edit rest) is some(digit) { digits.add_int(digit) }
  digits
}

// Reads 二〇二四, 二点五 or 二·五. After a multiplier it may begin at its point, as in 十点五.
fn eat_kanji_decimal(edit rest: Str, follows_multiplier: Bool) -> Fraction? {
  var digits = eat_kanji_digits(edit rest), ahead = rest
  if (follows_multiplier or not digits.is_empty())
      and (eat(edit ahead, "点") or eat(edit ahead, "·")) {
    places = eat_kanji_digits(edit ahead)
    if not places.is_empty() {
      digits += ".{places}"
      rest = ahead
    }
  }

  Fraction.parse(digits)
}

// These are powers of ten.
const multipliers =
  phrases.of<Int>([(1, "十"), (2, "百"), (3, "千"), (4, "万"), (8, "億"), (12, "兆")])

// Reads a decimal by itself, or with multipliers, as in 二十五, 1万2千 or 1.5億.
fn eat_with_multipliers(edit rest: Str) -> Fraction? {
  start = rest.size
  var myriads = Fraction(0), group = Fraction(0)
  loop {
    coefficient = eat_decimal(edit rest) else eat_kanji_decimal(edit rest, rest.size < start)
    exponent = multipliers.eat(edit rest) else {
      if rest.size == start { return none }
      return myriads.plus(group).plus(coefficient else Fraction(0))
    }

    if exponent < 4 {
      group = group.plus((coefficient else Fraction(1)).times_ten_to_the(exponent))
    } else {
      // 万, 億 and 兆 multiply the whole group before them.
      unwritten = Fraction(if group.equals(Fraction(0)) { 1 } else { 0 })
      myriads = myriads.plus(group.plus(coefficient else unwritten).times_ten_to_the(exponent))
      group = Fraction(0)
    }
  }
}

// A plain slash usually offers a choice, as in 50/60 Hz, so only these are read as fractions.
fn is_everyday_fraction(top: Int, bottom: Int) -> Bool {
  top == 1 or (top < bottom and bottom is 3 | 4 | 8 | 16 | 32 | 64 and top.gcd(bottom) == 1)
}

fn eat_fraction(edit rest: Str) -> Fraction? {
  var ahead = rest
  top = try eat_digits(edit ahead).to_int()
  has_fraction_slash = eat(edit ahead, "\u{2044}")
  if not has_fraction_slash and not eat(edit ahead, "/") { return none }

  bottom = try fraction.Positive.of(try eat_digits(edit ahead).to_int())
  if not has_fraction_slash and not is_everyday_fraction(top, bottom) { return none }
  if ahead.strip_prefix(".") is some(places) and starts_with_digit(places) { return none }

  rest = ahead
  Fraction(top, bottom)
}

// Reads the -3 of 10^-3. With more than two digits it's more likely part of a code, such as 1E500.
fn eat_exponent(edit rest: Str) -> Int? {
  var ahead = rest.trim_prefix("+")
  sign = if eat(edit ahead, "-") { -1 } else { 1 }
  digits = eat_digits(edit ahead)
  if digits.size > 2 { return none }

  exponent = try digits.to_int()
  rest = ahead
  sign * exponent
}

type Continuation = exponent | numerator | and_a_half | scale(Int)

const continuations = phrases.of<Continuation>([
  (:exponent, "×10^,× 10^,x10^,x 10^"),
  (:numerator, "分の"),
  (:and_a_half, "and a half"),
  (:scale(3), "thousand"),
  (:scale(6), "million"),
  (:scale(9), "billion"),
])

// Reads the rest of 1 1/2, 1.5×10^3, 10^3, 1e-3, 3分の2 or 2 million, and returns the whole value.
fn eat_continuation(edit rest: Str, first: Fraction) -> Fraction? {
  var ahead = rest.trim_start()
  value = match continuations.eat(edit ahead) {
    some(:exponent) => first.times_ten_to_the(try eat_exponent(edit ahead))
    some(:numerator) => try (try eat_with_multipliers(edit ahead)).over(first)
    some(:and_a_half) => first.plus(Fraction(1, 2))
    some(:scale(exponent)) => first.times_ten_to_the(exponent)
    none => if rest.starts_with(" ") or eat(edit ahead, "-") {
      first.plus(try eat_fraction(edit ahead))
    } else if eat(edit ahead, "e") or eat(edit ahead, "E") {
      first.times_ten_to_the(try eat_exponent(edit ahead))
    } else if eat(edit ahead, "^") and first.equals(Fraction(10)) {
      Fraction(1).times_ten_to_the(try eat_exponent(edit ahead))
    } else {
      return none
    }
  }

  rest = ahead
  value
}

const number_words = phrases.of<Int>(list_number_words())

fn list_number_words() -> List<(Int, Str)> {
  var listed: List<(Int, Str)> = [(100, "hundred"), (1000, "thousand"), (1_000_000, "million")]
  for at, word in "zero one two three four five six seven eight nine ten".words().list() {
    listed.push((at, word))
  }

  for at, word in "eleven twelve thirteen fourteen fifteen sixteen seventeen eighteen nineteen".words()
      .list() {
    listed.push((11 + at, word))
  }

  for at, word in "twenty thirty forty fifty sixty seventy eighty ninety".words().list() {
    listed.push((20 + 10 * at, word))
  }

  listed
}

// "Twenty five" is one number, but "two five" and "five and six" are two.
fn can_follow(previous: Int, joiner: Str, word: Int) -> Bool {
  if word >= 100 { return joiner != " and " and previous < word }
  previous >= 100 or (joiner != " and " and previous >= 20 and 1 <= word <= 9)
}

fn eat_english(edit rest: Str) -> Fraction? {
  var word = try number_words.eat(edit rest)
  var thousands = Fraction(0), group = Fraction(if word >= 100 { 1 } else { 0 })
  loop {
    if word < 100 {
      group = group.plus(Fraction(word))
    } else if word == 100 {
      group = group.times(Fraction(word))
    } else {
      thousands = thousands.plus(group.times(Fraction(word)))
      group = Fraction(0)
    }

    joiner = [" and ", " ", "-"].first_where(joiner => rest.starts_with(joiner)) else break
    var ahead = rest[joiner.size..]
    next = number_words.eat(edit ahead) else break
    if not can_follow(word, joiner, next) { break }

    // "One hundred and two hundred" is two numbers.
    var multiplier = ahead.trim_start()
    if joiner == " and " and number_words.eat(edit multiplier) == word { break }
    (word, rest) = (next, ahead)
  }

  thousands.plus(group)
}

// Each has its number, and whether it's in the plural.
const denominators = list_denominators()

fn list_denominators() -> phrases.Phrases<(fraction.Positive, Bool)> {
  var listed = phrases.of<(fraction.Positive, Bool)>([((2, false), "half"), ((2, true), "halves")])
  small: List<(fraction.Positive, Str)> = [
    (3, "third"),
    (4, "fourth"),
    (4, "quarter"),
    (5, "fifth"),
    (6, "sixth"),
    (7, "seventh"),
    (8, "eighth"),
    (9, "ninth"),
  ]
  for (number, word) in small + [
    (10, "tenth"),
    (12, "twelfth"),
    (16, "sixteenth"),
    (100, "hundredth"),
    (1000, "thousandth"),
  ] {
    listed.add_words(word, (number, false))
    listed.add_words("{word}s", (number, true))
  }

  listed
}

// Reads "two thirds", "three-quarter" or "a third", but no rank, as in "twenty-third",
// "a third bolt" or "one third-party tool".
fn eat_english_fraction(edit rest: Str) -> Fraction? {
  var ahead = rest
  has_article = eat(edit ahead, "a ") or eat(edit ahead, "A ")
  top = if has_article { Fraction(1) } else { try eat_english(edit ahead) }
  has_hyphen = not has_article and eat(edit ahead, "-")
  if not has_article and not has_hyphen and not eat(edit ahead, " ") { return none }

  (bottom, is_plural) = try denominators.eat(edit ahead)
  is_fraction = if has_article {
    not is_plural and (ahead.starts_with(" of ") or ahead.trim_end_chars(".").is_empty())
  } else {
    is_plural or (top.equals(Fraction(1)) or (has_hyphen and not Fraction(bottom).is_at_most(top)))
  }

  if not is_fraction or ahead.trim_prefix("-").trim_start().starts_with("party") { return none }

  rest = ahead
  top.times(Fraction(1, bottom))
}

// Reads the " point two five" of "one point two five".
fn eat_english_places(edit rest: Str) -> Fraction? {
  var ahead = try rest.strip_prefix(" point"), decimal = "."
  while eat(edit ahead, " ") and number_words.eat(edit ahead) is some(digit) and digit <= 9 {
    decimal.add_int(digit)
    rest = ahead
  }

  Fraction.parse(decimal)
}
