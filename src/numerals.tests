import ./spelling { in_kanji, in_words }

fn reads_as(text: Str, expected: Fraction, left: Str = "") -> Bool {
  folded = writing.fold(text)
  var rest: Str = folded
  eat_numeral(edit rest) is some(numeral) and numeral.value.equals(expected) and rest == left
}

test "digits" {
  expect reads_as(each("1,200.50", "１，２００．５", "1.2005×10³", "12005e-1"), Fraction(2401, 2))
  expect reads_as(".5", Fraction(1, 2)) and reads_as("10⁻³", Fraction(1, 1000))
  expect reads_as("1,25", Fraction(1), ",25") and reads_as("1,2345", Fraction(1), ",2345")
  expect reads_as("5.", Fraction(5), ".") and reads_as("1E500", Fraction(1), "E500")
}

test "Japanese numerals" {
  expect reads_as(each("一万二千", "1万2千", "1万2000", "1.2万", "一二〇〇〇"), Fraction(12_000))
  expect reads_as(each("十点五", "一〇・五"), Fraction(21, 2))
  expect reads_as("零点二五", Fraction(1, 4)) and reads_as("三点支持", Fraction(3), "点支持")
}

test "English words" {
  expect reads_as(
    each("Two thousand five hundred", "twenty-five hundred", "2.5 thousand"),
    Fraction(2500),
  )
  expect reads_as("one hundred and five", Fraction(105))
  expect reads_as("five and six", Fraction(5), " and six")
  expect reads_as("two five-meter cables", Fraction(2), " five-meter cables")
}

test "fractions" {
  expect reads_as(
    each("1 1/2", "1½", "1-1/2", "one and a half", "2分の3", "二分の三"),
    Fraction(3, 2),
  )
  expect reads_as("50/60", Fraction(50), "/60") and reads_as("1/0", Fraction(1), "/0")
  expect reads_as("0分の1", Fraction(0), "分の1") and reads_as("5分の休憩", Fraction(5), "分の休憩")
}

test "other text is left alone" {
  text = each("", ".", "tension", "点五", "mm")
  var rest: Str = text
  expect eat_numeral(edit rest) is none
  expect rest == text
}

type Digit = Int where 0 <= it <= 9

test "a number means the same however it's written" (digits: [Digit; 9]) {
  var n = 0
  for digit in digits { n = n * 10 + digit }

  var full_width = ""
  for c in "{n}".chars { full_width.push_char(Char(Int(c) + 0xfee0)) }

  (kanji, words): (Text, Text) = if n == 0 { ("零", "zero") } else { (in_kanji(n), in_words(n)) }
  for written in ["{n}", n.with_commas(), full_width, kanji, words] {
    expect reads_as(written, Fraction(n))
  }
}

fn digit_in_words(digit: Digit) -> Text {
  if digit == 0 { "zero" } else { in_words(digit) }
}

test "a decimal means the same in words" (whole: Digit, tenths: Digit, hundredths: Digit) {
  words = "{digit_in_words(whole)} point {digit_in_words(tenths)} {digit_in_words(hundredths)}"
  expect reads_as(words, Fraction(100 * whole + 10 * tenths + hundredths, 100))
  expect reads_as("{digit_in_words(whole)} point contact", Fraction(whole), " point contact")
}

test "two round numbers with an and between them stay two" (first: Digit, second: Digit) {
  for size in [100, 1000, 1_000_000] {
    (low, high) = (max(first, 1) * size, max(second, 1) * size)
    expect reads_as("{in_words(low)} and {in_words(high)}", Fraction(low), " and {in_words(high)}")
  }

  expect reads_as("one hundred and five thousand", Fraction(105_000))
}
