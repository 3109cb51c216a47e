fn measure_of(text: Str) -> Measure {
  folded = writing.fold(text)
  var rest: Str = folded
  eat_measure(edit rest) else panic("the test's text begins with a number")
}

fn reads_as(text: Str, amount: Int, unit: Unit?) -> Bool {
  measure = measure_of(text)
  measure.amount.equals(Fraction(amount)) and measure.unit == unit
}

test "every spelling reads as its own unit" {
  for unit in Unit.all.filter(unit => unit != :number) {
    for pattern in unit.spellings.split(',') {
      for spelling in expand(pattern) {
        expect (spelling, measure_of("7 {spelling}").unit) == (spelling, some(unit))
      }
    }
  }
}

test "one unit has many spellings" {
  expect reads_as(
    each("25Nm", "25 N-m", "２５Ｎ・ｍ", "二十五ニュートンメートル", "25 Newton meters"),
    25,
    :newton_meter,
  )
  expect reads_as(
    each("250 mm/s", "250㎜\u{ff0f}秒", "250 mm per second", "250ミリ毎秒"),
    250,
    :mm_per_second,
  )
  expect reads_as(each("2 mm²", "2㎟"), 2, :square_millimeter)
}

test "case tells symbols apart" {
  expect reads_as("5 mΩ", 5, :milliohm) and reads_as("5 MΩ", 5, :megohm)
  expect reads_as("5 nm", 5, :nanometer) and reads_as("5 Nm", 5, :newton_meter)
}

test "a word that begins like a unit isn't one" {
  expect reads_as(each("4 motors", "4 in the base", "4 Amber lamps"), 4, none)
  expect reads_as("4 in long", 4, :inch) and reads_as("3分割", 3, :number)
  expect reads_as("2024年", 2024, :number) and reads_as("二度", 2, :number)
}

test "mixed units add up" {
  expect reads_as(each("1時間30分", "1 hour and 30 minutes"), 90, :minute)
  expect reads_as("5 ft 3 in", 63, :inch) and reads_as("半年", 6, :month)
  expect measure_of("1時間半").amount.equals(Fraction(3, 2))
}

test "a count of one is only implied" {
  expect measure_of(each("one of them", "1本", "一般")).is_implied
  expect not measure_of(each("1", "one meter", "2本", "二十五")).is_implied
}
