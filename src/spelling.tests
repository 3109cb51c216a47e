// Spells a positive number for the tests. It uses none of the program's code.

pub fn in_kanji(n: Int) -> Text {
  for (size, name) in [(100_000_000, "億"), (10_000, "万"), (1000, "千"), (100, "百"), (10, "十")] {
    if n >= size {
      count = if n / size == 1 and size <= 1000 { "" } else { in_kanji(n / size) }
      return "{count}{name}{in_kanji(n % size)}"
    }
  }

  ["", "一", "二", "三", "四", "五", "六", "七", "八", "九"][n]
}

pub fn in_words(n: Int) -> Text {
  for (size, name) in [(1_000_000, "million"), (1000, "thousand"), (100, "hundred")] {
    if n >= size {
      return "{in_words(n / size)} {name} {in_words(n % size)}".trim()
    }
  }

  tens = "twenty thirty forty fifty sixty seventy eighty ninety".words().list()
  if n >= 20 {
    return "{tens[n / 10 - 2]}-{in_words(n % 10)}".trim_suffix("-")
  }

  teens = "ten eleven twelve thirteen fourteen fifteen sixteen seventeen eighteen nineteen"
  if n >= 10 { return teens.words().list()[n - 10] }
  ["", "one", "two", "three", "four", "five", "six", "seven", "eight", "nine"][n]
}
