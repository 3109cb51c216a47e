fn outline(sentence: Str) -> Text {
  names = split(writing.fold(sentence)).tokens.map(token => match token {
    :measure(measure) => "[{measure.unit?.name else "bare"}]"
    :per(unit) => "/{unit.name}"
    :code(code) => code
    :cue(_) => "cue"
    :word => "word"
    :mark => "."
  })

  names.join(" ")
}

test "a sentence splits into measures, codes, cues and words" {
  expect outline("Ｍ６ボルトを約２５Ｎ・ｍ以下で") == "M6 word . [newton_meter] cue cue"
  expect outline("Tighten RX-200 to at most 25 N·m.") == "word RX-200 cue cue [newton_meter] ."
}

test "digits and letters together are a code unless the letters are a unit" {
  expect outline("6204ZZ 10mm 10A-B2 3.2.1 6-Way")
    == "6204ZZ [millimeter] 10A-B2 3.2.1 [bare] cue word"
  expect outline("10-20mm 30x40mm") == "[bare] cue [millimeter] [bare] cue [millimeter]"
}

test "the kind of supply is a code wherever it's written" {
  expect outline(each("DC24V", "24 VDC", "24V DC", "直流24ボルト")) == "[volt] DC"
}

test "a numeral inside an idiom isn't a number" {
  expect outline("万一 十分 六角") == "word word word"
  expect outline("十分以上") == "[minute] cue"
  expect outline("十分間 三十分 一時間") == "[minute] [minute] [hour]"
}

test "a period stands by itself" { expect outline(each("毎日", "daily", "every day")) == "/day" }
