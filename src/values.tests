import ./writing

fn values_in(sentence: Str) -> Text {
  var shown = List<Text>()
  for part in join(tokens.split(writing.fold(sentence)).tokens, :number) {
    :values(values) = part else continue
    shown.push(values.map(value => "{value.amount}{value.unit.symbol()}").join(" "))
  }

  shown.join("; ")
}

test "a range shares its unit" {
  range = each(
    "-10~40℃",
    "−１０℃〜＋４０℃",
    "from -10 to 40°C",
    "between -10 and 40 °C",
    "-10-40°C",
    "温度はマイナス十度から四十度",
  )
  expect values_in(range) == "-10°C 40°C"
  expect values_in("50/60 Hz") == "50Hz; 60Hz"
  expect values_in("100 × 200 x 30 mm") == "100mm; 200mm; 30mm"
}

test "a number that names something doesn't begin a range" {
  expect values_in("Set axis 1 to 90°") == "1; 90°"
  expect values_in("Figure 3-1") == "3; 1"
}

test "a tolerance is a range" {
  expect values_in(each("25±2.5 N·m", "25 Nm +/- 10%", "25 N·m (±250 N·cm)")) == "22.5N·m 27.5N·m"
  expect values_in("±0.02 mm") == "-0.02mm 0.02mm"
  expect values_in("±3.6°F") == "-2°C 2°C"
}

test "a conversion in brackets belongs to its original" {
  expect values_in("10 kg (22 lb)") == "10kg 22lb"
  expect values_in("10 kg (2 m)") == "10kg; 2m"
}

test "a rate may begin with its period" { expect values_in("毎秒二百五十ミリ") == "250mm/s" }

test "a minus sign may follow a bracket" { expect values_in("温度(保管時)-10℃") == "-10°C" }

test "a few degrees below zero aren't a repetition" {
  expect values_in(each("温度はマイナス二度", "気温は氷点下二度")) == "-2°C"
  expect values_in("±一度") == "-1° 1°" and values_in("温度を二度測る") == "2"
}

test "each minus sign goes with each kind of numeral" {
  sentence = each(
    "値は{each("-", "－", "−", "マイナス")}{each("25", "２５", "二十五")}℃",
    "値は{each("ー", "ｰ")}{each("25", "２５")}℃",
    "It is {each("minus", "negative")} {each("25", "twenty-five")} °C",
  )
  expect values_in(sentence) == "-25°C"
  expect values_in("モーター25℃") == "25°C" and values_in("十－二十五℃") == "10°C 25°C"
}
