import ./markup

fn stated(sentence: Str, caption: Str = "") -> Text {
  quantities = read(sentence, captions.read(caption)).quantities
  quantities.filter(one => one.role != :optional).map(one => "{one}").join(", ")
}

test "upper limits" {
  sentence = each(
    "５ｋｇ以下",
    "五キログラム以内",
    "5kgまで搭載できます",
    "最大約5 kg",
    "最大可搬質量は5 kgです",
    "5kgを超えないでください",
    "5kgを超えてはいけません",
    "5kgを超えない荷物",
    "5kgを超える荷物を載せないでください",
    "最大荷重5kgを超えないこと",
    "≦5kg",
    "5 kg or less",
    "up to 5 kg",
    "no more than 5 kg",
    "Max. 5 kg",
    "5 kg max.",
    "5 kg (maximum)",
    "The maximum payload is 5 kg.",
    "It must not exceed 5 kg.",
    "Make sure it does not exceed 5 kg.",
    "Never load more than 5 kg.",
    "Loads over 5 kg are prohibited.",
    "Do not exceed the maximum load of 5 kg.",
  )
  expect stated(sentence) == "at most 5 kg"
}

test "lower limits" {
  sentence = each(
    "5kg以上",
    "少なくとも5kg",
    "最低5kg",
    "5kgを下回らないようにします",
    "倒れないように5kg以上の重りを置く",
    "5kg以上でなければなりません",
    "問題のない5kg以上の重り",
    "at least 5 kg",
    "5 kg or more",
    "a minimum of 5 kg",
    "5 kg min.",
    "not less than 5 kg",
    "It must not fall below 5 kg.",
    "≥ 5 kg",
  )
  expect stated(sentence) == "at least 5 kg"
}

test "limits that leave out their number" {
  expect stated(each("5kg未満", "5kgより軽い", "less than 5 kg", "under 5 kg")) == "less than 5 kg"
  expect stated(
    each(
      "5kgを超える場合",
      "5kg超",
      "5kg以下でない場合",
      "if it exceeds 5 kg",
      "if it is not 5 kg or less",
    )
  ) == "more than 5 kg"
}

test "a prohibition reaches only through its own clause" {
  expect stated(
    each("1 m以上離れ、触れないでください", "Keep 1 m or more away and do not touch it")
  ) == "at least 1 m"
}

test "a range is its two limits" {
  range = each(
    "10〜20mm",
    "10mm以上20mm以下",
    "10から20mmまで",
    "within 10–20 mm",
    "min. 10 mm, max. 20 mm",
    "10 mm min., 20 mm max.",
  )
  expect stated(range) == "at least 10 mm, at most 20 mm"
  expect stated(each("±1 mm以内", "within ±1 mm")) == "at least -1 mm, at most 1 mm"
  expect stated("±1 mmを超える") == "less than -1 mm, more than 1 mm"
}

test "a target isn't a limit" {
  expect stated(each("25 N·mまで締めます", "Tighten it to 25 N·m")) == "25 N·m"
}

test "a maximum finds the value that it describes" {
  expect stated("The maximum speed of axis 2 with a 5 kg load is 90°/s")
    == "2, 5 kg, at most 90 °/s"
  expect stated("第2軸最大速度は90°/s") == "2, at most 90 °/s"
}

test "a count may have a limit" {
  expect stated(each("1本以上", "one or more bolts", "one bolt or more")) == "at least 1"
}

test "a caption gives bare numbers a unit and a limit" {
  expect stated("25", caption: each("最大トルク［Ｎ・ｍ］", "Max. torque (N·m)"))
    == "at most 25 N·m"
  expect stated("25", caption: each("最小", "Min")) == "at least 25"
  expect stated("Torque (N·m): 25") == "25 N·m"
  expect stated("Remove cover (A) and 4 bolts") == "4"
}

test "each code is listed once" {
  expect read("ＲＸ－２００のCN1とＲＸ－２００").codes == ["RX-200", "CN1"]
}

test "a comparison may stand apart from its number" {
  sentence = each(
    "定格荷重(5kg)以下",
    "5kg(ハンド含む)以下",
    "5kgを上限とします",
    "5 kg at most.",
    "5 kg (or less)",
    "5 kg of payload or less",
    "Do not exceed the rated load of 5 kg.",
    "Please do not exceed the rated load (5 kg).",
  )
  expect stated(sentence) == "at most 5 kg"
  expect stated(each("under a load of 5 kg", "Lift 5 kg up to the shelf")) == "5 kg"
}

test "each of two comparisons keeps its own number" {
  outside = each("0℃未満または40℃超", "below 0°C or above +40°C", "less than 0°C or more than 40°C")
  expect stated(outside) == "less than 0 °C, more than 40 °C"
  expect stated("0 ≦ T ＜ 40") == "at least 0, less than 40"
}

test "a description isn't a prohibition" {
  expect stated(each("4bar未満では動作しません", "The valves do not work below 4 bar"))
    == "less than 4 bar"
}

test "a date is three plain numbers" {
  expect stated(each("2026年4月15日", "二〇二六年四月十五日", "2026-04-15", "2026/4/15"))
    == "2026, 4, 15"
  expect stated("3か月15日") == "3 month(s), 15 day(s)"
}

test "a frequency has a period" {
  expect stated(each("年に2回", "年二回", "1年に2回", "every year, twice")) == "1 year(s), 2"
}

test "an inch mark isn't a closing quote" {
  expect stated(`Set "5" for a 1/2" pipe`) == "5, 0.5 in"
}

// The @ is a number with its unit. These are listed apart from the program's own phrases.
const wordings: List<(Text, Text)> = [
  ("at most", "within @,less than or equal to @,equal to or less than @,at or below @,≤ @,<= @"),
  (
    "at most",
    "@以下,@以内,@に制限,@以前,@ or less,@ or fewer,@ or lower,@ or smaller,@ or shorter",
  ),
  ("at most", "@ or slower,@ or below,@ or under,@ and below,@ and under,@ or earlier,@ ≧ x"),
  ("at most", "at most @,up to @,no more than @,max @,maximum @,upper limit @,limited to @"),
  ("at most", "limit the load to @,speed limit @,最大@,最高@,最長@,上限@,@が上限,制限速度@"),
  ("less than", "less than @,fewer than @,lower than @,smaller than @,shorter than @,< @,@ > x"),
  ("less than", "closer than @,slower than @,lighter than @,colder than @,under @,below @"),
  ("less than", "fall below @,drop below @,@未満,@を下回る,@を下回った,@を下回り,@に満たない"),
  (
    "less than",
    "@より小さい,@より低い,@より少ない,@より短い,@より遅い,@より軽い,@より近い,@より下",
  ),
  ("less than", "@以上でない,@以上にしないでください,never use @ or more"),
  ("at least", "greater than or equal to @,equal to or greater than @,at or above @,≧ @,>= @"),
  ("at least", "@以上,@以降,@ or more,@ or greater,@ or higher,@ or larger,@ or longer,@ ≦ x"),
  ("at least", "@ or faster,@ or above,@ or over,@ and above,@ and over,@ or later,at least @"),
  ("at least", "no less than @,少なくとも@,min @,minimum @,lower limit @,最小@,最低@,最短@"),
  ("at least", "下限@,@を下限,@が下限"),
  ("more than", "more than @,greater than @,higher than @,larger than @,longer than @,> @,@ < x"),
  ("more than", "farther than @,faster than @,heavier than @,hotter than @,over @,above @"),
  ("more than", "rise above @,beyond @,outside @,exceed @,exceeds @,exceeded @,exceeding @"),
  ("more than", "in excess of @,@超,@を超える,@を越える,@を超過,@を超過した,@を上回る,@を上回り"),
  ("more than", "@を上回った,@の範囲外,@より大きい,@より高い,@より多い,@より長い,@より速い"),
  ("more than", "@より重い,@より遠い,@より上"),
]

test "each wording of a limit faces the right way" {
  for (limit, patterns) in wordings {
    for pattern in patterns.split(',') {
      expect (pattern, stated(pattern.replace("@", "5 kg"))) == (pattern, "{limit} 5 kg")
    }
  }
}

test "each English negation reverses each comparison" {
  contractions = "mustn't,shouldn't,can't,won't,doesn't,didn't,isn't,aren't,wasn't,hasn't"
  negations = "{contractions},{contractions.replace("'", "’")},not to,without,avoid,can not"
  for negation in negations.split(',') {
    for (wording, limit) in [
      ("exceed", "at most"),
      ("more than", "at most"),
      ("fall below", "at least"),
    ] {
      sentence = "It {negation} {wording} 5 kg."
      expect (sentence, stated(sentence)) == (sentence, "{limit} 5 kg")
    }
  }
}

test "each Japanese negation reverses each comparison" {
  (stem, limit, endings) = each(
    (
      "を超え",
      "at most",
      "ずに,ぬこと,ないよう,ません,ていない,ていません,ることのない,ることがない,ることはない,ることなく",
    ),
    ("を下回", "at least", "らずに,らぬこと,らない,りません,っていない,ることのない,ることなく"),
    ("より大き", "at most", "くない,くありません,くならない,くしない"),
    (
      "以上",
      "less than",
      "ではありません,にしない,にはしない,にならない,にはならない,になっていない,とならない",
    ),
    ("未満", "at least", "ではありません,にしない,にしないこと。,にしないでください,になりません"),
  )
  for ending in endings.split(',') {
    sentence = "5kg{stem}{ending}"
    expect (sentence, stated(sentence)) == (sentence, "{limit} 5 kg")
  }
}

test "a prohibition reverses what it forbids, and nothing else" {
  forbidden = each(
    "5kg以上の荷重をかけないこと。",
    "5kg以上の荷重をかけないようにしてください。",
    "5kg以上の荷重は避けてください。",
    "Be careful not to apply 5 kg or more.",
    "Avoid loads of 5 kg or more.",
    "Loads of 5 kg or more must be avoided.",
  )
  expect stated(forbidden) == "less than 5 kg"

  required = each(
    "5kg以上の重りで倒れないようにします。",
    "5kg以上でも異常がないことを確認します。",
    "5kg以上では動かないことがあります。",
    "5kg以上ずれた場合",
    "5kg以上にしないと倒れます。",
    "Add 5 kg or more, taking care not to slip.",
    "Add 5 kg or more to avoid tipping.",
    "Avoid tipping by using 5 kg or more.",
  )
  expect stated(required) == "at least 5 kg"
}

test "opposite words face opposite ways in each construction" {
  sizes = "less/more smaller/bigger narrower/wider thinner/thicker shallower/deeper shorter/taller"
  others =
    "lighter/heavier cooler/warmer colder/hotter weaker/stronger nearer/further closer/farther"
  stems = "小さ/大き 狭/広 薄/厚 浅/深 細/太 弱/強 軽/重 近/遠 低/高 短/長 遅/速 少な/多"
  (opposites, pattern, limits): (Text, Str, Str) = each(
    ("{sizes} {others}", "It is @ than 5 mm.", "less than/more than"),
    ("{sizes} {others}", "It is no @ than 5 mm.", "at least/at most"),
    ("{sizes} {others}", "It is 5 mm or @.", "at most/at least"),
    (stems, "5mmより@くします。", "less than/more than"),
    (stems, "5mmよりも@くします。", "less than/more than"),
    ("最大/最小 最高/最低", "@5mmまで使えます。", "at most/at least"),
  )
  for pair in opposites.words() {
    expect (pair, pair.split('/').map(word => stated(pattern.replace("@", word))))
      == (pair, limits.split('/').map(limit => "{limit} 5 mm"))
  }
}

test "an ordinal after the first is stated" {
  for at, numeral in "二三四五六七八九十".char_list() {
    expect stated("第{numeral}の軸") == "{at + 2}"
  }

  expect stated(each("安全第一", "第三者")) == ""
}

test "a unit is found however it's set apart from its number" {
  unit = each("N·m", "kgf·cm", "mm", "kg", "MPa", "°C", "%", "mm/s", "rpm")
  patterns = "25[@]|25 [@]|25（@）|_25_ @|25 __@__|25&thinsp;@|25&#8239;@|25&#xA0;@"
  for sentence in patterns.replace("@", unit).split('|') {
    expect (sentence, stated(markup.remove(sentence))) == (sentence, "25 {unit}")
  }

  captions = "値 @;Value, @;Value in @;値(@)※;Value (@) *1;値(単位：@);Value [@] at 20°C"
  for caption in captions.replace("@", unit).split(';') {
    expect (caption, stated("25", caption)) == (caption, "25 {unit}")
  }
}

test "a word or another value's unit is no caption's unit" {
  caption = each(
    "Bolts for a 10 kg load",
    "Robot's bolts",
    "Type A bolts",
    "Bolts in use",
    "Items",
    "CN1mm",
  )
  expect stated("25", caption) == "25" and stated("Use 25 (A)") == "25"
}

test "min is a unit or a limit, but never both" {
  caption = each("Time (min)", "Time [min]")
  expect stated("25", caption) == "25 min" and stated("25", "Max. {caption}") == "at most 25 min"
  expect stated("25 kg", caption: "Load (min)") == "at least 25 kg"
  expect stated("25", caption: "Speed (min⁻¹)") == "25 rpm"
}

test "degrees take the scale that's named before them" {
  expect stated("摂氏40度、華氏104度、摂氏50度") == "40 °C, 104 °F, 50 °C"
  expect stated("温度は華氏32〜104度") == "at least 32 °F, at most 104 °F"
}

test "a negation of something else leaves any limit alone" {
  limit = each("以下", "未満", "以上", "超")
  other = "{each("傷がな", "緩んでいな", "干渉しな")}{each("いこと。", "いようにします。", "いものを使います。")}"
  expect stated("隙間は5mm{limit}で、{other}") == stated("5mm{limit}")
}

test "a limit isn't reversed by what's avoided beyond a pause" {
  sentence = each(
    "{each("Avoid shocks", "Try not to slip")}{each(", use", " when using", " if it is", " while using")} 5 kg or more.",
    "5kg以上{each("で", "で、", "にして", "の場合は", "のときは", "の重りを設置し")}衝撃を{each("避けてください", "加えないようにします", "加えないこと")}。",
    "5kg以上{each("にならないと", "になっていないと")}動きません。",
  )
  expect stated(sentence) == "at least 5 kg"
  expect stated("5kgを超えていないか確認します。") == "more than 5 kg"
}

test "each form of 避ける reverses its own object" {
  sentence = "5kgを超える{each("荷重を", "荷重での使用は")}{each("避けます", "避けて下さい", "避けること", "避け、運ぶ")}。"
  expect stated(sentence) == "at most 5 kg"
}

test "a condition holds just its own limits" {
  sentence = each(
    "If it exceeds 1 m or is under 2 m, never load more than 3 kg.",
    "If it exceeds 1 m and is under 2 m never load more than 3 kg.",
    "If it exceeds 1 m, or is under 2 m, then load at most 3 kg.",
    "If the arm, with its hand, is 1 to 2 m, load at most 3 kg.",
    "If the arm (base, hand) is 1 to 2 m, load at most 3 kg.",
    "Never load more than 3 kg when it is 1 to 2 m at 4 V.",
    "Load it (if it is 1 to 2 m) with at most 3 kg.",
    "1m以上、2m（ハンド含む）以下の場合は3kgを超えないでください。",
    "3kg以下とし、1〜2mのときは止めます。",
    "3kg以下（1〜2mの場合）",
  )
  expect read(sentence).quantities.filter(one => one.usage == :condition).map(one => "{one.amount}")
    == ["1", "2"]
}

const openings = [
  "During operation",
  "In use",
  "For safety reasons",
  "At all times",
  "At the end of the tests",
  "After replacing the belts",
  "Before use",
  "When lifting parts",
  "While the robot is running",
  "When the robot moves",
  "When you lift parts",
  "If the motors are hot",
  "If used outdoors",
  "To protect the gears",
  "Therefore",
  "However in cold weather",
  "Stop it and during repairs",
]

test "a comma after an opening phrase changes no limit" {
  for opening in openings {
    for (rest, limit) in [
      ("do not load more than", "at most"),
      ("please don't exceed", "at most"),
      ("DO NOT use less than", "at least"),
      ("the valves do not open below", "less than"),
      ("they do not open below", "less than"),
      ("valves do not work below", "less than"),
    ] {
      for sentence in ["{opening}, {rest} 5 kg.", "{opening} {rest} 5 kg."] {
        expect "{sentence} {stated(sentence)}" == "{sentence} {limit} 5 kg"
      }
    }

    command = "{opening} do not exceed 5 kg."
    expect "{command} {read(command).quantities[0].usage}" == "{command} forbidden"
  }
}

test "a condition's own subject makes a negation of do not" {
  subject = each(
    "the loads",
    "operating temperatures",
    "J1 and J2",
    "you",
    "the loads on the arm",
    "the loads used",
    "the arm and the hand",
  )
  for sentence in [
    "If {subject} do not exceed 5 kg, run it.",
    "When {subject} do not exceed 5 kg you can run it.",
    "Run it if {subject} do not exceed 5 kg.",
  ] {
    expect read(sentence).quantities == read("If it is at most 5 kg, run it.").quantities
  }
}

test "a supply's letters never divide a code" {
  supply = each("VAC", "VDC", "Vdc")
  for start in ["", "H", "M", "SER", "X-", "R2-H"] {
    for ending in ["-20", "20", "_2", "A-2", "-A2"] {
      code = "{start}{supply}{ending}"
      expect read("Use the {code} here.") == Facts { codes: [code] }
    }
  }

  for voltage in ["24", "24 ", "1.5 k", "100-240", "In "] {
    expect read("{voltage}{supply} here") == read("{voltage}V {supply[1..].upper_ascii()} here")
  }
}

test "an abbreviated limit after its value isn't taken by the next sentence" {
  value = "{each("5kg", "10 mm", "40℃")} {each("MAX", "Max", "max", "MIN", "min")}."
  for next in [
    "2本で固定する。", "二台使う。", "2 bolts hold it.", "ボルト2本で固定する。",
    "工具で25N·mに締める。",
  ] {
    expect stated("{value} {next}") == "{stated(value)}, {stated(next)}"
  }
}

test "an abbreviated limit may still come before its value" {
  expect stated("24V MAX. {each("2A", "約2A", "二アンペア")}") == "24 V, at most 2 A"
  expect stated(each("ボルト MAX. 2本", "Max. 2 bolts")) == "at most 2"
}

test "a value is a limit when it's the subject of a word such as maximum" {
  (limit, words) = each(
    ("at most", "maximum,max.,upper limit,最大,最高,上限"),
    ("at least", "minimum,lower limit,最小,最低,下限"),
  )
  for word in words.split(',') {
    patterns = if word.is_ascii() {
      "@ is the %.|@ is %|@ is the absolute % load.|Of those, @ is the % for the arm.|@ is the % at 3 m/s|@ is the % of axis 2"
    } else {
      "@が%です。|@は%値です。|@を%とします。|@が%荷重です。|@が%で、速度は3m/sです。"
    }

    for pattern in patterns.split('|') {
      sentence = pattern.replace("@", "5 kg").replace("%", word)
      limits = read(sentence).quantities.filter(one => one.limit != :exactly).map(one => "{one}")
      expect "{sentence} {limits.join(", ")}" == "{sentence} {limit} 5 kg"
    }
  }
}

test "a word such as maximum still goes to its own value, and not to a name" {
  expect stated(
    each(
      "The speed at 5 kg is a maximum of 3 m/s.",
      "5kgは最大速度が3m/sです。",
      "5 kg: max. speed 3 m/s",
    )
  ) == "5 kg, at most 3 m/s"
  expect stated(each("軸2が最大です。", "第2軸が最大です。", "Axis 2 is the maximum.")) == "2"
  expect stated(each("5kgを最大速度で運びます。", "5kgは最大荷重を超えます。")) == "5 kg"
  expect stated(each("4本が最大です。", "Four bolts is the maximum.")) == "at most 4"
}
