fn label_of(text: Str, terms: Str = "") -> (Severity, Text)? {
  Labels(glossary.parse(terms), :japanese).split(text)
}

test "a label is found however it's decorated" {
  text = each(
    "WARNING: Hot.",
    "**Warning:** Hot.",
    "**Warning** Hot.",
    "⚠\u{fe0f} WARNING Hot.",
    "[!WARNING] Hot.",
    "WARNING Hot.",
    "Warning! Hot.",
    "ＷＡＲＮＩＮＧ：Hot.",
    "警告：Hot.",
    "（警告）Hot.",
    "警告２：Hot.",
    "WARNING 2: Hot.",
    "【警告】Hot.",
    "警\u{3000}告\u{3000}Hot.",
  )
  expect label_of(text) == (:warning, "Hot.")
}

test "a label may stand alone" {
  expect label_of(each("危険", "**DANGER**", "!!! danger", ":::danger", "■ 危険 ■"))
    == (:danger, "")
}

test "the word in quotation marks or before a full stop isn't a label" {
  expect label_of(each("'WARNING'", "｢警告｣", "注意．", "**WARNING**.")) is none
}

test "a label keeps the sign of a number after it" {
  expect label_of("CAUTION: -10°C is too cold") == (:caution, "-10°C is too cold")
  expect label_of("注意：＞5kg") == (:caution, "＞5kg")
  expect label_of(each("＜注意＞5kg", "注意＞5kg")) == (:caution, "5kg")
}

test "a sentence that begins with the same word has no label" {
  text = each(
    "Warning lamps are red.",
    "WARNING LABELS",
    "WARNING indicates a hazard.",
    "warning: see",
    "'WARNING' Means a hazard.",
    "`WARNING` is logged.",
    "警告ランプ",
    "注意して運ぶ",
    "「警告」は重傷を表す",
  )
  expect label_of(text) is none
}

test "a glossary adds labels, but can't change one's level" {
  expect label_of("注記：a") is none
  expect label_of("注記：a", terms: "注記 = NOTICE") == (:notice, "a")
  expect label_of("CAUTION: a", terms: "警告 = caution") == (:caution, "a")
}

test "a marked label means the same with or without a space after it" {
  mark =
    each("■", "□", "◆", "◇", "★", "☆", "※", "▼", "▲", "◎", "＊", "**", "=", "■■", "⚠", "⚠\u{fe0f}")
  level = each(Severity.all)
  var labels: List<Text> = [
    level.japanese,
    level.english,
    "{level.japanese}2",
    " {level.japanese} ",
  ].map(word => "{mark}{word}{mark}")
  if mark.starts_with("⚠") or mark == "▲" {
    labels += ["{mark}{level.japanese}", "{mark} {level.japanese}"]
  }

  for label in labels {
    for text in ["高温です。", "けがをします。", "はさまれます。", "モータは熱い。", "Hot."] {
      expect (label, label_of("{label}{text}")) == (label, some((level, Text(text))))
    }
  }
}

test "a marked word that only begins with a label's isn't one" {
  text = "{each("", "■", "※", "⚠", "⚠ ")}{each("警告ランプが点灯します。", "注意して運ぶ", "注意事項", "注意点", "重要部品の交換", "危険です。", "警告を読む")}"
  expect label_of(text) is none
}
