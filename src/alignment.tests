import ./glossary
import ./reader

// Shows each pair as how many Japanese and English passages it has.
fn shapes(japanese: Str, english: Str, terms: Str = "") -> Text {
  known = glossary.parse(terms)
  pairs =
    align_passages(reader.read(japanese, :japanese, known), reader.read(english, :english, known))
  pairs.map(pair => "{pair.japanese.size()}:{pair.english.size()}").join(" ")
}

test "sentences split and merge by their lengths" {
  expect shapes(
    "電源を切り、周囲に人がいないことを確認してください。次に進みます。",
    "Turn off the power. Make sure that nobody is nearby. Then go on.",
  ) == "1:2 1:1"
  expect shapes("電源を切ります。カバーを外します。", "Turn off the power and remove the cover.")
    == "2:1"
}

test "headings keep sections apart" {
  expect shapes("# 概要\n読みます。\n# 設置\n置きます。", "# Overview\n# Setup\nPlace it.")
    == "1:1 1:0 1:1 1:1"
}

test "codes say which step was dropped" {
  expect shapes("1. CN1を外す\n2. CN2を外す\n3. CN3を外す", "1. Unplug CN1\n2. Unplug CN3")
    == "1:1 1:0 1:1"
}

test "a glossary says which warning was dropped" {
  japanese = "警告：アームに触れない。\n警告：モータに触れない。"
  terms = "アーム = arm\nモータ = motor"
  expect shapes(japanese, "WARNING: Do not touch the arm.", terms) == "1:1 1:0"
  expect shapes(japanese, "WARNING: Do not touch the motor.", terms) == "1:0 1:1"
}

test "a gap in the numbering says which step was dropped" {
  expect shapes("1. 外す\n2. 洗う\n3. 拭く\n4. 戻す", "1. Take\n3. Wipe\n4. Refit")
    == "1:1 1:0 1:1 1:1"
}

test "two sentences may change places, but not just their numbers" {
  expect shapes("質量は5kgです。長さは2mです。", "The length is 2 m. The mass is 5 kg.") == "2:2"
  expect shapes("幅は5mです。長さは2mです。", "The width is 2 m. The length is 5 m.") == "1:1 1:1"
}

test "a warning never pairs with prose" { expect shapes("警告：高温。", "It is hot.") == "1:0 0:1" }

test "a manual may be empty" { expect shapes("", "") == "" and shapes("", "Go.") == "0:1" }
