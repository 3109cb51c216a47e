import ./glossary

fn split_text(paragraph: Str) -> Text {
  var lines = List<Excerpt>()
  for index, text in paragraph.lines() { lines.push(Excerpt { line: index + 1, text }) }
  split(lines, Labels(glossary.empty(), :japanese)).map(one => "{one.line}:{one.text}").join("|")
}

test "a sentence keeps the line that it begins on" {
  expect split_text("Stop. Wait 5\nminutes.\nGo!") == "1:Stop.|1:Wait 5 minutes.|3:Go!"
  expect split_text("止める。5分以\n上待つ。\n進む。") == "1:止める。|1:5分以上待つ。|3:進む。"
}

test "not every dot ends a sentence" {
  text =
    each("See Fig. 2.5 now.", "Load max. 5 kg.", "Use approx. 5 in. of tape.", "２．５ｍｍ空ける．")
  expect split_text(text) == "1:{text}"
  expect split_text("Wait 5 min. Then go.") == "1:Wait 5 min.|1:Then go."
}

test "a warning inside a sentence begins a new one" {
  expect split_text("Open it (WARNING: hot).") == "1:Open it|1:(WARNING: hot)."
  expect split_text("開ける【警告】高温") == "1:開ける|1:【警告】高温"
  expect split_text("The yellow (Warning) lamp") == "1:The yellow (Warning) lamp"
}

test "wrapping doesn't divide a number, a unit or a code" {
  text = each(
    "２/５Ｎ・ｍ",
    "２５Ｎ・/ｍ",
    "５ｋ/ｇ以下",
    "１２．/５ｍｍ",
    "1万/2000時間",
    "ＣＮ/３",
    "－/１０℃",
    "Ａ０６Ｂ－/６１１７",
    "the RX-/200",
    "twenty-/five",
    "外し/、置く",
  )
  expect split_text(text.replace("/", "\n")) == "1:{text.replace("/", "")}"
}

test "values and codes on lines of their own stay apart" {
  text = each(
    "Ｊ１：１０Ｎ・ｍ/Ｊ２：２０Ｎ・ｍ",
    "ＣＮ３/ＣＮ４",
    "４０℃/－１０℃",
    "10/20",
    "is/−10",
    "a -/5",
  )
  expect split_text(text.replace("/", "\n")) == "1:{text.replace("/", " ")}"
}

test "an abbreviated limit stays with its number, in any case" {
  text = "Load: {each("max", "Max", "MAX", "min", "Min", "MIN")}. {each("5", "-5", "±5")} kg."
  expect split_text(text) == "1:{text}"
}

test "a line break divides any code from a value, but neither from itself" {
  for code in ["Ｍ８", "M10", "ＣＮ３", "ＲＸ－２００", "Ａ０６Ｂ－６１１７", "Ｍ８×２０"] {
    for value in ["２５Ｎ・ｍ", "０．５ＭＰａ", "２４Ｖ", "４０℃", "１０秒", "２０～２５Ｎ・ｍ"] {
      expect split_text("型は{code}\n{value}です") == "1:型は{code} {value}です"
    }
  }

  for text in [
    "ＡＣ２/４Ｖ", "ＭＡＸ２/５ｋｇ", "Ｍ６×２/５ｍｍ", "Ｍ１/２ボルト", "ＲＸ－２/００Ａ",
    "Ｊ１：１/５Ｎ・ｍ", "５Ｖ－１/２Ｖ",
  ] {
    expect split_text(text.replace("/", "\n")) == "1:{text.replace("/", "")}"
  }
}
