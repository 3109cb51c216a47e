import ./glossary

fn split_text(paragraph: Str) -> Text {
  var lines = List<Excerpt>()
  for index, text in paragraph.lines() { lines.push(Excerpt { line: index + 1, text }) }
  split(lines, Labels(glossary.empty())).map(one => "{one.line}:{one.text}").join("|")
}

test "a sentence keeps the line that it begins on" {
  expect split_text("Stop. Wait 5\nminutes.\nGo!") == "1:Stop.|1:Wait 5 minutes.|3:Go!"
  expect split_text("止める。5分以\n上待つ。\n進む。") == "1:止める。|1:5分以上待つ。|3:進む。"
}

test "not every dot ends a sentence" {
  text =
    each("See Fig. 2.5 now.", "Load max. 5 kg.", "Use approx. 5 in. of tape.", "２．５ｍｍ空ける．")
  expect split_text(text) == "1:{text}"
  expect split_text("Wait 5 min. Then go.") == "1:Wait 5 min.|1:Then go."
}

test "a warning inside a sentence begins a new one" {
  expect split_text("Open it (WARNING: hot).") == "1:Open it|1:(WARNING: hot)."
  expect split_text("開ける【警告】高温") == "1:開ける|1:【警告】高温"
  expect split_text("The yellow (Warning) lamp") == "1:The yellow (Warning) lamp"
}
