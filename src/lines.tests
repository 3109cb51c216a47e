fn parts_of(line: Str) -> (Form, Text) { (classify(line).form, classify(line).text) }

test "steps" {
  line = each(
    "2. Go",
    "2) Go",
    "(2) Go",
    "２．Go",
    "②Go",
    "（２）Go",
    "Step 2: Go",
    "**Step 2:** Go",
    "手順２\u{3000}Go",
    "b) Go",
  )
  expect parts_of(line) == (:step(2), "Go")
  expect parts_of("①５ｍｍ") == (:step(1), "５ｍｍ")
}

test "headings" {
  expect parts_of(each("# Setup", "# 3. Setup", "第三章 Setup", "Chapter 3: Setup"))
    == (:heading(1), "Setup")
  expect parts_of(each("## 3.2 点検", "3.2 点検")) == (:heading(2), "点検")
}

test "a line may just begin with a number" {
  line = each(
    "2.5 N·m",
    "2.5 秒待つ",
    "2.5 is the limit",
    "手順2で外したねじ",
    "Step 2 is optional",
    "-10°C",
    ">5 kg",
    "#2 screwdriver",
  )
  expect parts_of(line) == (:plain, line)
}

test "bullets, rows and quotations" {
  expect parts_of(each("- Go", "・Go", "> * Go")) == (:bullet, "Go")
  expect parts_of("| a | b |") == (:row, "a | b") and classify("|---|:-:|").form == :table_rule
  expect classify("> Go").is_quoted() and classify("   Go").is_indented
  expect classify("> >5 kg").is_quoted() and classify("> >5 kg").text == ">5 kg"
}

test "every circled number begins a step, and stays apart from a value after it" {
  circles = each(
    "①②③④⑤⑥⑦⑧⑨⑩⑪⑫⑬⑭⑮⑯⑰⑱⑲⑳㉑㉒㉓㉔㉕㉖㉗㉘㉙㉚㉛㉜㉝㉞㉟㊱㊲㊳㊴㊵㊶㊷㊸㊹㊺㊻㊼㊽㊾㊿",
    "❶❷❸❹❺❻❼❽❾❿⓫⓬⓭⓮⓯⓰⓱⓲⓳⓴",
    "➀➁➂➃➄➅➆➇➈➉",
    "➊➋➌➍➎➏➐➑➒➓",
    "⓵⓶⓷⓸⓹⓺⓻⓼⓽⓾",
    "⑴⑵⑶⑷⑸⑹⑺⑻⑼⑽⑾⑿⒀⒁⒂⒃⒄⒅⒆⒇",
  )
  for at, circle in circles.char_list() { expect parts_of("{circle}5mm") == (:step(at + 1), "5mm") }
}

test "a named step may have any kind of numeral" {
  numeral = each("12", "１２", "十二", "twelve", "Twelve")
  expect parts_of("{each("手順", "ステップ", "Step ")}{numeral}{each(" ", "：", ". ")}Go")
    == (:step(12), "Go")
  expect classify(each("手順一覧", "手順二で外す", "Step two is optional", "One. Go")).form
    == :plain
}

test "a section's number begins with one or two digits, whatever its title" (
  first: u8,
  second: u8,
) {
  for title in [
    "Controller", "点検", "- 6軸", "- 6 Axes", "– 6-axis robots", "－ ２台の接続", "- 3D view",
  ] {
    for number in ["{first}.{second}", "{first}.{second}.0.1"] {
      line = "{number} {title}"
      for start in ["", "## "] {
        expect classify(start + line).text == if first < 100 { title } else { line[..] }
      }
    }
  }
}

test "a range at the start of a line keeps its low end" {
  line =
    "2.5 - {each("3", "3.5 Turns", "3 mm", "3秒", "3倍", "3 times", "3 Gy", "3の範囲", "3以下")}"
  expect classify("{each("", "## ")}{line}").text == line
}
