// These tests read one manual, and look at its passages.
import ./facts { Facts }

fn passages_of(text: Str, language: Language = :japanese) -> List<Passage> {
  read(text, language, glossary.empty())
}

fn outline(text: Str, language: Language = :japanese) -> Text {
  shown = passages_of(text, language).map(passage => {
    kind = match passage.kind {
      :heading(level) => "h{level}"
      :step(number) => "step{number}"
      :warning(severity) => "{severity.name}"
      :row => "row"
      :prose => "prose"
    }

    "{kind}[{passage.sentences.map(sentence => sentence.text).join("|")}]"
  })

  shown.join(" ")
}

fn warnings_of(text: Str) -> List<(Kind, List<Text>)> {
  passages_of(text)
    .filter(passage => passage.kind is :warning(_))
    .map(passage => (passage.kind, passage.sentences.map(sentence => Text(sentence.text))))
}

fn facts_of(text: Str) -> List<Facts> {
  passages_of(text).flat_map(passage => passage.sentences.map(sentence => sentence.facts))
}

fn stated_in(text: Str, language: Language = :japanese) -> Text {
  passages_of(text, language)
    .flat_map(passage => passage.sentences.flat_map(sentence => sentence.facts.quantities))
    .filter(one => one.role != :optional)
    .map(one => "{one}")
    .join(", ")
}

// ---- Layouts that several subjects share ----

table Word   | text: Str      | severity: Severity {
  kanji      | "警告"         | :warning
  spaced     | "危\u{3000}険" | :danger
  polite     | "ご注意"       | :caution
  capitals   | "WARNING"      | :warning
  title_case | "Caution"      | :caution
  full_width | "ＤＡＮＧＥＲ" | :danger
  glossed    | "注記"         | :notice
}

table WarningText | text: Str {
  japanese        | "アームの下に入らないでください。"
  particle        | "を守ること"
  same_word       | "注意して運ぶ。"
  english         | "Keep out."
  capitals        | "DO NOT STAND UNDER THE ARM"
  lower_case      | "keep out"
  number          | "200: too high"
  negative        | "-10°C is too cold."
  quotation       | "「停止」を押す。"
  limit           | ">5 kg is too heavy."
  spaced_sign     | "≥ 5 kg is too heavy."
  less_than       | "＜ 5 kgにする。"
  emphasis        | "**Never** enter."
}

// The margin begins each line of a warning, and `outside` begins a line that has left it.
table Setting   | before: Str    | margin: Str        | outside: Str? {
  flush         | ""             | ""                 | none
  after_list    | "- Gloves\n\n" | ""                 | none
  indented      | ""             | "  "               | ""
  tabbed        | ""             | "\t"               | ""
  full_width    | ""             | "\u{3000}\u{3000}" | ""
  quoted        | ""             | "> "               | ""
  quoted_twice  | ""             | "> > "             | "> "
  in_step       | "1. Lift.\n\n" | "   "              | ""
  deep_in_step  | "1. Lift.\n\n" | "       "          | "   "
  quote_in_step | "1. Lift.\n\n" | "   > "            | "   "
}

fn Setting.around(self, text: Str) -> Text {
  "{@before}{text.lines().map(line => "{@margin}{line}\n").join("")}"
}

table Layout | line_break: Str {
  same_line  | " "
  next_line  | "\n"
  after_gap  | "\n\n"
}

table Label  | text: Str     | severity: Severity {
  colon      | "危険："      | :danger
  bold       | "**Warning**" | :warning
  exclaimed  | "CAUTION!"    | :caution
  admonition | "!!! danger"  | :danger
  fenced     | ":::caution"  | :caution
}

fn Label.warnings(self, texts: [Text]) -> List<(Kind, List<Text>)> {
  texts.map(text => (:warning(@severity), [text]))
}

type BlankLines = Int where 0 <= it <= 2

table Body     | text: Str {
  sentence     | "Hot."
  no_stop      | "Keep out"
  wrapped      | "Very\nhot. Wait."
  tight_list   | "Hot.\n- Wait."
  loose_list   | "Hot.\n\n- Wait.\n\n  - Go."
  paragraphs   | "Hot.\n\n    Wait"
  second_label | "Hot. NOTICE: Wait."
}

table Sequel   | text: Str {
  paragraph    | "Keep this."
  indented     | "    Keep this."
  bullet       | "- Wrench"
  inner_bullet | "  - Wrench"
  gap          | ""
  title        | "Tools\n---"
  warning      | "NOTICE: Heavy."
}

// Each @ is replaced by a torque of its own.
const any_lines = [
  "@",
  "Use @.",
  "@で締める。",
  "Set it to",
  "# @",
  "3.2 Use @",
  "1. @",
  "4) Use @",
  "- @",
  "・@",
  "| @ | @ |",
  "@ | @",
  "| 警告 | @ |",
  "| @. NOTICE: @<br>危険：@ |",
  "WARNING: @",
  "Use @ (CAUTION: @)",
  "**@** [@](a.md) <b>@</b>",
  "![@](a.png) @",
  "```@```",
  "![@](a.png) 警告：@",
  "![@](a.png) 警告",
  "警告",
  "## Caution",
  ":::danger",
  ":::",
  `@ <div class="caution">@`,
  "<p>@</p><li>@",
  "@</div>@",
  "---",
  "|---|---|",
  "```",
  "",
]

type AnyLine = Int where 0 <= it < any_lines.size

// ---- Passages and wrapped lines ----

test "prose is split into sentences, and a step is kept whole" {
  expect outline("# Setup\n\nRead. Think.\n\n1. Lift. Turn\n   it.\n\n   Wait.\n2. Go.\n")
    == "h1[Setup] prose[Read.] prose[Think.] step1[Lift.|Turn it.|Wait.] step2[Go.]"
  expect outline("Setup\r\n---\r\n- Read.\r\n") == "h2[Setup] prose[Read.]"
  expect outline("手順1\n外す。") == "step1[外す。]"
  expect outline("") == ""
}

test "a step or a heading needs no full stop above it" {
  expect outline("Do as below\n1. See what it goes to\n2. Go\n4. Stop\n\n2.5 Tools")
    == "prose[Do as below] step1[See what it goes to] step2[Go] step4[Stop] h2[Tools]"
  expect outline("See below\n\n4. Go") == "prose[See below] step4[Go]"
  expect outline("See below\n# Tools") == "prose[See below] h1[Tools]"
  expect outline("# How to\n4. Go") == "h1[How to] step4[Go]"
}

test "a value that wrapping put at the start of a line stays in its sentence" {
  expect outline("Set it to\n4. Then go.") == "prose[Set it to 4.] prose[Then go.]"
  expect outline("1. Set it to\n{each("", "   ")}2.\n2. Go.") == "step1[Set it to 2.] step2[Go.]"
  expect outline("Use a torque (about\n1) here.") == "prose[Use a torque (about 1) here.]"
  expect outline("トルクは\n(25)です。") == "prose[トルクは (25)です。]"
  expect outline("The dose is\n2.5 Gy") == "prose[The dose is 2.5 Gy]"
  expect outline("WARNING: Do not exceed\n4.") == "warning[Do not exceed 4.]"
}

test "the dot of a wrapped unit isn't a bullet" {
  expect outline("２５Ｎ\n・ｍで締める。") == "prose[２５Ｎ・ｍで締める。]"
  expect outline("・２５Ｎ\n・Ｍ６") == "prose[２５Ｎ] prose[Ｍ６]"
}

test "a value reads the same at the start of a line as after a word" (whole: u8, places: u8) {
  units = " N·m; Nm; mm; kgf; MPa; %; ℃; (N·m); [mm]; 倍にする"
  spans = " ± 0.5 N·m; +/- 0.5 V; ～ 300 A; - 300 m; × 300 mm; x 300 mm; to 300 mm; / 300 V"
  for ending in "{units};{spans}".split(';') {
    value = "{whole}.{places}{ending}"
    for start in ["", "> ", "- ", "## "] {
      expect (start + value, facts_of(start + value) == facts_of("Use {value}"))
        == (start + value, true)
    }
  }
}

test "a section's title may begin like a unit" {
  title = each(
    "A quick tour",
    "Bar code",
    "Hours of use",
    "Min. radius",
    "V-belt",
    "分解",
    "- Setup",
    "(Optional) Setup",
    "倍率",
  )
  expect outline("## 3.2 {title}") == "h2[{title}]"
}

test "the words after a number or a code don't change it" {
  expect facts_of("| 4 | {each("Sized in mm", "In % of the load", "kg単位")} |")[0]
    == facts_of("4")[0]
  expect facts_of("4 {each("Rev.", "rev.", "REV")} B")[0].quantities == facts_of("4")[0].quantities
  expect facts_of("M6{each("-", "+")}{each("軸", "型", "ワッシャ")}") == facts_of("M6")
}

test "no value is lost, repeated or moved, whatever the lines around it" (
  written: List<(AnyLine, Setting)>,
) {
  var text = "", expected = List<Text>()
  for (line, setting) in written {
    text.add(setting.margin)
    for c in any_lines[line].chars {
      if c == '@' {
        expected.push("{expected.size + 2} N·m")
        text.add("a {expected[expected.size - 1]}")
      } else {
        text.push_char(c)
      }
    }

    text.push('\n')
  }

  found = passages_of(text)
    .flat_map(passage => passage.sentences.flat_map(sentence => sentence.facts.quantities))
    .filter(quantity => quantity.unit == :newton_meter)
  expect found.map(quantity => "{quantity}") == expected
}

// ---- Forms of labels ----

// The @ is replaced by the word, and the margin begins each line under it.
table Marks  | pattern: Str  | margin: Str {
  bare       | "@"           | ""
  colon      | "@："         | ""
  sign       | "⚠\u{fe0f} @" | ""
  square     | "■@"          | ""
  brackets   | "【@】"       | ""
  bold       | "**@**"       | ""
  dashes     | "-- @ --"     | ""
  exclaimed  | "！@！"       | ""
  indented   | "   @"        | "   "
  quoted     | "> @"         | "> "
  bullet     | "- @"         | "  "
  heading    | "## @"        | ""
  admonition | "!!! @"       | "    "
}

table Neighbor | text: Str {
  nothing      | ""
  gap          | "\n"
  heading      | "# 安全\n"
  step         | "1. Lift it.\n"
  row          | "| a | b |\n"
  sentence     | "# 安全\n本書を保管する。\n"
  unfinished   | "# 安全\n運ぶときは\n"
  bullet       | "# 安全\n- Gloves\n"
}

type Planted { before: Neighbor, word: Word, marks: Marks, skips_line: Bool, wording: WarningText }

test "every warning under a label is read, with its level, its line and its text" (
  warnings: List<Planted>,
  after: Neighbor,
) {
  var text = "", expected = List<(Kind, Int, List<Text>)>()
  for one in warnings {
    text.add(one.before.text)
    expected.push((:warning(one.word.severity), text.count("\n") + 1, [one.wording.text]))
    text.add(one.marks.pattern.replace("@", one.word.text) + "\n")
    if one.skips_line { text.add("{one.marks.margin}\n") }
    text.add("{one.marks.margin}{one.wording.text}\n")
  }

  found = read(text + after.text, :japanese, glossary.parse("注記 = NOTICE"))
    .filter(passage => passage.kind is :warning(_))
    .map(passage => (passage.kind, passage.line, passage.sentences.map(one => Text(one.text))))
  expect found == expected
}

test "any marks make a label of a word on its own line, in any case" {
  word = each("警告", "WARNING", "Warning", "warning", "ｗａｒｎｉｎｇ")
  marks = each(
    "■ @",
    "※@",
    "[@]",
    "<@>",
    "《@》",
    "_@_",
    "**@**",
    "**@:**",
    "=== @ ===",
    "??? @",
    "🚨 @",
    "\u{2139}\u{fe0f} @",
    "ー@ー",
  )
  expect outline("Go.\n{marks.replace("@", word)}\nHot.") == "prose[Go.] warning[Hot.]"
}

test "a label between two bullet marks is a warning, with or without a space" {
  expect outline("●警告●{each("", " ")}高温です。") == "warning[高温です。]"
}

test "a warning is the same wherever its text begins" {
  label = each(
    "警告：",
    "【警告】",
    "＜警告＞",
    "■ 警告 ■ ",
    "▲警告▲ ",
    "__Warning__ ",
    "！警告！",
    "警告！！",
    "**警告**：",
    "**警告：**",
    "__Warning:__ ",
    "Warning - ",
    "WARNING - ",
    "WARNING: ",
    "(!) WARNING: ",
    "-- WARNING -- ",
    "!!! warning ",
  )
  for wording in WarningText.all {
    for line_break in ["", "\n", "\n\n"] {
      text = "{label}{line_break}{wording.text}"

      // This one spells a numbered label, like "WARNING 2:".
      expected = if text.contains("warning 200:") { "too high" } else { wording.text }
      expect outline(text) == "warning[{expected}]"
    }
  }
}

fn labeled(pattern: Str, level: Severity) -> Text {
  pattern.replace("@", level.japanese).replace("%", level.english).replace("$", level.name)
}

test "each form of label reads as the plain one does" (
  level: Severity,
  setting: Setting,
  layout: Layout,
  body: Body,
  sequel: Sequel,
) {
  var patterns = "@－;@ － ;%－;@1－;.. $::;.. %::;@/%：;@（%）：;@①：;% No. 2:;% 2 -;**% 2**;[% 2]"
  if level is :caution | :danger { patterns += ";高温@：;**感電@:**;⚠ 頭上@ ：" }
  if layout != :same_line {
    patterns += ";@/%;**% / @**;【@\u{ff0f}%】;@ %;@（感電）;% (shock);**@（感電）**;@1（感電）"
    patterns += `;@1;@１２;% 2;■ @ 3-1 ■;@(2);!!! note "@";??? tip "$";!!! danger "%"`
  }

  rest = "{layout.line_break}{body.text}\n\n{sequel.text}"
  expected = outline(setting.around("{level.japanese}：{rest}"))
  for pattern in patterns.split(';') {
    expect "{pattern} {outline(setting.around(labeled(pattern, level) + rest))}"
      == "{pattern} {expected}"
  }
}

test "a bilingual label has the level of the manual's own language" {
  (first, second) = (each(Severity.all), each(Severity.all))
  for pattern in ["@/%", "%/@", "@（%）", "% (@)"] {
    text = "{pattern.replace("@", first.japanese).replace("%", second.english)}\nHot."
    expect outline(text, :japanese) == "{first.name}[Hot.]"
    expect outline(text, :english) == "{second.name}[Hot.]"
  }
}

test "a hazard in brackets, or a dash, may follow any label" {
  word = each(Word.all)
  text = "{word.text}{each("（感電）：", " (shock): ", "—", "―")}Hot."
  expect read(text, :japanese, glossary.parse("注記 = NOTICE")).map(passage => passage.kind)
    == [:warning(word.severity)]
}

test "a label's hazard keeps its values, and leads to its text" {
  expect outline("危険（AC200V）{each("\n", "\n\n")}Hot.\n\nGo.")
    == "danger[（AC200V）|Hot.] prose[Go.]"
  expect outline("危険（感電）：\n\nHot.") == outline("危険（感電）： Hot.")
}

test "a label decides the level, and not the icon before it" {
  icon = each("![icon](a.png)", "![警告](a.png)", ":warning:")
  expect outline("{icon} **DANGER**{each(Layout.all).line_break}Hot.") == "danger[Hot.]"
  expect outline("{each("![警告](a.png)", ":warning:")} Hot.") == "warning[Hot.]"
}

test "a value in the picture before a label is kept" {
  expect outline("![5 kg](a.png) DANGER:{each(Layout.all).line_break}Hot.")
    == "prose[![5 kg]] danger[Hot.]"
}

test "no tag hides a label" (level: Severity) {
  block_tags = "div p h1 h2 h3 h4 h5 h6 li td th dt dd blockquote summary aside center"
  for label in [level.japanese, level.english] {
    var texts: List<Text> = [
      "<img src=\"a.png\" alt=\"{label}\"> Hot.",
      "<img alt='{label}' width='20'/> Hot.",
      "<table><tbody><tr><th>{label}</th><td>Hot.</td></tr></tbody></table>",
      "<ul>\n<li>{label}: Hot.</li>\n</ul>",
    ]
    for tag in "{block_tags} b strong span mark small big".words() {
      texts += ["<{tag}>{label}: Hot.</{tag}>", "<{tag} id=\"a\">{label}</{tag}>\nHot."]
    }

    for text in texts { expect (text, outline(text)) == (text, "{level.name}[Hot.]") }
  }
}

test "a label with no text is still a warning" {
  expect outline("DANGER\n\n1. Go") == "danger[] step1[Go]"
  expect outline("危険\n警告\n高温。\n注意") == "danger[] warning[高温。] caution[]"
}

// ---- Where a label may be ----

test "a warning may be inside a step or a paragraph" {
  expect outline("1. 外す。危険：感電。") == "step1[外す。] danger[感電。]"
  expect outline("Open it\nDANGER: Live\nCAUTION: Hot")
    == "prose[Open it] danger[Live] caution[Hot]"
}

test "a label with a colon begins a warning after any text" (level: Severity, setting: Setting) {
  for start in ["", "1. ", "- ", "# ", "| 1 | "] {
    for lead in [
      "外す ",
      "外す\u{3000}",
      "外し、",
      "外す；",
      "Open it; ",
      "Open it, ",
      "Open it - ",
    ] {
      for label in ["{level.japanese}：", "{level.english}: ", "**{level.english}:** "] {
        text = setting.around("{start}{lead}{label}Hot.")
        expect (text, warnings_of(text)) == (text, [(:warning(level), ["Hot."])])
      }
    }
  }
}

test "a label may follow any kind of line break" {
  line_break = each("<br>", "<br />", "</p><p>", "\r", "\r\n", "\u{2028}")
  expect outline("Open it{line_break}WARNING: Hot") == "prose[Open it] warning[Hot]"
  expect outline("Warning{line_break}Hot") == "warning[Hot]"
  expect warnings_of("Heed the{line_break}warning lamp") == []
}

test "a label may follow what looks like an abbreviation" {
  expect outline("Set it to Max. WARNING: Hot.") == "prose[Set it to Max.] warning[Hot.]"
}

test "a label that wrapping left alone on a line counts" {
  expect outline("運ぶときは\n注意\nしてください。") == "prose[運ぶときは] caution[してください。]"
}

test "a warning may begin partway through a cell" {
  cell =
    each("外す。警告：高温", "外す。<br>警告：高温", "外す。<br>警告<br>高温", "外す。【警告】高温")
  expect outline("| 1 | {cell} |") == "row[1|外す。] warning[高温]"
  expect outline("| WARNING: Hot. DANGER: Live. |") == "warning[Hot.] danger[Live.]"
  expect outline("| Lift. Turn.<br>Go. |") == "row[Lift. Turn. Go.]"
}

test "a warning in a table has the same sentences as one outside it" {
  table = each("| 警告 | Hot. Wait. |", "| 警告：Hot. Wait. | |", "| 警告 |\n|---|\n| Hot. Wait. |")
  expect outline(table) == "warning[Hot.|Wait.]"
}

// ---- Text that only looks like a label ----

test "the punctuation of a sentence never makes a label" {
  word = each("警告", "WARNING", "Warning", "**WARNING**", "【警告】")
  quoted = "「@」 『@』 ｢@｣ \"@\" \u{ff02}@\u{ff02} “@” '@' '@:' ‘@’ «@» \u{301d}@\u{301f} ‘@ @」"
  stopped = "@. @。 @． @｡ (@.) @, @、 @， @;"
  for pattern in "{quoted} {stopped}".words() {
    text = "Go.\n{pattern.replace("@", word)}\n\nGo."
    expect passages_of(text).filter(passage => passage.kind != :prose) == []
  }
}

test "an unmarked word in lower case is ordinary text" {
  text =
    each("warning\nHot.", "> The\n> warning\n> lamp", "Heed this\nwarning:\n\nGo.", "- `warning`")
  expect passages_of(text).all(passage => passage.kind == :prose)
}

test "a sentence may mention a label before a colon" {
  text = each(
    "Heed this warning: it is hot.",
    "Copyright Notice: see below.",
    "使用上の注意：次を読む。",
    "画面に 「警告：電池」 と出る。",
    `It shows "WARNING: LOW".`,
    "It shows `WARNING: LOW`.",
  )
  expect outline(text) == "prose[{text}]"
  expect outline("![icon](a.png) WARNING: Hot.") == "warning[Hot.]"
}

test "text that only looks like a longer label is ordinary" {
  text = each(
    "注意事項：読む。",
    "高温注意の札を貼る。",
    "「高温注意：」と出る。",
    "電池警告：赤",
    "警告1を参照",
    "警告（感電）を参照",
    "警告/WARNING の札",
    "警告/注意",
    "警告（感電）。",
    "注意5%",
    "Warning-lamp",
    "Warning 2.",
    "warning 2",
    "Caution 5 - 10 kg",
    "| Warning 1 | Low |",
    ".. note:: Go",
    `!!! note "警告ランプ"`,
    "See [Warning 5] for it.",
  )
  expect warnings_of(text) == []
}

// ---- The paragraphs that a label covers ----

test "a label covers its paragraph, or else the next one" {
  warning = each(
    "WARNING: Hot. Wait.",
    "WARNING\nHot.\nWait.",
    "**WARNING**\n\nHot. Wait.",
    "WARNING! Hot. Wait.",
    "![](icon.png) <b>WARNING:</b> Hot. Wait.",
    "> [!WARNING]\n> Hot.\n>\n> Wait.",
    "| 警告 | Hot. | Wait. |",
  )
  expect outline("{warning}\n\nGo.") == "warning[Hot.|Wait.] prose[Go.]"
}

test "a label reaches as far whether its text is beside it or under it" {
  label = each("警告：", "**Warning**", "WARNING!", "- WARNING")
  rest = "Hot.{each("\n", "\n\n")}{each("Go.", "- Go.", "   Go.", "1. Go.", "注意\n高温。")}"
  expect outline("{label}\n{rest}") == outline("{label} {rest}")
}

test "a label above indented text covers all that's indented" {
  expect outline("!!! warning\n    A\n\n    B\n\n    - C\n\n- Go")
    == "warning[A] warning[B] warning[C] prose[Go]"
}

test "each item under a label is a warning of its own" {
  box = each(
    "注意\n\n・A\n\n・B",
    "## Caution\n\nA\n\nB",
    "| ⚠ 注意 |\n|---|\n| A |\n| B |",
    "CAUTION: A\n- B",
  )
  expect outline("{box}\n\n1. Go") == "caution[A] caution[B] step1[Go]"
}

// ---- Lists after a warning ----

type Item { blank_lines: BlankLines, has_sublist: Bool }

// Returns a list as it's written, and the text of each of its bullets.
fn list_of(items: [Item], margin: Str = "") -> (Text, List<Text>) {
  var written = "", texts = List<Text>()
  for at, item in items {
    gap = "\n".repeat(item.blank_lines)
    written.add("{gap}{margin}- Item {at}\n")
    texts.push("Item {at}")
    if item.has_sublist {
      written.add("{gap}{margin}  ・Part {at}\n")
      texts.push("Part {at}")
    }
  }

  (written, texts)
}

test "each bullet of the list after a warning is a warning" (
  setting: Setting,
  label: Label,
  items: List<Item>,
) {
  (list, bullets) = list_of(items)
  for layout in Layout.all {
    expect warnings_of(setting.around("{label.text}{layout.line_break}Hot.\n{list}"))
      == label.warnings(["Hot."]) + label.warnings(bullets)
  }

  if not items.is_empty() {
    expect warnings_of(setting.around("{label.text}\n{list}")) == label.warnings(bullets)
    expect warnings_of(setting.around(label.text) + list) == label.warnings(bullets)
  }
}

test "a list that has left a warning's margin is ordinary just if a blank line comes first" (
  setting: Setting,
  label: Label,
  items: List<Item>,
) {
  (list, bullets) = list_of(items, margin: setting.outside else return)
  precautions: List<Text> = if list.starts_with("\n") { [] } else { bullets }
  for layout in Layout.all {
    expect warnings_of(setting.around("{label.text}{layout.line_break}Hot.") + list)
      == label.warnings(["Hot."]) + label.warnings(precautions)
  }
}

test "a list hasn't left a margin that only a part of the warning has" {
  warning = each(
    "      WARNING\nVery hot.",
    "> WARNING\n\nVery hot.",
    "WARNING: Very\n         hot.",
    "WARNING\n  Very\nhot.",
    "警告\n\u{3000}Very hot.",
    "1. WARNING\n   Very hot.",
    "| 警告 | Very hot. |",
  )
  expect outline("{warning}\n\n- Wait.") == "warning[Very hot.] warning[Wait.]"
}

test "a list may leave the later paragraph of a step that has a warning" {
  expect outline("1. Lift.\n\n   Wait. WARNING: Hot.\n\n- Go")
    == "step1[Lift.|Wait.] warning[Hot.] prose[Go]"
}

test "a list may leave a quotation however that ends" {
  expect outline("> WARNING: Very\n{each("> hot.\n>", "hot.\n")}\n- Go")
    == "warning[Very hot.] prose[Go]"
  expect outline("> WARNING\n> - A\n\n- Go") == "warning[A] prose[Go]"
}

table Divider | text: Str {
  paragraph   | "Prepare these."
  heading     | "# Tools"
  step        | "2. Prepare these."
  row         | "| a | b |"
}

test "a list is ordinary if anything else comes after the warning first" (
  setting: Setting,
  label: Label,
  divider: Divider,
  precautions: List<Item>,
  tools: List<Item>,
) {
  (list, bullets) = list_of(precautions)
  rest = "\n{setting.margin}{divider.text}\n{list_of(tools, setting.margin).0}"
  for layout in Layout.all {
    expect warnings_of(setting.around("{label.text}{layout.line_break}Hot.\n{list}") + rest)
      == label.warnings(["Hot."]) + label.warnings(bullets)
  }
}

test "a paragraph that's indented under a label leads to its list in every layout" {
  warning = "{each(Label.all).text}{each(Layout.all).line_break}{each("", "    ")}Hot."
  expect warnings_of("{warning}\n\n    Observe these.\n\n    - Wait.")
      .map(found => found.1.join(""))
    == ["Hot.", "Observe these.", "Wait."]
}

test "a label that's a heading reaches past an ordinary list" {
  expect outline("## Caution\n\n> A\n\n- Go\n  - On\n\nB\n\n- C")
    == "caution[A] prose[Go] prose[On] caution[B] caution[C]"
}

// ---- Labels inside a list ----

// Each of these is one bullet of a list, and the @ is the break after a label.
table Bullet    | pattern: Str {
  simple        | "- Go."
  wrapped       | "- Go\non."
  paragraphs    | "- Go.\n\n  Wait."
  sublist       | "- Go.\n  - Wait."
  labeled       | "- 注意：@  Hot."
  label_inside  | "- Go. NOTICE:@  Hot."
  label_below   | "- Go.\n  注意：@  Hot."
  label_in_list | "- Go.\n  - 注意：@    Hot."
  quotation     | "- Go.\n\n  > 注意：Hot."
}

test "neither blank lines nor a label's layout change which bullets are warnings" (
  bullets: List<Bullet>,
) {
  for before in ["", "危険：@Live.\n", "危険：@Live.\n\n", "> 危険：Live.\n", "> 危険：Live.\n\n"] {
    patterns = bullets.map(bullet => bullet.pattern)
    expected = outline("{before}{patterns.join("\n")}".replace("@", ""))
    for layout in Layout.all {
      for gap in ["\n", "\n\n"] {
        expect outline("{before}{patterns.join(gap)}".replace("@", layout.line_break)) == expected
      }
    }
  }
}

test "a warning under one bullet doesn't reach the next" {
  list = "- A\n  CAUTION: B\n  - C\n- D"
  expect outline(list) == "prose[A] caution[B] caution[C] prose[D]"
  expect outline("DANGER\n{list}") == "danger[A] caution[B] caution[C] danger[D]"
}

test "a bullet's own label covers the rest of its list" {
  expect outline("- A\n\n- DANGER: B\n\n- C\n\n- CAUTION: D\n\n- E")
    == "prose[A] danger[B] danger[C] caution[D] caution[E]"
}

test "in a warning's list, no bullet changes the level of what follows it" (
  bullets: List<Bullet>,
  layout: Layout,
) {
  for (opening, margin, ending) in [
    ("危険：Live.\n", "", ""),
    ("- 危険：Live.\n", "  ", ""),
    ("## 危険\n\nLive.\n", "", "\nLive."),
    ("!!! danger\n    Live.\n", "    ", "\n    Live."),
  ] {
    list =
      bullets.map(bullet => "- Live.\n{bullet.pattern.replace("@", layout.line_break)}\n").join("")
    text = "{opening}{list.lines().map(line => "{margin}{line}\n").join("")}{ending}"
    expect outline(text).count("danger[Live.]") == text.count("Live.")
  }

  expect outline("危険：A\n- 注意\n- B") == "danger[A] caution[] danger[B]"
  expect outline("危険\n- 注意：A\n  - B\n- C\n- 注意：D\n\nGo.")
    == "danger[] caution[A] caution[B] danger[C] caution[D] prose[Go.]"
  expect outline("危険\n- 注意：A\n\nGo.") == "danger[] caution[A] prose[Go.]"
}

// ---- Ruled lines ----

table Rule     | text: Str {
  dashes       | "---"
  equals       | "=========="
  spaced       | "- - -"
  stars        | "***"
  spaced_stars | "* * *"
  many_stars   | "**********"
  wide_dashes  | "――――"
  wide_equals  | "＝＝＝"
  fence        | ":::"
  long_fence   | "::::"
}

test "a ruled line ends a warning, and changes nothing on either side of it" (
  setting: Setting,
  label: Label,
  layout: Layout,
  body: Body,
  blank_lines: BlankLines,
  rule: Rule,
  sequels: List<Sequel>,
) {
  rest = sequels.map(sequel => "{setting.margin}{sequel.text}\n").join("")
  ending = "{"\n".repeat(blank_lines)}{setting.margin}{rule.text}\n"
  for start in ["", "---\n", "Go. ", "1. Go. ", "- ", "## "] {
    warning = setting.around("{start}{label.text}{layout.line_break}{body.text}")
    var expected = outline(warning)

    // Each paragraph of a closed box is a warning, even in a bullet or a quotation.
    if not start.ends_with("Go. ")
        and label == :fenced
        and body == :paragraphs
        and rule is :fence | :long_fence {
      expected = expected.replace("[Hot.|Wait]", "[Hot.] caution[Wait]")
    }

    expect outline(warning + ending + rest) == "{expected} {outline(rest)}".trim()
  }
}

test "an underlined label is a heading, which reaches to the next heading or ruled line" {
  section = "Caution\n---\n\nA\n\nB\n\n"
  expect outline("{section}Setup\n---\n\nGo.") == "caution[A] caution[B] h2[Setup] prose[Go.]"
  expect outline("{section}**Wait.**\n---\n\nGo.")
    == "caution[A] caution[B] caution[**Wait.**] prose[Go.]"
  expect outline("{section}---\n\nGo.") == "caution[A] caution[B] prose[Go.]"
  expect outline("===\n警告\n===\n立入禁止\n===\n\nGo.") == "warning[立入禁止] prose[Go.]"
}

test "a ruled line may divide a label from its text" {
  expect outline("WARNING{each("\n", "\n\n")}{each(Rule.all).text}\nHot.") == "warning[Hot.]"
  expect outline(":::warning\n:::\n\n- Go") == "warning[] prose[Go]"
}

test "a ruled line ends a warning in a table" {
  expect outline("| 1 | 警告 | Hot. |\n---\n- Go") == "row[1] warning[Hot.] prose[Go]"
}

test "a closing fence ends only what it's around" {
  expect outline("DANGER\n- A\n  :::caution\n  B\n  :::\n- C") == "danger[A] caution[B] danger[C]"
  expect outline(":::caution\n- A\n  :::\n\n- Go") == "caution[A] prose[Go]"
  expect outline("1. Lift.\n   :::note\n   Slow.\n   :::\n\n   Turn.")
    == "step1[Lift.|:::note Slow.|Turn.]"
}

// ---- Closed boxes ----

table Frame  | opener: Str                              | closer: Str {
  fence      | ":::@"                                   | ":::"
  long_fence | ":::: @"                                 | "::::"
  div        | `<div class="@">`                        | "</div>"
  classes    | `<DIV id="a" class='admonition @ wide'>` | "</DIV>"
}

// The @ is the level of the box that it's in.
table Content    | text: Str                     | outline: Str {
  paragraph      | "Hot.\nWait."                 | "@[Hot.|Wait.]"
  indented       | "    Hot."                    | "@[Hot.]"
  quoted         | "> Hot."                      | "@[Hot.]"
  bullets        | "- A\n  - B\n- C"             | "@[A] @[B] @[C]"
  underlined     | "Keep out\n---"               | "@[Keep out]"
  ruled          | "***\nA"                      | "@[A]"
  heading        | "## Arm"                      | "h2[Arm]"
  step           | "1. Go."                      | "step1[Go.]"
  row            | "| a | b |"                   | "row[a|b]"
  labeled        | "NOTICE: A"                   | "notice[A]"
  label_above    | "## Notice\n\nA"              | "notice[A]"
  labeled_bullet | "- NOTICE: A\n- B"            | "notice[A] @[B]"
  html           | "<p>A</p><p>NOTICE: B</p>\n<ul><li>C</li>\n<li>D</li></ul>" | "@[A] notice[B] @[C] @[D]"
  plain_div      | "<div>\nA\n</div>"            | "@[A]"
  plain_fence    | ":::note\nA\n:::"             | "@[:::note A]"
  inner_fence    | ":::notice\nA\n\nB\n:::"      | "notice[A] notice[B]"
  inner_div      | `<div class="notice">A</div>` | "notice[A]"
}

test "each paragraph and bullet in a closed box is a warning, and nothing after it is" (
  setting: Setting,
  frame: Frame,
  level: Severity,
  contents: List<Content>,
  sequels: List<Sequel>,
) {
  inside = contents.map(content => "\n{content.text}\n").join("")
  box = "{frame.opener.replace("@", level.name)}\nLive.\n{inside}{frame.closer}"
  rest = sequels.map(sequel => "{setting.margin}{sequel.text}\n").join("")
  expected = "@[Live.] {contents.map(content => "{content.outline} ").join("")}"
  expect outline(setting.around(box) + rest)
    == "{outline(setting.before)} {expected.replace("@", level.name)}{outline(rest)}".trim()
}

test "an unclosed box reaches as far as a lone label" (
  setting: Setting,
  frame: Frame,
  contents: List<Content>,
) {
  inside = contents.map(content => "\n{content.text}\n").join("")
  expect outline(setting.around(frame.opener.replace("@", "danger") + inside))
    == outline(setting.around("DANGER{inside}"))
}

test "a box may share its lines, or repeat its label" {
  for (text, expected) in [
    (`1. Go. <div class="danger">A</div> Stop.`, "step1[Go.] danger[A] prose[Stop.]"),
    (`| a | <div class="danger">A</div> |`, "row[a] danger[A]"),
    (`| a | <div class="danger">危険：A</div> |`, "row[a] danger[A]"),
    (
      "注意：A\n- <div class=\"danger\"><p>B<p>C</div>\n- D",
      "caution[A] danger[B] danger[C] caution[D]",
    ),
    (`<div class="danger"><p class="title">Danger</p><p>A</p></div>`, "danger[A]"),
    ("危険\n<div class=\"danger\">A</div>", "danger[A]"),
    (":::danger\n危険：A\n\nB\n:::", "danger[A] danger[B]"),
    (":::danger\n注意：A\n:::", "danger[] caution[A]"),
    (":::danger\nA\n\n注意\n:::\nGo.", "danger[A] caution[] prose[Go.]"),
    ("::::danger\nA\n\n:::note B\n::::\nGo.", "danger[A] danger[:::note B] prose[Go.]"),
    (`<div class="no-danger" id="danger">Go.</div>`, "prose[Go.]"),
  ] {
    expect outline(text) == expected
  }
}

test "an empty box isn't the title of the next one" {
  expect outline(":::danger\n:::\n\n<div class=danger>Hot.</div>") == "danger[] danger[Hot.]"
}

// ---- Tables' units ----

test "a cell takes its unit from its table" {
  table = each(
    "| Bolt | Torque (N·m) |\n|---|---|\n| M6 | 25 |",
    "| Bolt | Torque (N·m) |\n|-|-|\n| M6 | 25 |",
    "| Torque [N·m] | 25 |",
    "| Torque | N·m | 25 |",
    "| Torque | 25 | N·m |",
  )
  quantities =
    passages_of(table).flat_map(row => row.sentences.flat_map(cell => cell.facts.quantities))
  expect quantities.map(quantity => "{quantity}") == ["25 N·m"]
}

test "a note's unit goes to the bare numbers of the table under it, and no others" {
  notes = "単位：@;（単位：@）;寸法 単位 : ［@］;**Unit:** @;Units: (@);[UNIT: @];## Sizes (in @);Go. All are in @.;- Sizes in @:"
  for (written, unit) in [
    ("mm", "mm"),
    ("Ｎ・ｍ", "N·m"),
    ("inches", "in"),
    ("in", "in"),
    ("秒", "s"),
    ("℃", "°C"),
  ] {
    for note in notes.replace("@", written).split(';') {
      for gap in ["\n", "\n\n"] {
        table = "| a | b | c (kg) |\n|-|-|-|\n| d | 2 | 3 |\n| e (V) | 4 | 5 g |\n| f | max. 6 | |"
        expect "{note} {stated_in("{note}{gap}{table}\n\n| 7 |\n\n8")}"
          == "{note} 2 {unit}, 3 kg, 4 V, 5 g, at most 6 {unit}, 7, 8"
      }
    }
  }
}

test "other text above a table gives it no unit" {
  text = each(
    "Unit: mm\n\nSee below.",
    "Sizes in mm vary.",
    "Pin A",
    "Plug it in",
    "Unit: arm",
    "Bolts in use",
  )
  expect stated_in("{text}\n\n| a | 2 |") == "2"
}

test "a note's unit doesn't go to a count or a name" {
  expect stated_in(
    "Unit: mm\n| a | b |\n| {each("軸2", "Axis 2")} | 10 ({each("4 holes", "4穴", "4箇所")}) |"
  ) == "2, 10 mm, 4"
  expect stated_in("Unit: mm\n| a | {each("軸2", "Axis 2")} | 3 |") == "2, 3 mm"
  expect stated_in("Unit: mm\n| a | b |\n| c | one side, {each("10 wide", "幅10", "10程度")} |")
    == "10 mm"
  expect stated_in("Unit: mm\n| | L | W |\n| A | 2 | 3 |") == "2 mm, 3 mm"
}

// ---- Minus signs and wave dashes ----

test "any dash is a minus sign after a colon, は or a cell's edge" (amount: u8) {
  for dash in ["―", "― ", "—", "− ", "－\u{3000}", "– ", "- "] {
    for place in "温度：@;Low: @;**Low:** @;温度は@です。;| a |@|;| @ | a |;| 注意 | a | @ |;注意：@;**CAUTION:** @".split(
      ';'
    ) {
      text = place.replace("@", "{dash}{amount}℃")
      expect "{text} {stated_in(text)}" == "{text} {0 - Int(amount)} °C"
    }
  }
}

test "a dash after a noun or a label's word, or one that's a bullet, is no minus sign" {
  text = each(
    "Low ― 10℃",
    "Low − 10℃",
    "- 10℃",
    "注意―10℃",
    "CAUTION − 10℃",
    "| - 10℃<br>- Dry |",
    "Low:<br>- 10℃",
  )
  expect stated_in(text) == "10 °C"
}

test "a wave dash with one end is a limit, in Japanese alone" {
  for wave in ["〜", "～", "~", " 〜 "] {
    for place in "@;質量：@;質量@;質量は@です。;| a | @ |;RX-200 @;（@）;@の荷物".split(';') {
      for (value, limit) in [
        ("{wave}5kg", "at most"),
        ("{wave}約五キロ", "at most"),
        ("5kg{wave}", "at least"),
      ] {
        text = place.replace("@", value)
        expect "{text} {stated_in(text, :japanese)}" == "{text} {limit} 5 kg"
        expect stated_in(text, :english) == "5 kg"
      }
    }
  }

  expect stated_in("〜5kg、6〜7kg、8kg〜")
    == "at most 5 kg, at least 6 kg, at most 7 kg, at least 8 kg"
  expect stated_in("DC24V 〜2A") == "24 V, at most 2 A"
  expect stated_in("小型〜5kg 大型〜9kg") == "at most 5 kg, at most 9 kg"
}

test "a wave dash with two ends reads as から does" {
  range = each(
    "5kg 〜 10kg",
    "20〜10kg",
    "5kg〜10",
    "5kg〜\n10kg",
    "AC100V〜AC240V",
    "5kg（ハンド含む）〜10kg",
    "5kg〜最大10kg",
    "5kg程度〜10kg",
    "第2〜第6軸",
    "手順3〜手順5",
    "手順3〜",
    "9時〜17時",
    "レベル2〜レベル5",
    "CN1〜4",
    "常温〜40℃",
    "2026年4月〜",
    "2〜J6",
  )
  expect stated_in("値 {range}") == stated_in("値 {range.replace("〜", "から")}")
}

// ---- Comments, strikes and code ----

test "a comment reads as blank lines, whatever is in it or around it" (
  before: List<AnyLine>,
  hidden: List<AnyLine>,
  after: List<AnyLine>,
) {
  [above, inside, below] = [before, hidden, after].map(
    chosen => chosen.map(line => any_lines[line].replace("@", "5 N·m") + "\n").join("")
  ) else panic("there are three")
  expect passages_of("{above}<!-- 7 kg\n{inside}-->\n{below}")
    == passages_of(above + "\n".repeat(hidden.size + 2) + below)
}

test "a comment hides only what a reader wouldn't see" {
  expect outline("Use <!-- 7 kg -->5 kg<!-- 8 kg -->.") == "prose[Use 5 kg.]"
  text = each(
    "<!--\n\nWARNING: Hot.",
    "Type `<!--`.\nWARNING: Hot.\n# -->",
    "A <!--\n\nWARNING: Hot.\n\n-->",
  )
  expect warnings_of(text) == [(:warning(:warning), ["Hot."])]
}

test "struck-through text reads as if it weren't there" (written: List<AnyLine>) {
  // Tildes in code strike nothing, which is tested below.
  text = written.map(line => any_lines[line].replace("`", "")).join("\n")
  for struck in [
    "~~7 kg~~",
    "~~**M6**. 警告：1~2 V~~",
    "<del>7 kg</del>",
    "<S>7 kg</S>",
    "<strike> ~~7~~ kg</strike>",
  ] {
    expect passages_of(text.replace("@", "a {struck}5 N·m"))
      == passages_of(text.replace("@", "a 5 N·m"))
  }
}

test "a strike may cover a wrapped line, a bullet or a warning" {
  expect outline("Use ~~7\nkg~~ 5 kg.\n\n~~WARNING: Hot.~~") == "prose[Use 5 kg.]"
  expect passages_of("~~A\nB~~\nC")[0].line == 3
  hidden = each("~~A~~", "**~~A~~**", "<!-- A -->")
  expect outline("危険：Hot.\n\n- {hidden}\n- B") == "danger[Hot.] danger[B]"
}

test "tildes that strike nothing hide nothing" {
  text = each(
    "~~A 5 kg",
    "A ~~ 5 kg ~~ B",
    "~~A\n\n5 kg~~",
    "- ~~A\n- 5 kg~~",
    "# ~~A\n5 kg~~",
    "| ~~A | 5 kg~~ |",
    "`~~5 kg~~`",
    "```\n~~5 kg~~\n```",
    "~~~text\n5 kg\n~~~",
    "～～5 kg～～",
    "<del>5 kg",
    "\\~~5 kg~~",
  )
  expect stated_in(text, :english) == "5 kg"
}

test "text between backticks is kept" {
  expect outline("```25 Nm```") == "prose[```25 Nm```]"
  expect outline("```text\n25 Nm\n```") == "prose[25 Nm]"
}
