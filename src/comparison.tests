// These tests read two manuals, and look at the problems that are found.
import ./glossary
import ./reader

fn problems_of(japanese: Str, english: Str, terms: Str = "") -> List<Problem> {
  known = glossary.parse(terms)
  compare(reader.read(japanese, :japanese, known), reader.read(english, :english, known), [])
    .flat_map(one => one.problems)
}

type Verdict = passes | values_differ | other

fn verdict_on(japanese: Str, english: Str) -> Verdict {
  match problems_of(japanese, english) {
    [] => :passes
    [:quantities(_)] => :values_differ
    else => :other
  }
}

fn expected_verdict(is_faithful: Bool) -> Verdict {
  if is_faithful { :passes } else { :values_differ }
}

// ---- Whole manuals ----

// Each @ is replaced by a number.
table Template | japanese: Str                              | english: Str {
  heading      | "## @軸の点検"                             | "## Checking axis @"
  torque       | "1. ボルトM6を@N・mで締めます。"           | "1. Tighten the M6 bolts to @ Nm."
  gap          | "1. カバーを外し、隙間を@cm以上にします。" | "1. Remove the cover. Leave a gap of at least @0 mm."
  danger       | "危険：@Vの端子に触れないでください。"     | "DANGER: Do not touch the @ V terminals."
  caution      | "【注意】@kgを超えないでください。"        | "**CAUTION**\n\nKeep the load to @ kg or less."
  split        | "本機は床に置いて使用し、質量は@kgです。"  | "This machine stands on the floor. It weighs @ kg."
  row          | "| 動作範囲(°) | ±@ |"                     | "| Range of motion | -@° to @° |"
}

// With so few numbers, neighbors are often alike, which is the hardest case for the aligner.
type SmallNumber = Int where 2 <= it <= 5
type Templates = List<(Template, SmallNumber)> where 1 <= it.size <= 12

fn render(chosen: [(Template, SmallNumber)], language: Language) -> Text {
  written = chosen.map(((template, amount)) => {
    text = if language == :japanese { template.japanese } else { template.english }
    text.replace("@", "{amount}")
  })

  written.join("\n\n")
}

test "a faithful translation passes, and any one slip in it is reported" (
  chosen: Templates,
  place: u8,
) {
  japanese = render(chosen, :japanese)
  expect problems_of(japanese, render(chosen, :english)) == []

  at = Int(place) % chosen.size
  var mistyped: List<(Template, SmallNumber)> = copy chosen, shortened = copy mistyped
  mistyped[at].1 = 7 - chosen[at].1
  expect problems_of(japanese, render(mistyped, :english)) != []

  _ = shortened.remove(at)
  expect problems_of(japanese, render(shortened, :english)) != []
  expect problems_of(render(shortened, :japanese), render(chosen, :english)) != []
}

const fragments = """
  1 ２ 0 三 十 万 点 半 ½ ³ ① one hundred . , - ~ / ± × x e ^ ( ) [ ] < > | # * : ! 。 ． ⚠ mm ℃ % 度 分
  分の 月 日 ft in M6 AC V max 以下 まで or and than of not 警告 WARNING 第 章 Step ﾎ ﾞ --- ``` <b> &lt;
  ~~ <del> </del> ::: </div> <p> 単位： in ― － 〜 高温 注意 （ ） " !!! .. if when to don't 場合 、 VAC MAX.
  ない ないで て し は で を まで 待っ よう which never が最大 is third a ■ ● 単位 N·m /rad kg A ボルト bolt nut
  """

test "no text makes the reader or the aligner panic" (first: [u8], second: [u8]) {
  pieces = fragments.words().list()
    + [" ", " ", " ", "\n", "\n", "\t", "\u{3000}", "\u{2009}", "\u{200b}", "<div class='danger'>"]
  _ = problems_of(
    first.map(index => pieces[Int(index) % pieces.size]).join(""),
    second.map(index => pieces[Int(index) % pieces.size]).join(""),
    each("", "ボルト = bolt\nナット = nut"),
  )
}

// ---- Warnings, steps and headings ----

test "a step, a warning or a heading needs a counterpart, and plain prose doesn't" {
  expect problems_of("警告：高温。\n\n警告：高温。", "WARNING: Hot.")
    == [:lone_passage(:japanese, :warning(:warning))]
  expect problems_of("", "# Setup\n1. Go")
    == [:lone_passage(:english, :heading(1)), :lone_passage(:english, :step(1))]
  expect problems_of("お買い上げありがとうございます。", "").is_empty()
  expect problems_of("質量は5kgです。", "") is [:quantities(Surplus { japanese: [_], english: [] })]
}

test "a warning has to keep its severity" {
  (first, second) = (each(Severity.all), each(Severity.all))
  problems = problems_of("{first.japanese}：高温です。", "{second.english}: It is hot.")
  expected: List<Problem> = if first == second { [] } else { [:severities(first, second)] }
  expect problems == expected
}

test "a warning has to keep its severity in HTML, in a box or with a hazard" {
  (japanese, english, level) = each(
    ("<td>危険：高温です。</td>", "<td>CAUTION: It is hot.</td>", Severity.danger),
    ("危険（感電）：触れない。", "Caution (shock): Do not touch.", Severity.danger),
    ("警告：高温です。", ":::caution[Heat]\nHot.\n:::", Severity.warning),
    ("警告：高温です。", "<div class=caution>Hot.</div>", Severity.warning),
  )
  expect problems_of(japanese, english) == [:severities(level, :caution)]
}

test "a warning in mid-sentence needs its counterpart" {
  expect problems_of("カバーを外す 警告：高温です。", "Remove the cover.")
    == [:lone_passage(:japanese, :warning(:warning))]
}

test "a dropped warning is reported if no space follows its marked label" {
  (label, level) = each(
    ("■警告■", Severity.warning),
    ("◆注意◆", Severity.caution),
    ("※注意※", Severity.caution),
    ("⚠警告", Severity.warning),
  )
  expect problems_of(
    "電源を切ります。\n\n{label}高温です。触れないでください。",
    "Turn off the power.",
  ) == [:lone_passage(:japanese, :warning(level))]
  expect problems_of("{label}高温です。", "{level.english}: It is hot.") == []
}

test "a warning that was commented out has no counterpart" {
  expect problems_of("警告：高温です。", "<!-- WARNING: It is hot. -->")
    == [:lone_passage(:japanese, :warning(:warning))]
}

test "a sentence that was dropped from a warning is reported" {
  expect problems_of(
    "警告：CN1を抜かないでください。作業前に必ず主電源を切ってください。",
    "WARNING: Do not unplug CN1.",
  ) == [:lone_sentence(:japanese, "作業前に必ず主電源を切ってください。")]
}

test "a dropped step is reported however the steps are numbered" {
  (japanese, english) = each(
    ("❶CN1を抜く。\n❷カバーを外す。", "❶ Unplug CN1."),
    ("手順一 CN1を抜く。\n手順二 カバーを外す。", "Step one: Unplug CN1."),
  )
  expect problems_of(japanese, english) == [:lone_passage(:japanese, :step(2))]
}

// ---- Codes ----

test "codes have to match exactly, but may be repeated" {
  expect problems_of("ＲＸ－２００を使う。", "Use the RX-200A.")
    == [:codes(["RX-200"], ["RX-200A"])]
  expect problems_of("HVAC-20を使います。", "Use the MVAC-20.")
    == [:codes(["HVAC-20"], ["MVAC-20"])]
  expect problems_of("CBL-Aを使う。", "Use CBL-B.") == [:codes(["CBL-A"], [])]
  expect problems_of(
    "非常停止を押し、CN1を抜いて清掃します。",
    "Hit E-STOP, unplug CN1. Clean CN1.",
  ).is_empty()
}

test "codes match just if their endings do" {
  code = each("R2000", "RX-200", "X1", "M6×20", "6204ZZ")
  endings = ["-Pro", "-Lite", "-mini", "-SUS", "-A", "α", "β", "+", "-"]
  for japanese in endings {
    for english in endings[..] + [""] {
      problems = problems_of("{code}{japanese}を使う。", "Use the {code}{english} here.")
      expect (japanese, english, problems.is_empty()) == (japanese, english, japanese == english)
    }
  }

  expect problems_of("{code}型を使う。", "Use the {code}-type one.") == []
}

test "a word beside a number or a code isn't part of it" {
  (japanese, english) = each(
    ("2024年のB版です。", "It is 2024 Rev. B."),
    ("| ねじ | 4 | ミリ規格 |", "| Screw | 4 | Sized in mm |"),
    ("J1-軸を回します。", "Turn the J1 axis."),
  )
  expect problems_of(japanese, english) == []
}

test "a code at the end of a line doesn't take the torque below it" {
  expect problems_of(
    "使用するボルト：Ｍ８\n２５Ｎ・ｍで締めます。",
    "Bolt to use: M8\nTighten to 25 N·m.",
  ) == []
}

// ---- Numbers and signs ----

test "a number is compared with its sign, its places and its rank" {
  expect problems_of("温度は{each("ー10", "－十")}℃です。", "It is 10°C.") is [:quantities(_)]
  expect problems_of("第三の軸を動かします。", "Move the fourth axis.") is [:quantities(_)]
  expect problems_of("隙間は2.5mmです。", "The gap is two point five mm.") == []
}

test "numbers in a row keep their own meanings" {
  (japanese, english) = each(
    ("1000mmです。", "It is 1 000 mm."),
    ("100mmのボルト2本", "Use 2 100 mm bolts"),
    ("1234-56-78ボルトを使う。", "Use bolt 1234-56-78."),
    ("3-2-1 日常点検を参照。", "See 3-2-1 Daily checks."),
    ("3.2.1 時間の設定を参照。", "See 3.2.1 Setting the time."),
    ("| 長さ(mm) |\n| 5-10-15 |", "| Length |\n| 5-10-15 mm |"),
  )
  expect problems_of(japanese, english) == []
  expect problems_of("| 長さ(mm) |\n| 5-10-15 |", "| Length (cm) |\n| 5-10-15 |") != []
  expect problems_of("値は1.000.000 mm", "It is 1.000.000 cm") != []
}

test "a wrong value can't pass for the number of a section or a step" {
  (japanese, english) = each(
    ("トルク：\n\n2.5 ± 0.5 N·m", "Torque:\n\n3.5 ± 0.5 N·m"),
    ("## 2.5 N·mで締める", "## 3.5 N·m tightening"),
    ("設定値：\n25.", "Setting:\n35."),
  )
  expect problems_of(japanese, english) is [:quantities(_)]
}

test "an address isn't a section's number, and a section's number begins no range" {
  expect problems_of("192.168.0.1 コントローラ", "192.168.0.2 Controller")
    == [:codes(["192.168.0.1"], ["192.168.0.2"])]
  expect problems_of("## 3.2 - 6軸", "## 3.2 Axis 6") == []
}

test "a struck-through value answers for nothing" {
  japanese = "20 N·mで締めます。"
  expect problems_of(japanese, "Tighten it ~~to 20 N·m~~ by hand.") is [:quantities(_)]
  expect problems_of(japanese, "Tighten it to ~~25 N·m~~ 20 N·m.") == []
}

test "any dash before a temperature is its sign, wherever a value may begin" {
  dash = "{each("―", "—", "–", "−", "－")}{each("", " ", "\u{3000}")}"
  for (japanese, english) in [
    ("@で保管します。", "Store it at @."),
    ("保管温度：@", "Storage temperature: @"),
    ("冷やします。@で保管します。", "Cool it. Store it at @."),
    ("1. **@**で保管します。", "1. @ is where to store it."),
    ("- @で保管します。", "- Store it in a room of @."),
    ("# @での保管", "# Storing at @"),
    ("警告：冷やします。@で保管します。", "WARNING: Cool it. It is @."),
    ("温度を@にします。", "Set it to @."),
    ("冬は、@で保管します。", "Store it (@) in winter."),
  ] {
    signs = [dash, "-", ""]
    for left in signs {
      for right in signs {
        pair = (japanese.replace("@", "{left}10℃"), english.replace("@", "{right}10°C"))
        expect "{pair} {verdict_on(pair.0, pair.1)}"
          == "{pair} {expected_verdict(left.is_empty() == right.is_empty())}"
      }
    }
  }
}

test "a dash that's a bullet, a page's ornament or a pause is no sign" {
  (japanese, english) = each(
    ("―4本のボルト", "- 4 bolts"),
    ("－ 10mmのレンチ", "- A 10 mm wrench"),
    ("― 12 ―", "12"),
    ("室温は20℃です。", "Room temperature — 20°C."),
  )
  expect problems_of(japanese, english) == []
}

const numerators = ["one", "two", "three", "four", "five", "six", "seven", "eight", "nine"]

const denominators = [
  (2, "half"),
  (3, "third"),
  (4, "quarter"),
  (4, "fourth"),
  (5, "fifth"),
  (6, "sixth"),
  (7, "seventh"),
  (8, "eighth"),
  (9, "ninth"),
  (10, "tenth"),
  (16, "sixteenth"),
  (100, "hundredth"),
]

test "a fraction in words matches just its own value, and needs a counterpart" {
  (bottom, name) = denominators[each(0..denominators.size)]
  for top in 1..min(bottom, 10) {
    ending = if top == 1 { "" } else { "s" }
    for joiner in [" ", "-"] {
      words = "{numerators[top - 1]}{joiner}{name}{ending}"
      for (japanese, english) in [
        ("@です。", "It is @."),
        ("@回転します。", "Give it @ of a turn."),
      ] {
        answers = ["{bottom}分の{top}", "{bottom + 1}分の{top}", "{top}", "少し"].map(
          number => verdict_on(japanese.replace("@", number), english.replace("@", words))
        )
        expect "{words} {answers}" == "{words} {[true, false, false, false].map(expected_verdict)}"
      }
    }
  }
}

test "a third is a fraction, unless it's a rank" {
  (japanese, english) = each(
    ("3分の1です。", "It is a third."),
    ("全長の3分の1です。", "It is a third of the length."),
    ("3本目のボルトを使います。", "Use a third bolt."),
    ("他社製品を2台使います。", "Use two third-party units."),
    ("他社製品を1台使います。", "Use one third-party unit."),
    ("速度を半分にします。", "Cut the speed {each("to one half", "by half")}."),
    ("2秒待ちます。", "Wait two seconds."),
  )
  expect problems_of(japanese, english) == []
}

// ---- Units ----

test "units match just if they're the same, after any form of number" {
  number = each("25", "1 000", "12 500 000", "2 050.5", "5-10-15", "30-20-10-5", "1-2-2.5")
  units = [
    ("mm", "mm"),
    (" cm", "centimeters"),
    ("Ｎ・ｍ", "Nm"),
    ("V", "V"),
    ("ボルトアンペア", "VA"),
    ("キロボルトアンペア", "kVA"),
    ("ミリアンペア", "mA"),
    ("ミリアンペア時", "milliampere-hours"),
    ("アンペア", "amps"),
    ("アンペアアワー", "Ah"),
    ("ミリワット", "mW"),
    ("ミリワット時", "mWh"),
    ("ワット", "watts"),
    ("ワット時", "watt hours"),
    ("キロワット", "kW"),
    ("キロワット時", "kWh"),
  ]
  for left, (japanese, _) in units {
    for right, (_, english) in units {
      problems = problems_of("値は{number}{japanese}です。", "It is {number} {english}.")
      expect "{japanese} {english} {problems.is_empty()}" == "{japanese} {english} {left == right}"
    }
  }
}

test "an unknown unit has to be spelled the same" {
  expect problems_of("線量は5 mGyです。", "The dose is 5 Gy.") == [:codes(["mGy"], [])]
  expect problems_of("4本で5 mGyです。", "For 4 rods it is 5 mGy.").is_empty()
}

test "a wrong unit is reported when it stands apart from its number" {
  (japanese, english) = each(
    ("値は25[N·m]です。", "It is 25 [kgf·m]."),
    ("| トルク N·m |\n| 25 |", "| Torque, kgf·m |\n| 25 |"),
    ("温度は華氏40度です。", "The temperature is 40°C."),
    ("| 最短時間(分) |\n| 5 |", "| Time (min) |\n| 5 |"),
  )
  expect problems_of(japanese, english) is [:quantities(_)]
}

test "compound units match just if all their parts do" {
  head = each("N", "kg", "kgf", "gf", "oz", "lb", "N·m", "mm", "V", " mGy")
  endings = [
    ("", ""),
    ("・cm", "-cm"),
    ("・m", "·m"),
    ("・mm", "·mm"),
    ("・in", "·in"),
    ("・s", "·s"),
    ("・s/m", "·s/m"),
    ("/rad", " per radian"),
    ("/度", "/deg"),
    ("/回転", "/rev"),
    ("/A", "/A"),
    ("/℃", "/°C"),
  ]
  for left, (japanese, _) in endings {
    for right, (_, english) in endings {
      problems = problems_of("値は5{head}{japanese}です。", "It is 5 {head}{english}.")
      expect (japanese, english, problems.is_empty()) == (japanese, english, left == right)
    }
  }
}

test "a compound unit may have a limit, and a list of things isn't one" {
  (japanese, english) = each(
    ("5N・m/rad以下です。", "It is at most 5 N·m/rad."),
    ("100V・Aタイプを使う。", "Use type A at 100 V."),
    ("25N・m/ボルトです。", "It is 25 N·m per bolt."),
    ("24V/A1端子です。", "It is 24 V on terminal A1."),
  )
  expect problems_of(japanese, english) == []
}

// ---- Tables ----

fn table_of(header: Str, row: Str) -> Text { "| {header} |\n|---|---|\n| {row} |" }

test "a wrong unit is reported in an ordinary table" {
  (japanese, english, row, wrong) = each(
    ("項目|最小|標準|最大|単位", "Item|Min|Typ|Max|Unit", "T|-|12|-|N・m", "T|-|12|-|kgf·cm"),
    ("項目|最小|最大|単位", "Item|Min|Max|Unit", "I|100|500|mA", "I|100|0.5|A"),
    ("項目|軸|値", "Item|Axis|Value", "T|J4 (N・m)|12", "T|J4 (kgf·cm)|12"),
    ("項目|値|単位", "Item|Value|Unit", "T|12|N・m以下", "T|12|kgf·cm or less"),
    ("ボルト|トルク (N・m)|区分", "Bolt|Torque (kgf·cm)|Class", "M6|12|A", "M6|12|A"),
    ("項目|単位|値", "Item|Unit|Value", "a|m/s^2|5", "a|mm/s^2|5"),
    ("型式|質量 kg (lb)", "Model|Mass kg (lb)", "RX-1|10 (22)", "RX-1|22 (10)"),
    ("軸|剛性 (N・m/rad)", "Axis|Stiffness (N·m/deg)", "J1|12", "J1|12"),
  )
  expect problems_of(table_of(japanese, row), table_of(english, wrong)) != []
}

// The @ is the unit, and each # is a value in it.
const table_layouts = """
  項目|最小|標準|最大|単位=Item|Min|Typ|Max|Unit=x|-|#|-|@
  項目|最小|標準|最大|単位=Item|Min|Typ|Max|Unit=x|#||#|@
  項目|最小|最大|単位=Item|Min|Max|Unit=x|#|#|@
  最小|最大|単位|備考=Min|Max|Units|Notes=#|#|@|x
  項目|RX-1|RX-2|単位=Item|RX-1|RX-2|Unit=x|#|#|(@)
  項目|値|条件|単位=Item|Value|Condition|Unit=x|#|x|@
  No.|項目|本数|値|単位=No.|Item|Qty|Value|Unit=1|x|4|#|@
  軸|個数|値|単位=Axis|Bolts|Value|Unit=1|4|#|@
  項目|単位|最小|最大=Item|Unit|Min|Max=x|@|#|#
  項目|軸|値=Item|Axis|Value=x|J4 (@)|#
  項目|値|単位=Item|Value|Unit=x|#|@ max.
  項目|値 (@)|区分=Item|Value (@)|Class=x|#|A
  項目|最大 (@)|区分=Item|Max. (@)|Class=x|#|A
  項目|値|区分=Item|Value|Class=x (@)|#|V
  項目|区分|値=Item|Class|Value=x (@)|W|#
  """

// A unit, and two amounts in it. Those in one line are equal.
const table_units = [
  [("N·m", "12", "13"), ("N·cm", "1200", "1300")],
  [("mA", "100", "500"), ("A", "0.1", "0.5")],
  [("m/s^2", "5", "6"), ("mm/s²", "5000", "6000")],
  [("m/s", "1", "2"), ("m/min", "60", "120")],
  [("分", "60", "120"), ("h", "1", "2")],
]

fn laid_out(header: Str, row: Str, unit: Str, first: Str, last: Str) -> Text {
  (before, some(after)) = row.cut('#') else panic("a layout has a value")
  table_of(header, "{before}{first}{after.replace("#", last)}").replace("@", unit)
}

test "in any layout of a table, values match just if they're equal in their units" {
  layout = table_layouts.lines()[each(0..table_layouts.lines().size)]
  [japanese, english, row] = layout.split('=').list() else panic("a layout has three parts")
  [(unit, first, last), (other, other_first, other_last)] = table_units[each(0..table_units.size)]
  source = laid_out(japanese, row, unit, first, last)
  for (translation, is_faithful) in [
    (laid_out(english, row, unit, first, last), true),
    (laid_out(english, row, other, other_first, other_last), true),
    (laid_out(english, row, other, first, last), false),
    (laid_out(english, row, other, first, other_last), false),
  ] {
    is_same = problems_of(source, translation).is_empty()
    expect "{source}\n{translation}\n{is_same}" == "{source}\n{translation}\n{is_faithful}"
  }
}

test "in any layout of a table, a compound unit matches only itself" {
  layout = table_layouts.lines()[each(0..table_layouts.lines().size)]
  [japanese, english, row] = layout.split('=').list() else panic("a layout has three parts")
  compounds = ["N·m", "N·m/rad", "N·m/deg", "N/mm", "kN/mm"]
  (left, right) = (compounds[each(0..5)], compounds[each(0..5)])
  problems =
    problems_of(laid_out(japanese, row, left, "5", "6"), laid_out(english, row, right, "5", "6"))
  expect (layout, problems.is_empty()) == (layout, left == right)
}

test "a value in brackets takes the unit that's in brackets" {
  (metric, other, open, close, amount) =
    each(("kg", "lb", "(", ")", 22), ("mm", "in", "[", "]", 3), ("N·m", "N·cm", "（", "）", 1000))
  japanese = table_of("型式|値 {metric}{open}{other}{close}", "RX-1|10{open}{amount}{close}")
  for (first, second) in [(metric, other), (other, metric)] {
    for row in ["10 ({amount})", "{amount} (10)"] {
      english = table_of("Model|Value {first} ({second})", "RX-1|{row}")
      expect problems_of(japanese, english).is_empty()
        == ((first == metric) == row.starts_with("10 "))
    }
  }
}

test "a title that only looks like a unit gives way to the one beside the value" {
  (japanese, english) = each(
    (
      table_of("項目|最小|最大|単位", "時間|5|10|分"),
      table_of("Item|Min|Max|Unit", "Time|5|10|min"),
    ),
    (table_of("項目|時間|単位", "点検|5|分"), table_of("Item|Time|Unit", "Check|5|min")),
    (table_of("項目|値|備考", "時間|5|分"), table_of("Item|Value|Notes", "Time|5|min")),
    (table_of("項目|部位|値", "x (N·m)|A|5"), table_of("Item|Unit|Value", "x (N·m)|A|5")),
  )
  expect problems_of(japanese, english) == []
}

test "the unit that's noted above a table is compared" {
  japanese = "単位：mm\n\n|項目|値|\n|---|---|\n|幅|100|"
  expect problems_of(japanese, "Unit: cm\n\n|Item|Value|\n|---|---|\n|Width|100|")
    is [:quantities(_)]
}

// ---- Limits ----

test "opposite limits don't pass as two plain values" {
  (japanese, english) = each(
    ("5mmより広くします。", "Make it narrower than 5 mm."),
    ("荷重 MAX. 5 kg", "Load MIN. 5 kg"),
    ("最低-10℃まで使用できます。", "It can be used up to -10°C."),
  )
  expect problems_of(japanese, english) is [:quantities(_)]
}

// The @ is a word such as "maximum", and the % one such as "or less".
table Placing | japanese: Str                     | english: Str {
  beside      | "@5kgです。"                      | "It is a @ of 5 kg."
  subject     | "@5kgです。"                      | "5 kg is the @."
  after       | "5kgが@です。"                    | "5 kg is the @."
  list        | "@荷重：\n- 5kg"                  | "The @ load:\n- 5 kg"
  heading     | "# @荷重\n5kg"                    | "# The @ load\n5 kg"
  step        | "1. @値を示します。値は5kgです。" | "1. Here is the @. The value is 5 kg."
  header      | "| 荷重(%) |\n| 5kg |"            | "| Load (%) |\n| 5 kg |"
  next_cell   | "| 荷重 | 5kg | % |"              | "| Load | 5 kg | % |"
  remark      | "| 荷重 | 5kg | @値 |"            | "| Load | 5 kg | @ |"
}

test "limits match just if they face the same way, wherever their words stand" {
  words = [("最大", "maximum", "以下", "or less"), ("最小", "minimum", "以上", "or more")]
  (placing, left, right) = (each(Placing.all), each(0..2), each(0..2))
  problems = problems_of(
    placing.japanese.replace("@", words[left].0).replace("%", words[left].2),
    placing.english.replace("@", words[right].1).replace("%", words[right].3),
  )
  expect problems.is_empty() == (left == right)
}

test "a limit's word needs no counterpart if it has no number" {
  (japanese, english) = each(
    ("以下の手順で振動を抑えます。", "Keep vibration to a minimum as follows."),
    ("5kg以下(最大)で、振動を抑えます。", "Use up to 5 kg; keep vibration to a minimum."),
    ("上限と下限を決めます。", "Set the upper and lower limit."),
  )
  expect problems_of(japanese, english) == []
}

test "an open range isn't a plain value" {
  expect problems_of("可搬質量：{each("〜5kg", "5kg〜")}", "Payload: 5 kg") is [:quantities(_)]
}

// ---- Negations ----

test "a negated limit matches only a limit that faces the same way" {
  english = each(
    "Be careful not to exceed 5 kg.",
    "It mustn’t exceed 5 kg.",
    "During operation do not load more than 5 kg.",
  )
  expect problems_of("運転中は5kgを超える荷重をかけないでください。", english) == []
  expect problems_of("5kgを超える荷重をかけます。", english) is [:quantities(_)]
  expect problems_of("5kgを超えていないことを確認します。", "Check that it is at most 5 kg.") == []
}

test "avoiding one thing doesn't reverse the limit on another" {
  english = "Be careful not to drop it when carrying more than 5 kg."
  expect problems_of("5kg以下の荷物は、落とさないよう注意します。", english) is [:quantities(_)]
}

test "an opening phrase is found in a cell's second sentence, and in brackets" {
  english = each(
    "Stop it. During operation do not load more than 5 kg.",
    "(During operation do not load more than 5 kg.)",
    "During operation (auto) do not load more than 5 kg.",
    "Outdoors do not load more than 5 kg.",
    "While the motors run do not load more than 5 kg, or it falls.",
  )
  expect problems_of("| 運転中は5kg以下。 |", "| {english} |") == []
}

test "a negation turns no limit into its opposite" {
  (japanese, wrong, faithful) = each(
    (
      "5kg以上のワークは{each("持ち上げられません", "使えません", "搬送できません")}。",
      "Workpieces of less than 5 kg cannot be lifted.",
      "Workpieces of 5 kg or more cannot be lifted.",
    ),
    (
      "電圧が20V未満ではロボットは動作しません。",
      "The robot cannot operate at 20 V or more.",
      "The robot cannot operate below 20 V.",
    ),
    (
      "5分以上経過するまで端子に触れないでください。",
      "Do not touch the terminals until less than 5 minutes have passed.",
      "Do not touch the terminals until at least 5 minutes have passed.",
    ),
    (
      "5分以上待ってカバーに触れないでください。",
      "Wait less than 5 minutes and do not touch the cover.",
      "Wait at least 5 minutes and do not touch the cover.",
    ),
    (
      "質量は5kg以下です。",
      "The mass is more than 5 kg, which cannot be changed.",
      "The mass is 5 kg or less, which cannot be changed.",
    ),
  )
  expect problems_of(japanese, wrong) is [:quantities(_)]
  expect problems_of(japanese, faithful) == []
}

// The @ is a limit on 5 kg, and the # one on 5 minutes. A frame either states or denies its limit.
type Frame { denies: Bool, japanese: Str, english: Str }

fn frames(denies: Bool, listed: Str) -> List<Frame> {
  listed.lines().map(line => {
    (japanese, some(english)) = line.cut('=') else panic("a frame has both languages")
    Frame { denies, japanese, english }
  })
}

const stating_frames = """
  質量は@です。=The mass is @.
  質量は@です。=The mass is @, which cannot be changed.
  質量は@です。=The mass, which cannot be changed, is @.
  質量は@（変更不可）です。=The mass is @ (it must not be changed).
  質量は@で、変更できません。=The mass is @ and cannot be changed.
  質量は@で、傷がないこと。=The mass is @, with no scratches.
  質量は@です（ハンドを含まない）。=The mass is @, not including the hand.
  曲がらない@の重りを使います。=Use a weight of @ that cannot be bent.
  @の重りで倒れないようにします。=Prevent tipping with a weight of @.
  @の重りを置き、カバーに触れないでください。=Place @, and do not touch the cover.
  @にしてカバーに触れないでください。=Make it @ and never touch the cover.
  カバーに触れないで@にします。=Do not touch the cover and make it @.
  定格を超えないで@にします。=Do not exceed the rating and make it @.
  質量は@なので、持たないでください。=Do not lift it, since it is @.
  動かない場合は、@にします。=If it does not move, make it @.
  | 質量は@です。変更しないでください。 |=| Do not change it. The mass is @. |
  #待ってカバーに触れないでください。=Wait # and do not touch the cover.
  #経過するまで回さないでください。=Do not turn it until # have passed.
  """

const denying_frames = """
  @のワークを載せないでください。=Do not load workpieces of @.
  @のワークは持ち上げられません。=Workpieces of @ cannot be lifted.
  @のワークは搬送できません。=It is unable to carry workpieces of @.
  @ではロボットは動作しません。=The robot cannot operate at @.
  @では、ロボットは動作しなくなります。=At @, the robot does not operate.
  @のワークには対応していません。=Workpieces of @ are not supported.
  @のワークを持ち上げないこと。=Never lift workpieces that weigh @.
  @のワークを持ち上げないようにしてください。=Be careful not to lift @.
  @では使用しないこと。=Avoid using it at @.
  @の荷物を持って歩かないでください。=Do not lift and carry @.
  @の荷物を載せたり、吊ったりしないでください。=Do not load, hang or push @.
  @の荷重がないことを確認します。=Check that there is no load of @.
  @のワークは載せず、床に置きます。=Loads of @, which are heavy, must not be loaded.
  #連続運転しないでください。=Do not run it for #.
  """

const all_frames = frames(false, stating_frames) + frames(true, denying_frames)

// Each limit is two places from the one that faces the other way. The ? is a value.
const comparisons = [
  ("以下", "? or less"),
  ("未満", "less than ?"),
  ("以上", "? or more"),
  ("超", "more than ?"),
]

fn verdict_in_frames(left: Frame, japanese: Str, right: Frame, english: Str) -> Verdict {
  verdict_on(
    left.japanese.replace("@", "5kg{japanese}").replace("#", "5分{japanese}"),
    right.english
      .replace("@", english.replace("?", "5 kg"))
      .replace("#", english.replace("?", "5 minutes")),
  )
}

test "a sentence matches its translation just if their limits are the same, whatever they negate" {
  for frame in all_frames {
    for left, (japanese, _) in comparisons {
      for right, (_, english) in comparisons {
        which = "{frame.japanese} {japanese} {english}"
        expect "{which} {verdict_in_frames(frame, japanese, frame, english)}"
          == "{which} {expected_verdict(left == right)}"
      }
    }
  }
}

test "an upper limit never matches a lower one, whatever else either sentence negates" {
  (left, at) = (all_frames[each(0..all_frames.size)], each(0..comparisons.size))
  is_upper = (at < 2) != left.denies
  for right in all_frames {
    for place, (_, english) in comparisons {
      if ((place < 2) != right.denies) == is_upper { continue }
      which = "{right.english} {english}"
      expect "{which} {verdict_in_frames(left, comparisons[at].0, right, english)}"
        != "{which} passes"
    }
  }
}

test "a plain prohibition still matches the limit that it sets" {
  (japanese, english) = each(
    ("5kgを超えてワークを載せないでください。", "Keep the load to 5 kg or less."),
    ("40℃を超える環境で使用してはいけません。", "Use it at 40°C or less."),
    ("0℃未満または40℃超では使用しないでください。", "Use it at 0 to 40°C."),
    ("0〜40℃で使用します。", "It must not exceed 40°C or fall below 0°C."),
    ("2kg以上で5kgを超えないでください。", "It is not less than 2 kg, not more than 5 kg."),
    ("5kg以下とし、触れないでください。", "Never load more than 5 kg, and do not touch it."),
    ("隙間は5mm以下で、傷がないこと。", "The gap must not exceed 5 mm, with no scratches."),
    ("5kg以上でなければなりません。", "It must not be less than 5 kg."),
  )
  expect problems_of(japanese, english) == []
}

test "a negation doesn't reverse \"at least\", so that only matches a lower limit as written" {
  english = "Workpieces of at least 5 kg cannot be carried."
  expect problems_of("5kg以上のワークは運べません。", english) == []
  expect problems_of("5kg未満のワークは搬送できません。", english) is [:quantities(_)]
}

test "a pair is reported if its wording doesn't settle what's negated" {
  (japanese, english) = each(
    ("5秒以上押さないでください。", "Press it for less than 5 seconds."),
    ("1m以上離れてアームに触れないでください。", "Keep 1 m or more away."),
    ("1m以上離れてアームに触れないでください。", "Do not keep 1 m or more away."),
    ("5mを超えるホースを使います。", "Do not use cables and hoses longer than 5 m."),
  )
  expect problems_of(japanese, english) is [:quantities(_)]
}

// ---- Conditions ----

table Threshold | limit: quantity.Limit | japanese: Str       | english: Str {
  or_less       | :at_most              | "40℃以下の"         | "is 40°C or less"
  not_over      | :at_most              | "40℃を超えない"     | "does not exceed 40°C"
  never_over    | :at_most              | "40℃を超えなかった" | "never exceeds 40°C"
  under         | :below                | "40℃以上にならない" | "is below 40°C"
  at_least      | :at_least             | "40℃以上の"         | "is at least 40°C"
  over          | :above                | "40℃を超える"       | "exceeds 40°C"
}

table Outcome | forbids: Bool | japanese: Str                | english: Str {
  stop        | false         | "停止します"                 | "stop it"
  check       | false         | "異常がないことを確認します" | "check that it does not smoke"
  do_not      | true          | "運転しないでください"       | "do not run it"
  later       | true          | "電源を切り、触れないこと"   | "turn it off and never touch it"
  avoid       | true          | "運転しないようにします"     | "avoid running it"
}

test "conditions match just if they're written alike, and both or neither forbid" (
  left: (Threshold, Outcome),
  outcome: Outcome,
) {
  for word in ["場合は", "ときは、"] {
    japanese = "温度が{left.0.japanese}{word}{left.1.japanese}。"
    for threshold in Threshold.all {
      for pattern in ["If it @, %.", "Please % when it @.", "If the air, or the oil, @, %."] {
        english = pattern.replace("@", threshold.english).replace("%", outcome.english)
        agrees = left.0.limit == threshold.limit and left.1.forbids == outcome.forbids
        expect (problems_of(japanese, english).is_empty(), japanese, english)
          == (agrees, japanese, english)
      }
    }
  }
}

test "a condition stays in its own sentence and clause" {
  (japanese, english) = each(
    ("| 5kg以下。熱い場合は停止。 |", "| Loads over 5 kg are prohibited. Stop if hot. |"),
    ("| 熱い場合は停止。5kg以下。 |", "| Stop if hot. Loads over 5 kg are prohibited. |"),
    ("5kgを超える荷物は、運ぶときに載せないでください。", "Keep to 5 kg or less when carrying."),
    (
      "5kg以下で使い、異常のときは停止します。",
      "Do not exceed 5 kg. If anything is wrong, stop it.",
    ),
  )
  expect problems_of(japanese, english) == []
}

test "a condition keeps a negation that comes before its verb" {
  english =
    "If it does not {each("go above", "go over", "weigh more than")} 5 kg, you cannot use it."
  expect problems_of("5kgを超える場合は使用できません。", english) is [:quantities(_)]
  expect problems_of("5kg以下の場合は使えません。", english) == []
}

// ---- Values that change places ----

test "values can't change places between cells, sentences or terms" {
  expect problems_of("| J1 | 10 | 20 |", "| J1 | 20 | 10 |").size == 2
  expect problems_of(
    "1. 10 N·mで締める。次に25 N·mで締める。",
    "1. Tighten to 25 N·m. Then tighten to 10 N·m.",
  ).size == 2
  expect problems_of("幅1m、高さ2m", "Width 2 m, height 1 m", terms: "幅 = width\n高さ = height")
    is [:swap(_), :swap(_)]
}

test "two parts can't trade their limits" {
  expect problems_of(
    "J1は5kg以下、J2は5kg以上です。",
    "J1 is 5 kg or more, and J2 is 5 kg or less.",
  ) is [:swap(_), :swap(_)]
}

table LimitWords | japanese: Str | english: Str {
  exactly        | ""            | ""
  at_most        | "以下"        | "at most"
  below          | "未満"        | "less than"
  at_least       | "以上"        | "at least"
  above          | "超"          | "more than"
}

test "each part keeps its own value and limit" (
  first: (LimitWords, SmallNumber),
  second: (LimitWords, SmallNumber),
) {
  (one, other) = ("{first.0.english} {first.1} kg", "{second.0.english} {second.1} kg")
  terms = "アーム = Arm\n台座 = Base"
  for (a, b, x, y) in [("J1", "J2", "J1", "J2"), ("アーム", "台座", "Arm", "Base")] {
    japanese = "{a}は{first.1}kg{first.0.japanese}、{b}は{second.1}kg{second.0.japanese}です。"
    expect problems_of(japanese, "{x} is {one}, and {y} is {other}.", terms) == []
    expect problems_of(japanese, "{x} is {other}, and {y} is {one}.", terms).size
      == if first == second { 0 } else { 2 }
  }
}

test "values can't change places when only one side has a condition" {
  japanese = "M6が10N·m超、M8が25N·m超の場合は使用禁止。"
  expect problems_of(japanese, "Never use M8 above 25 N·m, M6 above 10 N·m.") == []
  expect problems_of(japanese, "Never use M8 above 10 N·m, M6 above 25 N·m.")
    is [:swap(_), :swap(_)]
}

// Each is much longer or shorter than its translation. The @ is a number.
table Remark | japanese: Str                                       | english: Str {
  payload    | "可搬質量は@kgです。"                               | "The rated payload that the robot can carry is @ kg."
  mass       | "本体の質量は、ケーブルと取付金具を含めて@kgです。" | "The robot weighs @ kg."
  tool       | "ハンドおよび取付金具を含めた先端部の総質量は@kgです。" | "The tool weighs @ kg in total."
  hand       | "ハンドは@kg。"                                     | "The hand that comes with the robot, with its fingers and its hoses, weighs @ kg."
  wall       | "壁から@mm離します。"                               | "Leave a clearance of @ mm between the unit and the wall."
  reach      | "最も伸ばした姿勢での旋回中心から手首中心までの到達距離は@mmです。" | "The reach is @ mm."
  split      | "本機は床に置いて使用し、質量は@kgです。"           | "This machine stands on the floor. It weighs @ kg."
  merged     | "電源を切ります。@分待ちます。"                     | "Turn off the power and wait @ minutes."
}

// A paragraph may begin with a sentence that has no value.
type Paragraph { remark: Remark, has_lead: Bool }
type Paragraphs = List<Paragraph> where 2 <= it.size <= 6

fn write_paragraphs(paragraphs: [Paragraph], amounts: [Int], language: Language, gap: Str) -> Text {
  written = List.filled_by(paragraphs.size, at => {
    Paragraph { remark, has_lead } = paragraphs[at]
    (lead, text) = match language {
      :japanese => ("次の仕様を確認してください。", remark.japanese)
      :english => ("Check the following figures. ", remark.english)
    }

    "{if has_lead { lead } else { "" }}{text.replace("@", "{amounts[at]}")}"
  })

  written.join(gap)
}

// What comes before the first paragraph, and what comes between two.
const paragraph_layouts = [("", "\n\n"), ("- ", "\n- "), ("> ", "\n>\n> "), ("1. ", "\n\n   ")]

// Returns the Japanese values that are reported once any two neighbors have been exchanged.
fn values_reported(paragraphs: [Paragraph], start: Str, gap: Str, exchanged: Int?) -> List<Text> {
  var amounts = List.filled_by(paragraphs.size, at => 10 + at)
  japanese = start + write_paragraphs(paragraphs, amounts, :japanese, gap)
  if exchanged is some(at) { amounts.swap(at, at + 1) }

  problems = problems_of(japanese, start + write_paragraphs(paragraphs, amounts, :english, gap))
  problems.flat_map(problem => match problem {
    :quantities(surplus) => surplus.japanese.map(one => "{one.amount}")
    else => ["another problem"]
  })
}

test "two paragraphs that exchange their values are both reported" {
  paragraphs = [
    Paragraph { remark: each(Remark.all), has_lead: each(false, true) },
    Paragraph { remark: each(Remark.all), has_lead: each(false, true) },
  ]
  for (start, gap) in paragraph_layouts {
    expect values_reported(paragraphs, start, gap, none) == []
    expect values_reported(paragraphs, start, gap, 0) == ["10", "11"]
  }
}

// Among more paragraphs, a bad guess may still pair one of the two with its own number.
test "paragraphs pass if they're faithful, and never once two have exchanged their values" (
  paragraphs: Paragraphs,
  place: u8,
) {
  at = Int(place) % (paragraphs.size - 1)
  for (start, gap) in paragraph_layouts {
    expect values_reported(paragraphs, start, gap, none) == []
    expect values_reported(paragraphs, start, gap, at)
      .any(one => one == "{10 + at}" or one == "{11 + at}")
  }
}

test "two paragraphs that have changed places are reported" {
  (first, second) = (each(Remark.all), each(Remark.all))
  japanese = "{first.japanese.replace("@", "7")}\n\n{second.japanese.replace("@", "41")}"
  english = "{second.english.replace("@", "41")}\n\n{first.english.replace("@", "7")}"
  expect problems_of(japanese, english) != []
}

// ---- Torques and their terms ----

test "torques keep their order within a sentence" {
  japanese = "10 N·mで仮締めし、25 N·mで本締めします。"
  expect problems_of(japanese, "Tighten to 25 N·m, and finally to 10 N·m.") == [:reordered_torques]
  expect problems_of(japanese, "Tighten to 10 N·m, and finally to 25 N·m.").is_empty()
}

test "a glossary doesn't hide swapped torques" {
  (japanese, english, terms) = each(
    (
      "ボルトをまず10N・mで、次に25N・mで締めます。",
      "Tighten them first to 25 N·m, then to 10 N·m.",
      "ボルト = bolt",
    ),
    (
      "ボルトは10N・m、ナットは25N・mで締めます。",
      "Tighten the bolts to 25 N·m and the nuts to 10 N·m.",
      "ボルト = bolt\nナット = nut\n締め = tighten",
    ),
  )
  expect problems_of(japanese, english, terms) == [:reordered_torques]
}

test "no glossary excuses stages that are reordered" {
  terms = "{each("", "ボルト = bolt")}\n{each("", "締め = tighten")}\n{each("", "アーム = arm")}"
  japanese = "{each("", "アームの")}ボルトをまず10N・mで、次に25N・mで締めます。"
  for object in ["them", "the bolts", "the bolts on the arm"] {
    for (first, second) in [(10, 25), (25, 10)] {
      english = "Tighten {object} first to {first} N·m, then to {second} N·m."
      expect problems_of(japanese, english, terms).is_empty() == (first == 10)
    }
  }
}

// Each @ is a part, and each # is its torque.
const japanese_torques = [
  "@は#、@は#で締めます。",
  "アームの@を#で締め、@を#で締めます。",
  "#で@を、#で@を締めます。",
  "@は#で@は#です。",
  "アームの@と@は、それぞれ#と#で締めます。",
  "締めるトルクは#（@）と#（@）です。",
]

const english_torques = [
  "Tighten the @s to # and the @s to #.",
  "Tighten to # for the @s, and to # for the @s on the arm.",
  "Tighten the @s and @s to # and #, respectively.",
  "Tighten to # and # for the @s and @s, respectively.",
  "On the arm, the @s take #, and # is the torque of the @s.",
]

const other_terms = ["締め = tighten", "アーム = arm", "トルク = torque"]

fn with_parts(pattern: Str, parts: [Str], torques: [Str]) -> Text {
  var text: Text = pattern
  for at in 0..2 {
    for (mark, filling) in [("@", parts[at]), ("#", torques[at])] {
      (before, some(after)) = text.cut_text(mark) else panic("a pattern has two of each mark")
      text = "{before}{filling}{after}"
    }
  }

  text
}

test "torques pass just if each has its own term, whatever else the glossary has" {
  torques = each(["10 N·m", "25 N·m"], ["8 to 10 N·m", "20 to 25 N·m"])
  japanese = with_parts(
    japanese_torques[each(0..japanese_torques.size)],
    ["ボルト", "ナット"],
    [torques[0].replace(" to ", "〜"), torques[1].replace(" to ", "〜")],
  )
  pattern = english_torques[each(0..english_torques.size)]
  for others in 0..8 {
    extra = List.filled_by(3, at => if (others >> at) % 2 == 1 { other_terms[at] } else { "" })
    terms = "ボルト = bolt\nナット = nut\n{extra.join("\n")}"
    for parts in [["bolt", "nut"], ["nut", "bolt"]] {
      for first in 0..2 {
        english = with_parts(pattern, parts, [torques[first], torques[1 - first]])
        is_faithful = (parts[0] == "bolt") == (first == 0)
        which = "{japanese} {english} {others}"
        expect "{which} {problems_of(japanese, english, terms).is_empty()}"
          == "{which} {is_faithful}"
      }
    }
  }
}

test "torques can't exchange their terms between sentences, steps or rows" {
  (japanese, english) = each(
    ("@は#です。@は#です。", "The @s take #. The @s take #."),
    ("@は#です。\n\n@は#です。", "The @s take #.\n\nThe @s take #."),
    (
      "1. @を#で締めます。\n2. @を#で締めます。",
      "1. Tighten the @s to #.\n2. Tighten the @s to #.",
    ),
    ("| @ | # |\n| @ | # |", "| @ | # |\n| @ | # |"),
  )
  (torques, terms) = (["10 N·m", "25 N·m"], "ボルト = bolt\nナット = nut\n締め = tighten")
  source = with_parts(japanese, ["ボルト", "ナット"], torques)
  expect problems_of(source, with_parts(english, ["bolt", "nut"], torques), terms) == []
  expect problems_of(source, with_parts(english, ["nut", "bolt"], torques), terms) != []
}

test "values that have moved past their terms are reported once" {
  expect problems_of(
    "1. ボルトは10N・mです。ナットは25N・mです。",
    "1. The bolts take 25 N·m. The nuts take 10 N·m.",
    terms: "ボルト = bolt\nナット = nut",
  ) is [:quantities(_), :quantities(_)]
}
