// These tests run the real main on a simulated machine.
import server/scenarios { CommandResult, run_command, write_file }
import ./samples { Outline, Slip }

fn with_tool(scene: fn()) { scenarios.run(main, autostart: false, scene) }

fn check(japanese: Str, english: Str, options: Str = "") -> CommandResult {
  write_file("ja", japanese)
  write_file("en", english)
  run_command("ja en {options}")
}

fn refusal(message: Str) -> CommandResult {
  CommandResult { exit_code: 2, stderr: "same-numbers: {message}\n" }
}

// This is the start of a report's line, such as `en:3: [step 2] Go.`
type Tagged { name: Text, line: Int, tag: Text }

fn tagged_in(report: Str) -> List<Tagged> {
  report.lines().filter_map(quote => {
    (place, rest) = quote.cut_text(": [")
    (name, number) = place.cut(':')
    Tagged { name, line: try (try number).to_int(), tag: (try rest).cut(']').0 }
  })
}

// ---- The report ----

test "manuals that agree" with scenarios {
  with_tool(() => {
    (japanese, english) = ("圧力は〇・五ＭＰａ以下。", "Use up to 500 kPa.")
    summary = "Compared 1 passage: no problems found.\n"
    expect check(japanese, english) == CommandResult { stdout: summary }
    expect check(japanese, english, "--all")
      == CommandResult { stdout: "ja:1: {japanese}\nen:1: {english}\n\n{summary}" }
  })
}

test "the report shows each conflict beside its passages" with scenarios {
  with_tool(() => {
    japanese = "危険：感電します。\n\n1. M6を25N・mで締めます。\n2. 5kg以下にします。\n3. CN1を抜きます。\n\n注意：熱い。"
    english = "WARNING: Shock hazard.\n\n1. Tighten M8 to 250 N·cm.\n2. Keep it 5 kg or more."
    expected = """
      ja:1: [DANGER] 感電します。
      en:1: [WARNING] Shock hazard.
        ! severity: 危険 (DANGER) in Japanese, but WARNING in English

      ja:3: [step 1] M6を25N・mで締めます。
      en:3: [step 1] Tighten M8 to 250 N·cm.
        ! torque: 25 N·m in Japanese, but 250 N·cm (= 2.5 N·m) in English
        ! code: M6 in Japanese, but M8 in English

      ja:4: [step 2] 5kg以下にします。
      en:4: [step 2] Keep it 5 kg or more.
        ! mass: at most 5 kg in Japanese, but at least 5 kg in English

      ja:5: [step 3] CN1を抜きます。
      en: (nothing, at the end)
        ! no counterpart for the Japanese step 3
        ! code: CN1 only in Japanese

      ja:7: [CAUTION] 熱い。
      en: (nothing, at the end)
        ! no counterpart for the Japanese CAUTION

      Compared 5 passages: problems in 5.

      """
    expect check(japanese, english) == CommandResult { exit_code: 1, stdout: expected }
  })
}

test "the report explains each other kind of problem" with scenarios {
  with_tool(() => {
    japanese = """
      1. M6は10N・m、M8は25N・mです。
      2. 10N・mで仮締めし、25N・mで本締めします。
      3. CN1を抜かないでください。作業前に必ず主電源を切ってください。
      4. 4本で支えます。
      """
    english = """
      1. M6 takes 25 N·m and M8 takes 10 N·m.
      2. Tighten to 25 N·m, and finally to 10 N·m.
      3. Do not unplug CN1.
      4. Hold it for 4 s.
      """
    result = check(japanese, english)
    expect result.exit_code == 1
    expect result.stdout.lines().filter(line => line.starts_with("  ! ")) == [
      "  ! value for M6: 10 N·m in Japanese, but 25 N·m in English",
      "  ! value for M8: 25 N·m in Japanese, but 10 N·m in English",
      "  ! the torques come in a different order",
      "  ! no counterpart for the Japanese sentence: 作業前に必ず主電源を切ってください。",
      "  ! number: 4 only in Japanese",
      "  ! time: 4 s only in English",
    ]
  })
}

test "--all shows a split sentence, and neither a chapter's number nor a comment is compared"
    with scenarios {
  with_tool(() => {
    expected = """
      ja:1: [heading] 据付
      en:1: [heading] Installation

      ja:3: 本機は床に置いて使用し、質量は41kgです。
      en:3: This machine stands on the floor.
      en:3: It weighs 41 kg.

      ja:5: [WARNING] アームの下に入らないでください。
      en: (nothing, at the end)
        ! no counterpart for the Japanese WARNING

      Compared 3 passages: problems in 1.

      """
    expect check(
      "第3章 据付\n\n本機は床に置いて使用し、質量は41kgです。\n\n警告：アームの下に入らないでください。\n",
      "Chapter 4: Installation\n\nThis machine stands on the floor. It weighs 41 kg.\n\n<!-- WARNING: Do not stand under the arm. -->\n",
      "--all",
    ) == CommandResult { exit_code: 1, stdout: expected }
  })
}

const examples = embed "../examples/"
const example_report: Str = embed "../examples/report.txt"

test "the example manuals" with scenarios {
  with_tool(() => {
    for (name, contents) in examples { write_file("examples/{name}", contents) }
    expect run_command("examples/ja.md examples/en.md --glossary examples/glossary.txt")
      == CommandResult { exit_code: 1, stdout: example_report }
  })
}

const readme: Str = embed "../README.md"

test "each command in README.md runs, and prints what's shown there" with scenarios {
  with_tool(() => {
    for (name, contents) in examples { write_file("examples/{name}", contents) }
    shown = (readme.lines() + example_report.lines()).map(line => line.trim())
    commands = readme.lines().filter_map(line => line.trim().strip_prefix("tmp/main "))
    expect not commands.is_empty()
    for command in commands {
      (arguments, saved_as) = command.cut('>')
      result = run_command(arguments)
      expect result.stdout.contains("Compared ")
      if saved_as is not none { continue }

      for line in (result.stdout + result.stderr).lines() { expect shown.has(line.trim()) }
    }
  })
}

test "a manual can't send escapes to the terminal" with scenarios {
  with_tool(() => {
    expect not check("あ", "a\u{1b}[2J", "--all").stdout.has(0x1b)
  })
}

// ---- Input that is refused ----

test "input that can't be read" with scenarios {
  with_tool(() => {
    expect run_command("x y") == refusal("x: no such file or folder")
    write_file("terms", "アーム = arm\nボルト\n")
    expect check("あ", "a", "-g terms")
      == refusal("terms:2: expected a line such as \"ボルト = bolt\"")
    write_file("ja", [u8(0x82), 0xa0])
    expect run_command("ja en") == refusal("ja: it isn't UTF-8 text")
    expect run_command("ja").exit_code == 2
  })
}

test "an empty manual is refused" with scenarios {
  with_tool(() => {
    expect check("\n", "Remove the cover.\n") == refusal("ja: it has no text to compare")
    expect check("警告：高温。", "") == refusal("en: it has no text to compare")
  })
}

test "manuals that are in the wrong order, or the same, are refused" with scenarios {
  with_tool(() => {
    expect check("Go.", "進む。") == refusal("ja: expected the Japanese manual here")
    expect check("進む。", "戻る。") == refusal("en: expected the English manual here")
    expect check("Press 停止.", "Press 停止.") == refusal("the two manuals have the same text")
  })
}

// ---- Values, units and codes ----

test "values agree in any numerals and units, and as ranges or tolerances" with scenarios {
  with_tool(() => {
    expect check(
      "1. 1万2000時間で交換します。\n2. ボルト二十五本を２５Ｎ・ｍで締めます。\n3. 圧力を0.5MPaにします。\n4. 隙間を15±5mmにします。\n5. 0〜40℃で使用します。\n",
      "1. Replace it at 12,000 hours.\n2. Tighten the twenty-five bolts to 2500 N·cm.\n3. Set the pressure to 5 bar.\n4. Set the gap to between 10 and 20 mm.\n5. Use it at 32 to 104°F.\n",
    ) == CommandResult { stdout: "Compared 5 passages: no problems found.\n" }
  })
}

test "units may stand in a header or before a colon, but a screw's length is part of its code"
    with scenarios {
  with_tool(() => {
    expected = """
      ja:7: M6×20のボルトを使います。
      en:7: Use M6 x 25 mm bolts.
        ! code: M6×20 in Japanese, but M6×25 in English

      Compared 4 passages: problems in 1.

      """
    expect check(
      "| 型式 | 質量 kg (lb) |\n|---|---|\n| RX-1 | 10 (22) |\n\n最大トルク（N・m）：25\n\nM6×20のボルトを使います。\n",
      "| Model | Mass lb (kg) |\n|---|---|\n| RX-1 | 22 (10) |\n\nMax. torque (N·m): 25\n\nUse M6 x 25 mm bolts.\n",
    ) == CommandResult { exit_code: 1, stdout: expected }
  })
}

test "a slip in a table fails, whether its unit and its limit are in the cell or above it"
    with scenarios {
  japanese = each(
    "| 軸 | 最大トルク（Ｎ・ｍ） |\n|---|---|\n| J1 | ２５ |",
    "| 軸 | トルク |\n|---|---|\n| J1 | 25N・m以下 |",
  )
  english = each(
    "| Axis | Max. torque (N·m) |\n|---|---|\n| J1 | 25 |",
    "| Axis | Torque (N·m) |\n|---|---|\n| J1 | Max. 25 |",
    "Axis | Max. torque\n---|---\nJ1 | 25 N·m",
  )
  with_tool(() => {
    expect check(japanese, english).exit_code == 0
    for (right, wrong) in [("25", "26"), ("Max", "Min"), ("N·m", "N·cm"), ("J1", "J2")] {
      expect (wrong, check(japanese, english.replace(right, wrong)).exit_code) == (wrong, 1)
    }
  })
}

test "a code, a loose sign and a table's unit are reported together" with scenarios {
  with_tool(() => {
    japanese =
      "HVAC-20を使います。\n\n保管温度：―10℃\n\n単位：mm\n\n|項目|値|\n|---|---|\n|幅|100|\n"
    english = "Use the MVAC-20.\n\nStorage temperature: 10°C\n\nUnit: cm\n\n|Item|Value|\n|---|---|\n|Width|100|\n"
    expected = """
      ja:1: HVAC-20を使います。
      en:1: Use the MVAC-20.
        ! code: HVAC-20 in Japanese, but MVAC-20 in English

      ja:3: 保管温度：―10℃
      en:3: Storage temperature: 10°C
        ! temperature: -10 °C in Japanese, but 10 °C in English

      ja:9: [row] 幅 | 100
      en:9: [row] Width | 100
        ! length: 100 mm in Japanese, but 100 cm (= 1000 mm) in English

      Compared 5 passages: problems in 3.

      """
    expect check(japanese, english) == CommandResult { exit_code: 1, stdout: expected }
  })
}

test "a faithful pair passes with an open range, a strike and a line of asterisks" with scenarios {
  with_tool(() => {
    japanese = "## 3.2 - 6軸\n\n1. 可搬質量：〜5kg\n2. 25 N·mで締めます。\n3. 5kg MAX. 2本のボルトで固定します。\n4. 使用するボルト：Ｍ８\n２５Ｎ・ｍで締めます。\n5. 容量は2000ミリアンペア時です。\n\n警告：高温です。\n\n***\n\n- カバー\n"
    english = "## 3.2 Axis 6\n\n1. Payload: up to 5 kg\n2. Tighten to ~~20 N·m~~ 25 N·m.\n3. 5 kg max. Fix it with two bolts.\n4. Bolt to use: M8\nTighten to 25 N·m.\n5. The capacity is 2000 mAh.\n\nWARNING: Hot.\n\n---\n\n- Cover\n"
    expected = """
      Compared 8 passages: no problems found.

      """
    expect check(japanese, english) == CommandResult { exit_code: 0, stdout: expected }
  })
}

test "two paragraphs can't exchange their values, however their lengths differ" with scenarios {
  with_tool(() => {
    expected = """
      ja:1: 可搬質量は7kgです。
      en:1: The rated payload that the robot can carry is 41 kg.
        ! mass: 7 kg in Japanese, but 41 kg in English

      ja:3: 本体の質量は、ケーブルと取付金具を含めて41kgです。
      en:3: The robot weighs 7 kg.
        ! mass: 41 kg in Japanese, but 7 kg in English

      Compared 2 passages: problems in 2.

      """
    expect check(
      "可搬質量は7kgです。\n\n本体の質量は、ケーブルと取付金具を含めて41kgです。\n",
      "The rated payload that the robot can carry is 41 kg.\n\nThe robot weighs 7 kg.\n",
    ) == CommandResult { exit_code: 1, stdout: expected }
  })
}

test "faithful paragraphs pass, however their lengths differ" with scenarios {
  with_tool(() => {
    expect check(
      "壁から55mm離します。\n\n可搬質量は72kgです。\n\nハンドおよび取付金具を含めた先端部の総質量は2kgです。\n",
      "Leave a clearance of 55 mm between the unit and the wall.\n\nThe rated payload, including the hand and the workpiece, is 72 kg.\n\nThe tool weighs 2 kg in total.\n",
    ) == CommandResult { stdout: "Compared 3 passages: no problems found.\n" }
  })
}

test "the report says how a glossary's torques went wrong" with scenarios {
  with_tool(() => {
    write_file("terms", "ボルト = bolt\nナット = nut\n締め = tighten\n")
    expected = """
      ja:1: [step 1] ボルトをまず10N・mで、次に25N・mで締めます。
      en:1: [step 1] Tighten them first to 25 N·m, then to 10 N·m.
        ! the torques come in a different order

      ja:3: [step 3] ボルトは12N・m、ナットは30N・mで締めます。
      en:3: [step 3] Tighten the nuts to 12 N·m and the bolts to 30 N·m.
        ! value for ボルト: 12 N·m in Japanese, but 30 N·m in English
        ! value for ナット: 30 N·m in Japanese, but 12 N·m in English

      Compared 3 passages: problems in 2.

      """
    expect check(
      "1. ボルトをまず10N・mで、次に25N・mで締めます。\n2. ボルトは10N・m、ナットは25N・mで締めます。\n3. ボルトは12N・m、ナットは30N・mで締めます。\n",
      "1. Tighten them first to 25 N·m, then to 10 N·m.\n2. Tighten the nuts to 25 N·m and the bolts to 10 N·m.\n3. Tighten the nuts to 12 N·m and the bolts to 30 N·m.\n",
      "--glossary terms",
    ) == CommandResult { exit_code: 1, stdout: expected }
  })
}

// ---- Allowances ----

test "a rounded conversion needs an allowance" with scenarios {
  with_tool(() => {
    (japanese, english) = ("10 N·mで締めます。", "Tighten to 7.4 ft-lb.")
    expect check(japanese, english).stdout.contains("7.4 lbf·ft (= 10.03305281765236296 N·m)")
    expect check(japanese, english, "--allow 0.5%").exit_code == 0
    expect check(japanese, english, "--allow 0.3%").exit_code == 1
    expect check(japanese, english, "--allow 1mm").exit_code == 1
    expect check(japanese, english, "--allow 1mm --allow 0.05Nm").exit_code == 0
    expect check(japanese, english, "--allow 5")
      == refusal("--allow 5: expected an amount such as 0.5% or 0.05Nm")
  })
}

test "a share is of the smaller value, and no count is rounded" with scenarios {
  with_tool(() => {
    expected = """
      ja:2: [step 2] オイルを100g入れます。
      en:2: [step 2] Add 99 g of oil.
        ! mass: 100 g in Japanese, but 99 g in English

      ja:3: [step 3] ボルト100本を外します。
      en:3: [step 3] Remove the 101 bolts.
        ! number: 100 in Japanese, but 101 in English

      Compared 3 passages: problems in 2.

      """
    expect check(
      "1. グリースを100g入れます。\n2. オイルを100g入れます。\n3. ボルト100本を外します。\n",
      "1. Add 101 g of grease.\n2. Add 99 g of oil.\n3. Remove the 101 bolts.\n",
      "--allow 1%",
    ) == CommandResult { exit_code: 1, stdout: expected }
  })
}

test "a margin covers only its own kind of quantity, and not a conversion in brackets"
    with scenarios {
  with_tool(() => {
    expected = """
      ja:2: [step 2] M8を10N・mで締めます。
      en:2: [step 2] Tighten M8 to 100 kgf·cm.
        ! torque: 10 N·m in Japanese, but 100 kgf·cm (= 9.80665 N·m) in English

      ja:3: [step 3] 10kgの重りを置きます。
      en:3: [step 3] Place a weight of 10 kg (22 lb).
        ! mass: 22 lb only in English

      Compared 3 passages: problems in 2.

      """
    expect check(
      "1. M6を10N・mで締めます。\n2. M8を10N・mで締めます。\n3. 10kgの重りを置きます。\n",
      "1. Tighten M6 to 7.4 ft-lb.\n2. Tighten M8 to 100 kgf·cm.\n3. Place a weight of 10 kg (22 lb).\n",
      "--allow 0.05Nm",
    ) == CommandResult { exit_code: 1, stdout: expected }
  })
}

// ---- Limits ----

test "the report tells a swap, a strict limit, a doubtful one and a missing one apart"
    with scenarios {
  with_tool(() => {
    expected = """
      ja:1: [step 1] M6は10N・m、M8は25N・mで締めます。
      en:1: [step 1] Tighten M6 to 25 N·m and M8 to 10 N·m.
        ! value for M6: 10 N·m in Japanese, but 25 N·m in English
        ! value for M8: 25 N·m in Japanese, but 10 N·m in English

      ja:2: [step 2] 荷重は5kg未満にします。
      en:2: [step 2] Keep the load to 5 kg or less.
        ! mass: less than 5 kg in Japanese, but at most 5 kg in English

      ja:3: [step 3] 20V未満では動作しません。
      en:3: [step 3] It runs below 20 V.
        ! voltage: less than 20 V in both, but a negation may reverse only one of them

      ja:4: [step 4] 5分以上待ちます。
      en:4: [step 4] Wait 5 minutes.
        ! time: at least 5 min in Japanese, but 5 min in English

      Compared 4 passages: problems in 4.

      """
    expect check(
      "1. M6は10N・m、M8は25N・mで締めます。\n2. 荷重は5kg未満にします。\n3. 20V未満では動作しません。\n4. 5分以上待ちます。\n",
      "1. Tighten M6 to 25 N·m and M8 to 10 N·m.\n2. Keep the load to 5 kg or less.\n3. It runs below 20 V.\n4. Wait 5 minutes.\n",
    ) == CommandResult { exit_code: 1, stdout: expected }
  })
}

test "a maximum above its list doesn't match a minimum" with scenarios {
  with_tool(() => {
    expected = """
      ja:1: 最大荷重：
      en:1: Minimum load:
        ! limit: upper in Japanese, but lower in English

      Compared 2 passages: problems in 1.

      """
    expect check("最大荷重：\n\n- 5 kg", "Minimum load:\n\n- 5 kg")
      == CommandResult { exit_code: 1, stdout: expected }
  })
}

test "conditions are compared and reported as they're written" with scenarios {
  with_tool(() => {
    expected = """
      ja:1: 40℃以下の場合は停止します。
      en:1: If it exceeds 40°C, do not run it.
        ! temperature: at most 40 °C in Japanese, but more than 40 °C in English

      Compared 1 passage: problems in 1.

      """
    for english in ["If it exceeds 40°C, do not run it.", "Do not run it above 40°C."] {
      expect check("40℃以下の場合は停止します。", english) == CommandResult {
        exit_code: 1,
        stdout: expected.replace("If it exceeds 40°C, do not run it.", english),
      }

      expect check("40℃を超える場合は運転します。", english).stdout.contains(
        "! temperature: more than 40 °C in both, but only the English forbids something\n"
      )
    }

    expect check("5kg以上のときは運転禁止。", "Run it at 6 kg or more.").stdout
      .contains("but at least 6 kg in English, and only the Japanese forbids something\n")
    expect check(
      "1. 40℃を超える場合は運転しないでください。\n2. 30Vを超えるときは接続しないでください。\n3. 5kg以下の場合は運転できます。\n",
      "1. If it exceeds 40°C, do not run it.\n2. Do not connect it above 30 V.\n3. If it does not exceed 5 kg, you can run it.\n",
    ) == CommandResult { stdout: "Compared 3 passages: no problems found.\n" }
  })
}

test "only the condition is reported beside a faithful prohibition" with scenarios {
  with_tool(() => {
    japanese = "40℃以下の場合は停止します。\n\n運転中は5kgを超える荷重をかけないでください。\n"
    english = "If it exceeds 40°C, do not run it.\n\nDuring operation do not load more than 5 kg.\n"
    expected = """
      ja:1: 40℃以下の場合は停止します。
      en:1: If it exceeds 40°C, do not run it.
        ! temperature: at most 40 °C in Japanese, but more than 40 °C in English

      Compared 2 passages: problems in 1.

      """
    expect check(japanese, english) == CommandResult { exit_code: 1, stdout: expected }
  })
}

test "a limit is reported as it's written if a negation may not reverse it" with scenarios {
  with_tool(() => {
    expected = """
      ja:1: [step 1] 5分以上待ってカバーに触れないでください。
      en:1: [step 1] Wait less than 5 minutes and do not touch the cover.
        ! time: at least 5 min in Japanese, but less than 5 min in English

      ja:2: [step 2] 質量は5kg以下です。
      en:2: [step 2] The mass is more than 5 kg, which cannot be changed.
        ! mass: at most 5 kg in Japanese, but more than 5 kg in English

      ja:3: [step 3] 20V未満では動作しません。
      en:3: [step 3] It runs below 20 V.
        ! voltage: less than 20 V in both, but a negation may reverse only one of them

      Compared 3 passages: problems in 3.

      """
    expect check(
      "1. 5分以上待ってカバーに触れないでください。\n2. 質量は5kg以下です。\n3. 20V未満では動作しません。\n",
      "1. Wait less than 5 minutes and do not touch the cover.\n2. The mass is more than 5 kg, which cannot be changed.\n3. It runs below 20 V.\n",
    ) == CommandResult { exit_code: 1, stdout: expected }
  })
}

// ---- Warnings' labels ----

test "a dropped warning is reported when its label has a line to itself" with scenarios {
  label = each("警告", "⚠ 警告", "■警告", "> 警告")
  with_tool(() => {
    japanese = "# 安全\n\n{label}\nアームの下に入らないでください。\n\n本書を保管してください。\n"
    expected = """
      ja:3: [WARNING] アームの下に入らないでください。
      en:3: (nothing, before this)
        ! no counterpart for the Japanese WARNING

      Compared 3 passages: problems in 1.

      """
    expect check(japanese, "# Safety\n\nKeep this manual.\n")
      == CommandResult { exit_code: 1, stdout: expected }
  })
}

test "labels above their texts have to agree in severity" with scenarios {
  with_tool(() => {
    expected = """
      ja:1: [DANGER] 通電中は扉を開けないでください。
      en:1: [WARNING] Do not open the door while the power is on.
        ! severity: 危険 (DANGER) in Japanese, but WARNING in English

      Compared 1 passage: problems in 1.

      """
    for (danger, warning) in [
      ("> ⚠ 危険\n> ", "Warning\n"),
      ("!!! danger\n    ", "!!! warning\n    "),
    ] {
      expect check(
        "{danger}通電中は扉を開けないでください。\n",
        "{warning}Do not open the door while the power is on.\n",
      ) == CommandResult { exit_code: 1, stdout: expected }
    }
  })
}

test "a faithful translation passes with its labels above their texts" with scenarios {
  with_tool(() => {
    expect check(
      "1. カバーを外します。\n   注意\n   モータは高温です。\n2. ベルトを点検します。\n",
      "1. Remove the cover.\n   CAUTION\n   The motor is hot.\n2. Inspect the belt.\n",
    ) == CommandResult { stdout: "Compared 3 passages: no problems found.\n" }

    write_file("terms", "注記 = NOTICE\n")
    expect check("注記\n本書を保管してください。\n", "NOTICE\nKeep this manual.\n", "-g terms")
      == CommandResult { stdout: "Compared 1 passage: no problems found.\n" }

    expected = """
      ja:1: [WARNING] アームの下に入らないでください。
      en:1: [WARNING] DO NOT STAND UNDER THE ARM

      Compared 1 passage: no problems found.

      """
    expect check(
      "■警告\r\nアームの下に入らないでください。\r\n",
      "WARNING\r\nDO NOT STAND UNDER THE ARM\r\n",
      "--all",
    ) == CommandResult { stdout: expected }
  })
}

test "a warning pairs with its counterpart however it's labelled" with scenarios {
  with_tool(() => {
    japanese = "高温注意：モータに触れないでください。\n\n警告/WARNING\n手を入れないでください。\n\n危険（感電）\n扉を開けないでください。\n\n警告－アームの下に入らないでください。\n\n注意1\n手袋を着用してください。\n\n!!! note \"警告\"\n    電源を切ってください。\n"
    english = "CAUTION: Do not touch the hot motor.\n\nWARNING: Keep your hands out.\n\nDANGER: Do not open the door.\n\nWARNING - Do not stand under the arm.\n\nCAUTION 2\nWear gloves.\n\n.. warning::\n\n   Turn off the power.\n"
    expect check(japanese, english)
      == CommandResult { stdout: "Compared 6 passages: no problems found.\n" }
    expect check(japanese, "Go.").stdout.count("! no counterpart for the Japanese") == 6
    expect check("進む。", english).stdout.count("! no counterpart for the English") == 6
  })
}

test "a warning lamp isn't a warning" with scenarios {
  with_tool(() => {
    expected = """
      ja:1: 警告ランプが点灯します。
      en:1: The warning lamp lights up.

      Compared 1 passage: no problems found.

      """
    expect check("警告ランプが点灯します。\n", "The\nwarning\nlamp lights up.\n", "--all")
      == CommandResult { stdout: expected }
  })
}

// ---- What belongs to a warning ----

test "a dropped precaution is reported when a blank line comes before its list" with scenarios {
  with_tool(() => {
    japanese = "警告：次を守ってください。\n\n- 手を入れないでください。\n- 運転中は絶対にアームの下に入らないでください。\n"
    english = "WARNING: Observe the following:\n\n- Keep your hands out.\n"
    expected = """
      ja:4: [WARNING] 運転中は絶対にアームの下に入らないでください。
      en: (nothing, at the end)
        ! no counterpart for the Japanese WARNING

      Compared 3 passages: problems in 1.

      """
    expect check(japanese, english) == CommandResult { exit_code: 1, stdout: expected }
  })
}

test "an added precaution is reported when a blank line comes before its bullet" with scenarios {
  with_tool(() => {
    japanese = "危険\n次を守ってください。\n・手を入れないでください。\n"
    english = "DANGER\nObserve the following:\n- Keep your hands out.\n\n- Never stand under the arm while the robot is running.\n"
    expected = """
      ja: (nothing, at the end)
      en:5: [DANGER] Never stand under the arm while the robot is running.
        ! no counterpart for the English DANGER

      Compared 3 passages: problems in 1.

      """
    expect check(japanese, english) == CommandResult { exit_code: 1, stdout: expected }
  })
}

test "a dropped precaution is reported inside a step" with scenarios {
  with_tool(() => {
    japanese = "1. カバーを外します。\n\n   警告：次を守ってください。\n\n   - 手を入れないでください。\n   - 運転中は絶対にアームの下に入らないでください。\n\n2. ベルトを点検します。\n"
    english = "1. Remove the cover.\n\n   WARNING: Observe the following:\n\n   - Keep your hands out.\n\n2. Inspect the belt.\n"
    expected = """
      ja:6: [WARNING] 運転中は絶対にアームの下に入らないでください。
      en:7: (nothing, before this)
        ! no counterpart for the Japanese WARNING

      Compared 5 passages: problems in 1.

      """
    expect check(japanese, english) == CommandResult { exit_code: 1, stdout: expected }
  })
}

test "a faithful list of precautions passes wherever the blank lines are" with scenarios {
  with_tool(() => {
    japanese = "警告：次を守ってください。\n\n- 手を入れないでください。\n\n- 運転中は絶対にアームの下に入らないでください。\n"
    english = "WARNING\n\nObserve the following:\n\n- Keep your hands out.\n- Never stand under the arm while the robot is running.\n"
    expected = "Compared 3 passages: no problems found.\n"
    expect check(japanese, english) == CommandResult { stdout: expected }
  })
}

test "a downgraded bullet is reported after one that has its own label" with scenarios {
  with_tool(() => {
    expected = """
      ja:3: [DANGER] 手を入れないでください。
      en:3: [CAUTION] Keep your hands out.
        ! severity: 危険 (DANGER) in Japanese, but CAUTION in English

      Compared 3 passages: problems in 1.

      """
    expect check(
      "危険：次を守ってください。\n- 注意：高温です。\n- 手を入れないでください。\n",
      "DANGER: Observe the following.\n- CAUTION: Hot.\n- CAUTION: Keep your hands out.\n",
    ) == CommandResult { exit_code: 1, stdout: expected }
  })
}

test "a box's second paragraph and its level are compared" with scenarios {
  with_tool(() => {
    expected = """
      ja:4: [WARNING] 運転中は絶対にアームの下に入らないでください。
      en: (nothing, at the end)
        ! no counterpart for the Japanese WARNING

      Compared 2 passages: problems in 1.

      """
    expect check(
      ":::warning\n手を入れないでください。\n\n運転中は絶対にアームの下に入らないでください。\n:::\n",
      "<div class=\"warning\">\nKeep your hands out.\n</div>\n",
    ) == CommandResult { exit_code: 1, stdout: expected }
    expect check(`<div class="warning">高温です。</div>`, `<div class="caution">Hot.</div>`).stdout
      .contains("! severity: 警告 (WARNING) in Japanese, but CAUTION in English")
  })
}

test "a list after an ordinary paragraph is ordinary" with scenarios {
  with_tool(() => {
    japanese = "注意：モータは高温です。\n\n次の工具を用意します。\n\n- レンチ\n"
    english = "CAUTION\n\nThe motor is hot.\n\nPrepare the following tools.\n\n- Wrench\n"
    expected = """
      ja:1: [CAUTION] モータは高温です。
      en:1: [CAUTION] The motor is hot.

      ja:3: 次の工具を用意します。
      en:5: Prepare the following tools.

      ja:5: レンチ
      en:7: Wrench

      Compared 3 passages: no problems found.

      """
    expect check(japanese, english, "--all") == CommandResult { stdout: expected }
  })
}

test "a list outside the quotation or indentation of a warning is ordinary" with scenarios {
  with_tool(() => {
    japanese = "> 注意：モータは高温です。\n\n- レンチ\n"
    english = "!!! caution\n\n    The motor is hot.\n\n- Wrench\n"
    expected = """
      ja:1: [CAUTION] モータは高温です。
      en:1: [CAUTION] The motor is hot.

      ja:3: レンチ
      en:5: Wrench

      Compared 2 passages: no problems found.

      """
    expect check(japanese, english, "--all") == CommandResult { stdout: expected }
  })
}

test "a warning that is boxed in dashes ends at the lower line" with scenarios {
  with_tool(() => {
    japanese = "---\n**警告**\n手を入れないでください。\n---\n\n本書を保管してください。\n"
    english = "WARNING: Keep your hands out.\n\nKeep this manual.\n"
    expected = """
      ja:2: [WARNING] 手を入れないでください。
      en:1: [WARNING] Keep your hands out.

      ja:6: 本書を保管してください。
      en:3: Keep this manual.

      Compared 2 passages: no problems found.

      """
    expect check(japanese, english, "--all") == CommandResult { stdout: expected }
  })
}

test "a list after a line of dashes or a closing fence is ordinary" with scenarios {
  with_tool(() => {
    japanese = "注意\n\nモータは高温です。\n\n---\n\n- レンチ\n"
    english = ":::caution\nThe motor is hot.\n:::\n\n- Wrench\n"
    expected = """
      ja:1: [CAUTION] モータは高温です。
      en:1: [CAUTION] The motor is hot.

      ja:7: レンチ
      en:5: Wrench

      Compared 2 passages: no problems found.

      """
    expect check(japanese, english, "--all") == CommandResult { stdout: expected }
  })
}

// ---- Generated manuals ----

test "a faithful pair passes, with all its warnings and steps, however it's laid out or wrapped" (
  outline: Outline,
) with scenarios {
  with_tool(() => {
    result = check(outline.write(:japanese), outline.write(:english), "--all")
    expect result.stdout.ends_with(": no problems found.\n") and result.exit_code == 0

    for name in ["ja", "en"] {
      tags = tagged_in(result.stdout).filter(one => one.name == name).map(one => one.tag)
      expect tags.filter(tag => tag == tag.upper_ascii()) == outline.levels()
      expect tags.count(tag => tag.starts_with("step")) == outline.step_count()
    }
  })
}

test "one slip in either manual fails, however it's laid out or wrapped" (
  outline: Outline,
  place: u8,
  language: samples.Language,
) with scenarios {
  with_tool(() => {
    for slip in Slip.all {
      slipped = outline.write_slip(language, slip, Int(place) % outline.blocks.size) else continue
      result = match language {
        :japanese => check(slipped, outline.write(:english))
        :english => check(outline.write(:japanese), slipped)
      }

      expect (slip, result.exit_code) == (slip, 1)
      expect result.stdout.contains("\n  ! ") and not result.stdout.contains("no problems")
    }
  })
}

// ---- Accepted differences ----

fn check_accepting(japanese: Str, english: Str, accepted: Str, options: Str = "") -> CommandResult {
  write_file("ok.txt", accepted)
  check(japanese, english, "--accepted ok.txt {options}")
}

const wire_entry = """
  ja:3: 電線は2mm²以上です。
  en:3: The wire is AWG 14 or larger.
    ! number: at least 14 only in English
    ! area: at least 2 mm^2 only in Japanese
  """

const mains_entry = """
  ja:3: 電源は100Vです。
  en:3: The supply is 120 V.
    ! voltage: 100 V in Japanese, but 120 V in English
  """

const two_supplies_japanese = "# 本体\n\n電源は100Vです。\n\n# 充電器\n\n電源は100Vです。\n"

const two_supplies_english =
  "# Robot\n\nThe supply is 120 V.\n\n# Charger\n\nThe supply is 120 V.\n"

test "an accepted pair is left out, and the others still fail" with scenarios {
  with_tool(() => {
    torque_entry = """
      ja:5: ボルトを12.5N・mで締めます。
      en:5: Tighten the bolts to 15.2 N·m.
        ! torque: 12.5 N·m in Japanese, but 15.2 N·m in English
      """
    accepted =
      "{wire_entry}\n  ok: US wire gauge\n\n{torque_entry}\n\nCompared 3 passages: problems in 2.\n"
    expect check_accepting(
      "# 配線\n\n電線は2mm²以上です。\n\nボルトを12.5N・mで締めます。\n",
      "# Wiring\n\nThe wire is AWG 14 or larger.\n\nTighten the bolts to 15.2 N·m.\n",
      accepted,
    )
      == CommandResult {
        exit_code: 1,
        stdout: "{torque_entry}\n\nCompared 3 passages: problems in 1, accepted in 1.\n",
      }

    expect scenarios.read_file("ok.txt") == accepted
  })
}

test "an entry still fits after its manuals are renamed and renumbered" with scenarios {
  with_tool(() => {
    expect check_accepting(
      "1. カバーを外します。\n2. コネクタCN3を抜きます。\n3. 国内の窓口に登録はがきを送ります。\n4. ボルトを25N・mで締めます。\n",
      "1. Remove the cover.\n2. Unplug connector CN3.\n3. Tighten the bolts to 25 N·m.\n",
      "\u{feff}Checked for revision A\r\n\r\nrev A/日本語.md:40: [step 7] 国内の窓口に登録はがきを送ります。\r\nrev A/english.md: (nothing, at the end)\r\n! no counterpart for the Japanese step 7  \r\nOK：国内のみ\r\n",
    ) == CommandResult { stdout: "Compared 4 passages: problems in 0, accepted in 1.\n" }
  })
}

test "an accepted warning is still printed" with scenarios {
  with_tool(() => {
    downgraded = """
      ja:1: [CAUTION] 本体を落とさないでください。
      en:1: [NOTICE] Do not drop the robot.
        ! severity: 注意 (CAUTION) in Japanese, but NOTICE in English
      """
    added = """
      ja: (nothing, at the end)
      en:5: [WARNING] This product contains lead.
        ! no counterpart for the English WARNING
        ok: required in California
      """
    summary = "Compared 3 passages: problems in 0, accepted in 2.\n"
    expect check_accepting(
      "注意：本体を落とさないでください。\n\n電源はAC200Vです。\n",
      "NOTICE: Do not drop the robot.\n\nThe supply is 200 VAC.\n\nWARNING: This product contains lead.\n",
      "{downgraded}\nok:   property damage only\n{added}\n",
    )
      == CommandResult {
        stdout: "{downgraded}\n  ok: property damage only\n\n{added}\n\n{summary}",
      }
  })
}

test "a pair is accepted whatever it quotes, and printed if it holds any warning" with scenarios {
  (japanese, english, is_printed) = each(
    ("警告：5kgです。", "WARNING: It is 6 kg.", true),
    ("警告\n\n# 本体", "# Robot", true),
    ("1.\n\n# 本体", "# Robot", false),
    ("| 質量 | 5kg | |", "| Mass | 6 kg | |", false),
    ("質量は5kgです。", "The mass\tis\u{1b}[2J 6 kg.", false),
    ("質量は5kgで、幅は10mmです。", "The mass is 5 kg. The width is 12 mm.", false),
  )
  with_tool(() => {
    (before, _) = check(japanese, english).stdout.cut_last_text("\nCompared")
    accepted = "{before}  ok: meant\n\n"
    result = check_accepting(japanese, english, accepted)
    expect result.exit_code == 0 and result.stdout.ends_with(": problems in 0, accepted in 1.\n")
    expect result.stdout.cut_text("Compared").0 == if is_printed { accepted[..] } else { "" }
  })
}

test "a bad file of accepted differences is refused" with scenarios {
  with_tool(() => {
    (japanese, english) = (two_supplies_japanese, two_supplies_english)
    expect check(japanese, english, "--accepted ok.txt")
      == refusal("ok.txt: no such file or folder")
    expect check_accepting(japanese, english, "{mains_entry}\n  ok:\n")
      == refusal("ok.txt:4: expected a reason after \"ok:\"")
    expect check_accepting(japanese, english, "{mains_entry}\n\n  ok: US mains\n")
      == refusal("ok.txt:5: expected an entry directly above \"ok:\"")
    write_file("ok.txt", [u8(0x82), 0xa0])
    expect check(japanese, english, "--accepted ok.txt") == refusal("ok.txt: it isn't UTF-8 text")
  })
}

test "a changed word opens a pair again, and a mended pair leaves its entry unused" with scenarios {
  with_tool(() => {
    mass_entry = """
      ja:5: 質量は5kgです。
      en:5: The mass is 6 kg.
        ! mass: 5 kg in Japanese, but 6 kg in English
      """
    expected = """
      {wire_entry.replace("wire", "hose")}

      ok.txt:5: not used (no pair left): US wire gauge
      ok.txt:10: not used (no pair left): with the US plug

      Compared 3 passages: problems in 1.

      """
    expect check_accepting(
      "# 配線\n\n電線は2mm²以上です。\n\n質量は5kgです。\n",
      "# Wiring\n\nThe hose is AWG 14 or larger.\n\nThe mass is 5 kg.\n",
      "{wire_entry}\n  ok: US wire gauge\n\n{mass_entry}\n  ok: with the US plug\n",
    ) == CommandResult { exit_code: 1, stdout: expected }
  })
}

test "one acceptance that fits two pairs accepts neither" with scenarios {
  second_entry = mains_entry.replace(":3:", ":7:")
  without_reason = each("", "\n{second_entry}\n")
  with_tool(() => {
    expected = """
      {mains_entry}

      {second_entry}

      ok.txt:4: not used (fits 2 pairs): US mains

      Compared 4 passages: problems in 2.

      """
    accepted = "{mains_entry}\n  ok: US mains\n{without_reason}"
    expect check_accepting(two_supplies_japanese, two_supplies_english, accepted)
      == CommandResult { exit_code: 1, stdout: expected }
  })
}

test "like pairs take their entries in order, and --all shows each reason" with scenarios {
  with_tool(() => {
    accepted = ["robot", "charger", "pendant"].map(unit => "{mains_entry}\n  ok: US {unit}\n")
    expected = """
      ja:1: [heading] 本体
      en:1: [heading] Robot

      {mains_entry}
        ok: US robot

      ja:5: [heading] 充電器
      en:5: [heading] Charger

      {mains_entry.replace(":3:", ":7:")}
        ok: US charger

      ok.txt:14: not used (no pair left): US pendant

      Compared 4 passages: problems in 0, accepted in 2.

      """
    expect check_accepting(
      two_supplies_japanese,
      two_supplies_english,
      accepted.join("\n"),
      "--all",
    ) == CommandResult { stdout: expected }
  })
}

test "an entry needs all of its pair's problems, so an allowance can open the pair" with scenarios {
  with_tool(() => {
    (japanese, english) =
      ("質量は10kgで、電源は100Vです。", "The mass is 22 lb, and the supply is 120 V.")
    quotes = "ja:1: {japanese}\nen:1: {english}\n"
    mass = "  ! mass: 10 kg in Japanese, but 22 lb (= 9.97903214 kg) in English\n"
    voltage = "  ! voltage: 100 V in Japanese, but 120 V in English\n"
    (of_one, of_both) =
      ("{quotes}{voltage}  ok: US mains\n", "{quotes}{mass}{voltage}  ok: US mains\n")
    unused = "not used (no pair left): US mains\n\nCompared 1 passage:"
    expect check_accepting(japanese, english, of_one) == CommandResult {
      exit_code: 1,
      stdout: "{quotes}{mass}{voltage}\nok.txt:4: {unused} problems in 1.\n",
    }

    expect check_accepting(japanese, english, of_one, "--allow 1%").exit_code == 0
    expect check_accepting(japanese, english, of_both).exit_code == 0
    expect check_accepting(japanese, english, "{quotes}{voltage}{mass}ok: US").exit_code == 1
    expect check_accepting(japanese, english, of_both, "--allow 1%") == CommandResult {
      exit_code: 1,
      stdout: "{quotes}{voltage}\nok.txt:5: {unused} problems in 1.\n",
    }

    expect check_accepting(japanese, english, of_both, "--allow 1% --allow 20V")
      == CommandResult { stdout: "ok.txt:5: {unused} no problems found.\n" }
  })
}

test "a reason can't send escapes to the terminal" with scenarios {
  with_tool(() => {
    accepted = "{mains_entry}\nok: a\u{1b}[2J\n".repeat(2)
    printed = check_accepting("電源は100Vです。", "The supply is 120 V.", accepted, "--all").stdout
    expect printed.count("a\u{fffd}[2J") == 2 and not printed.has(0x1b)
  })
}

// Returns the entries of a report that lists no unused ones, each with its last line break.
fn entries_in(report: Str) -> List<Text> {
  blocks = report.split_text("\n\n")
  blocks[..blocks.size - 1].map(block => "{block}\n")
}

fn quotes_warning(entry: Str) -> Bool {
  ["DANGER", "WARNING", "CAUTION", "NOTICE"].any(level => entry.contains(": [{level}] "))
}

// The manuals come from two outlines, so they differ in many ways.
test "accepting all changes no pair, and a report with --all accepts the same again" (
  first: Outline,
  second: Outline,
) with scenarios {
  with_tool(() => {
    (japanese, english) = (first.write(:japanese), second.write(:english))
    plain = check(japanese, english, "--all")
    expect check_accepting(japanese, english, plain.stdout, "--all") == plain

    var saved = "", warnings = "", count = 0
    pairs = entries_in(plain.stdout)
    for pair in pairs {
      if not pair.contains("\n  ! ") {
        saved.add("{pair}\n")
        continue
      }

      count += 1
      entry = "{pair}  ok: reason {count}\n\n"
      saved.add(entry)
      if quotes_warning(pair) { warnings.add(entry) }
    }

    if count == 0 { return }

    compared = "Compared {pairs.size.with_noun("passage", "passages")}"
    summary = "{compared}: problems in 0, accepted in {count}.\n"
    saved.add(summary)
    expect check_accepting(japanese, english, saved, "--all") == CommandResult { stdout: saved }

    // A revision has moved every line down.
    moved = check_accepting("\n\n{japanese}", "\n{english}", saved)
    expect moved.exit_code == 0 and moved.stdout.ends_with(summary)
    expect check_accepting(japanese, english, saved) == CommandResult { stdout: warnings + summary }
  })
}

test "a pair whose entry has no ok: is printed and fails, however many others are accepted" (
  first: Outline,
  second: Outline,
  place: u8,
) with scenarios {
  with_tool(() => {
    (japanese, english) = (first.write(:japanese), second.write(:english))
    faulty = entries_in(check(japanese, english).stdout)
    if faulty.is_empty() { return }

    open = faulty[Int(place) % faulty.size]
    var saved = ""
    for entry in faulty {
      saved.add(if entry == open { "{entry}\n" } else { "{entry}ok: meant\n" })
    }

    result = check_accepting(japanese, english, saved)
    expect result.exit_code == 1 and result.stdout.contains("{open}\n")
  })
}

// A step's number doesn't count either.
fn without_places(entry: Str) -> Text {
  var text = entry.replace("before this", "at the end")
    .lines()
    .map(line => Text(line.cut(' ').1 else ""))
    .join("\n")
  for number in 1..=6 { text = text.replace("step {number}", "step") }
  text
}

test "accepting one slip doesn't let a different one pass" (
  outline: Outline,
  place: u8,
  accepted_slip: Slip,
) with scenarios {
  with_tool(() => {
    (japanese, at) = (outline.write(:japanese), Int(place) % outline.blocks.size)
    checked = outline.write_slip(:english, accepted_slip, at) else return
    known = entries_in(check(japanese, checked).stdout)
    saved = known.map(entry => "{entry}ok: meant\n").join("")
    expect check_accepting(japanese, checked, saved).exit_code == 0

    for slip in Slip.all {
      slipped = outline.write_slip(:english, slip, at) else continue
      if slip == accepted_slip { continue }

      // A step or a warning has no counterpart whether that was dropped or only lost its label.
      is_same = (slip, accepted_slip) is (:drop, :label) | (:label, :drop)
        and entries_in(check(japanese, slipped).stdout)
          .all(entry => known.map(without_places).has(without_places(entry)))
      expect (slip, check_accepting(japanese, slipped, saved).exit_code)
        == (slip, if is_same { 0 } else { 1 })
    }
  })
}

// ---- Footers ----

test "footers are left out and counted, on whichever side their page numbers are" with scenarios {
  with_tool(() => {
    summary = "Compared 2 passages: no problems found.\n"
    (japanese, english) = (
      "電源を切ります。\n\nBFP-A3652-C  12\n\nボルトを25N・mで締めます。\n",
      "Turn off the power.\n\nTighten the bolts to 25 N·m.\n\n14  BFP-A3653-C\n",
    )
    expect check(japanese, english).exit_code == 1
    expect check(japanese, english, "--footer BFP-A365")
      == CommandResult { stdout: "Lines left out: 1 in Japanese, 1 in English.\n{summary}" }

    expect check(
      "ボルトを25N・mで締めます。\n",
      "Tighten the bolts to 25 N·m.\n",
      "--footer BFP-A365",
    )
      == CommandResult {
        stdout: "Lines left out: 0 in Japanese, 0 in English.\nCompared 1 passage: no problems found.\n",
      }
  })
}

test "the report's line numbers count the footers" with scenarios {
  with_tool(() => {
    expected = """
      ja:7: [step 2] ボルトを12.5N・mで締めます。
      en:4: [step 2] Tighten the bolts to 15.2 N·m.
        ! torque: 12.5 N·m in Japanese, but 15.2 N·m in English

      Lines left out: 2 in Japanese, 1 in English.
      Compared 2 passages: problems in 1.

      """
    expect check(
      "据付説明書 7\n\n1. 電源を切ります。\n\n据付説明書 8\n\n2. ボルトを12.5N・mで締めます。\n",
      "Installation Manual 9\n\n1. Turn off the power.\n2. Tighten the bolts to 15.2 N·m.\n",
      "--footer 据付説明書 --footer 'Installation Manual'",
    ) == CommandResult { exit_code: 1, stdout: expected }

    expect check("警告：高温です。\n\n# 本体\n", "BFP 1\rBFP 2\r\n# Robot\n", "--footer BFP").stdout
      .starts_with("ja:1: [WARNING] 高温です。\nen:3: (nothing, before this)\n")
  })
}

test "a sentence goes on across a footer, unless there's a blank line too" with scenarios {
  with_tool(() => {
    expected = """
      ja:1: 可搬質量は5kg以下です。
      en:1: The payload must be no more than 5 kg.

      Lines left out: 0 in Japanese, 1 in English.
      Compared 1 passage: no problems found.

      """
    (japanese, english) =
      ("可搬質量は5kg以下です。\n", "The payload must be no more than\nBFP-A3653-C  14\n5 kg.\n")
    expect check(japanese, english, "--footer BFP-A365 --all") == CommandResult { stdout: expected }
    expect check(japanese, english.replace("14", "14\n"), "--footer BFP-A365").stdout
      .contains("en:1: The payload must be no more than\nen:4: 5 kg.\n")
  })
}

test "a table goes on across a footer" with scenarios {
  with_tool(() => {
    expected = """
      ja:5: [row] リーチ | 931mm
      en:4: [row] Reach | 913 mm
        ! length: 931 mm in Japanese, but 913 mm in English

      Lines left out: 1 in Japanese, 0 in English.
      Compared 3 passages: problems in 1.

      """
    expect check(
      "| 項目 | 仕様 |\n|---|---|\n| 質量 | 41kg |\nBFP-A3652-C  3\n| リーチ | 931mm |\n",
      "| Item | Specification |\n|---|---|\n| Mass | 41 kg |\n| Reach | 913 mm |\n",
      "--footer BFP-A365",
    ) == CommandResult { exit_code: 1, stdout: expected }

    // The header's unit reaches the next page.
    expect check(
      "| 軸 | 長さ（mm） |\n|---|---|\nBFP 3\n| J1 | 931 |\n",
      "| Axis | Length |\n|---|---|\n| J1 | 93.1 cm |\n",
      "--footer BFP",
    ).exit_code == 0
  })
}

test "the count of footers comes after the unused entries" with scenarios {
  with_tool(() => {
    phone_entry = """
      ja:9: 電話は0120-123-456です。
      en:9: Call 03-1234-5678.
        ! code: 0120-123-456 in Japanese, but 03-1234-5678 in English
      """
    expected = """
      ok.txt:10: not used (no pair left): local number

      Lines left out: 1 in Japanese, 1 in English.
      Compared 2 passages: problems in 0, accepted in 1.

      """
    expect check_accepting(
      "ボルトを25N・mで締めます。\n\nBFP-A3652-C  1\n\n電線は2mm²以上です。\n",
      "Tighten the bolts to 25 N·m.\n\nThe wire is AWG 14 or larger.\n\nBFP-A3653-C  1\n",
      "{wire_entry}\n  ok: US wire gauge\n\n{phone_entry}\n  ok: local number\n",
      "--footer BFP-A365 --footer A3652",
    ) == CommandResult { stdout: expected }
  })
}

test "the glossary and the accepted differences have no footers" with scenarios {
  with_tool(() => {
    write_file("terms", "注記 = NOTICE\n")
    expected = """
      Lines left out: 0 in Japanese, 0 in English.
      Compared 2 passages: problems in 0, accepted in 1.

      """
    expect check_accepting(
      "電源は100Vです。\n\n注記\n本書を保管してください。\n",
      "The supply is 120 V.\n\nNOTICE\nKeep this manual.\n",
      "{mains_entry}\n  ok: US mains\n\n{expected}",
      "-g terms --footer '= NOTICE' --footer mains",
    ) == CommandResult { stdout: expected }
  })
}

test "a blank --footer is refused" with scenarios {
  blank = each("", " ", "\t\u{3000} ")
  with_tool(() => {
    result = check("進む。", "Go.", "--footer BFP --footer '{blank}'")
    expect result.exit_code == 2 and result.stdout == "" and result.stderr.contains("--footer")
  })
}

test "a manual is judged without its footers before it's refused" with scenarios {
  with_tool(() => {
    expect check(
      "ボルトを25N・mで締めます。\n",
      "BFP-A3653-C  1\n\nBFP-A3653-C  2\n",
      "--footer BFP-A365",
    ) == refusal("en: it has no text to compare")
    expect check("Go.\n据付説明書 1", "Go on.", "--footer 据付説明書")
      == refusal("ja: expected the Japanese manual here")
    expect check("進む。", "Go.\n据付説明書 1", "--footer 据付説明書").exit_code == 0
    expect check("BFP 1\nPress 停止.", "Press 停止.\nBFP 2", "--footer BFP")
      == refusal("the two manuals have the same text")
  })
}

// Each would be a different kind of passage, or hide one, if it were read.
const sample_footers = [
  "BFP-A3652-C  12",
  "        12  BFP-A3652-C",
  "- 12 - BFP",
  "3. Installation  BFP",
  "# 据付説明書 BFP",
  "BFP | 12",
  "Warning labels  BFP",
  "</div> BFP <!--",
]

// `numbers` says where each of the manual's own lines has moved to.
type Paged { text: Text = "", numbers: List<Int> = [], footers: Int = 0 }

// Puts a footer above each of these lines, or after the last.
fn with_footers(text: Str, places: [u8]) -> Paged {
  own = text.lines()
  var paged = Paged {}
  for at in 0..=own.size {
    for place in places {
      if Int(place) % (own.size + 1) == at {
        paged.text.add("{sample_footers[(Int(place) + paged.footers) % sample_footers.size]}\n")
        paged.footers += 1
      }
    }

    if own.get(at) is some(line) {
      paged.text.add("{line}\n")
      paged.numbers.push(at + 1 + paged.footers)
    }
  }

  paged
}

fn renumbered(report: Str, name: Str, numbers: [Int]) -> Text {
  moved = report.split('\n').map(line => {
    (digits, some(quoted)) = (line.strip_prefix("{name}:") else "").cut(':') else return Text(line)
    number = digits.to_int() else return Text(line)
    "{name}:{numbers[number - 1]}:{quoted}"
  })

  moved.join("\n")
}

test "footers change only a report's line numbers, its list and its count, wherever they are" (
  first: Outline,
  second: Outline?,
  japanese_places: List<u8>,
  english_places: List<u8>,
) with scenarios {
  with_tool(() => {
    (japanese, english) = (first.write(:japanese), (second else first).write(:english))
    plain = check(japanese, english, "--all")
    (left, right) = (with_footers(japanese, japanese_places), with_footers(english, english_places))
    counts = "Lines left out: {left.footers} in Japanese, {right.footers} in English."
    expected = renumbered(renumbered(plain.stdout, "ja", left.numbers), "en", right.numbers)
      .replace("\nCompared ", "\n{counts}\nCompared ")
    paged = check(left.text, right.text, "--all --footer BFP")
    unlisted = paged.stdout.split_text("\n\n")
      .filter(block => not block.lines().all(line => line.contains(": left out of a warning: ")))
    expect (paged.exit_code, unlisted.join("\n\n")) == (plain.exit_code, expected)
  })
}

// ---- Warnings and steps that have a footer's text ----

test "a step that has a footer's text is left out, and named" with scenarios {
  with_tool(() => {
    expect check(
      "説明書 1\n\n1. 電源を切ります。\n",
      "1. Turn off the power.\nManual 2\n2. Read the Manual.\n\nKeep the Manual.\n",
      "--footer 説明書 --footer Manual",
    )
      == CommandResult {
        stdout: "Lines left out: 1 in Japanese, 3 in English.\nCompared 1 passage: no problems found.\n",
        stderr: "same-numbers: lost to --footer: en:3: [step 2] Read the Manual.\n",
      }
  })
}

test "a label is compared in spite of --footer, and a warning's other lines are listed"
    with scenarios {
  with_tool(() => {
    expected = """
      ja:1: [WARNING] DOC-7を読んでください。
      en:1: [CAUTION] Read DOC-7.
        ! severity: 警告 (WARNING) in Japanese, but CAUTION in English

      ja:8: left out of a warning: DOC-7に従い、5kgを超えないでください。

      Lines left out: 2 in Japanese, 0 in English.
      Compared 3 passages: problems in 1.

      """
    expect check(
      "警告：DOC-7を読んでください。\n\n電源を切ります。\n\nDOC-7  3\n\n危険\nDOC-7に従い、5kgを超えないでください。\n手を入れないでください。\n",
      "CAUTION: Read DOC-7.\n\nTurn off the power.\n\nDANGER\nKeep your hands out.\n",
      "--footer DOC-7",
    ) == CommandResult { exit_code: 1, stdout: expected }
  })
}

test "just the lines that a warning loses are listed, wherever its label is" with scenarios {
  (english, listed, count): (Str, List<(Int, Str)>, Int) = each(
    ("DANGER: Obey.\n- Read the Manual.", [(2, "- Read the Manual.")], 1),
    (":::danger\nRead the Manual.\n\nObey.\n:::", [(2, "Read the Manual.")], 1),
    ("> DANGER\n> Read\n>  the Manual \t\n> now.\n\nManual 2", [(3, ">  the Manual")], 2),
    ("Go by\nthe Manual\nnow. DANGER: Manual\n\u{3000}Manual use.", [(4, "Manual use.")], 2),
    ("DANGER: Read the Manual.\n- Obey.", [], 0),
    ("| Manual | DANGER: Obey. |\n| Manual | 2 |", [], 1),
    ("<div class=danger>Manual\nObey.</div>", [], 0),
    ("Go.\n<!-- DANGER: Manual -->", [], 1),
    ("<!--\nManual -->\nDANGER: Obey.\n<!-- x -->\n\nGo.", [(3, "DANGER: Obey.")], 1),
  )
  with_tool(() => {
    result = check("進む。", english, "--footer Manual")
    expect result.stdout.lines().filter(line => line.contains("left out of")).join("\n")
      == listed.map(((number, text)) => "en:{number}: left out of a warning: {text}").join("\n")
    expect result.stdout.contains(", {count} in English.\n") and result.stderr == ""
  })
}

test "a footer inside a warning or a step loses neither, and is listed after the unused entries"
    with scenarios {
  with_tool(() => {
    expected = """
      ok.txt:5: not used (no pair left): US mains

      ja:3: left out of a warning: BFP 1
      en:2: left out of a warning: BFP 4

      Lines left out: 3 in Japanese, 2 in English.
      Compared 3 passages: no problems found.

      """
    expect check_accepting(
      "警告\n\nBFP 1\n\n次を守ってください。\nBFP 2\n- 手を入れないでください。\n\n1. 電源を\nBFP 3\n切ります。\n",
      "WARNING: Observe\nBFP 4\nthe following.\n\nBFP 1\n\n- Keep your hands out.\n\n1. Turn off the power.\n",
      "en:2: left out of a warning: BFP 4\n{mains_entry}\n  ok: US mains\n",
      "--footer BFP",
    ) == CommandResult { stdout: expected }
  })
}

test "a label with only a footer above a box is its title, and the footer is listed"
    with scenarios {
  (label, footer) = each(
    (".. WARNING::\n\n   DOC-7  3\n\n", "DOC-7  3"),
    ("---\n**WARNING**\nDOC-7  3\n---\n", "DOC-7  3"),
    ("> ⚠ WARNING\n>\n> DOC-7  3\n\n", "> DOC-7  3"),
  )
  with_tool(() => {
    expected = """
      ja:1: [WARNING] 高温です。
      en:5: [WARNING] It is hot.

      en:3: left out of a warning: {footer}

      Lines left out: 0 in Japanese, 1 in English.
      Compared 1 passage: no problems found.

      """
    expect check(
      "警告：高温です。\n",
      "{label}:::WARNING\nIt is hot.\n:::\n",
      "--all --footer DOC-7",
    ) == CommandResult { exit_code: 0, stdout: expected }
  })
}

test "a line that's left out can't send escapes to the terminal" with scenarios {
  with_tool(() => {
    result = check("進む。", "DANGER\nBFP\u{1b}[2J\n\n1. BFP\u{1b}[2J", "--footer BFP")
    expect result.stdout.contains("en:2: left out of a warning: BFP")
      and not result.stdout.has(0x1b)
    expect result.stderr.contains("en:4: [step 1] BFP") and not result.stderr.has(0x1b)
  })
}

// Chooses any word of the English manual, apart from its title.
fn word_of(english: Str, place: u8) -> Text {
  words = english.words().filter(word => word != "#" and word != "Maintenance")
  words[Int(place) % words.size]
}

test "no step vanishes unseen, whatever text is given as a footer's" (outline: Outline, place: u8)
    with scenarios {
  with_tool(() => {
    (japanese, english) = (outline.write(:japanese), outline.write(:english))
    result = check(japanese, english, "--all '--footer={word_of(english, place)}'")
    if result == refusal("en: it has no text to compare") { return }

    shown = tagged_in(result.stdout + result.stderr.replace("same-numbers: lost to --footer: ", ""))
    for one in tagged_in(check(japanese, english, "--all").stdout) {
      if one.tag.starts_with("step") { expect shown.has(one) }
    }
  })
}

// Returns the line of the box that opens next, if only blank lines, ruled lines and footers come
// before it.
fn box_below(line: Int, text: Str, footer: Str) -> Int? {
  for at, below in text.lines() {
    if at < line or below.trim() is "" | ">" | "---" { continue }
    if below.starts_with(":::") or below.starts_with("<div") { return at + 1 }
    if not below.contains(footer) { return none }
  }

  none
}

test "no warning vanishes unseen, whatever text is given as a footer's" (
  outline: Outline,
  place: u8,
) with scenarios {
  with_tool(() => {
    (japanese, english) = (outline.write(:japanese), outline.write(:english))
    footer = word_of(english, place)
    result = check(japanese, english, "--all '--footer={footer}'")
    if result == refusal("en: it has no text to compare") { return }

    shown = tagged_in(result.stdout)
    for one in tagged_in(check(japanese, english, "--all").stdout) {
      if not outline.levels().has(one.tag) { continue }

      is_listed = result.stdout.contains("\n{one.name}:{one.line}: left out of a warning: ")

      // A label that has lost all its text is the title of any box of its level just below it.
      text = if one.name == "ja" { japanese } else { english }
      is_title = result.stdout.contains("left out of a warning: ")
        and box_below(one.line, text, footer) is some(line)
        and shown.has(Tagged { ..one, line })
      expect shown.has(one) or is_listed or is_title
    }
  })
}

// Returns the text of each English warning that a report quotes, and of each line that it lists.
fn warnings_shown(report: Str) -> Text {
  shown = report.lines()
    .filter(line => line.starts_with("en:"))
    .filter(line => quotes_warning(line) or line.contains(": left out of a warning: "))
  shown.join("\n")
}

test "whatever text is given as a footer's, the report shows every word of every warning" (
  outline: Outline,
  place: u8,
) with scenarios {
  with_tool(() => {
    (japanese, english) = (outline.write(:japanese), outline.write(:english))
    result = check(japanese, english, "--all '--footer={word_of(english, place)}'")
    if result == refusal("en: it has no text to compare") { return }

    all = warnings_shown(check(japanese, english, "--all").stdout)
    shown = warnings_shown(result.stdout)
    for word in english.words().filter(word => word.bytes.all(byte => byte is 'a'..='z')) {
      expect (word, shown.count(word) >= all.words().filter(one => one == word).size)
        == (word, true)
    }
  })
}

test "a wrong level fails, even if every label's line has a footer's text" (
  outline: Outline,
  at: u8,
) with scenarios {
  with_tool(() => {
    english = outline.write_slip(:english, :level, Int(at) % outline.blocks.size) else return
    marks =
      "危険 警告 注意 通知 DANGER WARNING CAUTION NOTICE".words().map(word => "--footer {word}")
    result = check(outline.write(:japanese), english, marks.join(" "))
    expect result.exit_code == 1 and result.stdout.contains("Lines left out: 0 in Japanese, 0 in")
  })
}
