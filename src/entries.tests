const supply = "ja:3: 電源は100Vです。\nen:3: The supply is 120 V.\n  ! voltage: 100 V, but 120 V\n"

fn supply_at(line: Int, reason: Str) -> Entry {
  wording = Wording {
    quotes: ["電源は100Vです。", "The supply is 120 V."],
    problems: ["! voltage: 100 V, but 120 V"],
  }

  Entry { wording, line, reason }
}

fn wording_in(entry: Str) -> Wording { parse("{entry}\nok: checked")[0].wording }

test "an ok: line may have any indentation, capitals and colon" {
  line = "{each("", "  ", "\t", "\u{3000}")}{each("ok", "OK", "Ok")}{each(":", ": ", "：", "：　")}US mains　"
  expect parse(supply + line) == [supply_at(4, "US mains")]
}

test "a reason may look like any other line" {
  reason = each("see issue:12: mains", "12: mains", "! mains", "ok: mains", "(nothing, at the end)")
  expect parse("{supply}ok:{each("", " ")}{reason}") == [supply_at(4, reason)]
}

test "a byte-order mark, CRLF and spaces around a line don't matter" {
  text = "\u{feff}" + "{supply}ok: US mains\n".replace("\n", each("\r\n", " \r\n\t", "　\n　"))
  expect parse(text) == [supply_at(4, "US mains")]
}

test "entries with no ok: and all other lines are ignored" {
  other = each(
    "Checked at 10:30",
    "okay: yes",
    "! stray",
    "ja:1: 本体\nen:1: Robot\n",
    "ja:1: 5kg\nen:1: 6 kg\n  ! mass: 5 kg, but 6 kg",
    "Compared 3 passages: problems in 2.",
    "ok.txt:5: not used (no pair left): ok: gone",
  )
  expect parse("{other}\n{supply}{other}\n").is_empty()
  expect parse("{other}\n{supply}ok: US mains\n{other}")
    == [supply_at(other.count("\n") + 5, "US mains")]
}

test "entries need no blank line between them" {
  expect parse("{supply}ok: robot\n{supply}{supply}ok: charger")
    == [supply_at(4, "robot"), supply_at(11, "charger")]
}

test "an ok: line needs a reason" {
  expect parse(supply + each("ok:", "  OK：　\r\n")) fails BadLine { line: 4, fault: :no_reason }
}

test "an ok: line needs an entry directly above it" {
  above = each(
    "",
    "\u{feff}",
    "{supply}\n",
    "{supply}a remark\n",
    "{supply}ok: once\n",
    "{supply}ok: once\n  ! another\n",
    "ja:1: 本体\nen:1: Robot\n",
    "en:1: 6 kg\n  ! mass\n",
    "ja:1: 5kg\n\nen:1: 6 kg\n  ! mass\n",
    "ja:1: 5kg\n  ! mass\nen:1: 6 kg\n  ! mass\n",
  )
  expect parse(above + each("ok: fine", "ok: see issue:12: mains")) fails BadLine {
    line: above.count("\n") + 1,
    fault: :no_entry,
  }
}

test "a report can be read even if the file that it was made with is named ok" {
  expect parse("{supply}\nok:5: not used (fits 2 pairs): US mains\n").is_empty()
}

test "file names and line numbers don't count" {
  name = each("rev A/日本語.md", `C:\manuals\ja.md`, "12:30:45/ja:2", "!ja", "ok", "OK", "ok.md")
  expect wording_in("{name}:70: 5kg\n{name}:8: Note:2: 6 kg\n! mass")
    == Wording { quotes: ["5kg", "Note:2: 6 kg"], problems: ["! mass"] }
  expect wording_in("{name}:70: 5kg\n{name}: (nothing, at the end)\n! mass")
    == wording_in("ja:1: 5kg\nen:2: (nothing, before this)\n! mass")
}

test "a step's number doesn't count in its tag, or where it has no counterpart" {
  entry = "ja:1: [step 4]{each("", " 外します。")}\nen: (nothing, at the end)\n"
    + "! no counterpart for the {each("Japanese", "English")} step 4"
  expect wording_in(entry) == wording_in(entry.replace("4", "17"))
}

test "everything else counts" {
  entry = """
    ja:1: [step 1] 手順2の[step 3]へ。
    en:1: [WARNING] See x:4: (nothing, at the end)
    ! no counterpart for the Japanese sentence: step 5
    ! no counterpart for the English step 1
    """
  (right, wrong) = each(
    ("手順2", "手順6"),
    ("[step 3]", "[step 6]"),
    ("[step 1] ", ""),
    ("[step 1]", "[step]"),
    ("WARNING", "CAUTION"),
    ("See", "see"),
    ("See ", "See  "),
    (":4:", ":6:"),
    ("at the end", "before this"),
    ("step 5", "step 6"),
    ("English", "Japanese"),
  )
  expect wording_in(entry) != wording_in(entry.replace(right, wrong))
}

test "any mix of lines is read or refused, and only an ok: line accepts" (parts: List<u8>) {
  pieces = [
    "\n",
    "ok",
    ":",
    "：",
    " ",
    "3",
    "あ",
    "! ",
    "[step ",
    "]",
    "(nothing, at the end)",
    supply,
  ]
  text = parts.map(part => Text(pieces[Int(part) % pieces.size])).join("")
  lines = parse(text).map(entry => entry.line) catch e { [e.line] }
  for line in lines { expect text.lines()[line - 1].trim().starts_with("ok") }
}
