test "a footer's whole line is left out, and the blank lines around it stay" {
  expect remove("BFP 1\na\n2 BFP\nb\n\n- BFP -\n\nc\nBFP", ["BFP"], Set())
    == Body { text: "a\nb\n\n\nc", numbers: [2, 4, 5, 7, 8], left_out: 4 }
  expect remove("BFP", ["BFP"], Set()) == Body { text: "", numbers: [], left_out: 1 }
}

test "a mark is matched exactly" {
  line = each("bfp-A 1", "ＢＦＰ－Ａ 1", "BFP-A1", "BFP-A", "BFP-\nA 1", "BFP-<b>A</b> 1")
  expect remove(line, ["BFP-A "], Set()).text == line
}

test "a line counts once, however many marks it has" {
  expect remove("BFP-A3 BFP\nA3\nBFP\na", ["BFP", "A3", "BFP"], Set())
    == Body { text: "a", numbers: [4], left_out: 3 }
}

test "any kind of line break ends a footer" {
  end = each("\n", "\r\n", "\r")
  expect remove("\u{feff}BFP 1{end}a{end}BFP 2{end}b{end}", ["BFP"], Set())
    == Body { text: "a\nb\n", numbers: [2, 4, 5], left_out: 2 }
}

test "a footer doesn't join the CR above it to the LF below it" {
  expect remove("a\rBFP\n\nb", ["BFP"], Set())
    == Body { text: "a\n\nb", numbers: [1, 3, 4], left_out: 1 }
}

test "a line with a label stays, and isn't counted" {
  expect remove("BFP 1\nDANGER: BFP\nBFP 2", ["BFP"], Set.of([2]))
    == Body { text: "DANGER: BFP", numbers: [2], left_out: 2 }
}
