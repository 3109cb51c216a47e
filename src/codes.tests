fn code_of(text: Str) -> Text? {
  var rest = text
  eat_code(edit rest)
}

test "a code runs through its hyphens and dots" {
  code = each(
    "RX-200",
    "A06B-6117-H104",
    "6204ZZ",
    "V1.2.3",
    "CBL-A",
    "192.168.0.1",
    "AB_100",
    "RX-200/A",
    "RX-200-Pro",
  )
  expect code_of("{code}{each("", ".", "を", "-type", "/B2")}") == code
}

test "a range of codes isn't one code" { expect code_of("J1-J6") == "J1" }

test "a word isn't a code" {
  expect code_of(each("robot", "built-in", "USB", "EN route", "")) is none
}

test "spacing doesn't matter in a screw size or a standard" {
  expect code_of(each("M6×20", "M6x20", "M6 X 20 mm")) == "M6×20"
  expect code_of("M8×1.25×30L") == "M8×1.25×30L"
  expect code_of(each("ISO 10218-1", "ISO10218-1")) == "ISO10218-1"
}

test "some digits are a name" {
  expect starts_with_numeric_code(each("0042", "3.2.1", "1234-05", "1234-56-78"))
  expect not starts_with_numeric_code(each("10-20", "2.5.", "0.05", "1.5-2.5", "7"))
}
