fn in_base(amount: Str, unit: Unit) -> Fraction {
  unit.to_base(Fraction.parse(amount) else panic("the test's amount is a decimal"))
}

fn is_same(amount: Str, unit: Unit, other_amount: Str, other: Unit) -> Bool {
  unit.dimension == other.dimension and in_base(amount, unit).equals(in_base(other_amount, other))
}

test "units convert by their definitions" {
  expect is_same("1", :inch, "25.4", :millimeter) and is_same("1", :foot, "12", :inch)
  expect is_same("1", :pound, "453.59237", :gram) and is_same("16", :ounce, "1", :pound)
  expect is_same("1", :kilogram_force, "9.80665", :newton)
  expect is_same("1", :pound_force, "0.45359237", :kilogram_force)
  expect is_same("100", :kgf_centimeter, "9.80665", :newton_meter)
  expect is_same("1", :pound_foot, "0.138254954376", :kgf_meter)
  expect is_same("12", :pound_inch, "1", :pound_foot)
  expect is_same("0.5", :megapascal, "5", :bar)
  expect is_same("6.4516", :psi, "0.45359237", :kgf_per_square_cm)
  expect is_same("250", :mm_per_second, "15", :meter_per_minute)
  expect is_same("3.6", :km_per_hour, "1", :meter_per_second)
  expect is_same("60", :rpm, "360", :degree_per_second)
  expect is_same("1", :week, "168", :hour) and is_same("1", :day, "1440", :minute)
  expect is_same("1.5", :year, "18", :month)
}

test "temperature scales have their own zeros" {
  expect is_same("40", :celsius, "104", :fahrenheit) and is_same("0", :celsius, "273.15", :kelvin)
  expect not is_same("0", :celsius, "0", :fahrenheit)
}

test "a unit with a metric prefix has the size that the prefix says" {
  (prefix, exponent) =
    each(("n", -9), ("μ", -6), ("m", -3), ("c", -2), ("h", 2), ("k", 3), ("M", 6), ("G", 9))
  for plain in Unit.all {
    for unit in Unit.all {
      if unit.dimension == plain.dimension and unit.symbol() == "{prefix}{plain.symbol()}" {
        scale = if unit.dimension == :area { 2 * exponent } else { exponent }
        expect in_base("1", unit).equals(in_base("1", plain).times_ten_to_the(scale))
      }
    }
  }
}

table Prefix | symbol: Str | words: Str       | exponent: Int {
  nano       | "n"         | "nano,ナノ"      | -9
  micro      | "u"         | "micro,マイクロ" | -6
  milli      | "m"         | "milli,ミリ"     | -3
  centi      | "c"         | "centi,センチ"   | -2
  hecto      | "h"         | "hecto,ヘクト"   | 2
  kilo       | "k"         | "kilo,kil,キロ"  | 3
  mega       | "M"         | "mega,meg,メガ"  | 6
  giga       | "G"         | "giga,ギガ"      | 9
}

// The proof of the table's sizes can't see a spelling that's on the wrong row.
test "a spelling with a prefix has the size that the prefix says" {
  var by_spelling = Map<Text, Unit>()
  for unit in Unit.all {
    for spelling in unit.spellings.split(',') { by_spelling[spelling] = unit }
  }

  prefix = each(Prefix.all)
  var checked = 0
  for spelling, unit in by_spelling {
    for start in "{prefix.symbol},{prefix.words}".split(',') {
      rest = spelling.strip_prefix(start) else continue
      plain = by_spelling.get(rest) else continue
      if rest.is_empty() or spelling is "min" | "mm^2" | "cm^2" | "cm^3" { continue }

      expected = in_base("1", plain).times_ten_to_the(prefix.exponent)
      expect (spelling, unit.dimension, "{in_base("1", unit)}")
        == (spelling, plain.dimension, "{expected}")
      checked += 1
    }
  }

  expect checked > 0
}

test "each spelling of a customary torque has the size that a handbook gives" {
  (spellings, newton_meters) = each(
    ("lbf·in,in·lbf,lb-in,in·lb(s),inch·pound(s)", "0.11298"),
    ("lbf·ft,ft·lbf,lb·ft,ft·lb(s),foot·pound(s)", "1.35581"),
    ("kgf·cm", "0.0980665"),
    ("kgf·m", "9.80665"),
  )
  for spelling in spellings.split(',') {
    [unit] = Unit.all.filter(one => one.spellings.split(',').has(spelling))
      else panic("one unit has the spelling")
    expect unit.dimension == :torque and "{in_base("1", unit)}".starts_with(newton_meters)
  }
}
