import ./facts
import ./fraction { Fraction }

fn unmatched_in(own: Str, others: Str, allowances: [Allowance] = []) -> Text {
  left = unmatched(facts.read(own).quantities, facts.read(others).quantities, allowances)
  left.map(one => "{one}").join(", ")
}

test "a conversion in brackets has to be right, but needs no counterpart of its own" {
  one_percent = [Allowance.share(Fraction(1, 100))]
  expect unmatched_in("10 kg (22 lb)", "10 kg") == "22 lb"
  expect unmatched_in("10 kg (22 lb)", "10 kg", one_percent) == ""
  expect unmatched_in("10 kg (20 lb)", "10 kg", one_percent) == "20 lb"
}

test "a value and its conversion don't answer for two" {
  one_percent = [Allowance.share(Fraction(1, 100))]
  once = each("10 kg (22 lb)", "22 lb (10 kg)", "10 kg (10000 g)", "10000 g (10 kg)")
  expect unmatched_in("10 kg", once, one_percent) == ""
  expect unmatched_in("10 kg, 10 kg", once, one_percent) == "10 kg"
}

test "either half of a conversion may be in the brackets, or neither" {
  expect unmatched_in(each("22 lb (10 kg)", "10 kg = 22 lb"), "10 kg (22 lb)") == ""
}

test "a rounded value doesn't take an exact one's counterpart" {
  expect unmatched_in("101 g, 100 g", "100 g, 102 g", [:share(Fraction(1, 100))]) == ""
}

test "an implied number can answer, but needs no answer" {
  expect unmatched_in("2本", "both bolts") == "" and unmatched_in("ボルト1本", "a bolt") == ""
  expect unmatched_in("two bolts", "ボルト1本") == "2"
}

type Centimeters = Int where 1 <= it <= 3

test "just the surplus of each value is unmatched" (
  own: List<Centimeters>,
  others: List<Centimeters>,
) {
  left = unmatched(
    own.map(length => Quantity { amount: Fraction(length), unit: :centimeter }),
    others.map(length => Quantity { amount: Fraction(10 * length), unit: :millimeter }),
    [],
  )
  for length in 1..=3 {
    surplus = own.count(one => one == length) - others.count(one => one == length)
    expect left.count(one => one.amount.equals(Fraction(length))) == max(surplus, 0)
  }
}

fn listing(sentence: Str) -> Listing {
  Listing { subjects: facts.read(sentence).codes, quantities: facts.read(sentence).quantities }
}

test "values that changed places between two parts are found" {
  japanese = listing("M6は10 N·m、M8は25 N·m")
  swaps = find_swaps(japanese, listing("25 N·m for M6 and 10 N·m for M8"), [])
  expect swaps.map(swap => swap.subject) == ["M6", "M8"]
  expect find_swaps(japanese, listing("25 N·m for M8 and 10 N·m for M6"), []).is_empty()
  expect find_swaps(listing("J1のM6は8〜10 N·m"), listing("M6 on J1 takes 8-10 N·m"), []).is_empty()
}

test "an exact value doesn't take a rounded one's only counterpart" {
  expect unmatched_in("100 g, 101 g", "101 g, 102 g", [:share(Fraction(1, 100))]) == ""
}
