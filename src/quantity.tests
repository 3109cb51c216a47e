fn exactly(amount: Str, unit: Unit) -> Quantity {
  Quantity { amount: Fraction.parse(amount) else panic("the test's amount is a decimal"), unit }
}

test "quantities are compared exactly after conversion" {
  expect agree(exactly("0.5", :megapascal), exactly("500", :kilopascal), [])
  expect not agree(exactly("10", :newton_meter), exactly("7.3756", :pound_foot), [])
  expect not agree(exactly("1", :meter), exactly("1", :kilogram), [])
}

test "only the same kind of limit agrees" {
  (first, second) = (each(Limit.all), each(Limit.all))
  load = exactly("5", :kilogram)
  expect agree(Quantity { ..load, limit: first }, Quantity { ..load, limit: second }, [
    :share(Fraction(1)),
  ]) == (first == second)
}

test "a share is of the smaller value, and includes its edge" {
  one_percent = [Allowance.share(Fraction(1, 100))]
  expect agree(exactly("100", :gram), exactly("101", :gram), one_percent)
  expect not agree(exactly("100", :gram), exactly("101.001", :gram), one_percent)
  expect not agree(exactly("100", :gram), exactly("99", :gram), one_percent)
  expect not agree(exactly("0", :gram), exactly("0.001", :gram), one_percent)
  expect not agree(exactly("100", :number), exactly("101", :number), one_percent)
}

test "a margin covers only its own dimension" {
  margin = [Allowance.margin(:torque, Fraction(5, 100))]
  expect agree(exactly("10", :newton_meter), exactly("7.4", :pound_foot), margin)
  expect not agree(exactly("10", :newton_meter), exactly("7.5", :pound_foot), margin)
  expect not agree(exactly("10", :meter), exactly("10.01", :meter), margin)
}

test "a usage says whether it can match a forbidden limit as that's written" {
  usage = each(Usage.all)
  load = Quantity { ..exactly("5", :kilogram), limit: :above, sentence_forbids: true }
  expect usage.may_match_forbidden_as_written()
    == (usage != :forbidden
      and agree(Quantity { ..load, usage }, Quantity { ..load, usage: :forbidden }, []))
}
