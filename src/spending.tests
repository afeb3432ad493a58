fn pay(edit spending: Spending, amount: Amount, payee: Payee, day: Int, night: Int? = none) {
  payment = Payment { at: Moment.epoch(), amount, phone: "mine", payee }
  spending.add(payment, Periods { day, night, month: 1 })
}

test "each bucket adds up its own payments, to the cent" {
  var spending = Spending()
  pay(edit spending, 0.10, "ana", day: 1)
  pay(edit spending, 0.20, "bia", day: 1, night: 1)
  pay(edit spending, 5.01, "ana", day: 2, night: 1)
  expect spending.spent(:day(1)) == 0.30
  expect spending.spent(:night(1)) == 5.21
  expect spending.spent(:month(1)) == 5.31
  expect spending.spent(:phone_day("mine", 1)) == 0.30
  expect spending.spent(:payee_day("ana", 1)) == 0.10
  expect spending.spent(:night(2)) == 0
}

test "a total that can't be counted is refused" {
  var spending = Spending()
  pay(edit spending, Reais.units(Int.max_value()), "ana", day: 1)
  expect pay(edit spending, 0.01, "ana", day: 2) fails TotalTooLarge {}
  expect spending.spent(:day(2)) == 0
}
