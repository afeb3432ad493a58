fn hour(count: Int) -> Moment { Moment.epoch() + count * 1h }

fn ask(edit limit: Limit, at: Int, amount: Money) {
  limit.request(Request { at: hour(at), amount, phone: "mine" })
}

test "an increase arrives at the instant that its wait ends" {
  var limit = Limit(1000, 24h)
  ask(edit limit, 0, 5000)
  expect limit.amount(hour(24) - 1us) == 1000
  expect limit.pending(hour(24) - 1us) is not none
  expect limit.amount(hour(24)) == 5000
  expect limit.pending(hour(24)) is none
}

test "a decrease applies at once, and cancels the pending increase" {
  amount: Money = each(0, 999.99, 1000)
  var limit = Limit(1000, 24h)
  ask(edit limit, 0, 5000)
  ask(edit limit, 1, amount)
  expect limit.amount(hour(1)) == amount
  expect limit.amount(hour(100)) == amount
}

test "a second increase can't use the time that the first has waited" {
  amount: Money = each(1000.01, 5000, 9000)
  var limit = Limit(1000, 24h)
  ask(edit limit, 0, 5000)
  ask(edit limit, 23, amount)
  expect limit.amount(hour(46)) == 1000
  expect limit.amount(hour(47)) == amount
}

test "undoing a cut is an increase" {
  var limit = Limit(1000, 24h)
  ask(edit limit, 0, 100)
  ask(edit limit, 0, 1000)
  expect limit.amount(hour(23)) == 100
}

test "a cancellation stops an increase only before it matures" {
  at = each(23, 24)
  var limit = Limit(1000, 24h)
  ask(edit limit, 0, 5000)
  limit.cancel(hour(at))
  expect limit.amount(hour(100)) == if at == 23 { 1000 } else { 5000 }
}
