import ./samples { account_after, asks, local, pays }

test "each limit has its own wait" {
  account = account_after([
    asks("2027-01-07T12:00", :daily, 9000),
    asks("2027-01-07T12:00", :nightly, 9000),
  ])
  expect account.limit(:daily, local("2027-01-08T12:00")) == 9000
  expect account.limit(:nightly, local("2027-01-08T12:00")) == 1000
  expect account.limit(:nightly, local("2027-01-09T12:00")) == 9000
}

test "a cut or a cancellation leaves other limits' increases waiting" {
  account = account_after([
    asks("2027-01-07T12:00", :single, 9000),
    asks("2027-01-07T12:00", :daily, 9000),
    asks("2027-01-07T12:00", :monthly, 90_000),
    asks("2027-01-07T13:00", :single, 10),
    :cancellation(:daily, local("2027-01-07T13:00")),
  ])
  later = local("2027-02-01T12:00")
  expect Kind.all.map(kind => account.limit(kind, later)) == [10, 5000, 1000, 90_000]
}

test "a report voids what's pending from that phone, and nothing else" {
  account = account_after([
    asks("2027-01-06T12:00", :single, 9000, "taken"),
    asks("2027-01-07T12:00", :daily, 9000, "taken"),
    asks("2027-01-07T12:00", :nightly, 9000, "taken"),
    asks("2027-01-07T12:00", :monthly, 90_000, "mine"),
    :stolen("taken", local("2027-01-07T13:00")),
  ])
  later = local("2027-02-01T12:00")
  expect Kind.all.map(kind => account.limit(kind, later)) == [9000, 5000, 1000, 90_000]
}

test "a stolen phone can cut a limit, but can't raise one or displace another's increase" {
  account = account_after([
    :stolen("taken", local("2027-01-07T12:00")),
    asks("2027-01-07T12:00", :daily, 6000, "mine"),
    asks("2027-01-07T13:00", :daily, 9000, "taken"),
    asks("2027-01-07T13:00", :nightly, 50, "taken"),
  ])
  expect account.limit(:daily, local("2027-02-01T12:00")) == 6000
  expect account.limit(:nightly, local("2027-01-07T13:00")) == 50
}

test "time can't go back" {
  var account = account_after([pays("2027-01-07T12:00", 10)])
  expect account.record(asks("2027-01-01T12:00", :daily, 9000)) fails :before_last_event
  expect account.limit(:daily, local("2027-01-07T11:59")) fails :before_last_event
  expect account.changes(:daily, local("2027-01-07T11:59")) fails :before_last_event
  expect account.limit(:daily, local("2027-02-01T12:00")) == 5000
}

test "a replay names the event that it stops at" {
  events = [
    pays("2027-01-07T12:00", 10),
    pays("2027-01-07T12:00", 10),
    pays("2027-01-07T11:00", 10),
  ]
  expect account_after(events) fails BadEvent { index: 2, problem: :before_last_event }
}

test "each request is listed with what became of it" {
  account = account_after([
    asks("2027-01-01T10:00", :daily, 6000),
    asks("2027-01-03T10:00", :daily, 7000),
    asks("2027-01-03T11:00", :daily, 8000),
    asks("2027-01-03T12:00", :daily, 500),
    asks("2027-01-03T13:00", :daily, 9000, "taken"),
    :stolen("taken", local("2027-01-03T14:00")),
    asks("2027-01-03T15:00", :daily, 600),
    asks("2027-01-03T16:00", :daily, 9000, "taken"),
    :cancellation(:daily, local("2027-01-03T17:00")),
    asks("2027-01-03T18:00", :daily, 700),
  ])
  due = local("2027-01-04T18:00")
  expect account.changes(:daily, due - 1us).map(change => change.fate) == [
    :matured(local("2027-01-02T10:00")),
    :replaced(local("2027-01-03T11:00")),
    :canceled(local("2027-01-03T12:00")),
    :applied,
    :voided(local("2027-01-03T14:00")),
    :canceled(local("2027-01-03T17:00")),
    :refused,
    :pending(due),
  ]
  expect account.changes(:daily, due).last()?.fate == :matured(due)
  expect account.changes(:nightly, due).is_empty()
}

test "a replay that stops keeps the events before the bad one, and none after it" {
  var account = account_after([])
  events = [
    asks("2027-01-07T12:00", :daily, 500),
    pays("2027-01-07T11:00", 10),
    asks("2027-01-07T13:00", :daily, 50),
  ]
  expect account.replay(events) fails BadEvent { index: 1, problem: :before_last_event }

  allowance = account.allowance(:daily, local("2027-01-07T14:00"))
  expect (allowance.limit, allowance.used) == (500, 0)
}
