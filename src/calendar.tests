import ./samples { local, sao_paulo }

test "days and months turn at local midnight" {
  before = sao_paulo().periods(local("2027-01-01T00:00") - 1us)
  after = sao_paulo().periods(local("2027-01-01T00:00"))
  expect after.day == before.day + 1 and after.month == before.month + 1

  // Midnight in UTC has passed by then.
  expect sao_paulo().periods(local("2027-01-31T23:59")).month == after.month
  expect sao_paulo().periods(local("2027-01-01T23:59")).day == after.day
}

test "one night runs across midnight, even into a new year" {
  calendar = sao_paulo()
  dusk = local("2026-12-31T20:00")
  dawn = local("2027-01-01T06:00")
  eve = calendar.periods(dusk).day
  expect calendar.periods(dusk - 1us).night is none
  expect calendar.periods(dusk).night == eve
  expect calendar.periods(dawn - 1us).night == eve
  expect calendar.periods(dawn).night is none
  expect calendar.periods(dusk + 24h).night == eve + 1
}

test "a night need not cross midnight" {
  hour = each(0..24)
  periods = sao_paulo(1, 5).periods(local("2027-01-07T00:00") + hour * 1h)
  expect periods.night == if 1 <= hour <= 4 { periods.day } else { none }
}

test "the hour that was repeated when summer time ended is in the same day and night" {
  first = sao_paulo().periods(local("2019-02-16T22:30"))  // The clocks showed 23:30 at both.
  expect sao_paulo().periods(local("2019-02-16T23:30")) == first
}

test "the night follows the clocks in summer time" {
  expect sao_paulo().periods(local("2019-01-10T19:00")).night is not none
}
