import tzdata
import ./samples { local, sao_paulo }

test "days and months turn at local midnight" {
  before = sao_paulo().periods(local("2027-01-01T00:00") - 1us)
  after = sao_paulo().periods(local("2027-01-01T00:00"))
  expect after.day == before.day + 1 and after.month == before.month + 1

  // Midnight in UTC has passed by then.
  expect sao_paulo().periods(local("2027-01-31T23:59")).month == after.month
  expect sao_paulo().periods(local("2027-01-01T23:59")).day == after.day
}

test "one night runs across midnight, even into a new year" {
  calendar = sao_paulo()
  dusk = local("2026-12-31T20:00")
  dawn = local("2027-01-01T06:00")
  eve = calendar.periods(dusk).day
  expect calendar.periods(dusk - 1us).night is none
  expect calendar.periods(dusk).night == eve
  expect calendar.periods(dawn - 1us).night == eve
  expect calendar.periods(dawn).night is none
  expect calendar.periods(dusk + 24h).night == eve + 1
}

test "a night need not cross midnight" {
  hour = each(0..24)
  periods = sao_paulo(1, 5).periods(local("2027-01-07T00:00") + hour * 1h)
  expect periods.night == if 1 <= hour <= 4 { periods.day } else { none }
}

test "the hour that was repeated when summer time ended is in the same day and night" {
  first = sao_paulo().periods(local("2019-02-16T22:30"))  // The clocks showed 23:30 at both.
  expect sao_paulo().periods(local("2019-02-16T23:30")) == first
}

test "the night follows the clocks in summer time" {
  expect sao_paulo().periods(local("2019-01-10T19:00")).night is not none
}

test "a night's ends are exact to the millisecond" {
  night = Night {
    from: time.TimeOfDay.parse("21:45:30.250") else panic("not a time"),
    until: time.TimeOfDay.parse("05:15") else panic("not a time"),
  }

  calendar = Calendar { ..sao_paulo(), night }
  dusk = local("2027-01-07T21:45") + 30.25s
  dawn = local("2027-01-08T05:15")
  eve = calendar.periods(dusk).day
  expect [dusk - 1us, dusk, dawn - 1us, dawn].map(at => calendar.periods(at).night)
    == [none, eve, eve, none]
}

// Counts the hours in the same period as `at`. Each is sampled at its first and last instant.
fn hours_alike(calendar: Calendar, at: Moment, period: fn(Periods) -> Int?) -> Int {
  wanted = period(calendar.periods(at))
  var hours = 0
  for hour in -750..750 {
    start = at + hour * 1h
    is_alike = period(calendar.periods(start)) == wanted
    expect is_alike == (period(calendar.periods(start + 1h - 1us)) == wanted)
    if is_alike { hours += 1 }
  }

  hours
}

// Returns the hours in the day, the night and the month that 01:00 on this date falls in.
fn lengths(date: Str, night_from: Int = 20) -> (Int, Int, Int) {
  calendar = sao_paulo(night_from)
  at = local("{date}T01:00")
  (
    hours_alike(calendar, at, periods => periods.day),
    hours_alike(calendar, at, periods => periods.night),
    hours_alike(calendar, at, periods => periods.month),
  )
}

test "days, nights and months are as long as the clocks make them" {
  expect lengths("2027-01-01") == (24, 10, 31 * 24)
  expect lengths("2027-02-28") == (24, 10, 28 * 24)
  expect lengths("2028-02-29") == (24, 10, 29 * 24)
  expect lengths("2100-02-28") == (24, 10, 28 * 24)
  expect lengths("1969-12-31") == (24, 10, 31 * 24)
  expect lengths("9999-11-30") == (24, 10, 30 * 24)

  // Summer time began by skipping midnight, so a night that begins then began at 01:00.
  expect lengths("2018-11-04") == (23, 9, 30 * 24 - 1)
  expect lengths("2018-11-04", night_from: 0) == (23, 5, 30 * 24 - 1)

  // It ended by repeating the last hour of the 16th.
  expect lengths("2019-02-16") == (25, 10, 28 * 24 + 1)
  expect lengths("2019-02-17") == (24, 11, 28 * 24 + 1)
}

test "each of Brazil's zones turns the day at its own midnight" {
  (name, midnight) = each(
    ("America/Noronha", "2026-12-31T23:00"),
    ("America/Sao_Paulo", "2027-01-01T00:00"),
    ("America/Manaus", "2027-01-01T01:00"),
    ("America/Rio_Branco", "2027-01-01T02:00"),
  )
  calendar = Calendar { ..sao_paulo(), zone: tzdata.load(name) else panic("not a zone") }
  expect calendar.periods(local(midnight) - 1us)
    == Periods { day: 20_818, night: 20_818, month: 24_323 }
  expect calendar.periods(local(midnight)) == Periods { day: 20_819, night: 20_818, month: 24_324 }
}

test "a night that begins in a repeated hour pauses, and is then the same night" {
  from = time.TimeOfDay.of(23, 30, 0) else panic("not a time")
  calendar = Calendar { ..sao_paulo(), night: Night { ..sao_paulo().night, from } }
  dusk = local("2019-02-16T22:30")
  eve = calendar.periods(dusk).day
  expect [dusk, dusk + 30m, dusk + 1h].map(at => calendar.periods(at).night) == [eve, none, eve]
}

test "an instant beyond the last date counts in the last day" {
  calendar = sao_paulo()
  expect calendar.periods(local("9999-12-31T12:00") + 48h).day
    == calendar.periods(local("9999-12-31T12:00")).day
}
