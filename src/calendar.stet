// Says which day, night and month an instant belongs to, by the bank's local clock.
import time { TimeOfDay }
import zone { Zone }

// The night includes `from`, and ends just before `until`. It may cross midnight.
pub data Night { from: TimeOfDay, until: TimeOfDay }
  where from != until, "must not begin and end at the same time"

pub data Calendar { zone: Zone, night: Night }

// Days count from 1970, and months from the year 0. A night has the number of the day that it
// began on, so midnight doesn't start a new one. By day, there is none.
pub data Periods { day: Int, night: Int?, month: Int }

const day_ms = 86_400_000

pub fn Calendar.periods(self, at: Moment) -> Periods {
  // The day, the month and the night are those that the local clock is in.
  claim if @covers(at) { result.day == @clock_ms(at).floor_div(day_ms) }
  claim if @covers(at) { is_in_month(result.day, result.month) }
  claim if @covers(at) {
    every night: Int {
      (result.night == night) == @night.includes(night, @clock_ms(at))
    }
  }

  local = @zone.to_local(at)
  day = local.date.day_number()
  Periods {
    day,
    night: @night.began_on(day, local.time),
    month: local.date.year * 12 + local.date.month - 1,
  }
}

fn Night.began_on(self, day: time.DayNumber, clock: TimeOfDay) -> Int? {
  now = clock.ms_since_midnight()
  from = @from.ms_since_midnight()
  until = @until.ms_since_midnight()
  if from < until {
    return if from <= now < until { day } else { none }
  }

  if now >= from { day } else if now < until { day - 1 } else { none }
}

// What the local clock shows, in milliseconds since it showed the start of 1970.
pub spec fn Calendar.clock_ms(self, at: Moment) -> Int {
  at.ms() + 1000 * @zone.offset_at(at).seconds
}

// Dates only run from the year 0 to 9999. An instant beyond either end counts as being at that end.
pub spec fn Calendar.covers(self, at: Moment) -> Bool {
  time.min_millis <= at.ms() <= time.max_millis
    and time.min_millis <= @clock_ms(at) <= time.max_millis
}

spec fn is_in_month(day: Int, month: Int) -> Bool {
  date = time.date_of_epoch_day(day)
  date.year == month / 12 and date.month == month % 12 + 1
}

// A night is one unbroken stretch on the clock, from `from` on its own day to the next `until`.
spec fn Night.includes(self, night: Int, clock_ms: Int) -> Bool {
  dusk = night * day_ms + @from.ms_since_midnight()
  length = (@until.ms_since_midnight() - @from.ms_since_midnight()).floor_mod(day_ms)
  dusk <= clock_ms < dusk + length
}

// No allowance is renewed early. As the clock runs, a day ends only at midnight and a month only on
// a 1st, and a night isn't followed by another until all of the daytime between them has passed.
pub proof fn nothing_renews_early(calendar: Calendar, earlier: Moment, later: Moment) {
  require calendar.covers(earlier), calendar.covers(later)
  require calendar.clock_ms(earlier) <= calendar.clock_ms(later)

  spec first = calendar.periods(earlier)
  spec second = calendar.periods(later)
  spec elapsed = calendar.clock_ms(later) - calendar.clock_ms(earlier)
  spec since_midnight = calendar.clock_ms(later).floor_mod(day_ms)
  spec daytime = (
    calendar.night.from.ms_since_midnight() - calendar.night.until.ms_since_midnight()
  ).floor_mod(day_ms)

  claim (first.day == second.day) == (elapsed <= since_midnight)
  claim (first.month == second.month)
    == (second.day - first.day < time.date_of_epoch_day(second.day).day)
  claim if first.night is some(one) and second.night is some(other) and elapsed <= daytime {
    one == other
  }
}
