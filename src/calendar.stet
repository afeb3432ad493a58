// Says which day, night and month an instant belongs to, by the bank's local clock.
import time { TimeOfDay }
import zone { Zone }

// The night includes `from`, and ends just before `until`. It may cross midnight.
pub data Night { from: TimeOfDay, until: TimeOfDay }
  where from != until, "must not begin and end at the same time"

pub data Calendar { zone: Zone, night: Night }

// Days count from 1970, and months from the year 0. A night has the number of the day that it
// began on, so midnight doesn't start a new one. By day, there is none.
pub data Periods { day: Int, night: Int?, month: Int }

pub fn Calendar.periods(self, at: Moment) -> Periods {
  local = @zone.to_local(at)
  day = local.date.day_number()
  Periods {
    day,
    night: @night.began_on(day, local.time),
    month: local.date.year * 12 + local.date.month - 1,
  }
}

fn Night.began_on(self, day: time.DayNumber, clock: TimeOfDay) -> Int? {
  now = clock.ms_since_midnight()
  from = @from.ms_since_midnight()
  until = @until.ms_since_midnight()
  if from < until {
    return if from <= now < until { day } else { none }
  }

  if now >= from { day } else if now < until { day - 1 } else { none }
}
