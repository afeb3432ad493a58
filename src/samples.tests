// Values that several modules' tests share.
import time
import tzdata
import ./calendar { Calendar, Night }

// Reads a time such as "2027-01-07T12:00", at São Paulo's usual offset.
pub fn local(text: Str) -> Moment { time.parse("{text}:00-03:00") else panic("not a time") }

pub fn sao_paulo(night_from: Int = 20, night_until: Int = 6) -> Calendar {
  Calendar {
    zone: tzdata.load("America/Sao_Paulo") else panic("not a zone"),
    night: Night { from: on_the_hour(night_from), until: on_the_hour(night_until) },
  }
}

fn on_the_hour(hour: Int) -> time.TimeOfDay {
  time.TimeOfDay.of(hour, 0, 0) else panic("not an hour")
}
