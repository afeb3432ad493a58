// Values that several modules' tests share.
import time
import tzdata
import ./account { Account, Event }
import ./basics { Amount, Money, Payee, Phone, Reais }
import ./calendar { Calendar, Night }
import ./limit { Request }
import ./policy { Kind, PerKind, Policy, Terms }
import ./spending { Payment }
import ./trust { Step }

// Reads a time such as "2027-01-07T12:00", at São Paulo's usual offset.
pub fn local(text: Str) -> Moment { time.parse("{text}:00-03:00") else panic("not a time") }

pub fn sao_paulo(night_from: Int = 20, night_until: Int = 6) -> Calendar {
  Calendar {
    zone: tzdata.load("America/Sao_Paulo") else panic("not a zone"),
    night: Night { from: on_the_hour(night_from), until: on_the_hour(night_until) },
  }
}

fn on_the_hour(hour: Int) -> time.TimeOfDay {
  time.TimeOfDay.of(hour, 0, 0) else panic("not an hour")
}

// A policy that trusts every phone and payee at once.
pub fn bank_policy() -> Policy {
  Policy {
    calendar: sao_paulo(),
    limits: PerKind {
      single: Terms { start: 3000, wait: 24h },
      daily: Terms { start: 5000, wait: 24h },
      nightly: Terms { start: 1000, wait: 48h },
      monthly: Terms { start: 20_000, wait: 24h },
    },
    new_phone: [],
    new_payee: [],
  }
}

pub fn wary_policy() -> Policy {
  Policy {
    ..bank_policy(),
    new_phone: [
      Step { until: 24h, single: 200, daily: 1000 },
      Step { until: 168h, single: 800, daily: 2000 },
    ],
    new_payee: [Step { until: 72h, single: 500, daily: 700 }],
  }
}

pub fn account_after(events: [Event], policy: Policy = bank_policy()) -> Account {
  var account = Account(policy)
  account.replay(events)
  account
}

pub fn asks(at: Str, kind: Kind, amount: Money, phone: Phone = "mine") -> Event {
  :request(kind, Request { at: local(at), amount, phone })
}

pub fn pays(at: Str, amount: Amount, phone: Phone = "mine", payee: Payee = "ana") -> Event {
  :payment(Payment { at: local(at), amount, phone, payee })
}

type Digits = Int where 1 <= it <= 999
type Zeros = Int where 0 <= it <= 6
type Cents = Int where 0 <= it <= 99

// An amount that's often round, as those that people type are.
pub data Typed { digits: Digits, zeros: Zeros, cents: Cents? }

fn Typed.whole(self) -> Int { @digits * 10.pow(@zeros) }
pub fn Typed.reais(self) -> Reais { Reais.units(@whole() * 100 + (@cents else 0)) }

// As in 5000 or 5000.10.
pub fn Typed.plain(self) -> Text {
  if @cents is some(cents) { "{@whole()}.{cents.zero_pad(2)}" } else { "{@whole()}" }
}

// As in 5.000 or 5.000,10.
pub fn Typed.brazilian(self) -> Text {
  whole = @whole().with_commas().replace(",", ".")
  if @cents is some(cents) { "{whole},{cents.zero_pad(2)}" } else { whole }
}
