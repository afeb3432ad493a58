// What the bank decides: the limits that a customer starts with, and how long increases wait.
import ./basics { Money, Wait }
import ./calendar { Calendar }

// The limits that a customer can change. `single` is for each payment by itself.
pub type Kind = single | daily | nightly | monthly

pub data PerKind<T> { single: T, daily: T, nightly: T, monthly: T }

pub fn PerKind.of(self, kind: Kind) -> edit T {
  match kind {
    :single => @single
    :daily => @daily
    :nightly => @nightly
    :monthly => @monthly
  }
}

pub data Terms { start: Money, wait: Wait }

pub data Policy { calendar: Calendar, limits: PerKind<Terms> }
