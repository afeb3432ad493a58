// What the bank decides: the limits that a customer starts with, how long increases wait, and
// how new phones and payees earn trust.
import ./basics { Money, Wait }
import ./calendar { Calendar }
import ./trust { Step }

// The limits that a customer can change. `single` is for each payment by itself.
pub type Kind = single | daily | nightly | monthly

pub data PerKind<T> { single: T, daily: T, nightly: T, monthly: T }

pub fn PerKind.of(self, kind: Kind) -> edit T {
  match kind {
    :single => @single
    :daily => @daily
    :nightly => @nightly
    :monthly => @monthly
  }
}

pub data Terms { start: Money, wait: Wait }

pub data Policy {
  calendar: Calendar,
  limits: PerKind<Terms>,
  new_phone: List<Step>,
  new_payee: List<Step>,
}
