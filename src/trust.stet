// The extra limits on a phone or a payee that's still new.
import ./basics { Amount, Wait }

// The most for one payment and for one day, until the phone or payee has been known for `until`.
// Neither can be zero, since a payee that can't be paid would never begin to earn trust.
pub data Step { until: Wait, single: Amount, daily: Amount }

pub data Caps { single: Amount, daily: Amount }

// Returns the strictest of the steps not yet outgrown, so their order doesn't matter. Returns none
// once there are no more, which is full trust.
pub fn caps_at(steps: [Step], age: Duration) -> Caps? {
  claim (result is none) == every step in steps { age >= step.until }
  claim if result is some(caps) {
    (every step in steps {
      if age < step.until { caps.single <= step.single and caps.daily <= step.daily }
    })
      and (any step in steps { age < step.until and caps.single == step.single })
      and (any step in steps { age < step.until and caps.daily == step.daily })
  }

  ahead = steps.filter(step => age < step.until)
  Caps {
    single: (try ahead.min_by(step => step.single.units)).single,
    daily: (try ahead.min_by(step => step.daily.units)).daily,
  }
}

// Waiting never costs trust, whatever steps the bank chooses.
pub proof fn trust_only_grows(steps: [Step], younger: Duration, older: Duration) {
  require younger <= older

  claim if caps_at(steps, older) is some(later) {
    caps_at(steps, younger) is some(earlier)
      and earlier.single <= later.single
      and earlier.daily <= later.daily
  }
}
