// What a history means, worked out from the policy and the events alone. Only claims use this, and
// it shares no code with the limits that it checks.
import ./account { Event }
import ./basics { Money, Payee, Phone }
import ./limit { Request }
import ./policy { Kind, Policy, Terms }
import ./spending { Bucket, falls_in }

pub spec fn is_in_order(events: [Event]) -> Bool {
  every later in 0..events.size {
    every earlier in 0..later { events[earlier].at() <= events[later].at() }
  }
}

pub spec fn can_be_recorded(events: [Event]) -> Bool {
  is_in_order(events) and cents_paid(events) <= Int.max_value()
}

pub spec fn was_reported(events: [Event], phone: Phone) -> Bool {
  any event in events { event is :stolen(named, _) and named == phone }
}

pub spec fn first_use_of(events: [Event], phone: Phone) -> Moment? {
  first = try events.first_where(event => match event {
    :request(_, request) => request.phone == phone
    :payment(payment) => payment.phone == phone
    :cancellation(_, _) | :stolen(_, _) => false
  })

  first.at()
}

pub spec fn first_payment_to(events: [Event], payee: Payee) -> Moment? {
  first = try events.first_where(event => event is :payment(payment) and payment.payee == payee)
  first.at()
}

pub spec fn cents_paid(events: [Event]) -> Int {
  events.sum(event => if event is :payment(payment) { payment.amount.units } else { 0 })
}

pub spec fn cents_in(bucket: Bucket, event: Event, policy: Policy) -> Int {
  :payment(payment) = event else return 0
  periods = policy.calendar.periods(payment.at)
  if falls_in(bucket, payment, periods) { payment.amount.units } else { 0 }
}

// The amount of a limit that's in force, and the increase that's waiting.
pub spec data Standing { amount: Money, pending: Request? }

// Returns how a limit stands after these events, at a time that's no earlier than the last.
pub spec fn standing(terms: Terms, kind: Kind, events: [Event], now: Moment) -> Standing {
  last = events.last() else return Standing { amount: terms.start, pending: none }
  earlier = events[..events.size - 1]
  before = standing(terms, kind, earlier, last.at())
  after = match last {
    :request(named, request) if named == kind and request.amount <= before.amount => Standing {
      amount: request.amount,
      pending: none,
    }
    :request(named, request)
      if named == kind and not was_reported(earlier, request.phone) => Standing {
        ..before,
        pending: request,
      }
    :cancellation(named, _) if named == kind => Standing { ..before, pending: none }
    :stolen(phone, _) if before.pending is some(request) and request.phone == phone => Standing {
      ..before,
      pending: none,
    }
    else => before
  }

  if after.pending is some(request) and now - request.at >= terms.wait {
    Standing { amount: request.amount, pending: none }
  } else {
    after
  }
}
