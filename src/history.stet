// What a history means, worked out from the policy and the events alone. Only claims use this, and
// it shares no code with the limits that it checks.
import ./account { Event }
import ./basics { Money, Payee, Phone, Wait }
import ./limit { Change, Fate, Request }
import ./policy { Kind, Policy, Terms }
import ./spending { Bucket, falls_in }

pub spec fn is_in_order(events: [Event]) -> Bool {
  every later in 0..events.size {
    every earlier in 0..later { events[earlier].at() <= events[later].at() }
  }
}

pub spec fn can_be_recorded(events: [Event]) -> Bool {
  is_in_order(events) and cents_paid(events) <= Int.max_value()
}

// No later event can mend a history that has gone wrong.
pub proof fn a_bad_start_stays_bad(start: [Event], rest: [Event]) {
  claim if can_be_recorded(start + rest) { can_be_recorded(start) }
}

pub spec fn was_reported(events: [Event], phone: Phone) -> Bool {
  any event in events { event is :stolen(named, _) and named == phone }
}

pub spec fn first_use_of(events: [Event], phone: Phone) -> Moment? {
  first = try events.first_where(event => match event {
    :request(_, request) => request.phone == phone
    :payment(payment) => payment.phone == phone
    :cancellation(_, _) | :stolen(_, _) => false
  })

  first.at()
}

pub spec fn first_payment_to(events: [Event], payee: Payee) -> Moment? {
  first = try events.first_where(event => event is :payment(payment) and payment.payee == payee)
  first.at()
}

pub spec fn cents_paid(events: [Event]) -> Int {
  events.sum(event => if event is :payment(payment) { payment.amount.units } else { 0 })
}

pub spec fn cents_in(bucket: Bucket, event: Event, policy: Policy) -> Int {
  :payment(payment) = event else return 0
  periods = policy.calendar.periods(payment.at)
  if falls_in(bucket, payment, periods) { payment.amount.units } else { 0 }
}

// The amount of a limit that's in force, and the increase that's waiting.
pub spec data Standing { amount: Money, pending: Request? }

// Returns how a limit stands after these events, at a time that's no earlier than the last.
pub spec fn standing(terms: Terms, kind: Kind, events: [Event], now: Moment) -> Standing {
  last = events.last() else return Standing { amount: terms.start, pending: none }
  earlier = events[..events.size - 1]
  before = standing(terms, kind, earlier, last.at())
  after = match last {
    :request(named, request) if named == kind and request.amount <= before.amount => Standing {
      amount: request.amount,
      pending: none,
    }
    :request(named, request)
      if named == kind and not was_reported(earlier, request.phone) => Standing {
        ..before,
        pending: request,
      }
    :cancellation(named, _) if named == kind => Standing { ..before, pending: none }
    :stolen(phone, _) if before.pending is some(request) and request.phone == phone => Standing {
      ..before,
      pending: none,
    }
    else => before
  }

  if after.pending is some(request) and now - request.at >= terms.wait {
    Standing { amount: request.amount, pending: none }
  } else {
    after
  }
}

// Returns every request to change a limit, with what has become of it by `now`.
pub spec fn fates(terms: Terms, kind: Kind, events: [Event], now: Moment) -> [Change] {
  last = events.last() else return []
  earlier = events[..events.size - 1]
  changes = fates(terms, kind, earlier, last.at())
  matured_by(fates_after(last, changes, terms, kind, earlier), terms.wait, now)
}

// Returns what one event does to that list, given the events before it.
pub spec fn fates_after(
  event: Event,
  changes: [Change],
  terms: Terms,
  kind: Kind,
  earlier: [Event],
) -> [Change] {
  before = standing(terms, kind, earlier, event.at())
  match event {
    :request(named, request) if named == kind and request.amount <= before.amount =>
      ended(changes, :canceled(request.at)) + [Change { request, fate: :applied }]
    :request(named, request) if named == kind and was_reported(earlier, request.phone) =>
      changes + [Change { request, fate: :refused }]
    :request(named, request) if named == kind => ended(changes, :replaced(request.at))
      + [Change { request, fate: :pending(request.at + terms.wait) }]
    :cancellation(named, at) if named == kind => ended(changes, :canceled(at))
    :stolen(phone, at) if before.pending is some(request) and request.phone == phone =>
      ended(changes, :voided(at))
    else => changes
  }
}

// Whatever was pending meets this fate.
pub spec fn ended(changes: [Change], fate: Fate) -> [Change] {
  opaque
  changes.map(change => if change.fate is :pending(_) { Change { ..change, fate } } else { change })
}

// Whatever was pending has matured, if its wait is over.
pub spec fn matured_by(changes: [Change], wait: Wait, now: Moment) -> [Change] {
  opaque
  changes.map(change => if change.fate is :pending(due) and now - change.request.at >= wait {
    Change { ..change, fate: :matured(due) }
  } else {
    change
  })
}
