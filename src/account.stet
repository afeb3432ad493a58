// One customer's limits and spending, built up by recording their history in order.
part checking, promises

import ./basics { Money, Payee, Phone }
import ./decision { Allowance, Decision, decide }
import ./history {
  Standing, a_bad_start_stays_bad, can_be_recorded, cents_in, cents_paid, fates, fates_after,
  first_payment_to, first_use_of, is_in_order, standing, was_reported,
}
import ./limit { Change, Limit, Request, lists_as_pending, time_only_matures }
import ./policy { Kind, PerKind, Policy, Terms }
import ./spending { Bucket, Payment, Spending }
import ./trust { Step, caps_at }

pub type Event =
  | request(Kind, Request)
  | cancellation(Kind, at: Moment)
  | payment(Payment)  // One that was made. It counts even if it shouldn't have been.
  | stolen(Phone, at: Moment)

pub fn Event.at(self) -> Moment {
  match self {
    :request(_, request) => request.at
    :payment(payment) => payment.at
    :cancellation(_, at) | :stolen(_, at) => at
  }
}

// Time can't go back: a backdated request would skip its wait, and a backdated question would be
// answered from changes that came after it.
pub type Problem = before_last_event | total_too_large

pub type Account {
  pub readonly policy: Policy,
  pub readonly last_event_at: Moment? = none,
  limits: PerKind<Limit>,
  spending: Spending = Spending(),
  stolen: Set<Phone> = Set(),
  first_used: Map<Phone, Moment> = Map(),
  first_paid: Map<Payee, Moment> = Map(),
  // Every event that has been recorded. Only claims read it, so it takes no memory.
  pub readonly history: ProofOnly<List<Event>> = proof_only([]),
}
  claim every kind: Kind { @limits.of(kind).wait == @policy.limits.of(kind).wait }

  // Nothing that a stolen phone asked for is still on its way.
  claim every kind: Kind, time: Moment {
    if @limits.of(kind).pending(time) is some(request) { not @stolen.has(request.phone) }
  }

  // Each field is what the policy and the whole history make it.
  claim is_in_order(@history) and @last_event_at == @history.last().map(event => event.at())
  claim every phone: Phone { @stolen.has(phone) == was_reported(@history, phone) }
  claim every phone: Phone { @first_used.get(phone) == first_use_of(@history, phone) }
  claim every payee: Payee { @first_paid.get(payee) == first_payment_to(@history, payee) }
  claim @spending.total.units == cents_paid(@history)
  claim every bucket: Bucket {
    @spending.spent(bucket).units == @history.sum(event => cents_in(bucket, event, @policy))
  }

  claim every kind: Kind {
    follows(@limits.of(kind), @policy.limits.of(kind), kind, @history)
  }

pub fn Account.new(take policy: Policy) -> Account {
  claim identical(result.policy, old policy) and result.last_event_at is none
  claim result.history.is_empty()
  claim every kind: Kind, time: Moment {
    result.limits.of(kind).amount(time) == result.policy.limits.of(kind).start
  }

  claim every bucket: Bucket { result.spending.spent(bucket) == 0 }
  claim result.stolen.is_empty() and result.first_used.is_empty() and result.first_paid.is_empty()

  limits = PerKind {
    single: starting_limit(policy.limits.single),
    daily: starting_limit(policy.limits.daily),
    nightly: starting_limit(policy.limits.nightly),
    monthly: starting_limit(policy.limits.monthly),
  }

  Account { policy, limits }
}

fn starting_limit(terms: Terms) -> Limit { Limit(terms.start, terms.wait) }

fn Account.is_past(self, time: Moment) -> Bool { @last_event_at is some(last) and time < last }

// Returns the amount of a limit that's in force.
pub fn Account.limit(self, kind: Kind, now: Moment) -> Money fails Problem {
  claim fails == any event in @history { now < event.at() }
  claim if succeeds {
    result == standing(@policy.limits.of(kind), kind, @history, now).amount
  }

  if @is_past(now) { fail Problem.before_last_event }
  @limits.of(kind).amount(now)
}

// Returns every request to change a limit, in order, with what has become of it.
pub fn Account.changes(self, kind: Kind, now: Moment) -> List<Change> fails Problem {
  spec limit = @limits.of(kind)

  claim fails == @is_past(now)
  claim if succeeds {
    result == fates(@policy.limits.of(kind), kind, @history, now)
  }

  claim if succeeds { lists_as_pending(result, limit.pending(now), limit.wait) }

  // What's listed as pending really arrives, when its wait ends and no sooner.
  claim if succeeds {
    every change in result {
      if change.fate is :pending(_) { limit.rises_from(limit.amount(now), change.request) }
    }
  }

  // If nothing is listed as pending, then nothing arrives.
  claim if succeeds and not result.any(change => change.fate is :pending(_)) {
    limit.stays_at(limit.amount(now), now)
  }

  if @is_past(now) { fail Problem.before_last_event }
  @limits.of(kind).changes(now)
}

// Adds the next event of the history. Events at the same instant apply in the order given.
pub fn Account.record(edit self, event: Event) fails Problem {
  spec was = old self

  claim fails
    == (was.is_past(event.at())
      or event is :payment(payment)
        and was.spending.total.units + payment.amount.units > Int.max_value())
  claim (fails :before_last_event) == was.is_past(event.at())
  claim if fails { identical(self, was) }
  claim if succeeds {
    @last_event_at == event.at() and @history == was.history + [event]
  }

  claim identical(@policy, was.policy)

  // Whatever the event is, it raises no limit for a full wait.
  claim every kind: Kind { @limits.of(kind).cools_off(was.limits.of(kind), event.at()) }

  claim if succeeds {
    every kind: Kind { obeys(@limits.of(kind), event, was, kind) }
  }

  // Only payments use up a limit, and nothing gives any of it back.
  claim if succeeds {
    every bucket: Bucket {
      @spending.spent(bucket).units
        == was.spending.spent(bucket).units + cents_in(bucket, event, was.policy)
    }
  }

  // A phone is stolen from its report on, and for good.
  claim if succeeds {
    every phone: Phone {
      @stolen.has(phone) == (was.stolen.has(phone) or event is :stolen(named, _) and named == phone)
    }
  }

  claim if succeeds { @dates_newcomers(event, was) }

  if @is_past(event.at()) { fail Problem.before_last_event }

  match event {
    :request(kind, request) => {
      _ = @first_used.get_or_insert(request.phone, request.at)
      ask(edit @limits.of(kind), request, is_stolen: @stolen.has(request.phone))
    }
    :cancellation(kind, at) => @limits.of(kind).cancel(at)
    :payment(payment) => {
      periods = @policy.calendar.periods(payment.at)
      @spending.add(payment, periods) catch _ { fail Problem.total_too_large }
      _ = @first_used.get_or_insert(payment.phone, payment.at)
      _ = @first_paid.get_or_insert(payment.payee, payment.at)
    }
    :stolen(phone, at) => {
      @stolen.add(phone)
      void_increases(edit @limits, phone, at)
    }
  }

  // Each limit is taken by itself, which keeps this proof short.
  prove every kind: Kind {
    follows(@limits.of(kind), was.policy.limits.of(kind), kind, was.history + [event])
  } by {
    time_only_matures(was.limits.of(kind), event.at())
    still_follows(@limits.of(kind), event, was, kind)
  }

  @last_event_at = event.at()
  @history = proof_only(@history + [event])
}

// The event at this index couldn't be recorded. Those before it were.
pub data BadEvent { index: Int, problem: Problem }

pub fn Account.replay(edit self, events: [Event]) fails BadEvent {
  // Every event is recorded, in order, so the claims on Account cover all of them.
  claim identical(@policy, old @policy)
  claim if succeeds { @history == old @history + events }

  // It takes every valid history. Otherwise it stops at the first bad event, and says what's wrong.
  claim succeeds == can_be_recorded(old @history + events)
  claim if fails bad {
    0 <= bad.index < events.size
      and @history == old @history + events[..bad.index]
      and not can_be_recorded(@history + [events[bad.index]])
      and (bad.problem == :before_last_event) == @is_past(events[bad.index].at())
  }

  // No sequence of events makes an increase arrive before its full wait.
  claim if succeeds { @has_waited(old self, events) }

  // What's used of each limit is exactly the sum of the payments that fall under it.
  claim if succeeds { @has_counted(old self, events) }

  spec was = self
  for index, event in events {
    invariant @has_waited(was, events[..index])

    @record(event) catch problem {
      // Without these steps, the claim on when it fails takes much longer to prove.
      prove was.history + events == (@history + [event]) + events[index + 1..]
      proof a_bad_start_stays_bad(@history + [event], events[index + 1..])
      fail BadEvent { index, problem }
    }
  }
}

// A limit is higher than it would have been only if that much was asked for a full wait ago.
spec fn Account.has_waited(self, was: Account, events: [Event]) -> Bool {
  every kind: Kind, time: Moment {
    amount = @limits.of(kind).amount(time)
    @is_past(time) or amount <= was.limits.of(kind).amount(time) or any event in events {
      event is :request(named, request)
        and named == kind
        and request.amount >= amount
        and time - request.at >= was.policy.limits.of(kind).wait
    }
  }
}

spec fn Account.has_counted(self, was: Account, events: [Event]) -> Bool {
  every bucket: Bucket {
    @spending.spent(bucket).units
      == was.spending.spent(bucket).units + events.sum(event => cents_in(bucket, event, was.policy))
  }
}

// Says what each event has to do to each limit.
spec fn obeys(after: Limit, event: Event, was: Account, kind: Kind) -> Bool {
  before = was.limits.of(kind)
  in_force = before.amount(event.at())
  match event {
    :request(named, request) if named == kind and request.amount <= in_force =>
      after.stays_at(request.amount, request.at)
    :request(named, request) if named == kind and not was.stolen.has(request.phone) =>
      after.rises_from(in_force, request)
    :cancellation(named, at) if named == kind => after.stays_at(in_force, at)
    :stolen(phone, at) if before.pending(at) is some(request) and request.phone == phone =>
      after.stays_at(in_force, at)
    else => every time: Moment {
      if time >= event.at() {
        after.amount(time) == before.amount(time) and after.pending(time) == before.pending(time)
      }
    }
  }
}

// From the last event on, the limit and its list of changes are what the history makes them.
spec fn follows(limit: Limit, terms: Terms, kind: Kind, events: [Event]) -> Bool {
  opaque
  every time: Moment {
    expected = standing(terms, kind, events, time)
    (events.last() is some(last) and time < last.at())
      or (limit.amount(time) == expected.amount
        and limit.pending(time) == expected.pending
        and limit.listing(time) == fates(terms, kind, events, time))
  }
}

proof fn still_follows(after: Limit, event: Event, was: Account, kind: Kind) {
  spec terms = was.policy.limits.of(kind)
  spec listed = was.limits.of(kind).listing(event.at())

  require not was.is_past(event.at()), after.wait == terms.wait
  require obeys(after, event, was, kind)
  require after.lists(fates_after(event, listed, terms, kind, was.history), event.at())

  claim follows(after, terms, kind, was.history + [event])
}

// A phone is known from its first request or payment, and a payee from the first payment to it.
spec fn Account.dates_newcomers(self, event: Event, was: Account) -> Bool {
  phones = every phone: Phone {
    is_used = (event is :request(_, request) and request.phone == phone)
      or (event is :payment(payment) and payment.phone == phone)
    @first_used.get(phone)
      == if is_used and not was.first_used.has(phone) {
        event.at()
      } else {
        was.first_used.get(phone)
      }
  }

  payees = every payee: Payee {
    is_paid = event is :payment(payment) and payment.payee == payee
    @first_paid.get(payee)
      == if is_paid and not was.first_paid.has(payee) {
        event.at()
      } else {
        was.first_paid.get(payee)
      }
  }

  phones and payees
}

fn ask(edit limit: Limit, request: Request, is_stolen: Bool) {
  if is_stolen and request.amount > limit.amount(request.at) { return limit.refuse(request) }
  limit.request(request)
}

fn void_increases(edit limits: PerKind<Limit>, phone: Phone, at: Moment) {
  limits.single.void(phone, at)
  limits.daily.void(phone, at)
  limits.nightly.void(phone, at)
  limits.monthly.void(phone, at)
}
