// The harm that no history can do, in the customer's terms. `standing` restates the rules, so it
// would share a mistake in them. These say what the rules are for.
part of account

// A limit is above its starting amount only if an increase to at least that much was earned.
pub proof fn rises_are_earned(account: Account, kind: Kind, now: Moment) {
  spec terms = account.policy.limits.of(kind)
  spec events = account.history

  claim if account.limit(kind, now) returns limit {
    limit <= terms.start or was_earned(terms, kind, events, 0, limit, now)
  } by {
    only_earned_rises(terms, kind, events, 0, terms.start, events.size, now)
  }
}

// After a cut, nothing that was asked for earlier can raise the limit again, and nor can the
// starting amount. It takes a later increase, which has to be earned.
pub proof fn a_cut_lasts(account: Account, kind: Kind, index: Int, cut: Request, now: Moment) {
  require 0 <= index < account.history.size, account.history[index] == :request(kind, cut)

  spec terms = account.policy.limits.of(kind)
  spec events = account.history

  claim if account.limit(kind, now) returns limit
      and cut.amount <= amount_before(terms, kind, events, index) {
    limit <= cut.amount or was_earned(terms, kind, events, index + 1, limit, now)
  } by {
    only_earned_rises(terms, kind, events, index + 1, cut.amount, events.size, now)
  }
}

// The same goes for a cancellation, which holds the limit at what was in force.
pub proof fn a_cancellation_lasts(account: Account, kind: Kind, index: Int, now: Moment) {
  require 0 <= index < account.history.size
  require account.history[index] is :cancellation(named, _) and named == kind

  spec terms = account.policy.limits.of(kind)
  spec events = account.history
  spec held = amount_before(terms, kind, events, index)

  claim if account.limit(kind, now) returns limit {
    limit <= held or was_earned(terms, kind, events, index + 1, limit, now)
  } by {
    only_earned_rises(terms, kind, events, index + 1, held, events.size, now)
  }
}

// A request from `first` on was for at least this much, and nothing stopped it in its full wait.
spec fn was_earned(
  terms: Terms,
  kind: Kind,
  events: [Event],
  first: Int,
  amount: Money,
  now: Moment,
) -> Bool {
  any index in max(first, 0)..events.size {
    events[index] is :request(named, request)
      and named == kind
      and request.amount >= amount
      and now - request.at >= terms.wait
      and not was_reported(events[..index], request.phone)
      and every later in index + 1..events.size {
        events[later].at() - request.at >= terms.wait
          or not stops(terms, kind, events, later, request)
      }
  }
}

// This event would stop an increase that's waiting. It's a cancellation, a report of its phone, a
// cut from any phone, or any request from a phone that isn't stolen.
spec fn stops(terms: Terms, kind: Kind, events: [Event], index: Int, increase: Request) -> Bool {
  event = events.get(index) else return false
  match event {
    :cancellation(named, _) => named == kind
    :stolen(phone, _) => phone == increase.phone
    :request(named, request) => named == kind
      and (request.amount <= amount_before(terms, kind, events, index)
        or not was_reported(events[..index], request.phone))
    :payment(_) => false
  }
}

// The amount that was in force when this event came.
spec fn amount_before(terms: Terms, kind: Kind, events: [Event], index: Int) -> Money {
  event = events.get(index) else return terms.start
  standing(terms, kind, events[..index], event.at()).amount
}

// The induction behind each promise. If the first events leave the limit settled at `settled`, then
// any rise that the events up to `count` have made or left waiting comes from a later request.
proof fn only_earned_rises(
  terms: Terms,
  kind: Kind,
  events: [Event],
  first: Int,
  settled: Money,
  count: Int,
  now: Moment,
) {
  require is_in_order(events), 0 <= first <= count <= events.size
  require count == 0 or events[count - 1].at() <= now
  require count == events.size or now <= events[count].at()
  require every time: Moment {
    standing(terms, kind, events[..first], time) == Standing { amount: settled, pending: none }
  }

  decreases count

  spec limit = standing(terms, kind, events[..count], now)

  claim limit.amount <= settled or was_earned(terms, kind, events, first, limit.amount, now)
  claim if limit.pending is some(request) {
    any index in first..count {
      events[index] == :request(kind, request)
        and not was_reported(events[..index], request.phone)
        and every later in index + 1..count { not stops(terms, kind, events, later, request) }
    }
  }

  if first < count {
    only_earned_rises(terms, kind, events, first, settled, count - 1, events[count - 1].at())
  }
}
