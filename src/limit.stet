// One limit that a customer can change: cuts apply at once, and increases cool off first.
//
// Nothing runs when a wait ends. Each question takes the time, and works out whether it has.
import ./basics { Money, Phone, Wait }
import ./history { ended, matured_by }

pub data Request { at: Moment, amount: Money, phone: Phone }

// What became of a request, and when.
pub type Fate =
  | applied  // It wasn't an increase, so it took effect at once.
  | refused  // It was an increase from a phone that had been reported stolen.
  | pending(due: Moment)
  | matured(at: Moment)
  | canceled(at: Moment)  // By a cancellation or a decrease.
  | replaced(at: Moment)  // By another increase.
  | voided(at: Moment)    // By a report that its phone was stolen.

pub data Change { request: Request, fate: Fate }

// `increase` is the latest one asked for. It may have matured since `base` was set, but it's the
// one entry in `log` that's marked as pending. The log is only for reports.
pub type Limit { pub readonly wait: Wait, base: Money, increase: Request?, log: List<Change> }
  claim if @increase is some(request) { request.amount > @base }
  claim lists_as_pending(@log, @increase, @wait)

// This increase is marked as pending once, with the time that its wait ends, and nothing else is.
pub spec fn lists_as_pending(changes: [Change], increase: Request?, wait: Wait) -> Bool {
  changes.count(change => change.fate is :pending(_)) == Int(increase is not none)
    and every change in changes {
      if change.fate is :pending(due) {
        increase == change.request and due == change.request.at + wait
      }
    }
}

pub fn Limit.new(amount: Money, wait: Wait) -> Limit {
  claim result.wait == wait
  claim every time: Moment { result.listing(time).is_empty() }
  claim every time: Moment {
    result.amount(time) == amount and result.pending(time) is none
  }

  Limit { wait, base: amount, increase: none, log: [] }
}

// Returns the amount in force. `now` mustn't be earlier than the last change.
pub fn Limit.amount(self, now: Moment) -> Money {
  if @increase is some(request) and @has_matured(request, now) { request.amount } else { @base }
}

// Returns the increase that's still waiting, if there is one.
pub fn Limit.pending(self, now: Moment) -> Request? {
  if @increase is some(request) and not @has_matured(request, now) { request } else { none }
}

// Returns every request so far, in order, with what has become of it.
pub fn Limit.changes(self, now: Moment) -> List<Change> {
  claim result == @listing(now)
  claim lists_as_pending(result, @pending(now), @wait)

  @log.map(change => match change.fate {
    :pending(due) if @has_matured(change.request, now) => Change { ..change, fate: :matured(due) }
    else => change
  })
}

pub spec fn Limit.listing(self, now: Moment) -> [Change] { matured_by(@log, @wait, now) }

// From `start` on, the list of changes is this one, except that what's pending in it matures.
pub spec fn Limit.lists(self, changes: [Change], start: Moment) -> Bool {
  every time: Moment {
    if time >= start { @listing(time) == matured_by(changes, @wait, time) }
  }
}

// Time alone changes nothing in the list, except that what's pending matures.
pub proof fn time_only_matures(limit: Limit, start: Moment) {
  claim limit.lists(limit.listing(start), start)
}

// This subtracts, because a difference of times is exact and a sum may be clamped.
fn Limit.has_matured(self, request: Request, now: Moment) -> Bool { now - request.at >= @wait }

// From `start` on, the limit is `amount`, and nothing is waiting to raise it.
pub spec fn Limit.stays_at(self, amount: Money, start: Moment) -> Bool {
  every time: Moment {
    if time >= start { @amount(time) == amount and @pending(time) is none }
  }
}

// The limit is `amount` until the request has waited in full, and then it's what was asked for.
pub spec fn Limit.rises_from(self, amount: Money, request: Request) -> Bool {
  every time: Moment {
    if time - request.at < @wait {
      @amount(time) == amount and @pending(time) == request
    } else {
      @amount(time) == request.amount and @pending(time) is none
    }
  }
}

// For a full wait from `start`, the limit is never above what `earlier` would have been.
pub spec fn Limit.cools_off(self, earlier: Limit, start: Moment) -> Bool {
  @wait == earlier.wait and every time: Moment {
    if start <= time and time - start < @wait { @amount(time) <= earlier.amount(time) }
  }
}

pub fn Limit.request(edit self, request: Request) {
  spec before = (old self).amount(request.at)

  claim @cools_off(old self, request.at)
  claim if request.amount <= before { @stays_at(request.amount, request.at) }
  claim if request.amount > before { @rises_from(before, request) }

  spec listed = (old self).listing(request.at)
  claim if request.amount <= before {
    @lists(ended(listed, :canceled(request.at)) + [Change { request, fate: :applied }], request.at)
  }

  claim if request.amount > before {
    @lists(
      ended(listed, :replaced(request.at))
        + [Change { request, fate: :pending(request.at + @wait) }],
      request.at,
    )
  }

  if request.amount > @amount(request.at) {
    @settle(request.at, :replaced(request.at))
    @increase = request
    @log.push(Change { request, fate: :pending(request.at + @wait) })
  } else {
    @cancel(request.at)
    @base = request.amount
    @log.push(Change { request, fate: :applied })
  }
}

// Notes a request in the log, and changes nothing else.
pub fn Limit.refuse(edit self, request: Request) {
  claim @lists((old self).listing(request.at) + [Change { request, fate: :refused }], request.at)

  @log.push(Change { request, fate: :refused })
}

// Drops the pending increase. One that has matured stays in force.
pub fn Limit.cancel(edit self, at: Moment) {
  claim @cools_off(old self, at)
  claim @stays_at((old self).amount(at), at)
  claim @lists(ended((old self).listing(at), :canceled(at)), at)

  @settle(at, :canceled(at))
}

// Drops the pending increase if it came from this phone. One that has matured stays in force.
pub fn Limit.void(edit self, phone: Phone, at: Moment) {
  spec listed = (old self).listing(at)
  spec is_hit = (old self).pending(at) is some(waiting) and waiting.phone == phone

  claim @lists(if is_hit { ended(listed, :voided(at)) } else { listed }, at)

  if @increase is some(request) and request.phone == phone { @settle(at, :voided(at)) }
}

// Makes the latest increase final: it stays if it has matured, and otherwise ends with this fate.
fn Limit.settle(edit self, at: Moment, if_pending: Fate) {
  proved require if_pending is not :pending(_)
  claim never panics
  claim @log == ended((old self).listing(at), if_pending)

  request = @increase else return
  fate: Fate = if @has_matured(request, at) { :matured(request.at + @wait) } else { if_pending }
  in_force = @amount(at)
  edit entry =
    @log.last_where(change => change.fate is :pending(_)) else panic("each increase is logged")
  entry.fate = fate
  @base = in_force
  @increase = none
}
