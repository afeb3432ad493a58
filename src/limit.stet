// One limit that a customer can change: cuts apply at once, and increases cool off first.
//
// Nothing runs when a wait ends. Each question takes the time, and works out whether it has.
import ./basics { Money, Phone, Wait }

pub data Request { at: Moment, amount: Money, phone: Phone }

// `increase` is the latest one asked for. It may have matured since `base` was set.
pub type Limit { pub readonly wait: Wait, base: Money, increase: Request? }
  claim if @increase is some(request) { request.amount > @base }

pub fn Limit.new(amount: Money, wait: Wait) -> Limit {
  claim result.wait == wait
  claim every time: Moment {
    result.amount(time) == amount and result.pending(time) is none
  }

  Limit { wait, base: amount, increase: none }
}

// Returns the amount in force. `now` mustn't be earlier than the last change.
pub fn Limit.amount(self, now: Moment) -> Money {
  if @increase is some(request) and @has_matured(request, now) { request.amount } else { @base }
}

// Returns the increase that's still waiting, if there is one.
pub fn Limit.pending(self, now: Moment) -> Request? {
  if @increase is some(request) and not @has_matured(request, now) { request } else { none }
}

// This subtracts, because a difference of times is exact and a sum may be clamped.
fn Limit.has_matured(self, request: Request, now: Moment) -> Bool { now - request.at >= @wait }

// From `start` on, the limit is `amount`, and nothing is waiting to raise it.
pub spec fn Limit.stays_at(self, amount: Money, start: Moment) -> Bool {
  every time: Moment {
    if time >= start { @amount(time) == amount and @pending(time) is none }
  }
}

// The limit is `amount` until the request has waited in full, and then it's what was asked for.
pub spec fn Limit.rises_from(self, amount: Money, request: Request) -> Bool {
  every time: Moment {
    if time - request.at < @wait {
      @amount(time) == amount and @pending(time) == request
    } else {
      @amount(time) == request.amount and @pending(time) is none
    }
  }
}

// For a full wait from `start`, the limit is never above what `earlier` would have been.
pub spec fn Limit.cools_off(self, earlier: Limit, start: Moment) -> Bool {
  @wait == earlier.wait and every time: Moment {
    if start <= time and time - start < @wait { @amount(time) <= earlier.amount(time) }
  }
}

pub fn Limit.request(edit self, request: Request) {
  spec before = (old self).amount(request.at)

  claim @cools_off(old self, request.at)
  claim if request.amount <= before { @stays_at(request.amount, request.at) }
  claim if request.amount > before { @rises_from(before, request) }

  @cancel(request.at)
  if request.amount > @base { @increase = request } else { @base = request.amount }
}

// Drops the pending increase. One that has matured stays in force.
pub fn Limit.cancel(edit self, at: Moment) {
  claim @cools_off(old self, at)
  claim @stays_at((old self).amount(at), at)

  self = Limit { wait: @wait, base: @amount(at), increase: none }
}

// Drops the pending increase if it came from this phone.
pub fn Limit.void(edit self, phone: Phone, at: Moment) {
  if @pending(at) is some(request) and request.phone == phone { @cancel(at) }
}
