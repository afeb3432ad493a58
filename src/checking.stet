// How much of each limit is left, and whether a payment may go.
part of account

// Returns a limit and how much of it is used. By day, none of the nightly one is.
pub fn Account.allowance(self, kind: Kind, now: Moment) -> Allowance fails Problem {
  claim fails == @is_past(now)
  claim if succeeds {
    result.rule == :customer(kind) and result.limit == @limits.of(kind).amount(now)
  }

  // What's shown as used is the total of the period that a payment made now would count in.
  spec current = @policy.calendar.periods(now)
  claim if succeeds {
    match kind {
      :daily => result.used == @spending.spent(:day(current.day))
      :monthly => result.used == @spending.spent(:month(current.month))
      :nightly if current.night is some(night) => result.used == @spending.spent(:night(night))
      :nightly | :single => result.used == 0
    }
  }

  limit = @limit(kind, now)
  periods = @policy.calendar.periods(now)
  used: Money = match kind {
    :single => 0
    :daily => @spending.spent(:day(periods.day))
    :nightly => if periods.night is some(night) { @spending.spent(:night(night)) } else { 0 }
    :monthly => @spending.spent(:month(periods.month))
  }

  Allowance { rule: :customer(kind), limit, used }
}

// Says whether a payment may go, and which limit binds. It reserves nothing, so record a payment
// that goes before you check the next.
pub fn Account.check(self, payment: Payment) -> Decision fails Problem {
  claim fails == @is_past(payment.at)
  claim if succeeds { result.may_go == @has_room(payment, payment.amount.units) }

  // What's said to be left is exact: any amount up to it would go, and none above it.
  claim if succeeds {
    every cents: Int {
      if cents > 0 {
        @has_room(payment, cents) == (cents <= result.binding.remaining().units)
      }
    }
  }

  claim if succeeds and @stolen.has(payment.phone) { not result.may_go }

  // The list has each rule that applies and no other, under its own name. The binding one is in it.
  claim if succeeds {
    every one: Allowance { result.allowances.has(one) == @applies(one, payment) }
  }

  claim if succeeds { result.binds_first_least() }

  periods = @policy.calendar.periods(payment.at)
  var allowances = List<Allowance>()
  if @stolen.has(payment.phone) {
    allowances.push(Allowance { rule: :stolen_phone, limit: 0, used: 0 })
  }

  allowances.push(@allowance(:single, payment.at))
  allowances.push(@allowance(:daily, payment.at))
  if periods.night is not none { allowances.push(@allowance(:nightly, payment.at)) }
  allowances.push(@allowance(:monthly, payment.at))

  if caps_at(@policy.new_phone, age(@first_used.get(payment.phone), payment.at)) is some(caps) {
    used = @spending.spent(:phone_day(payment.phone, periods.day))
    allowances.push(Allowance { rule: :new_phone_single, limit: caps.single, used: 0 })
    allowances.push(Allowance { rule: :new_phone_daily, limit: caps.daily, used })
  }

  if caps_at(@policy.new_payee, age(@first_paid.get(payment.payee), payment.at)) is some(caps) {
    used = @spending.spent(:payee_day(payment.payee, periods.day))
    allowances.push(Allowance { rule: :new_payee_single, limit: caps.single, used: 0 })
    allowances.push(Allowance { rule: :new_payee_daily, limit: caps.daily, used })
  }

  decide(payment.amount, allowances)
}

fn age(known_since: Moment?, now: Moment) -> Duration { now - (known_since else now) }

// Paying this many cents, at that time, from that phone and to that payee, would break no rule.
spec fn Account.has_room(self, payment: Payment, cents: Int) -> Bool {
  now = payment.at
  periods = @policy.calendar.periods(now)
  from_phone = @total_with(cents, :phone_day(payment.phone, periods.day))
  to_payee = @total_with(cents, :payee_day(payment.payee, periods.day))

  not @stolen.has(payment.phone)
    and fits_steps(@policy.new_phone, @first_used.get(payment.phone), now, cents, from_phone)
    and fits_steps(@policy.new_payee, @first_paid.get(payment.payee), now, cents, to_payee)
    and cents <= @limits.single.amount(now).units
    and @total_with(cents, :day(periods.day)) <= @limits.daily.amount(now).units
    and @total_with(cents, :month(periods.month)) <= @limits.monthly.amount(now).units
    and if periods.night is some(night) {
      @total_with(cents, :night(night)) <= @limits.nightly.amount(now).units
    }
}

// This rule covers the payment, and has this limit and this much of it used.
spec fn Account.applies(self, one: Allowance, payment: Payment) -> Bool {
  now = payment.at
  periods = @policy.calendar.periods(now)
  phone_caps = caps_at(@policy.new_phone, age(@first_used.get(payment.phone), now))
  payee_caps = caps_at(@policy.new_payee, age(@first_paid.get(payment.payee), now))
  match one.rule {
    :stolen_phone => @stolen.has(payment.phone) and one.limit == 0 and one.used == 0
    :customer(kind) => one.limit == @limits.of(kind).amount(now) and match kind {
      :single => one.used == 0
      :daily => one.used == @spending.spent(:day(periods.day))
      :nightly => periods.night is some(night) and one.used == @spending.spent(:night(night))
      :monthly => one.used == @spending.spent(:month(periods.month))
    }
    :new_phone_single => phone_caps is some(caps) and one.limit == caps.single and one.used == 0
    :new_phone_daily => phone_caps is some(caps)
      and one.limit == caps.daily
      and one.used == @spending.spent(:phone_day(payment.phone, periods.day))
    :new_payee_single => payee_caps is some(caps) and one.limit == caps.single and one.used == 0
    :new_payee_daily => payee_caps is some(caps)
      and one.limit == caps.daily
      and one.used == @spending.spent(:payee_day(payment.payee, periods.day))
  }
}

spec fn fits_steps(steps: [Step], since: Moment?, now: Moment, cents: Int, day_total: Int) -> Bool {
  every step in steps {
    is_outgrown = if since is some(first) { now - first >= step.until } else { step.until == 0s }
    is_outgrown or (cents <= step.single.units and day_total <= step.daily.units)
  }
}

spec fn Account.total_with(self, cents: Int, bucket: Bucket) -> Int {
  @spending.spent(bucket).units + cents
}
