// Compares an account with a slow, plain model of the spec, on generated policies and histories.
// The model matures increases as time passes, adds up the payments again for every question, and
// keeps its own local clock.
import random
import time
import ./account { Account, Event }
import ./basics { Amount, Money, Payee, Phone, Reais, Wait }
import ./calendar { Calendar, Night }
import ./decision { Allowance, Rule }
import ./limit { Change, Fate, Request }
import ./policy { Kind, PerKind, Policy, Terms }
import ./samples { account_after, local, sao_paulo, wary_policy }
import ./spending { Payment }
import ./trust { Step }

type Model {
  policy: Policy,
  in_force: Map<Kind, Money> = Map(),
  changes: List<(Kind, Change)> = [],
  payments: List<Payment> = [],
  stolen: List<Phone> = [],
}

fn Model.limit(self, kind: Kind) -> Money { @in_force.get(kind) else @policy.limits.of(kind).start }

fn Model.pass_time(edit self, now: Moment) {
  for edit entry in @changes {
    if entry.1.fate is :pending(due) and due <= now {
      @in_force[entry.0] = entry.1.request.amount
      entry.1.fate = :matured(due)
    }
  }
}

fn Model.end_pending(edit self, fate: Fate, is_hit: fn(Kind, Request) -> Bool) {
  for edit entry in @changes {
    if entry.1.fate is :pending(_) and is_hit(entry.0, entry.1.request) { entry.1.fate = fate }
  }
}

fn Model.record(edit self, event: Event) {
  match event {
    :request(kind, request) => {
      var fate = Fate.refused
      if request.amount <= @limit(kind) {
        @end_pending(:canceled(request.at), (other, _) => other == kind)
        @in_force[kind] = request.amount
        fate = :applied
      } else if not @stolen.has(request.phone) {
        @end_pending(:replaced(request.at), (other, _) => other == kind)
        fate = :pending(request.at + @policy.limits.of(kind).wait)
      }

      @changes.push((kind, Change { request, fate }))
    }
    :cancellation(kind, at) => @end_pending(:canceled(at), (other, _) => other == kind)
    :payment(payment) => @payments.push(payment)
    :stolen(phone, at) => {
      @end_pending(:voided(at), (_, request) => request.phone == phone)
      @stolen.push(phone)
    }
  }
}

// Returns the instant at which a clock in UTC shows what São Paulo's does. That's three hours
// behind, or two in its last summer time. No history here goes back to an earlier one.
fn wall(at: Moment) -> Moment {
  is_summer = local("2018-11-04T00:00") <= at < local("2019-02-16T23:00")
  at - if is_summer { 2h } else { 3h }
}

fn date(at: Moment) -> time.Date { time.date(wall(at)) }
fn total(payments: [Payment]) -> Money { Reais.units(payments.sum(paid => paid.amount.units)) }

// Returns when the night began by the wall clock, or none by day.
fn Model.dusk(self, at: Moment) -> Moment? {
  night = @policy.calendar.night
  var dusk = date(at).at(night.from), dawn = date(at).at(night.until)
  if dusk > wall(at) { dusk -= 24h }
  if dawn > wall(at) { dawn -= 24h }
  if dusk > dawn { dusk } else { none }
}

// Returns the most for one payment and for one day, or none if trust is full.
fn caps(steps: [Step], uses: [Moment], now: Moment) -> (Money, Money)? {
  var strictest: (Money, Money)? = none
  for step in steps {
    if now >= (uses.min() else now) + step.until { continue }
    (single, daily) = strictest else (Money(step.single), Money(step.daily))
    strictest = (min(single, step.single), min(daily, step.daily))
  }

  strictest
}

fn Model.allowances(self, asked: Payment) -> List<Allowance> {
  now = asked.at
  today = @payments.filter(paid => date(paid.at) == date(now))
  tonight = @payments.filter(paid => @dusk(paid.at) == @dusk(now))
  this_month = @payments.filter(paid => date(paid.at).year_month() == date(now).year_month())

  var rows = List<(Rule, Money, Money)>()
  if @stolen.has(asked.phone) { rows.push((:stolen_phone, 0, 0)) }
  rows.push((:customer(:single), @limit(:single), 0))
  rows.push((:customer(:daily), @limit(:daily), total(today)))
  if @dusk(now) is not none {
    rows.push((:customer(:nightly), @limit(:nightly), total(tonight)))
  }

  rows.push((:customer(:monthly), @limit(:monthly), total(this_month)))

  phone_uses = @payments.filter(paid => paid.phone == asked.phone).map(paid => paid.at)
    + @changes
      .filter(entry => entry.1.request.phone == asked.phone)
      .map(entry => entry.1.request.at)
  if caps(@policy.new_phone, phone_uses, now) is some((single, daily)) {
    rows.push((:new_phone_single, single, 0))
    rows.push((:new_phone_daily, daily, total(today.filter(paid => paid.phone == asked.phone))))
  }

  payee_uses = @payments.filter(paid => paid.payee == asked.payee).map(paid => paid.at)
  if caps(@policy.new_payee, payee_uses, now) is some((single, daily)) {
    rows.push((:new_payee_single, single, 0))
    rows.push((:new_payee_daily, daily, total(today.filter(paid => paid.payee == asked.payee))))
  }

  rows.map(((rule, limit, used)) => Allowance { rule, limit, used })
}

// Each choice has few values, so that events often collide and land on boundaries.
table Gap      | length: Duration {
  same_instant | 0s
  instant      | 1us
  almost_half  | 30m - 1us
  half_hour    | 30m
  hour         | 1h
  hours        | 6h
  almost_a_day | 24h - 1us
  day          | 24h
}

table Sum | amount: Amount {
  cent    | 0.01
  small   | 199.99
  medium  | 1000
  large   | 5000
  huge    | 25_000
}

table Who | phone: Phone | payee: Payee {
  first   | "a"          | "ana"
  second  | "b"          | "bia"
  third   | "c"          | "caio"
}

type Action = request(Kind) | request_zero(Kind) | cancel(Kind) | pay | report
data Turn { gap: Gap, action: Action, sum: Sum, from: Who, to: Who }

fn expect_agreement(account: Account, model: Model, asked: Payment) {
  decision = account.check(asked)
  allowances = model.allowances(asked)
  expect decision.allowances == allowances
  expect decision.may_go == allowances.all(one => one.used + asked.amount <= one.limit)
  expect allowances.min_by(one => max(one.limit.units - one.used.units, 0)) == decision.binding
  for kind in Kind.all {
    expect account.limit(kind, asked.at) == model.limit(kind)
    expect account.changes(kind, asked.at)
      == model.changes.filter(entry => entry.0 == kind).map(entry => entry.1)
  }
}

fn play(policy: Policy, start: Moment, turns: [Turn]) {
  var account = Account(policy), model = Model { policy }
  var at = start, events = List<Event>()
  for turn in turns {
    at += turn.gap.length
    payment = Payment { at, amount: turn.sum.amount, phone: turn.from.phone, payee: turn.to.payee }
    model.pass_time(at)
    expect_agreement(account, model, payment)

    event: Event = match turn.action {
      :request(kind) => :request(kind, Request { at, amount: payment.amount, phone: payment.phone })
      :request_zero(kind) => :request(kind, Request { at, amount: 0, phone: payment.phone })
      :cancel(kind) => :cancellation(kind, at)
      :pay => :payment(payment)
      :report => :stolen(payment.phone, at)
    }

    account.record(event)
    model.record(event)
    model.pass_time(at)  // A wait of zero is over already.
    expect_agreement(account, model, payment)
    events.push(event)
  }

  // Replaying all of it at once gives the same answers, both now and after the waits have ended.
  replayed = account_after(events, policy)
  for now in [at, at + 200h] {
    model.pass_time(now)
    expect_agreement(replayed, model, Payment { at: now, amount: 0.01, phone: "a", payee: "ana" })
  }
}

test "an account agrees with the model before and after every event" (turns: List<Turn>) {
  play(wary_policy(), local("2026-12-30T18:00"), turns)
}

table Span | length: Wait {
  no_time  | 0s
  instant  | 1us
  hour     | 1h
  day      | 24h
  week     | 168h
}

// São Paulo's clocks skipped from 00:00 to 01:00 in spring, and repeated the hour from 23:00 in
// fall.
table Hour | minutes: Int {
  midnight | 0
  skipped  | 30
  dawn     | 6 * 60
  evening  | 20 * 60
  repeated | 23 * 60 + 30
}

table Season | start: Str {
  new_year   | "2026-12-30T18:00"
  leap_day   | "2028-02-28T18:00"
  spring     | "2018-11-03T22:00"
  fall       | "2019-02-16T21:00"
  epoch      | "1969-12-31T18:00"
}

data TermsChoice { start: Sum?, wait: Span }
data StepChoice { until: Span, single: Sum, daily: Sum }
type StepChoices = List<StepChoice> where it.size <= 3

data Bank {
  night_from: Hour,
  night_until: Hour,
  limits: PerKind<TermsChoice>,
  new_phone: StepChoices,
  new_payee: StepChoices,
} where night_from != night_until

fn Hour.time(self) -> time.TimeOfDay { time.TimeOfDay.from_ms_since_midnight(@minutes * 60_000) }

fn TermsChoice.terms(self) -> Terms {
  Terms { start: if @start is some(sum) { sum.amount } else { 0 }, wait: @wait.length }
}

fn StepChoice.step(self) -> Step {
  Step { until: @until.length, single: @single.amount, daily: @daily.amount }
}

fn Bank.policy(self) -> Policy {
  Policy {
    calendar: Calendar {
      ..sao_paulo(),
      night: Night { from: @night_from.time(), until: @night_until.time() },
    },
    limits: PerKind {
      single: @limits.single.terms(),
      daily: @limits.daily.terms(),
      nightly: @limits.nightly.terms(),
      monthly: @limits.monthly.terms(),
    },
    new_phone: @new_phone.map(choice => choice.step()),
    new_payee: @new_payee.map(choice => choice.step()),
  }
}

test "it agrees under any policy, and as the clocks change" (
  bank: Bank,
  season: Season,
  turns: List<Turn>,
) {
  play(bank.policy(), local(season.start), turns)
}

// A generated list is short, and soon has every phone stolen. This one is long, with few reports,
// and its first half is packed into the hours around the start.
fn long_history(seed: Int) -> List<Turn> {
  var rng = random.new(seed), turns = List<Turn>()
  for index in 0..80 {
    kind = Kind.all[rng.below(Kind.all.size)]
    action: Action = match rng.below(40) {
      0 => :report
      1..=2 => :request_zero(kind)
      3..=6 => :cancel(kind)
      7..=20 => :request(kind)
      else => :pay
    }

    turns.push(Turn {
      gap: Gap.all[rng.below(if index < 40 { Int(Gap.hours) } else { Gap.all.size })],
      action,
      sum: Sum.all[rng.below(Sum.all.size)],
      from: Who.all[rng.below(Who.all.size)],
      to: Who.all[rng.below(Who.all.size)],
    })
  }

  turns
}

test "it agrees over a long history" (bank: Bank, season: Season, seed: Int) {
  play(bank.policy(), local(season.start), long_history(seed))
}
