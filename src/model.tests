// Compares an account with a slow, plain model of the spec, on generated histories. The model
// matures increases as time passes, and adds up the payments again for every question.
import time
import ./account { Account, Event }
import ./basics { Amount, Money, Payee, Phone, Reais }
import ./decision { Allowance, Rule }
import ./limit { Change, Fate, Request }
import ./policy { Kind, Policy }
import ./samples { local, wary_policy }
import ./spending { Payment }
import ./trust { Step }

type Model {
  policy: Policy,
  in_force: Map<Kind, Money> = Map(),
  changes: List<(Kind, Change)> = [],
  payments: List<Payment> = [],
  stolen: List<Phone> = [],
}

fn Model.limit(self, kind: Kind) -> Money { @in_force.get(kind) else @policy.limits.of(kind).start }

fn Model.pass_time(edit self, now: Moment) {
  for edit entry in @changes {
    if entry.1.fate is :pending(due) and due <= now {
      @in_force[entry.0] = entry.1.request.amount
      entry.1.fate = :matured(due)
    }
  }
}

fn Model.end_pending(edit self, fate: Fate, is_hit: fn(Kind, Request) -> Bool) {
  for edit entry in @changes {
    if entry.1.fate is :pending(_) and is_hit(entry.0, entry.1.request) { entry.1.fate = fate }
  }
}

fn Model.record(edit self, event: Event) {
  match event {
    :request(kind, request) => {
      var fate = Fate.refused
      if request.amount <= @limit(kind) {
        @end_pending(:canceled(request.at), (other, _) => other == kind)
        @in_force[kind] = request.amount
        fate = :applied
      } else if not @stolen.has(request.phone) {
        @end_pending(:replaced(request.at), (other, _) => other == kind)
        fate = :pending(request.at + @policy.limits.of(kind).wait)
      }

      @changes.push((kind, Change { request, fate }))
    }
    :cancellation(kind, at) => @end_pending(:canceled(at), (other, _) => other == kind)
    :payment(payment) => @payments.push(payment)
    :stolen(phone, at) => {
      @end_pending(:voided(at), (_, request) => request.phone == phone)
      @stolen.push(phone)
    }
  }
}

// São Paulo is three hours behind UTC.
fn date(at: Moment) -> time.Date { time.date(at - 3h) }
fn is_night(at: Moment) -> Bool { time.time_of_day(at - 3h).hour is not 6..=19 }
fn total(payments: [Payment]) -> Money { Reais.units(payments.sum(paid => paid.amount.units)) }

fn step_for(steps: [Step], times: [Moment], now: Moment) -> Step? {
  steps.first_where(step => now < (times.min() else now) + step.until)
}

fn Model.allowances(self, asked: Payment) -> List<Allowance> {
  now = asked.at
  today = @payments.filter(paid => date(paid.at) == date(now))
  tonight = @payments.filter(paid => is_night(paid.at) and now - paid.at < 10h)
  this_month = @payments.filter(paid => date(paid.at).year_month() == date(now).year_month())

  var rows = List<(Rule, Money, Money)>()
  if @stolen.has(asked.phone) { rows.push((:stolen_phone, 0, 0)) }
  rows.push((:customer(:single), @limit(:single), 0))
  rows.push((:customer(:daily), @limit(:daily), total(today)))
  if is_night(now) {
    rows.push((:customer(:nightly), @limit(:nightly), total(tonight)))
  }

  rows.push((:customer(:monthly), @limit(:monthly), total(this_month)))

  phone_uses = @payments.filter(paid => paid.phone == asked.phone).map(paid => paid.at)
    + @changes
      .filter(entry => entry.1.request.phone == asked.phone)
      .map(entry => entry.1.request.at)
  if step_for(@policy.new_phone, phone_uses, now) is some(step) {
    rows.push((:new_phone_single, step.single, 0))
    rows.push(
      (:new_phone_daily, step.daily, total(today.filter(paid => paid.phone == asked.phone)))
    )
  }

  payee_uses = @payments.filter(paid => paid.payee == asked.payee).map(paid => paid.at)
  if step_for(@policy.new_payee, payee_uses, now) is some(step) {
    rows.push((:new_payee_single, step.single, 0))
    rows.push(
      (:new_payee_daily, step.daily, total(today.filter(paid => paid.payee == asked.payee)))
    )
  }

  rows.map(((rule, limit, used)) => Allowance { rule, limit, used })
}

// Each choice has few values, so that events often collide and land on boundaries.
table Gap      | length: Duration {
  same_instant | 0s
  instant      | 1us
  hour         | 1h
  hours        | 6h
  almost_a_day | 24h - 1us
  day          | 24h
}

table Sum | amount: Amount {
  cent    | 0.01
  small   | 199.99
  medium  | 1000
  large   | 5000
  huge    | 25_000
}

table Who | phone: Phone | payee: Payee {
  first   | "a"          | "ana"
  second  | "b"          | "bia"
  third   | "c"          | "caio"
}

type Action = request(Kind) | cancel(Kind) | pay | report
data Turn { gap: Gap, action: Action, sum: Sum, from: Who, to: Who }

fn expect_agreement(account: Account, model: Model, asked: Payment) {
  decision = account.check(asked)
  allowances = model.allowances(asked)
  expect decision.allowances == allowances
  expect decision.may_go == allowances.all(one => one.used + asked.amount <= one.limit)
  expect allowances.min_by(one => max(one.limit.units - one.used.units, 0)) == decision.binding
  for kind in Kind.all {
    expect account.limit(kind, asked.at) == model.limit(kind)
    expect account.changes(kind, asked.at)
      == model.changes.filter(entry => entry.0 == kind).map(entry => entry.1)
  }
}

test "an account agrees with the model before and after every event" (turns: List<Turn>) {
  var account = Account(wary_policy()), model = Model { policy: wary_policy() }
  var at = local("2026-12-30T18:00")
  for turn in turns {
    at += turn.gap.length
    payment = Payment { at, amount: turn.sum.amount, phone: turn.from.phone, payee: turn.to.payee }
    model.pass_time(at)
    expect_agreement(account, model, payment)

    event: Event = match turn.action {
      :request(kind) => :request(kind, Request { at, amount: payment.amount, phone: payment.phone })
      :cancel(kind) => :cancellation(kind, at)
      :pay => :payment(payment)
      :report => :stolen(payment.phone, at)
    }

    account.record(event)
    model.record(event)
    expect_agreement(account, model, payment)
  }
}
