// Reads a policy from JSON, and a history from one JSON object on each line.
import json { Json }
import time
import tzdata
import ./account { Event }
import ./basics { Payee, Phone, Reais, Wait }
import ./calendar { Calendar, Night }
import ./limit { Request }
import ./policy { Kind, PerKind, Policy, Terms }
import ./spending { Payment }
import ./trust { Step }

pub data Invalid { reason: Text }

type WaitText { wait: Wait }

WaitText is Shown {
  fn text(self) -> Text { time.format_duration(@wait) }
}

WaitText is FromText {
  misfit = "must be a length of time, such as 24h or 7d, and not negative"
  fn read(text: Str) -> WaitText? {
    WaitText { wait: try Wait.of(try time.parse_duration(text)) }
  }
}

// An amount that's given as text, in quotes or as an argument.
pub data ReaisText { reais: Reais }

pub ReaisText is Shown {
  fn text(self) -> Text { "{@reais}" }
}

pub ReaisText is FromText {
  misfit = "must be a number with at most 2 decimal places and no thousands separator"
  fn read(text: Str) -> ReaisText? {
    // In Brazil 5.000 is five thousand, so to read it as 5.00 would let too much through.
    (_, fraction) = text.cut('.')
    if fraction is some(digits) and digits.size == 3 and digits.to_u64() is not none { return none }
    ReaisText { reais: try Reais.read(text) }
  }
}

type ReaisJson = number(Reais) | text(ReaisText)

ReaisJson is Json { tag = :untagged }

fn ReaisJson.reais(self) -> Reais {
  match self {
    :number(reais) => reais
    :text(text) => text.reais
  }
}

type MoneyJson = ReaisJson where it.reais() >= 0, "can't be negative"
type AmountJson = ReaisJson where it.reais() > 0, "must be at least 0.01"

data TermsJson { start: MoneyJson, wait: WaitText }
data StepJson { until: WaitText, single: AmountJson, daily: AmountJson }

// No field has a default, so that a protection can't be left out by accident.
data PolicyJson is Json {
  time_zone: Text,
  night: Night,
  limits: PerKind<TermsJson>,
  new_phone: List<StepJson>,
  new_payee: List<StepJson>,
}

fn TermsJson.terms(self) -> Terms { Terms { start: @start.reais(), wait: @wait.wait } }

fn StepJson.step(self) -> Step {
  Step { until: @until.wait, single: @single.reais(), daily: @daily.reais() }
}

pub fn parse_policy(source: [u8]) -> Policy {
  given = json.decode_strict<PolicyJson>(source) catch e { fail Invalid { reason: "{e}" } }
  zone = tzdata.load(given.time_zone)
    else fail Invalid { reason: `"time_zone": must be a zone's name, such as America/Sao_Paulo` }

  Policy {
    calendar: Calendar { zone, night: given.night },
    limits: PerKind {
      single: given.limits.single.terms(),
      daily: given.limits.daily.terms(),
      nightly: given.limits.nightly.terms(),
      monthly: given.limits.monthly.terms(),
    },
    new_phone: given.new_phone.map(step => step.step()),
    new_payee: given.new_payee.map(step => step.step()),
  }
}

data RequestJson { at: Moment, limit: Kind, amount: MoneyJson, phone: Phone }
data CancellationJson { at: Moment, limit: Kind }
data PaymentJson { at: Moment, amount: AmountJson, phone: Phone, payee: Payee }
data StolenJson { at: Moment, phone: Phone }

type EventJson =
  | request(RequestJson)
  | cancellation(CancellationJson)
  | payment(PaymentJson)
  | stolen(StolenJson)

EventJson is Json { tag = :member("type") }

// Other fields are skipped, since a bank's records have many. A misspelled one is still noticed,
// because each of ours is required.
pub fn parse_event(line: [u8]) -> Event {
  given = json.decode_strict<EventJson>(line, ignores_unknown_names: true) catch e {
    fail Invalid { reason: "{e}" }
  }

  match given {
    :request(RequestJson { at, limit, amount, phone }) =>
      :request(limit, Request { at, amount: amount.reais(), phone })
    :cancellation(CancellationJson { at, limit }) => :cancellation(limit, at)
    :payment(PaymentJson { at, amount, phone, payee }) =>
      :payment(Payment { at, amount: amount.reais(), phone, payee })
    :stolen(StolenJson { at, phone }) => :stolen(phone, at)
  }
}

// Blank lines are skipped, so each event's line is kept for messages.
pub data History { events: List<Event>, line_numbers: List<Int> }

pub fn parse_history(source: [u8]) -> History {
  var history = History { events: [], line_numbers: [] }, line_number = 0
  for line in source.split('\n') {
    line_number += 1
    if line.trim().is_empty() { continue }
    event = parse_event(line) catch e { fail Invalid { reason: "line {line_number}: {e.reason}" } }
    history.events.push(event)
    history.line_numbers.push(line_number)
  }

  history
}
