// Words an account's answers for a person, with times on the bank's local clock.
import cooloff { Account, Allowance, Decision, Fate, Kind, Rule }
import time
import unicode
import zone { Zone }

// Each of the customer's limits, with what's used and what's pending.
pub fn status(account: Account, now: Moment) -> Text {
  zone = account.policy.calendar.zone
  var rows: List<List<Text>> = [["limit", "amount", "used", "left", "pending"]]
  for kind in Kind.all {
    var row = allowance_cells(account.allowance(kind, now))
    for change in account.changes(kind, now) {
      if change.fate is :pending(due) { row.push("{change.request.amount} {when(zone, due)}") }
    }

    rows.push(row)
  }

  unicode.format_table(rows, [:left, :right, :right, :right])
}

// Every request, grouped by its limit, with what became of it.
pub fn changes(account: Account, now: Moment) -> Text {
  zone = account.policy.calendar.zone
  var rows: List<List<Text>> = [["limit", "amount", "asked at", "phone", "outcome"]]
  for kind in Kind.all {
    for change in account.changes(kind, now) {
      request = change.request
      rows.push([
        kind.name,
        "{request.amount}",
        local_time(zone, request.at),
        Text(request.phone),
        outcome(zone, change.fate),
      ])
    }
  }

  unicode.format_table(rows, [:left, :right])
}

// The answer on one line, and then every allowance that applies.
pub fn verdict(decision: Decision) -> Text {
  answer = if decision.may_go { "yes" } else { "no" }
  binding = decision.binding
  var rows: List<List<Text>> = [["limit", "amount", "used", "left"]]
  for allowance in decision.allowances { rows.push(allowance_cells(allowance)) }

  "{answer}: {rule_name(binding.rule)} binds, with {binding.remaining()} left\n\n"
    + unicode.format_table(rows, [:left, :right, :right, :right])
}

fn allowance_cells(allowance: Allowance) -> List<Text> {
  [rule_name(allowance.rule), "{allowance.limit}", "{allowance.used}", "{allowance.remaining()}"]
}

fn rule_name(rule: Rule) -> Text {
  match rule {
    :stolen_phone => "stolen-phone"
    :customer(kind) => kind.name
    :new_phone_single => "new-phone-single"
    :new_phone_daily => "new-phone-daily"
    :new_payee_single => "new-payee-single"
    :new_payee_daily => "new-payee-daily"
  }
}

fn outcome(zone: Zone, fate: Fate) -> Text {
  match fate {
    :applied => "applied at once"
    :refused => "refused: phone was stolen"
    :pending(due) => "pending: due {when(zone, due)}"
    :matured(at) => "matured {when(zone, at)}"
    :canceled(at) => "canceled {when(zone, at)}"
    :replaced(at) => "replaced {when(zone, at)}"
    :voided(at) => "voided {when(zone, at)}: phone was stolen"
  }
}

// A wait can end later than any date that can be printed.
fn when(zone: Zone, at: Moment) -> Text {
  if at.ms() + zone.offset_at(at).seconds * 1000 > time.max_millis {
    "after the year 9999"
  } else {
    "at {local_time(zone, at)}"
  }
}

// The result can be passed back as --at, so it keeps any fraction of a second.
fn local_time(zone: Zone, at: Moment) -> Text {
  offset = time.Offset.of(zone.offset_at(at).seconds / 60) else panic("an offset is under a day")
  time.Timestamp.of(at).format_with_offset(offset)
}
