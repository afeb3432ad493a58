# Cooling Off for Limits

A library, and a small command, that replays a customer's history under a bank's policy. Increases
to a limit wait, cuts apply at once, and new phones and payees earn trust in steps. It says which
changes have matured, how much of each limit is left, whether a payment may go, and which limit
binds. [NOTES.md](NOTES.md) has the open questions and the finer rules.

## The command

    stet release -o out/cooloff

```console
$ out/cooloff example/policy.json example/history.jsonl status --at 2027-01-07T21:00:00-03:00
limit      amount    used      left  pending
single    3000.00    0.00   3000.00
daily     6000.00  349.90   5650.10
nightly    600.00  349.90    250.10
monthly  20000.00  349.90  19650.10  25000.00 at 2027-01-08T10:00:00-03:00

$ out/cooloff example/policy.json example/history.jsonl check 250.11 --phone moto --payee ana --at 2027-01-07T21:00:00-03:00
no: nightly binds, with 250.10 left

limit               amount    used      left
single             3000.00    0.00   3000.00
daily              6000.00  349.90   5650.10
nightly             600.00  349.90    250.10
monthly           20000.00  349.90  19650.10
new-phone-single    800.00    0.00    800.00
new-phone-daily    2000.00  349.90   1650.10
```

`changes`, in place of `status`, lists every request and what became of it. `--at` is the present if
you leave it out, and can't be earlier than the last event. The exit code is 0 for an answer, 1 if a
payment may not go, and 2 for bad input. Write amounts as `5000` or `5000.10`, with no thousands
separator.

**The policy** is JSON, like [example/policy.json](example/policy.json). Every field is required.

| Field | Meaning |
|-|-|
| `time_zone`, `night` | The local clock, and the hours of the night on it |
| `limits` | For each limit, the amount that a customer `start`s with, and the `wait` for an increase |
| `new_phone`, `new_payee` | Trust steps: the most for a `single` payment and the most `daily`, `until` that phone or payee has been known so long |

The limits are `single` (each payment), `daily` (a calendar day), `nightly` (one whole night, across
midnight) and `monthly` (a calendar month). A payment at night counts toward its day and month too.

**The history** has one JSON object on each line, oldest first, like
[example/history.jsonl](example/history.jsonl). Each has a `type`, and an `at` with a UTC offset.

| `type` | Other fields |
|-|-|
| `request` | `limit`, `amount`, `phone` |
| `cancellation` | `limit` |
| `payment` | `amount`, `phone`, `payee` |
| `stolen` | `phone` |

## The library

Add it to a Stet project with `stet add DIR bank/cooloff`, where DIR is this folder.
[cooloff.stet](cooloff.stet) lists what you can use. The library reads no clock and no files.

```stet
import bank/cooloff { Account, Payment }

fn try_to_pay(policy_json: Str, history_lines: Str, payment: Payment) -> Bool {
  var account = Account(cooloff.parse_policy(policy_json))
  account.replay(cooloff.parse_history(history_lines).events)

  decision = account.check(payment)  // It also has `binding` and `allowances`.
  if decision.may_go { account.record(:payment(payment)) }
  decision.may_go
}
```

`check` reserves nothing, so save each payment that goes before you check that customer's next one.
`account.allowance(kind, now)` and `account.changes(kind, now)` give what the command prints.

## What's proved

For every policy and every history, whether it's replayed or recorded one event at a time:

**Limits** ([src/promises.stet](src/promises.stet) has the first three)
- A limit is above its starting amount only if at least that much was asked for a full wait earlier,
  by a phone that hadn't been reported, and nothing stopped it during that wait. A cancellation, a
  cut, a report of that phone, or a new request from a phone that isn't stolen would stop it.
- A cut lasts. The limit is above it again only by such an increase, asked for after the cut.
- A cancellation lasts in the same way.
- A decrease applies at once, and leaves nothing pending for that limit. An increase that's left
  alone arrives exactly when its wait ends.
- A report voids that phone's pending increases and no others. From then on it can't raise a limit,
  and `check` refuses its payments.
- `changes` lists every request in order, with what became of it, as
  [src/history.stet](src/history.stet) defines that. It marks at most one for each limit as pending,
  which is the one that will arrive. If it marks none, the limit stays as it is.

**Payments**
- What's used of a limit is exactly the sum of the history's payments in its period.
- An instant's day, night and month are those of the local clock. As that clock runs, a day ends
  only at midnight, a month only on a 1st, and one night runs unbroken from `from` to `until`. If
  the clocks are set back to before `from`, the night pauses until they reach it again.
- A payment may go if and only if its phone isn't stolen and it fits every limit and trust step.
  Any amount up to what the binding limit has left would go, and none above it.
- `check` lists each rule that applies, under its own name, and no other. The one that binds is the
  first in that list of those that leave the least.
- A phone's age counts from its first request or payment, and a payee's from the first payment to
  it. Trust never falls with age.

**Replaying**
- `replay` records every event, in order. It and `record` fail only at an event that's out of order,
  or that takes the total of all payments beyond 64 bits of cents. That event changes nothing, and
  those before it stay recorded.
- The command builds its account from the policy and all the events that its readers return. The
  exit code that it chooses for `check` is the account's decision.
- No sum overflows, and no index is out of range, in this project's code.

**Where the proofs stop.** They take a time zone's offsets as given, and rely on the claims of
Stet's own libraries. They don't say which period an instant outside the years 0 to 9999 falls in.
They also can't know that the history is complete, or that a caller records each payment before it
checks the next. They're about one policy: replaying under another can change what became of a
request, and even bring back an increase that was stopped.

**Only tested:** reading JSON and the command's arguments, including amounts; that `main` passes on
the files, the time and the exit code; all printing, including the `pending` column that `status`
takes from `changes`; the order in which `check` lists the rules; and the offsets of Brazil's four
main time zones. Generated policies and histories are compared with a plain model, across São
Paulo's last two clock changes. One script runs a million events through the built command, and
another adds the library to a new project and calls it.

**Checked at run time:** that a time zone's offset is less than a day, when a time is printed.
