# Notes

## Open questions
The spec is a short brief. These are the choices that its owner should look at first.
- **Can the policy change?** A whole history is replayed under the one policy that's given. So if
  the bank shortens a wait from 48h to 24h, a thief's increase that was voided after 30 hours now
  counts as matured, and is in force. The alternative is to keep each policy with its start date.
- **Is a payment in the history a fact or an attempt?** Taken as a fact: it counts in full, even if
  it broke a limit or came from a stolen phone. Leave refused attempts out of the history.
- **May a phone that was reported stolen still cut a limit?** Yes, since the spec makes no exception
  for decreases. A thief can't move money that way, but can hold every limit at zero for good, since
  each cut, or request for the same amount, cancels the customer's increase. A cancellation names no
  phone, so it can do that too. The alternative is to refuse all that a stolen phone asks for.
- **What if a report comes late?** Like any event, it's refused if it's dated before the last one.
  The command then gives no answer, but an account in a caller's memory goes on trusting that phone
  until the report is recorded at a later time. One event that's dated in the future by mistake
  blocks every answer until then. The alternative is to apply a late report when it arrives.
- **Should a report also undo an increase that has matured?** It doesn't, since the spec voids only
  pending requests. That includes one that matures at the very instant of the report.
- **What earns trust?** Time alone, counted from a phone's first request or payment, and from the
  first payment to a payee. So the customer's first phone starts as new too, and a payee keeps its
  age even if the phone that first paid it is reported stolen. One cent, or for a phone one request,
  starts the clock, so a patient thief can earn full trust. The alternative is to ask for some
  amount of use as well, and to give a stolen phone's payments no credit.
- **Should a night pause when the clocks go back?** It follows the local clock. If it begins at
  23:30 and the hour from 23:00 is repeated, the nightly limit is off for 30 minutes, and a payment
  then is held only to the other limits. Brazil has no summer time today. The alternative is a night
  that runs on from the first time that it begins.

## What must always hold
1. Whatever I'm pressured into asking for, no limit of mine rises before its full wait is over.
2. When I cut a limit, it's cut at once, and no increase that was waiting comes later.
3. Once I report a phone stolen, nothing that it was waiting for arrives, and it can't pay or raise
   a limit.
4. What I'm told is left is right to the cent: that much may go, and one cent more may not.
5. A payment may go only if it fits every limit, and I'm told the one that leaves the least.
6. A new phone or payee is held to the bank's trust steps until its time has passed.

## Other rules
- A limit has at most one pending increase. Asking for another replaces it and starts the wait
  again, even if the new amount is the same or smaller.
- Asking for the amount that's already in force counts as a decrease, so it cancels what's pending.
- An increase is in force from the exact instant that its wait ends. A wait is elapsed time, so
  clock changes don't shorten it.
- A cancellation with nothing pending does nothing.
- Events at the same instant apply in the order listed, and times are kept to the microsecond.
- A cut to less than is already used leaves zero, and doesn't undo any payment.
- The night includes its first instant and not its last. By day, the nightly limit doesn't bind,
  and `status` shows it unused.
- Days, nights and months follow the local clock when it changes. A repeated hour renews nothing,
  but if the night begins or ends within that hour, it does so both times.
- An instant outside the local years 0 to 9999 counts as being at the nearer end of them. A time
  that's past 9999 only in UTC is printed as the last instant of 9999 in UTC.
- If an option is given twice, the last one counts. `--help` exits with 0, even after `check`.
- If limits tie, the first in the order that `check` lists them binds.
- Where trust steps overlap, the strictest amounts apply. An empty list means full trust at once. A
  step can't be zero, since a payee that can't be paid would never earn trust.
- A phone's daily step counts only payments from that phone, and a payee's only those to that payee.
- A stolen phone stays stolen. A report may name a phone that hasn't been seen before.
- Ids are compared byte for byte, so the bank has to use one id for each phone and payee. Two Pix
  keys for one account would count as two new payees.
- A limit may be zero, but a payment is at least 0.01. A fraction of a cent is refused.
- An amount in an argument or in quotes can't have three digits after the point, since in Brazil
  5.000 is five thousand. A JSON number means what JSON says, so there 5.000 is five.
- Unknown fields are refused in the policy, and skipped in the history. One bad line in the history
  means no answer at all.
