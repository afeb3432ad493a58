// The library example from README.md, as it's written there, but for the scope in its import.
import cooloff { Account, Payment }
import ./samples { local }

const example_policy: Str = embed "../example/policy.json"
const example_history: Str = embed "../example/history.jsonl"

fn try_to_pay(policy_json: Str, history_lines: Str, payment: Payment) -> Bool {
  var account = Account(cooloff.parse_policy(policy_json))
  account.replay(cooloff.parse_history(history_lines).events)

  decision = account.check(payment)  // It also has `binding` and `allowances`.
  if decision.may_go { account.record(:payment(payment)) }
  decision.may_go
}

test "the example pays what's left of the night, and no more" {
  payment = Payment { at: local("2027-01-07T21:00"), amount: 250.10, phone: "moto", payee: "ana" }
  expect try_to_pay(example_policy, example_history, payment)
  expect not try_to_pay(example_policy, example_history, Payment { ..payment, amount: 250.11 })
}
