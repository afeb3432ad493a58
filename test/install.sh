#!/bin/sh
# Adds the library to a new project, as a bank would, and runs a program that calls it.
set -eu

library=$PWD
scratch=$(mktemp -d)
trap 'rm -rf "$scratch"' EXIT
cd "$scratch"

stet new bank tool empty
cd bank
stet add "$library" bank/cooloff
cp "$library/example/policy.json" "$library/example/history.jsonl" src

cat > src/main.stet <<'END'
import bank/cooloff { Account, Payment, Request }

const policy_json: Str = embed "policy.json"
const history_lines: Str = embed "history.jsonl"

fn main() {
  var account = Account(cooloff.parse_policy(policy_json))
  account.replay(cooloff.parse_history(history_lines).events)
  at = account.last_event_at else panic("the history has events")
  account.record(:request(:nightly, Request { at, amount: 400, phone: "moto" }))

  decision = account.check(Payment { at, amount: 50.11, phone: "moto", payee: "ana" })
  Console.print("{decision.may_go} {decision.binding.remaining()}")
}
END

stet build --dev -o caller
test "$(./caller)" = "false 50.10"
