#!/bin/sh
# Runs the built program, $PROGRAM, on a history of a million events.
set -eu

scratch=$(mktemp -d)
trap 'rm -rf "$scratch"' EXIT
cd "$scratch"

cat > policy.json <<'END'
{
  "time_zone": "America/Sao_Paulo",
  "night": { "from": "20:00", "until": "06:00" },
  "limits": {
    "single": { "start": 3000, "wait": "24h" },
    "daily": { "start": 9000, "wait": "24h" },
    "nightly": { "start": 5000.01, "wait": "48h" },
    "monthly": { "start": 20000, "wait": "24h" }
  },
  "new_phone": [],
  "new_payee": []
}
END

# Half are payments of a cent, each to a new payee. The rest are requests from a stolen phone, and
# from one that keeps starting its wait again.
awk 'BEGIN {
  at = "\"at\":\"2027-01-07T23:00:00-03:00\""
  pay = "{\"type\":\"payment\"," at ",\"amount\":0.01,\"phone\":\"mine\",\"payee\":\"p%d\"}\n"
  ask = "{\"type\":\"request\"," at ",\"limit\":\"nightly\",\"amount\":9000,\"phone\":\"%s\"}\n"
  print "{\"type\":\"stolen\"," at ",\"phone\":\"taken\"}"
  for (i = 0; i < 500000; i++) {
    printf pay, i
    printf ask, (i % 2 ? "taken" : "mine")
  }
}' > history.jsonl

cooloff() { "$PROGRAM" policy.json history.jsonl "$@" --at 2027-01-08T01:00:00-03:00; }

cooloff check 0.01 --phone mine --payee ana > out
grep -qx 'yes: nightly binds, with 0.01 left' out

code=0
cooloff check 0.02 --phone mine --payee ana > out || code=$?
test "$code" = 1

cooloff status > out
grep -q '^nightly  *5000.01  *5000.00  *0.01  *9000.00 at 2027-01-09T23:00:00-03:00$' out

cooloff changes > out
test "$(grep -c refused out)" = 250000
test "$(grep -c replaced out)" = 249999
test "$(grep -c pending out)" = 1
