// These tests run the real main on a simulated machine.
import tasks
import server/scenarios { CommandResult, run_command }
import ../samples { Typed }

const policy_json: Str = embed "../../example/policy.json"
const history_lines: Str = embed "../../example/history.jsonl"
const tonight = "--at 2027-01-07T21:00:00-03:00"

fn with_files(scene: fn()) {
  files = [("policy", policy_json), ("history", history_lines)]
  scenarios.run(main, autostart: false, files: files.map(x => (x.0, x.1.bytes)), scene)
}

fn cooloff(arguments: Str) -> CommandResult { run_command("policy history {arguments}") }

fn refusal(message: Str) -> CommandResult {
  CommandResult { exit_code: 2, stderr: "cooloff: {message}\n" }
}

test "status shows what's used and pending" with scenarios {
  expected = """
    limit      amount    used      left  pending
    single    3000.00    0.00   3000.00
    daily     6000.00  349.90   5650.10
    nightly    600.00  349.90    250.10
    monthly  20000.00  349.90  19650.10  25000.00 at 2027-01-08T10:00:00-03:00

    """
  with_files(() => {
    expect cooloff("status {tonight}") == CommandResult { stdout: expected }
  })
}

test "changes shows what became of each request" with scenarios {
  expected = """
    limit      amount  asked at                   phone  outcome
    single    4000.00  2026-12-20T10:00:00-03:00  pixel  canceled at 2026-12-20T15:00:00-03:00
    daily     6000.00  2026-12-10T10:00:00-03:00  pixel  matured at 2026-12-11T10:00:00-03:00
    nightly  15000.00  2027-01-05T21:00:00-03:00  pixel  voided at 2027-01-05T22:30:00-03:00: phone was stolen
    nightly    600.00  2027-01-06T11:00:00-03:00  moto   applied at once
    monthly  25000.00  2027-01-07T10:00:00-03:00  moto   pending: due at 2027-01-08T10:00:00-03:00

    """
  with_files(() => {
    expect cooloff("changes {tonight}") == CommandResult { stdout: expected }
  })
}

test "check allows the last cent, and exits with 1 for one more" with scenarios {
  details = """
    nightly binds, with 250.10 left

    limit               amount    used      left
    single             3000.00    0.00   3000.00
    daily              6000.00  349.90   5650.10
    nightly             600.00  349.90    250.10
    monthly           20000.00  349.90  19650.10
    new-phone-single    800.00    0.00    800.00
    new-phone-daily    2000.00  349.90   1650.10
    new-payee-single    500.00    0.00    500.00
    new-payee-daily     700.00    0.00    700.00

    """
  with_files(() => {
    expect cooloff("check 250.10 --phone moto --payee bia {tonight}")
      == CommandResult { stdout: "yes: {details}" }
    expect cooloff("check 250.11 --phone moto --payee bia {tonight}")
      == CommandResult { exit_code: 1, stdout: "no: {details}" }

    stolen = cooloff("check 0.01 --phone pixel --payee ana {tonight}")
    expect stolen.exit_code == 1
    expect stolen.stdout.starts_with("no: stolen-phone binds, with 0.00 left\n")
  })
}

test "with no --at, the answer is for the present" with scenarios {
  with_files(() => {
    asked = Clock.now() - 23h
    scenarios.write_file(
      "history",
      "\{\"type\":\"request\",\"at\":\"{asked}\",\"limit\":\"daily\",\"amount\":9000,\"phone\":\"a\"\}",
    )
    expect cooloff("changes").stdout.contains("pending")
    _ = tasks.sleep(1h)
    expect cooloff("changes").stdout.contains("matured")
  })
}

test "a wait that ends after the last date is still pending" with scenarios {
  with_files(() => {
    scenarios.write_file("policy", policy_json.replace("24h", "30000y"))
    expect cooloff("changes --at 9999-12-31T23:59:59Z").stdout
      .contains("pending: due after the year 9999")
  })
}

test "bad input gets no answer, and exits with 2" with scenarios {
  with_files(() => {
    expect run_command("policy lost status") == refusal(`"lost": no such file or folder`)
    expect cooloff("status --at 2027-01-07T20:00:00-03:00")
      == refusal("the time asked about is earlier than the last event")
    expect cooloff("check 0 --phone a --payee b")
      == refusal("AMOUNT: must be at least 0.01 (see --help)")
    expect cooloff("check 1 --phone= --payee b") == refusal("--phone can't be empty")
    expect cooloff("check 1 --phone a --payee=") == refusal("--payee can't be empty")

    scenarios.write_file("history", "\n{history_lines}{history_lines}")
    expect cooloff("status") == refusal("history: line 11: is earlier than the last event")

    scenarios.write_file("history", history_lines.replace("120.00", "92233720368547758.07"))
    expect cooloff("status")
      == refusal("history: line 9: makes the total of all payments too large to count")

    scenarios.write_file("policy", "[]")
    expect cooloff("status") == refusal("policy: must be an object")
  })
}

test "5.000, which is five thousand in Brazil, isn't checked as five" with scenarios {
  with_files(() => {
    expect cooloff("check 5.000 --phone moto --payee ana {tonight}") == refusal(
      "AMOUNT must be a number with at most 2 decimal places and no thousands separator (see --help)"
    )
  })
}

test "the command takes an amount as it was meant, or not at all" (typed: Typed) with scenarios {
  with_files(() => {
    // Tonight, 250.10 is left.
    expected: u8 = if typed.reais() <= 250.10 { 0 } else { 1 }
    expect cooloff("check {typed.plain()} --phone moto --payee ana {tonight}").exit_code == expected
    expect cooloff("check {typed.brazilian()} --phone moto --payee ana {tonight}").exit_code
      == if typed.brazilian() == typed.plain() { expected } else { 2 }
  })
}

// Changes one byte of the input, or cuts the input off there.
fn damage(text: Str, position: u16, new_byte: u8?) -> List<u8> {
  var bytes = copy text.bytes
  index = Int(position) % bytes.size
  if new_byte is some(byte) { bytes[index] = byte } else { bytes.truncate(index) }
  bytes
}

test "damaged input never causes a panic" (position: u16, new_byte: u8?, in_policy: Bool) {
  account = if in_policy {
    load(damage(policy_json, position, new_byte), history_lines) catch _ { return }
  } else {
    load(policy_json, damage(history_lines, position, new_byte)) catch _ { return }
  }

  now = account.last_event_at else Moment.epoch()
  check = Check { amount: ReaisText { reais: 1 }, phone: "a", payee: "b" }
  for command in [Command.status, :changes, :check(check)] {
    expect not answer(account, command, now).text.is_empty()
  }
}
