// cooloff: replays a customer's history under a bank's policy, and answers a question about it.

// No input may crash the program, so each sum and index here has to be proved.
must only panic explicitly

import cli
import cooloff { Account, Invalid, Payee, Payment, Phone, Problem, ReaisText }
import io
import system
import ./report

// Replays a customer's history of payment limits under a bank's policy.
data Options {
  policy: cli.File,   // the bank's policy, as JSON
  history: cli.File,  // the customer's events, as one JSON object on each line
  at: Moment?,        // when to answer for, such as 2027-01-07T21:00:00-03:00 (default: now)
  command: Command,
}

type Command =
  | status        // show each limit, how much is used and what's pending
  | changes       // list every request, and what became of it
  | check(Check)  // say whether a payment may go, and exit with 1 if not

type AmountText = ReaisText where it.reais > 0, "must be at least 0.01"

data Check {
  amount: AmountText,  // in reais, such as 250.10
  phone: Text,         // the phone that it's from
  payee: Text,         // who it's for
}

Options is cli.Cli {
  policy as "POLICY"
  history as "HISTORY"
  at as "--at TIME"
  command as "COMMAND"
}

Check is cli.Cli {
  amount as "AMOUNT", phone as "--phone ID", payee as "--payee ID"
}

data Answer { text: Text, exit_code: u8 = 0 }

fn load(policy_json: [u8], history_lines: [u8]) -> Account {
  // The account has the policy that was read, and every event that was read and no others.
  claim if succeeds {
    cooloff.parse_policy(policy_json) returns parsed and identical(result.policy, parsed)
  }

  claim if succeeds {
    cooloff.parse_history(history_lines) returns parsed and result.history == parsed.events
  }

  policy = cooloff.parse_policy(policy_json) catch e {
    fail Invalid { reason: "policy: {e.reason}" }
  }

  history = cooloff.parse_history(history_lines) catch e {
    fail Invalid { reason: "history: {e.reason}" }
  }

  var account = Account(policy)
  account.replay(history.events) catch e {
    fail Invalid { reason: "history: line {history.line_numbers[e.index]}: {explain(e.problem)}" }
  }

  account
}

fn explain(problem: Problem) -> Str {
  match problem {
    :before_last_event => "is earlier than the last event"
    :total_too_large => "makes the total of all payments too large to count"
  }
}

fn answer(account: Account, command: Command, now: Moment) -> Answer {
  // A script that reads only the exit code gets the account's decision on that very payment.
  claim if succeeds and command is :check(asked) {
    Phone.of(asked.phone) is some(from)
      and Payee.of(asked.payee) is some(to)
      and account.check(Payment {
        at: now,
        amount: asked.amount.reais,
        phone: from,
        payee: to,
      }) returns decided
      and result.exit_code == if decided.may_go { 0 } else { 1 }
  }

  match command {
    :status => Answer { text: report.status(account, now) }
    :changes => Answer { text: report.changes(account, now) }
    :check(check) => {
      phone = Phone.of(check.phone) else fail Invalid { reason: "--phone can't be empty" }
      payee = Payee.of(check.payee) else fail Invalid { reason: "--payee can't be empty" }
      decision = account.check(Payment { at: now, amount: check.amount.reais, phone, payee })
      Answer { text: report.verdict(decision), exit_code: if decision.may_go { 0 } else { 1 } }
    }
  }
}

fn run(options: Options) -> u8 {
  account = load(io.read(options.policy.path()), io.read(options.history.path()))
  now = options.at else Clock.now()
  reply = answer(account, options.command, now)
  io.write_stdout(reply.text)
  reply.exit_code
}

fn main() -> u8 {
  options = cli.read<Options>("cooloff") catch e { return cli.report(e) }
  run(options) catch e {
    message: Text = match e {
      Invalid(invalid) => invalid.reason
      Problem(problem) => "the time asked about {explain(problem)}"
      io.Error(error) => "{error}"
    }

    io.report(2, "cooloff: {system.unquoted_line(message)}")
  }
}
