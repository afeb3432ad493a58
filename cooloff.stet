// Replays a customer's history of payment limits under a bank's policy, and says whether a payment
// may go. This is all that callers can use. Start at Account, in src/account.stet.
pub module

// No input may crash a caller, so each sum and index in the library has to be proved.
must only panic explicitly

import ./src/account
import ./src/basics
import ./src/calendar
import ./src/decision
import ./src/input
import ./src/limit
import ./src/policy
import ./src/spending
import ./src/trust

pub type Reais = basics.Reais
pub type Money = basics.Money
pub type Amount = basics.Amount
pub type ReaisText = input.ReaisText
pub type Wait = basics.Wait
pub type Phone = basics.Phone
pub type Payee = basics.Payee

// What the bank decides.
pub type Policy = policy.Policy
pub type Kind = policy.Kind
pub type PerKind<T> = policy.PerKind<T>
pub type Terms = policy.Terms
pub type Step = trust.Step
pub type Calendar = calendar.Calendar
pub type Night = calendar.Night
pub type Periods = calendar.Periods

// What the customer has done.
pub type Account = account.Account
pub type Event = account.Event
pub type Request = limit.Request
pub type Payment = spending.Payment
pub type History = input.History

// An account's answers.
pub type Decision = decision.Decision
pub type Allowance = decision.Allowance
pub type Rule = decision.Rule
pub type Change = limit.Change
pub type Fate = limit.Fate

// What can go wrong.
pub type Invalid = input.Invalid
pub type Problem = account.Problem
pub type BadEvent = account.BadEvent

// Reads a policy from JSON.
pub fn parse_policy(source: [u8]) -> Policy fails Invalid { input.parse_policy(source) }

// Reads a history that has one JSON object on each line.
pub fn parse_history(source: [u8]) -> History fails Invalid { input.parse_history(source) }

// Reads one of those lines.
pub fn parse_event(line: [u8]) -> Event fails Invalid { input.parse_event(line) }
