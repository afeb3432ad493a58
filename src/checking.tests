import ./account { Account }
import ./basics { Amount, Money, Payee, Phone }
import ./decision { Rule }
import ./samples { account_after, asks, local, pays }
import ./spending { Payment }

// Expects that exactly this much may go, because of this rule.
fn expect_left(
  account: Account,
  at: Str,
  left: Money,
  rule: Rule,
  phone: Phone = "mine",
  payee: Payee = "ana",
) {
  payment = Payment { at: local(at), amount: left + 0.01, phone, payee }
  refused = account.check(payment)
  expect not refused.may_go
  expect (refused.binding.rule, refused.binding.remaining()) == (rule, left)
  if left > 0 {
    expect account.check(Payment { ..payment, amount: left }).may_go
  }
}

test "the limit that leaves the least binds" {
  expect_left(account_after([]), "2027-01-07T12:00", 3000, :customer(:single))

  account = account_after([pays("2027-01-07T11:00", 2999.99)])
  expect_left(account, "2027-01-07T12:00", 2000.01, :customer(:daily))
  expect_left(account, "2027-01-07T20:00", 1000, :customer(:nightly))
}

test "midnight doesn't renew the night's limit" {
  account = account_after([pays("2027-01-31T23:59", 999.99)])
  expect_left(account, "2027-02-01T00:01", 0.01, :customer(:nightly))
  expect_left(account, "2027-02-01T06:00", 3000, :customer(:single))
  expect_left(account, "2027-02-01T20:00", 1000, :customer(:nightly))
  expect account.allowance(:nightly, local("2027-02-01T12:00")).used == 0
}

test "a payment over its limits still counts in full" {
  account = account_after([pays("2027-01-07T12:00", 19_999.50)])
  expect_left(account, "2027-01-31T12:00", 0.50, :customer(:monthly))
  expect_left(account, "2027-02-01T12:00", 3000, :customer(:single))
}

test "a cut to less than is used leaves nothing" {
  account = account_after([pays("2027-01-07T11:00", 800), asks("2027-01-07T12:00", :daily, 500)])
  expect_left(account, "2027-01-07T12:00", 0, :customer(:daily))
  expect account.allowance(:daily, local("2027-01-07T12:00")).used == 800
}

test "of limits that tie, the first binds" {
  account = account_after([pays("2027-01-07T11:00", 2000)])
  expect_left(account, "2027-01-07T12:00", 3000, :customer(:single))
}

test "a stolen phone can't pay, and another still can" {
  account = account_after([:stolen("taken", local("2027-01-07T12:00"))])
  expect_left(account, "2027-01-07T12:00", 0, :stolen_phone, phone: "taken")
  expect_left(account, "2027-01-07T12:00", 3000, :customer(:single))
}
