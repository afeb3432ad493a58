import ./account { Account }
import ./basics { Amount, Money, Payee, Phone }
import ./decision { Rule }
import ./samples { account_after, asks, local, pays, wary_policy }
import ./spending { Payment }

// Expects that exactly this much may go, because of this rule.
fn expect_left(
  account: Account,
  at: Str,
  left: Money,
  rule: Rule,
  phone: Phone = "mine",
  payee: Payee = "ana",
) {
  payment = Payment { at: local(at), amount: left + 0.01, phone, payee }
  refused = account.check(payment)
  expect not refused.may_go
  expect (refused.binding.rule, refused.binding.remaining()) == (rule, left)
  if left > 0 {
    expect account.check(Payment { ..payment, amount: left }).may_go
  }
}

test "the limit that leaves the least binds" {
  expect_left(account_after([]), "2027-01-07T12:00", 3000, :customer(:single))

  account = account_after([pays("2027-01-07T11:00", 2999.99)])
  expect_left(account, "2027-01-07T12:00", 2000.01, :customer(:daily))
  expect_left(account, "2027-01-07T20:00", 1000, :customer(:nightly))
}

test "midnight doesn't renew the night's limit" {
  account = account_after([pays("2027-01-31T23:59", 999.99)])
  expect_left(account, "2027-02-01T00:01", 0.01, :customer(:nightly))
  expect_left(account, "2027-02-01T06:00", 3000, :customer(:single))
  expect_left(account, "2027-02-01T20:00", 1000, :customer(:nightly))
  expect account.allowance(:nightly, local("2027-02-01T12:00")).used == 0
}

test "a payment over its limits still counts in full" {
  account = account_after([pays("2027-01-07T12:00", 19_999.50)])
  expect_left(account, "2027-01-31T12:00", 0.50, :customer(:monthly))
  expect_left(account, "2027-02-01T12:00", 3000, :customer(:single))
}

test "a cut to less than is used leaves nothing" {
  account = account_after([pays("2027-01-07T11:00", 800), asks("2027-01-07T12:00", :daily, 500)])
  expect_left(account, "2027-01-07T12:00", 0, :customer(:daily))
  expect account.allowance(:daily, local("2027-01-07T12:00")).used == 800
}

test "of limits that tie, the first binds" {
  account = account_after([pays("2027-01-07T11:00", 2000)])
  expect_left(account, "2027-01-07T12:00", 3000, :customer(:single))
}

test "a stolen phone can't pay, and another still can" {
  account = account_after([:stolen("taken", local("2027-01-07T12:00"))])
  expect_left(account, "2027-01-07T12:00", 0, :stolen_phone, phone: "taken")
  expect_left(account, "2027-01-07T12:00", 3000, :customer(:single))
}

test "a new phone earns trust a step at a time, from its first use" {
  account = account_after(
    [pays("2026-12-01T12:00", 10, "old"), asks("2027-01-07T12:00", :nightly, 900)],
    wary_policy(),
  )
  expect_left(account, "2027-01-08T11:59", 200, :new_phone_single)
  expect_left(account, "2027-01-08T12:00", 800, :new_phone_single)
  expect_left(account, "2027-01-14T12:00", 3000, :customer(:single))
  expect_left(account, "2027-06-01T12:00", 200, :new_phone_single, phone: "never used")
}

test "a new phone's day counts only its own payments" {
  account = account_after(
    [pays("2027-01-07T10:00", 900.01), pays("2027-01-07T11:00", 50, "other")],
    wary_policy(),
  )
  expect_left(account, "2027-01-07T12:00", 99.99, :new_phone_daily, payee: "bia")
}

test "a new payee's day counts payments from every phone, until it's trusted" {
  account = account_after(
    [
      pays("2026-12-01T12:00", 10),
      pays("2027-01-07T10:00", 400, payee: "bia"),
      pays("2027-01-07T11:00", 150, "other", "bia"),
    ],
    wary_policy(),
  )
  expect_left(account, "2027-01-07T12:00", 150, :new_payee_daily, payee: "bia")
  expect_left(account, "2027-01-10T09:59", 500, :new_payee_single, payee: "bia")
  expect_left(account, "2027-01-10T10:00", 3000, :customer(:single), payee: "bia")
}
