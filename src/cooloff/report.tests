import ../samples { account_after, asks, local }

fn daily_row(account: Account, now: Moment) -> Text {
  status(account, now).lines()[2].words().list().join(" ")
}

// One increase is replaced by a smaller one, and then a stolen phone asks for more than either.
fn contested() -> Account {
  account_after([
    asks("2027-01-07T10:00", :daily, 8000),
    asks("2027-01-07T11:00", :daily, 6000),
    :stolen("taken", local("2027-01-07T12:00")),
    asks("2027-01-07T13:00", :daily, 9000, "taken"),
  ])
}

test "status shows the increase that will arrive, until it does" {
  due = local("2027-01-08T11:00")
  expect daily_row(contested(), due - 1us)
    == "daily 5000.00 0.00 5000.00 6000.00 at 2027-01-08T11:00:00-03:00"
  expect daily_row(contested(), due) == "daily 6000.00 0.00 6000.00"
}

test "status shows nothing pending once the increase is stopped" {
  at = "2027-01-07T14:00"
  var account = contested()
  account.record(
    each(asks(at, :daily, 5000), :cancellation(:daily, local(at)), :stolen("mine", local(at)))
  )
  expect daily_row(account, local(at)) == "daily 5000.00 0.00 5000.00"
}

test "a due time is shown on the clock as it will be then" {
  account = account_after([asks("2018-11-03T12:00", :daily, 6000)])
  expect daily_row(account, local("2018-11-03T12:00"))
    == "daily 5000.00 0.00 5000.00 6000.00 at 2018-11-04T13:00:00-02:00"
}

test "changes says which requests were replaced or refused" {
  expected = """
    limit   amount  asked at                   phone  outcome
    daily  8000.00  2027-01-07T10:00:00-03:00  mine   replaced at 2027-01-07T11:00:00-03:00
    daily  6000.00  2027-01-07T11:00:00-03:00  mine   pending: due at 2027-01-08T11:00:00-03:00
    daily  9000.00  2027-01-07T13:00:00-03:00  taken  refused: phone was stolen

    """
  expect changes(contested(), local("2027-01-07T13:00")) == expected
}

test "a phone's id can't add a row to the list" {
  account = account_after([asks("2027-01-07T10:00", :daily, 8000, "a\ndaily 1.00")])
  expect changes(account, local("2027-01-07T13:00")).lines().size == 2
}
