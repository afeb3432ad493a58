import ./basics { Reais }
import ./samples { Typed, asks, local, pays, wary_policy }

const policy_json: Str = embed "../example/policy.json"

const payment_json =
  `{"type":"payment","at":"2027-01-07T15:00:00Z","amount":0.10,"phone":"mine","payee":"ana"}`

fn policy_problem(from: Str, to: Str) -> Text {
  _ = parse_policy(policy_json.replace(from, to)) catch e { return e.reason }
  "none"
}

fn event_problem(from: Str, to: Str) -> Text {
  _ = parse_history("\n{payment_json.replace(from, to)}") catch e { return e.reason }
  "none"
}

test "a policy is read" {
  policy = parse_policy(policy_json)
  expect policy.calendar.night == wary_policy().calendar.night
  expect policy.calendar.zone.name() == "America/Sao_Paulo"
  expect policy.limits == wary_policy().limits
  expect policy.new_phone == wary_policy().new_phone
  expect policy.new_payee == wary_policy().new_payee
}

test "each kind of event is read, with blank lines, CR LF and other fields skipped" {
  history = parse_history(
    [
      `{"type":"request","at":"2027-01-07T12:00:00-03:00","limit":"daily","amount":0,"phone":"mine"}`,
      " ",
      `{"id":7,"type":"cancellation","at":"2027-01-07T12:00:00-03:00","limit":"nightly"}`,
      payment_json,
      `{"type":"stolen","at":"2027-01-07T12:00:00-03:00","phone":"mine"}`,
    ].join("\r\n")
  )
  expect history.line_numbers == [1, 3, 4, 5]
  expect history.events == [
    asks("2027-01-07T12:00", :daily, 0),
    :cancellation(:nightly, local("2027-01-07T12:00")),
    pays("2027-01-07T12:00", 0.10),
    :stolen("mine", local("2027-01-07T12:00")),
  ]
}

test "a bad policy is refused, with where and why" {
  bad_wait = `"limits.nightly.wait": must be a length of time, such as 24h or 7d, and not negative`
  expect policy_problem("48h", "-48h") == bad_wait
  expect policy_problem("48h", "48") == bad_wait
  expect policy_problem("06:00", "20:00") == `"night": must not begin and end at the same time`
  expect policy_problem("Sao_Paulo", "Atlantis")
    == `"time_zone": must be a zone's name, such as America/Sao_Paulo`
  expect policy_problem("new_payee", "new_payees")
    == "line 14: new_payees isn't allowed here. Did you mean new_payee?"
  expect policy_problem("500.00", "0") == `"new_payee[0].single": must be at least 0.01`
  expect policy_problem("3000.00", "-1") == `"limits.single.start": can't be negative`
}

test "a bad event is refused, and no amount is rounded" {
  expect event_problem("0.10", "0.101")
    == `line 2: "amount": must have at most 2 digits after the point`
  expect event_problem("0.10", each("0", "-5")) == `line 2: "amount": must be at least 0.01`
  expect event_problem("0.10", "1e30") == `line 2: "amount": is out of range`
  expect event_problem("0.10", `1,"amount":2`) == `line 2: "amount": appears twice`
  expect event_problem("00Z", "00")
    == `line 2: "at": must be a date and time, such as 2026-01-02T03:04:05Z`
  expect event_problem("mine", "") == `line 2: "phone": can't be empty`
  expect event_problem("payee", "paye") == `line 2: "payee": is needed`
  expect event_problem("payment", "refund")
    == `line 2: "type": must be request, cancellation, payment or stolen`
  expect event_problem("\}", "") == "line 2: must be JSON, but ends too soon"
}

test "5.000 in quotes, which is five thousand in Brazil, isn't read as five" {
  reason = "must be a number with at most 2 decimal places and no thousands separator"
  expect event_problem("0.10", `"5.000"`) == "line 2: \"amount\": {reason}"
  expect policy_problem("5000.00", `"5.000"`) == "\"limits.daily.start\": {reason}"
}

type AmountField = start | step_single | step_daily | request | payment

// Returns what this JSON is read as in that field, or none if it's refused.
fn read_in(field: AmountField, value: Str) -> Reais? {
  event_json = payment_json.replace("0.10", value).replace(`"payee":"ana"`, `"limit":"daily"`)
  {
    match field {
      :start => parse_policy(policy_json.replace("3000.00", value)).limits.single.start
      :step_single => parse_policy(policy_json.replace("500.00", value)).new_payee[0].single
      :step_daily => parse_policy(policy_json.replace("700.00", value)).new_payee[0].daily
      :request => amount_of(parse_event(event_json.replace("payment", "request")))
      :payment => amount_of(parse_event(payment_json.replace("0.10", value)))
    }
  } catch _ {
    none
  }
}

fn amount_of(event: Event) -> Reais {
  match event {
    :request(_, request) => request.amount
    :payment(payment) => payment.amount
    :cancellation(_, _) | :stolen(_, _) => panic("it has no amount")
  }
}

test "every field takes an amount as it was meant, or not at all" (typed: Typed) {
  field = each(AmountField.all)
  expect read_in(field, typed.plain()) == typed.reais()
  expect read_in(field, json.quote(typed.plain())) == typed.reais()
  expect read_in(field, json.quote(typed.brazilian()))
    == if typed.brazilian() == typed.plain() { typed.reais() } else { none }

  // A number without quotes means what JSON says, however many zeros it ends with.
  expect read_in(field, "{typed.reais()}0") == typed.reais()
}

// Each value is already JSON.
fn fields(event: Event) -> List<(Text, Text)> {
  match event {
    :request(kind, request) => [
      ("type", `"request"`),
      ("limit", json.encode(kind.name)),
      ("amount", "{request.amount}"),
      ("phone", json.encode(request.phone)),
    ]
    :cancellation(kind, _) => [("type", `"cancellation"`), ("limit", json.encode(kind.name))]
    :payment(payment) => [
      ("type", `"payment"`),
      ("amount", "{payment.amount}"),
      ("phone", json.encode(payment.phone)),
      ("payee", json.encode(payment.payee)),
    ]
    :stolen(phone, _) => [("type", `"stolen"`), ("phone", json.encode(phone))]
  }
}

fn object_json(members: [(Text, Text)]) -> Text {
  "\{{members.map(((name, value)) => "\"{name}\":{value}").join(",")}\}"
}

fn event_line(event: Event, offset: time.Offset) -> Text {
  at = time.Timestamp.of(event.at()).format_with_offset(offset)
  object_json([("at", json.quote(at))] + fields(event))
}

test "every event reads back, to the cent and the microsecond" (
  events: List<Event>,
  offset: time.Offset,
) {
  // RFC 3339 can't write a time outside the years 0 to 9999.
  written = events.filter(event => time.min_millis <= event.at().ms() <= time.max_millis)
  expect parse_history(written.map(event => event_line(event, offset)).join("\n")).events == written
}

fn terms_json(terms: Terms) -> Text {
  json.object().put("start", terms.start).put("wait", time.format_duration(terms.wait)).finish()
}

fn steps_json(steps: [Step]) -> Text {
  items = steps.map(
    step => json.object()
      .put("until", time.format_duration(step.until))
      .put("single", step.single)
      .put("daily", step.daily)
      .finish()
  )
  "[{items.join(",")}]"
}

test "every policy reads back, with each amount and wait in its own place" (
  night: Night,
  limits: PerKind<Terms>,
  new_phone: List<Step>,
  new_payee: List<Step>,
) {
  policy = parse_policy(object_json([
    ("time_zone", `"America/Manaus"`),
    ("night", object_json([("from", "\"{night.from}\""), ("until", "\"{night.until}\"")])),
    ("limits", object_json(Kind.all.map(kind => (Text(kind.name), terms_json(limits.of(kind)))))),
    ("new_phone", steps_json(new_phone)),
    ("new_payee", steps_json(new_payee)),
  ]))
  expect policy.calendar.zone.name() == "America/Manaus" and policy.calendar.night == night
  expect policy.limits == limits
  expect policy.new_phone == new_phone and policy.new_payee == new_payee
}
