const first_day = Step { until: 24h, single: 200, daily: 1000 }
const first_week = Step { until: 168h, single: 500, daily: 2000 }

test "each step ends at its exact age, in whatever order they're listed" {
  steps = each([first_day, first_week], [first_week, first_day])
  expect caps_at(steps, 0s) == Caps { single: 200, daily: 1000 }
  expect caps_at(steps, 24h - 1us) == Caps { single: 200, daily: 1000 }
  expect caps_at(steps, 24h) == Caps { single: 500, daily: 2000 }
  expect caps_at(steps, 168h) is none
}

test "a stricter later step holds from the start" {
  strict = Step { ..first_week, daily: 300 }
  expect caps_at([first_day, strict], 0s) == Caps { single: 200, daily: 300 }
}

test "with no steps, trust is full at once" { expect caps_at([], 0s) is none }
