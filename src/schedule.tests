const now = Moment.epoch()

fn checks_on(steps: [Step]) -> List<Check> { steps.map(step => Check { step, ready_at: now }) }

// Returns the fewest whole minutes in which checks of 4 minutes all fit.
fn minutes_needed(checks: [Check], checkers: [Checker]) -> Int? {
  for minutes in 0..100 {
    if all_fit(checks, checkers, 4m, now + minutes * 1m) { return minutes }
  }

  none
}

test "checks are shared among those who can do them" {
  both = Checker { steps: [1, 2], free_at: now }
  only_first = Checker { steps: [1], free_at: now }
  expect minutes_needed([], []) == 0
  expect minutes_needed(checks_on([1, 1, 1, 1]), [both, only_first]) == 8
  expect minutes_needed(checks_on([2, 2, 2, 1]), [both, only_first]) == 12
  expect minutes_needed(checks_on([2]), [only_first]) is none
}

test "a check waits for its assistant and for its student" {
  busy = Checker { steps: [1], free_at: now + 6m }
  free = Checker { steps: [1], free_at: now }
  expect minutes_needed(checks_on([1, 1, 1]), [busy, free]) == 10
  expect minutes_needed([Check { step: 1, ready_at: now + 7m }], [busy, free]) == 11
}
