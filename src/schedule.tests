const now = Moment.epoch()

fn checks_on(steps: [Step]) -> List<Check> { steps.map(step => Check { step, ready_at: now }) }

// Returns the fewest whole minutes in which checks of 4 minutes all fit.
fn minutes_needed(checks: [Check], checkers: [Checker]) -> Int? {
  for minutes in 0..100 {
    if all_fit(checks, checkers, 4m, now + minutes * 1m) { return minutes }
  }

  none
}

test "checks are shared among those who can do them" {
  both = Checker { steps: [1, 2], free_at: now }
  only_first = Checker { steps: [1], free_at: now }
  expect minutes_needed([], []) == 0
  expect minutes_needed(checks_on([1, 1, 1, 1]), [both, only_first]) == 8
  expect minutes_needed(checks_on([2, 2, 2, 1]), [both, only_first]) == 12
  expect minutes_needed(checks_on([2]), [only_first]) is none
}

test "a check waits for its assistant and for its student" {
  busy = Checker { steps: [1], free_at: now + 6m }
  free = Checker { steps: [1], free_at: now }
  expect minutes_needed(checks_on([1, 1, 1]), [busy, free]) == 10
  expect minutes_needed([Check { step: 1, ready_at: now + 7m }], [busy, free]) == 11
}

const anyone = Checker { steps: [1, 2, 3], free_at: now }
const three_checks = Check { step: 1, later_steps: [2, 3], ready_at: now }

test "one student's checks follow one another, however many assistants are free" {
  expect minutes_needed([Check { ..three_checks, ready_at: now + 1m }], [anyone; 3]) == 13
}

test "different students' checks fill the assistants' time side by side" {
  expect minutes_needed([Check { step: 1, later_steps: [2], ready_at: now }; 3], [anyone; 2]) == 12
}

test "a student who isn't free yet holds up nobody's later checks" {
  expect minutes_needed([Check { step: 1, ready_at: now + 12m }, three_checks], [anyone]) == 16
}

test "a student joins the back of the line after each check, though going first would be quicker" {
  checks = checks_on([1, 1]) + [three_checks] + checks_on([1, 1, 1])
  expect minutes_needed(checks, [anyone; 2]) == 20
}
