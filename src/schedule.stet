// Works out whether some checks can all be done by a deadline.

must only panic explicitly

import ./queue { Step }

// An assistant, with the steps that they can check.
pub data Checker { steps: List<Step>, free_at: Moment }

// A check that's still to be done, which can't start until its student is free.
pub data Check { step: Step, ready_at: Moment }

// Plays the checks out as the lab would, by giving each in turn to the first assistant who's free
// and can do it. A cleverer plan might fit where this doesn't, but the lab wouldn't follow it.
pub fn all_fit(checks: [Check], checkers: [Checker], length: Duration, deadline: Moment) -> Bool {
  proved require length > 0s
  claim if result {
    every check in checks { someone_has_time(check.step, checkers, length, deadline) }
  }

  var plan = copy checkers
  for check in checks {
    invariant every i in 0..plan.size {
      plan[i].steps == checkers[i].steps and plan[i].free_at >= checkers[i].free_at
    }

    edit checker =
      plan.min_by(other => (not other.steps.has(check.step), other.free_at)) else return false
    start = max(checker.free_at, check.ready_at)
    if not checker.steps.has(check.step) or deadline - start < length { return false }
    checker.free_at = start + length
  }

  true
}

pub spec fn someone_has_time(
  step: Step,
  checkers: [Checker],
  length: Duration,
  deadline: Moment,
) -> Bool {
  any checker in checkers {
    checker.steps.has(step) and deadline - checker.free_at >= length
  }
}
