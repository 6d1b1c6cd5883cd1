// Works out whether some checks can all be done by a deadline.

must only panic explicitly

import ./queue { Step }

// An assistant, with the steps that they can check.
pub data Checker { steps: List<Step>, free_at: Moment }

// A check that's still to be done, which can't start until its student is free.
pub data Check { step: Step, ready_at: Moment }

// Plays the checks out as the lab would, by giving each in turn to the first assistant who's free
// and can do it. A cleverer plan might fit where this doesn't, but the lab wouldn't follow it.
pub fn all_fit(checks: [Check], checkers: [Checker], length: Duration, deadline: Moment) -> Bool {
  proved require length > 0s
  claim if result {
    every check in checks { someone_has_time(check.step, checkers, length, deadline) }
  }

  // However the steps are chosen, those who can check any of them have room for all their checks.
  claim if result {
    every steps: List<Step> {
      checks.count(check => steps.has(check.step)) <= capacity(checkers, steps, length, deadline)
    }
  }

  var plan = copy checkers
  for done, check in checks {
    invariant every steps: List<Step> {
      checks[..done].count(each => steps.has(each.step)) + capacity(plan, steps, length, deadline)
        <= capacity(checkers, steps, length, deadline)
    }

    invariant every i in 0..plan.size {
      plan[i].steps == checkers[i].steps and plan[i].free_at >= checkers[i].free_at
    }

    at = plan.find_min_by(other => (not other.steps.has(check.step), other.free_at))
      else return false
    checker = plan[at]
    start = max(checker.free_at, check.ready_at)
    if not checker.steps.has(check.step) or deadline - start < length { return false }
    prove every steps: List<Step> {
      capacity(
        plan.with_item_at(at, Checker { ..checker, free_at: start + length }),
        steps,
        length,
        deadline,
      ) + Int(steps.has(check.step)) <= capacity(plan, steps, length, deadline)
    } by {
      booking_takes_room(plan, at, check.step, start, steps, length, deadline)
    }

    plan[at].free_at = start + length
  }

  true
}

pub spec fn someone_has_time(
  step: Step,
  checkers: [Checker],
  length: Duration,
  deadline: Moment,
) -> Bool {
  any checker in checkers {
    checker.steps.has(step) and deadline - checker.free_at >= length
  }
}

// How many whole checks fit between two moments.
pub spec fn room_between(from: Moment, until: Moment, length: Duration) -> Int {
  claim result >= 0

  if from >= until or length <= 0s { 0 } else { (until - from).micros() / length.micros() }
}

// How many checks there's room for, among those who can do any of the steps.
pub spec fn capacity(
  checkers: [Checker],
  steps: [Step],
  length: Duration,
  deadline: Moment,
) -> Int {
  claim result >= 0

  checkers.sum(checker => {
    if checker.steps.any(step => steps.has(step)) {
      room_between(checker.free_at, deadline, length)
    } else {
      0
    }
  })
}

proof fn check_takes_room(free_at: Moment, start: Moment, length: Duration, deadline: Moment) {
  require length > 0s, free_at <= start, deadline - start >= length
  claim room_between(start + length, deadline, length) < room_between(free_at, deadline, length)
}

proof fn booking_takes_room(
  plan: [Checker],
  at: Int,
  step: Step,
  start: Moment,
  steps: [Step],
  length: Duration,
  deadline: Moment,
) {
  require 0 <= at < plan.size, plan[at].steps.has(step)
  require length > 0s, plan[at].free_at <= start, deadline - start >= length
  claim capacity(
    plan.with_item_at(at, Checker { ..plan[at], free_at: start + length }),
    steps,
    length,
    deadline,
  ) + Int(steps.has(step)) <= capacity(plan, steps, length, deadline)

  check_takes_room(plan[at].free_at, start, length, deadline)
}
