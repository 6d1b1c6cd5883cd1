// Works out whether some checks can all be done by a deadline.

part schedule_lemmas

must only panic explicitly

import ./queue { Step }

// An assistant, with the steps that they can check.
pub data Checker { steps: List<Step>, free_at: Moment }

// A check that's still to be done, which can't start until its student is free.
pub data Check { step: Step, ready_at: Moment }

// Plays the checks out as the lab would, by giving each in turn to the first assistant who's free
// and can do it. A cleverer plan might fit where this doesn't, but the lab wouldn't follow it.
pub fn all_fit(checks: [Check], checkers: [Checker], length: Duration, deadline: Moment) -> Bool {
  proved require length > 0s
  claim if result {
    every check in checks { someone_has_time(check.step, checkers, length, deadline) }
  }

  claim if result {
    every check in checks { deadline - check.ready_at >= length }
  }

  // However the steps are chosen, those who can check any of them have room for all their checks.
  claim if result {
    every steps: List<Step> {
      checks.count(check => steps.has(check.step)) <= capacity(checkers, steps, length, deadline)
    }
  }

  claim every from: Moment {
    if has_ample_room(checks, checkers, from, length, deadline) { result }
  }

  var plan = copy checkers
  for done, check in checks {
    // Once every student is free, a check takes up no more than its own length.
    invariant every from: Moment {
      every step: Step {
        if checks.all(each => each.ready_at <= from) {
          room_for(plan, step, from, length, deadline) + done
            >= room_for(checkers, step, from, length, deadline)
        }
      }
    }

    invariant every steps: List<Step> {
      checks[..done].count(each => steps.has(each.step)) + capacity(plan, steps, length, deadline)
        <= capacity(checkers, steps, length, deadline)
    }

    invariant every i in 0..plan.size {
      plan[i].steps == checkers[i].steps and plan[i].free_at >= checkers[i].free_at
    }

    at = plan.find_min_by(other => (not other.steps.has(check.step), other.free_at))
      else return false
    start = max(plan[at].free_at, check.ready_at)
    if not plan[at].steps.has(check.step) or deadline - start < length {
      prove every from: Moment { not has_ample_room(checks, checkers, from, length, deadline) } by {
        room_when_all_are_free(checkers, check.step, from, length, deadline)
        room_when_all_are_full(plan, check.step, from, length, deadline)
      }

      return false
    }

    spec before = plan
    plan[at].free_at = start + length
    proof booking_takes_room(before, plan, at, check, length, deadline)
  }

  true
}

pub spec fn someone_has_time(
  step: Step,
  checkers: [Checker],
  length: Duration,
  deadline: Moment,
) -> Bool {
  any checker in checkers {
    checker.steps.has(step) and deadline - checker.free_at >= length
  }
}

// How many whole checks fit between two moments.
pub spec fn room_between(from: Moment, until: Moment, length: Duration) -> Int {
  claim result >= 0

  if from >= until or length <= 0s { 0 } else { (until - from).micros() / length.micros() }
}

// How many checks there's room for, among those who can do any of the steps.
pub spec fn capacity(
  checkers: [Checker],
  steps: [Step],
  length: Duration,
  deadline: Moment,
) -> Int {
  claim result >= 0

  checkers.sum(checker => {
    if checker.steps.any(step => steps.has(step)) {
      room_between(checker.free_at, deadline, length)
    } else {
      0
    }
  })
}

// Everyone is free by `from`, and after that, those who can do any one of the checks have room
// between them for all the checks.
pub spec fn has_ample_room(
  checks: [Check],
  checkers: [Checker],
  from: Moment,
  length: Duration,
  deadline: Moment,
) -> Bool {
  checkers.all(checker => checker.free_at <= from) and every check in checks {
    team_size = checkers.count(checker => checker.steps.has(check.step))
    check.ready_at <= from and checks.size <= team_size * room_between(from, deadline, length)
  }
}
