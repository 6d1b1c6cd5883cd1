// Facts that the proof of all_fit cites.

part of schedule

// How many checks on a step there's room for, if none starts before `from`.
spec fn room_for(
  checkers: [Checker],
  step: Step,
  from: Moment,
  length: Duration,
  deadline: Moment,
) -> Int {
  checkers.sum(checker => {
    if checker.steps.has(step) {
      room_between(max(checker.free_at, from), deadline, length)
    } else {
      0
    }
  })
}

proof fn room_when_all_are_free(
  checkers: [Checker],
  step: Step,
  from: Moment,
  length: Duration,
  deadline: Moment,
) {
  claim if checkers.all(checker => checker.free_at <= from) {
    room_for(checkers, step, from, length, deadline)
      == checkers.count(checker => checker.steps.has(step)) * room_between(from, deadline, length)
  }
}

proof fn room_when_all_are_full(
  checkers: [Checker],
  step: Step,
  from: Moment,
  length: Duration,
  deadline: Moment,
) {
  claim if checkers.all(
    checker => not checker.steps.has(step) or deadline - max(checker.free_at, from) < length
  ) {
    room_for(checkers, step, from, length, deadline) == 0
  }
}

proof fn check_takes_one_length(before: Moment, after: Moment, length: Duration, deadline: Moment) {
  claim if after - before <= length {
    room_between(after, deadline, length) + 1 >= room_between(before, deadline, length)
  }
}

// Giving a check to one checker takes up the room for one check on its step. It takes up no more
// than that on any step, counting from when its student is free.
proof fn booking_takes_room(
  before: [Checker],
  after: [Checker],
  at: Int,
  check: Check,
  length: Duration,
  deadline: Moment,
) {
  require 0 <= at < before.size, before[at].steps.has(check.step), length > 0s
  require deadline - max(before[at].free_at, check.ready_at) >= length
  require after == before.with_item_at(at, Checker {
    ..before[at],
    free_at: max(before[at].free_at, check.ready_at) + length,
  })

  claim every steps: List<Step> {
    capacity(after, steps, length, deadline) + Int(steps.has(check.step))
      <= capacity(before, steps, length, deadline)
  }

  claim every from: Moment {
    every step: Step {
      if check.ready_at <= from {
        room_for(after, step, from, length, deadline) + 1
          >= room_for(before, step, from, length, deadline)
      }
    }
  } by {
    check_takes_one_length(
      max(before[at].free_at, from),
      max(after[at].free_at, from),
      length,
      deadline,
    )
  }
}
