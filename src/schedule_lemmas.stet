// Facts that the proof of all_fit cites.

part of schedule

// How many checks on a step there's room for, if none starts before `from`.
spec fn room_for(
  checkers: [Checker],
  step: Step,
  from: Moment,
  length: Duration,
  deadline: Moment,
) -> Int {
  checkers.sum(checker => {
    if checker.steps.has(step) {
      room_between(max(checker.free_at, from), deadline, length)
    } else {
      0
    }
  })
}

proof fn room_when_all_are_free(
  checkers: [Checker],
  step: Step,
  from: Moment,
  length: Duration,
  deadline: Moment,
) {
  claim if checkers.all(checker => checker.free_at <= from) {
    room_for(checkers, step, from, length, deadline)
      == checkers.count(checker => checker.steps.has(step)) * room_between(from, deadline, length)
  }
}

proof fn room_when_all_are_full(
  checkers: [Checker],
  step: Step,
  from: Moment,
  length: Duration,
  deadline: Moment,
) {
  claim if checkers.all(
    checker => not checker.steps.has(step) or deadline - max(checker.free_at, from) < length
  ) {
    room_for(checkers, step, from, length, deadline) == 0
  }
}

proof fn check_takes_one_length(before: Moment, after: Moment, length: Duration, deadline: Moment) {
  claim if after - before <= length {
    room_between(after, deadline, length) + 1 >= room_between(before, deadline, length)
  }
}
