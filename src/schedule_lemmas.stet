// Facts that the proof of all_fit cites. Most are for its claim that ample room is enough. A check
// only waits while its whole team is busy, so each one in the line stays on course to fit.

part of schedule

// A check starts once its assistant and its student are both free, and takes up the room for one.
proof fn check_takes_one_length(
  free_at: Moment,
  ready_at: Moment,
  length: Duration,
  deadline: Moment,
) {
  spec start = max(free_at, ready_at)
  spec room = room_between(start, deadline, length)

  require length > 0s

  claim room
    == min(room_between(free_at, deadline, length), room_between(ready_at, deadline, length))
  claim (room > 0) == (deadline - start >= length)
  claim if room > 0 { room_between(start + length, deadline, length) == room - 1 }
}

// How many checks' worth of time is already booked after the moment that leaves `room` for checks.
spec fn backlog(plan: [Checker], room: Int, length: Duration, deadline: Moment) -> Int {
  plan.sum(checker => max(room - room_between(checker.free_at, deadline, length), 0))
}

// While a check waits, everyone who can do it is working through the backlog.
proof fn waiting_clears_backlog(
  plan: [Checker],
  step: Step,
  room: Int,
  room_after: Int,
  length: Duration,
  deadline: Moment,
) {
  require room_after <= room
  require every checker in plan {
    room_after == room
      or not checker.steps.has(step)
      or room_between(checker.free_at, deadline, length) <= room_after
  }

  claim backlog(plan, room_after, length, deadline) + team_for(plan, step) * (room - room_after)
    <= backlog(plan, room, length, deadline)
}

// What's the same for every check that's played out. `room` is for checks from when all are free.
spec data Terms { team_size: Int, room: Int, length: Duration, deadline: Moment }

spec fn Terms.room_for(self, check: Check) -> Int {
  min(room_between(check.ready_at, @deadline, @length), @room)
}

// From when its student is free, a check's team has ample room for the backlog and all that's left.
spec fn Terms.is_on_course(self, check: Check, left: Int, plan: [Checker]) -> Bool {
  opaque
  room = @room_for(check)
  total = left + backlog(plan, room, @length, @deadline)
  is_ample(@team_size, room, total, check.later_steps.size)
}

// The checker at `at` is the first who's free and can do the check, if anyone can.
spec fn is_first_free(plan: [Checker], at: Int, step: Step) -> Bool {
  0 <= at < plan.size and every other in plan {
    not other.steps.has(step) or (plan[at].steps.has(step) and plan[at].free_at <= other.free_at)
  }
}

spec fn end_of(plan: [Checker], at: Int, check: Check, length: Duration) -> Moment {
  require 0 <= at < plan.size

  max(plan[at].free_at, check.ready_at) + length
}

// `after` is the plan once the checker at `at` has been given the check, for which they have time.
spec fn is_booked(
  before: [Checker],
  after: [Checker],
  at: Int,
  check: Check,
  length: Duration,
  deadline: Moment,
) -> Bool {
  length > 0s
    and 0 <= at < before.size
    and before[at].steps.has(check.step)
    and deadline - max(before[at].free_at, check.ready_at) >= length
    and after == before.with_item_at(at, Checker {
      ..before[at],
      free_at: end_of(before, at, check, length),
    })
}

proof fn booking_takes_room(
  before: [Checker],
  after: [Checker],
  at: Int,
  check: Check,
  length: Duration,
  deadline: Moment,
) {
  require is_booked(before, after, at, check, length, deadline)
  claim every steps: List<Step> {
    capacity(after, steps, length, deadline) + Int(steps.has(check.step))
      <= capacity(before, steps, length, deadline)
  }

  claim every step: Step { team_for(after, step) == team_for(before, step) }
}

// A check that's on course has time, even after waiting for its assistant.
proof fn on_course_fits(terms: Terms, plan: [Checker], at: Int, check: Check, left: Int) {
  spec start = max(plan[at].free_at, check.ready_at)
  spec room = min(room_between(start, terms.deadline, terms.length), terms.room)

  require is_first_free(plan, at, check.step), terms.length > 0s, left > 0
  require 0 < terms.team_size <= team_for(plan, check.step), terms.is_on_course(check, left, plan)

  claim is_ample(
    terms.team_size,
    room,
    left + backlog(plan, room, terms.length, terms.deadline),
    check.later_steps.size,
  )
  claim plan[at].steps.has(check.step) and terms.deadline - start >= terms.length

  waiting_clears_backlog(
    plan,
    check.step,
    terms.room_for(check),
    room,
    terms.length,
    terms.deadline,
  )
}

// For those further back in the line, a check only moves from what's left to the backlog.
proof fn others_stay_on_course(
  terms: Terms,
  before: [Checker],
  after: [Checker],
  at: Int,
  check: Check,
  other: Check,
  left: Int,
) {
  require is_booked(before, after, at, check, terms.length, terms.deadline)
  claim if check.ready_at <= other.ready_at and terms.is_on_course(other, left, before) {
    terms.is_on_course(other, left - 1, after)
  }

  check_takes_one_length(before[at].free_at, check.ready_at, terms.length, terms.deadline)
}

// The check's own student has room for one fewer, but the team needn't stand idle for it again.
proof fn student_stays_on_course(
  terms: Terms,
  before: [Checker],
  after: [Checker],
  at: Int,
  check: Check,
  next: Check,
  left: Int,
) {
  require is_booked(before, after, at, check, terms.length, terms.deadline)
  require is_first_free(before, at, check.step), left > 0
  require 0 < terms.team_size <= team_for(before, check.step),
    terms.is_on_course(check, left, before)
  require next.ready_at == end_of(before, at, check, terms.length)
  require next.later_steps.size == check.later_steps.size - 1
  claim terms.is_on_course(next, left - 1, after)

  check_takes_one_length(before[at].free_at, check.ready_at, terms.length, terms.deadline)
  on_course_fits(terms, before, at, check, left)
}

// Every check in the line has its team, and is on course.
spec fn Terms.are_on_course(self, line: [Check], plan: [Checker]) -> Bool {
  opaque
  @team_size > 0 and every check in line {
    has_team(check, plan, @team_size) and @is_on_course(check, count_all(line), plan)
  }
}

proof fn ample_room_is_on_course(
  checks: [Check],
  line: [Check],
  checkers: [Checker],
  terms: Terms,
  from: Moment,
) {
  require is_permutation(line, checks)
  require terms.room == room_between(from, terms.deadline, terms.length)
  claim if has_ample_room(checks, checkers, terms.team_size, from, terms.length, terms.deadline) {
    terms.are_on_course(line, checkers)
  }

  if has_ample_room(checks, checkers, terms.team_size, from, terms.length, terms.deadline) {
    prove every checker in checkers {
      room_between(checker.free_at, terms.deadline, terms.length) >= terms.room
    }
  }
}

spec fn is_in_order(line: [Check]) -> Bool {
  every i, a in line {
    every j, b in line { i >= j or a.ready_at <= b.ready_at }
  }
}

spec fn next_of(check: Check, end: Moment) -> Check {
  require not check.later_steps.is_empty()

  Check { step: check.later_steps[0], later_steps: check.later_steps[1..], ready_at: end }
}

// `after` is the line once its first check has ended, and that student has joined it again at
// `place` if they have a later step.
spec fn has_moved_up(before: [Check], after: [Check], place: Int, end: Moment) -> Bool {
  first = before.first() else return false
  if first.later_steps.is_empty() { return after == before[1..] }
  0 <= place < after.size
    and after.without(place) == before[1..]
    and after[place] == next_of(first, end)
}

proof fn moving_up_counts_one(before: [Check], after: [Check], place: Int, end: Moment) {
  require has_moved_up(before, after, place, end)
  claim count_all(after) == count_all(before) - 1 and count_all(after) >= 0
  claim every steps: List<Step> {
    count_on(after, steps) == count_on(before, steps) - Int(steps.has(before[0].step))
  }

  claim every check in after {
    before.has(check) or (not before[0].later_steps.is_empty() and check == next_of(before[0], end))
  }

  claim every check in before[1..] { after.has(check) }
}

proof fn line_stays_on_course(
  terms: Terms,
  line: [Check],
  line_after: [Check],
  place: Int,
  plan: [Checker],
  plan_after: [Checker],
  at: Int,
) {
  require line.size > 0, is_in_order(line), is_first_free(plan, at, line[0].step)
  require is_booked(plan, plan_after, at, line[0], terms.length, terms.deadline)
  require has_moved_up(line, line_after, place, end_of(plan, at, line[0], terms.length))
  claim if terms.are_on_course(line, plan) { terms.are_on_course(line_after, plan_after) }

  spec end = end_of(plan, at, line[0], terms.length)
  if terms.are_on_course(line, plan) {
    moving_up_counts_one(line, line_after, place, end)
    booking_takes_room(plan, plan_after, at, line[0], terms.length, terms.deadline)
    prove every other in line { terms.is_on_course(other, count_all(line) - 1, plan_after) } by {
      others_stay_on_course(terms, plan, plan_after, at, line[0], other, count_all(line))
    }

    if not line[0].later_steps.is_empty() {
      student_stays_on_course(
        terms,
        plan,
        plan_after,
        at,
        line[0],
        next_of(line[0], end),
        count_all(line),
      )
    }
  }
}

proof fn first_on_course_fits(terms: Terms, line: [Check], plan: [Checker], at: Int) {
  require line.size > 0, is_first_free(plan, at, line[0].step), terms.length > 0s
  claim if terms.are_on_course(line, plan) {
    plan[at].steps.has(line[0].step)
      and terms.deadline - max(plan[at].free_at, line[0].ready_at) >= terms.length
  }

  if terms.are_on_course(line, plan) { on_course_fits(terms, plan, at, line[0], count_all(line)) }
}

spec fn have_own_room(checks: [Check], length: Duration, deadline: Moment) -> Bool {
  every check in checks {
    check.later_steps.size < room_between(check.ready_at, deadline, length)
  }
}

proof fn own_room_follows(
  line: [Check],
  line_after: [Check],
  place: Int,
  free_at: Moment,
  length: Duration,
  deadline: Moment,
) {
  require line.size > 0, length > 0s, deadline - max(free_at, line[0].ready_at) >= length
  require has_moved_up(line, line_after, place, max(free_at, line[0].ready_at) + length)
  claim if have_own_room(line_after, length, deadline) { have_own_room(line, length, deadline) }
}
