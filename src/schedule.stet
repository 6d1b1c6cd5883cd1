// Works out whether some checks can all be done by a deadline.

part schedule_lemmas

must only panic explicitly

import ./queue { Step }

// An assistant, with the steps that they can check.
pub data Checker { steps: List<Step>, free_at: Moment }

// A student's next check, which can't start until they're free. The checks on their later steps
// have to follow it, one after another.
pub data Check { step: Step, later_steps: [Step] = [], ready_at: Moment }

// Plays the checks out as the lab would. Students line up as they come free, and join the line
// again after each check until they're done. Each check goes to the first assistant who's free and
// can do it. A cleverer plan might fit where this doesn't, but the lab wouldn't follow it.
pub fn all_fit(checks: [Check], checkers: [Checker], length: Duration, deadline: Moment) -> Bool {
  proved require length > 0s

  // There's room for each student's checks, one after another.
  claim if result {
    every check in checks {
      check.later_steps.size < room_between(check.ready_at, deadline, length)
    }
  }

  // However the steps are chosen, those who can check any of them have room for all their checks.
  claim if result {
    every steps: List<Step> {
      count_on(checks, steps) <= capacity(checkers, steps, length, deadline)
    }
  }

  claim every from: Moment {
    every team_size: Int {
      if has_ample_room(checks, checkers, team_size, from, length, deadline) { result }
    }
  }

  var plan = copy checkers, line = checks.sorted_by(check => check.ready_at), done = 0
  spec first_line = line
  prove every from: Moment {
    every team_size: Int {
      terms = Terms { team_size, room: room_between(from, deadline, length), length, deadline }
      if has_ample_room(checks, checkers, team_size, from, length, deadline) {
        terms.are_on_course(line, checkers)
      }
    }
  } by {
    ample_room_is_on_course(
      checks,
      line,
      checkers,
      Terms { team_size, room: room_between(from, deadline, length), length, deadline },
      from,
    )
  }

  while done < line.size {
    decreases count_all(line[done..])
    invariant 0 <= done <= line.size and is_in_order(line[done..])
    invariant if have_own_room(line[done..], length, deadline) {
      have_own_room(checks, length, deadline)
    }

    invariant every steps: List<Step> {
      count_on(checks, steps) + capacity(plan, steps, length, deadline)
        <= count_on(line[done..], steps) + capacity(checkers, steps, length, deadline)
    }

    invariant every terms: Terms {
      if terms.length == length
          and terms.deadline == deadline
          and terms.are_on_course(first_line, checkers) {
        terms.are_on_course(line[done..], plan)
      }
    }

    spec waiting = line[done..]
    spec before = plan
    check = line[done]
    at = plan.find_min_by(other => (not other.steps.has(check.step), other.free_at))
      else return false
    start = max(plan[at].free_at, check.ready_at)
    if not plan[at].steps.has(check.step) or deadline - start < length {
      prove every terms: Terms {
        if terms.length == length and terms.deadline == deadline {
          not terms.are_on_course(waiting, plan)
        }
      } by {
        first_on_course_fits(terms, waiting, plan, at)
      }

      return false
    }

    end = start + length
    plan[at].free_at = end
    done += 1
    spec var joined_at = 0
    if check.later_steps.first() is some(step) {
      place = line[done..].partition_point(other => other.ready_at <= end)
      line.insert(done + place, Check { step, later_steps: check.later_steps[1..], ready_at: end })
      spec joined_at = place
    }

    proof booking_takes_room(before, plan, at, check, length, deadline)
    proof moving_up_counts_one(waiting, line[done..], joined_at, end)
    proof own_room_follows(waiting, line[done..], joined_at, before[at].free_at, length, deadline)
    prove every terms: Terms {
      if terms.length == length
          and terms.deadline == deadline
          and terms.are_on_course(waiting, before) {
        terms.are_on_course(line[done..], plan)
      }
    } by {
      line_stays_on_course(terms, waiting, line[done..], joined_at, before, plan, at)
    }
  }

  true
}

// How many checks there are, with the later ones.
pub spec fn count_all(checks: [Check]) -> Int { checks.sum(check => 1 + check.later_steps.size) }

// How many of those are on these steps.
pub spec fn count_on(checks: [Check], steps: [Step]) -> Int {
  checks.sum(check => Int(steps.has(check.step)) + check.later_steps.count(step => steps.has(step)))
}

// How many whole checks fit between two moments.
pub spec fn room_between(from: Moment, until: Moment, length: Duration) -> Int {
  claim result >= 0

  if from >= until or length <= 0s { 0 } else { (until - from).micros() / length.micros() }
}

// How many checks there's room for, among those who can do any of the steps.
pub spec fn capacity(
  checkers: [Checker],
  steps: [Step],
  length: Duration,
  deadline: Moment,
) -> Int {
  claim result >= 0

  checkers.sum(checker => {
    if checker.steps.any(step => steps.has(step)) {
      room_between(checker.free_at, deadline, length)
    } else {
      0
    }
  })
}

// A team with room for so many checks each has enough for a total, even if all but one of them
// stand idle during one student's later checks.
pub spec fn is_ample(team_size: Int, room: Int, total: Int, later_count: Int) -> Bool {
  total + (team_size - 1) * later_count <= team_size * room
}

// Everyone is free by `from`, and after that, a team of this size has ample room for all the
// checks. At least that many assistants can do each one.
pub spec fn has_ample_room(
  checks: [Check],
  checkers: [Checker],
  team_size: Int,
  from: Moment,
  length: Duration,
  deadline: Moment,
) -> Bool {
  room = room_between(from, deadline, length)
  team_size > 0 and checkers.all(checker => checker.free_at <= from) and every check in checks {
    check.ready_at <= from
      and is_ample(team_size, room, count_all(checks), check.later_steps.size)
      and has_team(check, checkers, team_size)
  }
}

pub spec fn has_team(check: Check, checkers: [Checker], team_size: Int) -> Bool {
  team_size <= team_for(checkers, check.step)
    and every step in check.later_steps { team_size <= team_for(checkers, step) }
}

pub spec fn team_for(checkers: [Checker], step: Step) -> Int {
  checkers.count(checker => checker.steps.has(step))
}
