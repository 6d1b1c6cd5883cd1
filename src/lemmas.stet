// Facts that the lab's proofs cite. Their terms are in rules.stet.

part of labqueue

proof fn filter_twice<T: Exact>(
  items: [T],
  f: fn(T) -> Bool,
  g: fn(T) -> Bool,
  both: fn(T) -> Bool,
) {
  require every item in items { both(item) == (f(item) and g(item)) }
  claim identical(items.filter(f).filter(g), items.filter(both))
}

// If these checks fit, there's room for every one that's owed.
proof fn no_check_is_left_out(lab: Lab, owed: [Owed], checks: [Check]) {
  require lab.is_all_owed(owed), are_checks_of(checks, owed)
  claim every steps: List<Step> { lab.owed_on(steps) <= count_on(checks, steps) }
}

proof fn spare_time_is_ample(
  lab: Lab,
  owed: [Owed],
  checks: [Check],
  checkers: [Checker],
  away: Duration,
  now: Moment,
) {
  spec from = lab.all_free_at(away, now)
  spec length = lab.allowed_for_check()

  require lab.is_only_owed(owed), are_checks_of(checks, owed)
  require every check in checks { check.ready_at <= from }
  require every checker in checkers { checker.free_at <= from }
  require every step: Step { team_for(checkers, step) == lab.checker_count(step) }

  claim if lab.has_time_to_spare(away, now) {
    has_ample_room(
      checks,
      checkers,
      max(lab.smallest_team(), 1),
      from,
      length,
      lab.ends_at - length,
    )
  }

  if lab.has_time_to_spare(away, now) and not lab.waiting_checks().is_empty() {
    spec room = room_between(from, lab.ends_at - length, length)
    prove lab.smallest_team() > 0 by {
      prove lab.smallest_team() <= lab.checker_count(lab.waiting_checks()[0].step)
    }

    prove count_all(checks) == owed.sum(each => 1 + each.later_steps.size)
    prove every each in owed {
      is_ample(lab.smallest_team(), room, lab.owed_count(), each.later_steps.size)
    }

    prove every i, check in checks {
      check.later_steps == owed[i].later_steps
        and is_ample(lab.smallest_team(), room, count_all(checks), check.later_steps.size)
    }

    prove every i, check in checks {
      owed[i].steps().has(check.step) and has_team(check, checkers, lab.smallest_team())
    }
  }
}

proof fn students_have_time(
  lab: Lab,
  owed: [Owed],
  checks: [Check],
  requests: [Request],
  away: Duration,
  now: Moment,
) {
  spec length = lab.allowed_for_check()
  spec have_room = every i, each in owed {
    checks[i].ready_at == lab.free_after_visit(each.student, requests, away, now)
      and checks[i].later_steps.size
        < room_between(checks[i].ready_at, lab.ends_at - length, length)
  }

  require lab.is_all_owed(owed), are_checks_of(checks, owed)

  claim if have_room { lab.leaves_time_to_be_checked(requests, away, now) }
  claim if have_room { lab.leaves_time_for_each_student(requests, away, now) }
}

proof fn waiting_check_is_due(lab: Lab, request: Request) {
  require lab.waiting_checks().has(request), not lab.grades.steps.is_empty()
  claim lab.present.has(request.student) and lab.due_steps(request.student).has(request.step)

  prove is_owed(lab.grades, request.student, request.step)
}

// A list that has each student's due steps, in whatever order, has just what's owed.
proof fn due_steps_are_just_what_is_owed(lab: Lab, students: [Student], owed: [Owed]) {
  require not lab.waiting_checks().is_empty(), not lab.grades.steps.is_empty()
  require is_permutation(students, lab.present.keys())
  require every steps: List<Step> {
    owed.sum(each => each.count_on(steps))
      == students.sum(each => lab.due_steps(each).count(step => steps.has(step)))
  }

  require owed.sum(each => 1 + each.later_steps.size)
    == students.sum(each => lab.due_steps(each).size)
  require every each in owed {
    lab.present.has(each.student) and lab.is_owed_by_student(each)
  }

  require every student in students {
    lab.due_steps(student).is_empty() or any each in owed { each.student == student }
  }

  claim lab.is_all_owed(owed)
  claim lab.is_only_owed(owed)

  prove every steps: List<Step> { lab.owed_on(steps) == owed.sum(each => each.count_on(steps)) }

  prove every student in lab.present { students.has(student) }
  prove every request in lab.waiting_checks() {
    any each in owed {
      each.student == request.student and each.steps().has(request.step)
    }
  } by {
    waiting_check_is_due(lab, request)
  }

  prove every each in owed {
    every step in each.steps() { lab.due_steps(each.student).has(step) }
  }
}
