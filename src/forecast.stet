// Decides whether there's time for help or a further check, given the first checks that are still
// to be done. owed.stet lists those, and schedule.stet plays them out.

part of labqueue

// An assistant and their students, who are expected to be occupied until some time.
type Booking { assistant: Assistant, students: List<Student>, until: Moment }

// Visits vary in length, so the forecast allows a quarter more than is typical.
fn with_margin(length: Duration) -> Duration { length + length / 4 }

// A check that hasn't begun is never allowed more than this many typical ones.
const max_check_ratio = 3

// Help goes first early on, so a guess for checks that's too short wouldn't be found out in time.
// A check is allowed that full ratio until this many first checks have been accepted.
const checks_to_trust_length = 10

// Returns the time to allow for a check that hasn't begun. Work may be turned down and checked
// again, so that's for as many tries as an acceptance has taken on average.
fn Lab.planned_check_length(self) -> Duration {
  claim result == @allowed_for_check()

  // However much work is turned down, that never gives time away to help, or shuts it out sooner
  // than an untrusted length would.
  claim with_margin(@lengths.check) <= result <= @lengths.check * 3

  accepted = @grades.accepted.size
  most = @lengths.check * max_check_ratio
  if accepted < checks_to_trust_length { return most }

  // The product may not fit in a Duration.
  micros =
    i128(with_margin(@lengths.check).micros()) * (accepted + @grades.turned_down_count) / accepted
  if micros < most.micros() { Int(micros) * 1us } else { most }
}

fn Lab.planned_help_length(self, group: [Request]) -> Duration {
  with_margin(@lengths.of_visit(:help, group.size))
}

// Whether the help visit that's next for a free assistant would put any check at risk.
fn Lab.is_time_short(self, assistant: Assistant, now: Moment) -> Bool {
  claim if @has_time_to_spare(@longest_help(), now) { not result }

  if not @assistants.has(assistant) or @visits.of_assistant(assistant) is not none { return false }
  help = @open_requests(assistant, :help, is_short: false, now)
  if help.is_empty() { return false }
  group = form_group(help, @max_group_size)
  not @has_time_for(assistant, group, @planned_help_length(group), now)
}

// Whether every owed check would still be done by the end of the lab, if the assistant first spent
// this long on some other requests.
fn Lab.has_time_for(
  self,
  assistant: Assistant,
  requests: [Request],
  away: Duration,
  now: Moment,
) -> Bool {
  spec longest = max(away, @longest_help())

  proved require @visits.of_assistant(assistant) is none
  claim if result { @leaves_room_for_every_check(assistant, away, now) }
  claim if @has_time_to_spare(longest, now) { result }
  claim if result and requests.all(request => @visits.of_student(request.student) is none) {
    @leaves_time_to_be_checked(requests, away, now)
      and @leaves_time_for_each_student(requests, away, now)
  }

  var bookings = @visits.under_way.map(visit => @booking_of(visit, now))
  students = requests.map(request => request.student)
  spec visited = students
  bookings.push(Booking { assistant, students, until: now + away })

  checkers = @assistants.map((id, skills) => {
    free_at = bookings.first_where(booking => booking.assistant == id)?.until else now
    Checker { steps: skills.checks, free_at }
  })

  owed = @checks_to_keep_time_for()
  checks = owed.map(each => {
    ready_at = bookings.first_where(booking => booking.students.has(each.student))?.until else now
    Check { step: each.step, later_steps: each.later_steps, ready_at }
  })

  // The rest of the steps tie these lists to the claims' terms. First, the checkers are the same.
  prove bookings.find_where(booking => booking.assistant == assistant) == bookings.size - 1

  prove every id, _ in @assistants {
    (bookings.first_where(booking => booking.assistant == id)?.until else now)
      == if id == assistant { now + away } else { @free_at(id, now) }
  }

  prove checkers == @checkers_after_visit(assistant, away, now)

  // One check's time is kept spare. The margins are small when few checks are left, and students
  // may come free in another order than this, which can leave one assistant with an extra check.
  length = @planned_check_length()
  prove length == @allowed_for_check()
  prove are_checks_of(checks, owed)

  // No owed check is left out, so if these fit, there's room for every one.
  prove every steps: List<Step> { @owed_on(steps) <= count_on(checks, steps) } by {
    prove count_on(checks, steps) == owed.sum(each => each.count_on(steps))
  }

  // None is made up either, and nobody is busy after `from`, so with time to spare they do fit.
  spec from = @all_free_at(longest, now)
  prove every booking in bookings { booking.until <= from }
  prove every checker in checkers { checker.free_at <= from }
  prove every check in checks { check.ready_at <= from }
  prove every step: Step { team_for(checkers, step) == @checker_count(step) }
  proof spare_time_is_ample(self, owed, checks, checkers, longest, now)

  // Each student's checks wait for their visit.
  spec are_free = requests.all(request => @visits.of_student(request.student) is none)
  prove if are_free {
    every student: Student {
      (bookings.first_where(booking => booking.students.has(student))?.until else now)
        == @free_after_visit(student, requests, away, now)
    }
  } by {
    prove every student in visited {
      bookings.find_where(booking => booking.students.has(student)) == bookings.size - 1
    }

    prove every student: Student {
      visited.has(student) == requests.any(request => request.student == student)
    }

    prove every student: Student {
      every i, visit in @visits.under_way {
        bookings[i].students.has(student) == visit.includes(student)
      }
    }
  }

  prove if are_free {
    every i, each in owed {
      checks[i].ready_at == @free_after_visit(each.student, requests, away, now)
    }
  }

  proof students_have_time(self, owed, checks, requests, away, now)
  all_fit(checks, checkers, length, @ends_at - length)
}

// A visit that's overdue is expected to run for as long again as it's late. So the forecast soon
// stops counting on an assistant who doesn't report.
fn Lab.booking_of(self, visit: Visit, now: Moment) -> Booking {
  claim result.assistant == visit.assistant and result.until == @expected_end(visit, now)

  due = visit.started + with_margin(@lengths.of_visit(visit.kind, visit.requests.size))
  students = visit.requests.map(request => request.student)
  Booking { assistant: visit.assistant, students, until: now + (due - now).abs() }
}
