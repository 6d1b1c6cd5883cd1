// Decides whether there's time for help or a further check, given the first checks that are still
// to be done. owed.stet lists those, and schedule.stet plays them out.

part of labqueue

// An assistant and their students, who are expected to be occupied until some time.
type Booking { assistant: Assistant, students: List<Student>, until: Moment }

// Visits vary in length, so the forecast allows a quarter more than is typical.
fn with_margin(length: Duration) -> Duration { length + length / 4 }

// A check that hasn't begun is never allowed more than this many typical ones.
const max_check_ratio = 3

// Help goes first early on, so a guess for checks that's too short wouldn't be found out in time.
// A check is allowed that full ratio until this many first checks have been accepted.
const checks_to_trust_length = 10

// Returns the time to allow for a check that hasn't begun. Work may be turned down and checked
// again, so that's for as many tries as an acceptance has taken on average.
fn Lab.planned_check_length(self) -> Duration {
  claim result == @allowed_for_check()

  // However much work is turned down, that never gives time away to help, or shuts it out sooner
  // than an untrusted length would.
  claim with_margin(@lengths.check) <= result <= @lengths.check * 3

  accepted = @grades.accepted.size
  most = @lengths.check * max_check_ratio
  if accepted < checks_to_trust_length { return most }

  // The product may not fit in a Duration.
  micros =
    i128(with_margin(@lengths.check).micros()) * (accepted + @grades.turned_down_count) / accepted
  if micros < most.micros() { Int(micros) * 1us } else { most }
}

fn Lab.planned_help_length(self, group: [Request]) -> Duration {
  with_margin(@lengths.of_visit(:help, group.size))
}

// Whether the help visit that's next for a free assistant would put any check at risk.
fn Lab.is_time_short(self, assistant: Assistant, now: Moment) -> Bool {
  claim if @has_time_to_spare(@longest_help(), now) { not result }

  if not @assistants.has(assistant) or @visits.of_assistant(assistant) is not none { return false }
  help = @open_requests(assistant, :help, is_short: false, now)
  if help.is_empty() { return false }
  group = form_group(help, @max_group_size)
  not @has_time_for(assistant, group, @planned_help_length(group), now)
}

// Whether every owed check would still be done by the end of the lab, if the assistant first spent
// this long on some other requests.
fn Lab.has_time_for(
  self,
  assistant: Assistant,
  requests: [Request],
  away: Duration,
  now: Moment,
) -> Bool {
  spec longest = max(away, @longest_help())

  proved require @visits.of_assistant(assistant) is none
  claim if result { @leaves_room_for_every_check(assistant, away, now) }
  claim if @has_time_to_spare(longest, now) { result }
  claim if result and requests.all(request => @visits.of_student(request.student) is none) {
    @leaves_time_to_be_checked(requests, away, now)
      and @leaves_time_for_each_student(requests, away, now)
  }

  bookings = @bookings_with_visit(assistant, requests, away, now)
  checkers = @assistants.map((id, skills) => {
    Checker { steps: skills.checks, free_at: assistant_free_at(bookings, id, now) }
  })

  prove checkers == @checkers_after_visit(assistant, away, now)
  owed = @checks_to_keep_time_for()
  checks = owed.map(each => {
    ready_at = student_free_at(bookings, each.student, now)
    Check { step: each.step, later_steps: each.later_steps, ready_at }
  })

  proof no_check_is_left_out(self, owed, checks)
  proof spare_time_is_ample(self, owed, checks, checkers, longest, now)
  proof students_have_time(self, owed, checks, requests, away, now)

  // One check's time is kept spare. The margins are small when few checks are left, and students
  // may come free in another order than this, which can leave one assistant with an extra check.
  length = @planned_check_length()
  all_fit(checks, checkers, length, @ends_at - length)
}

// Returns the bookings for the visits that are under way, and for one more that starts now.
fn Lab.bookings_with_visit(
  self,
  assistant: Assistant,
  requests: [Request],
  away: Duration,
  now: Moment,
) -> List<Booking> {
  proved require @visits.of_assistant(assistant) is none
  claim every booking in result {
    booking.until <= @all_free_at(max(away, @longest_help()), now)
  }

  claim every id, _ in @assistants {
    assistant_free_at(result, id, now)
      == if id == assistant { now + away } else { @free_at(id, now) }
  }

  claim if requests.all(request => @visits.of_student(request.student) is none) {
    every student: Student {
      student_free_at(result, student, now) == @free_after_visit(student, requests, away, now)
    }
  }

  var bookings = @visits.under_way.map(visit => @booking_of(visit, now))
  students = requests.map(request => request.student)
  spec visited = students
  bookings.push(Booking { assistant, students, until: now + away })

  // The new booking is the only one for its assistant, and for its students if they were free.
  prove bookings.find_where(booking => booking.assistant == assistant) == bookings.size - 1
  prove if requests.all(request => @visits.of_student(request.student) is none) {
    every student in visited {
      bookings.find_where(booking => booking.students.has(student)) == bookings.size - 1
    }
  }

  prove every student: Student {
    visited.has(student) == requests.any(request => request.student == student)
  }

  prove every student: Student {
    every i, visit in @visits.under_way {
      bookings[i].students.has(student) == visit.includes(student)
    }
  }

  bookings
}

// A visit that's overdue is expected to run for as long again as it's late. So the forecast soon
// stops counting on an assistant who doesn't report.
fn Lab.booking_of(self, visit: Visit, now: Moment) -> Booking {
  claim result.assistant == visit.assistant and result.until == @expected_end(visit, now)

  due = visit.started + with_margin(@lengths.of_visit(visit.kind, visit.requests.size))
  students = visit.requests.map(request => request.student)
  Booking { assistant: visit.assistant, students, until: now + (due - now).abs() }
}

fn assistant_free_at(bookings: [Booking], assistant: Assistant, now: Moment) -> Moment {
  bookings.first_where(booking => booking.assistant == assistant)?.until else now
}

fn student_free_at(bookings: [Booking], student: Student, now: Moment) -> Moment {
  bookings.first_where(booking => booking.students.has(student))?.until else now
}
