// Decides whether there's time for a help visit, given the checks that are still to be done.

part of labqueue

// An assistant and their students, who are expected to be occupied until some time.
type Booking { assistant: Assistant, students: List<Student>, until: Moment }

// Visits vary in length, so the forecast allows a quarter more than is typical.
fn with_margin(length: Duration) -> Duration { length + length / 4 }

// Whether every check would still be done by the end of the lab, if the assistant first helped this
// group.
fn Lab.has_time_to_help(self, assistant: Assistant, group: [Request], now: Moment) -> Bool {
  proved require @visits.of_assistant(assistant) is none
  claim if result { @leaves_time_for_own_checks(assistant, group.size, now) }

  var bookings = @visits.under_way.map(visit => @booking_of(visit, now))
  until = now + with_margin(@lengths.of_visit(:help, group.size))
  bookings.push(Booking { assistant, students: group.map(request => request.student), until })

  checkers = @assistants.map((id, skills) => {
    free_at = bookings.first_where(booking => booking.assistant == id)?.until else now
    Checker { steps: skills.checks, free_at }
  })

  checks = @owed_checks().map(((student, step)) => {
    ready_at = bookings.first_where(booking => booking.students.has(student))?.until else now
    Check { step, ready_at }
  })

  prove bookings[bookings.size - 1].assistant == assistant
  prove bookings.find_where(booking => booking.assistant == assistant) == bookings.size - 1
  prove every i, checker in checkers {
    checker.steps == @assistants.value_at(i).checks
      and (@assistants.key_at(i) != assistant or checker.free_at == until)
  }

  prove every request in @checks.requests {
    if @could_take(assistant, :check, request) {
      any check in checks { check.step == request.step }
    }
  }

  spec unsorted = checks
  in_order = checks.sorted_by(check => check.ready_at)
  prove every check in unsorted { in_order.has(check) }
  all_fit(in_order, checkers, with_margin(@lengths.check), @ends_at)
}

// A visit that's overdue is expected to run for as long again as it's late. So the forecast soon
// stops counting on an assistant who has gone quiet.
fn Lab.booking_of(self, visit: Visit, now: Moment) -> Booking {
  due = visit.started + with_margin(@lengths.of_visit(visit.kind, visit.requests.size))
  students = visit.requests.map(request => request.student)
  Booking { assistant: visit.assistant, students, until: now + (due - now).abs() }
}

// Returns the checks that are waiting, and then one for each unchecked student who hasn't asked
// yet. It leaves out a request that no assistant can handle, since keeping time for it wouldn't
// help.
fn Lab.owed_checks(self) -> List<(Student, Step)> {
  claim every assistant: Assistant {
    every request in @checks.requests {
      if @could_take(assistant, :check, request) { result.has((request.student, request.step)) }
    }
  }

  waiting = @checks.requests.filter(request => {
    not @visits.includes(:check, request.student)
      and @assistants.any((_, skills) => skills.cover(:check, request.step))
  })

  var owed = waiting.map(request => (request.student, request.step))
  if waiting.is_empty() { return owed }

  // Those who haven't asked are expected to bring the same mix of steps as those who have.
  have_asked = Set.of(@checks.requests.map(request => request.student))
  for i, student in @unchecked_students().filter(student => not have_asked.has(student)) {
    invariant every request in waiting { owed.has((request.student, request.step)) }

    owed.push((student, waiting[i % waiting.size].step))
  }

  owed
}
