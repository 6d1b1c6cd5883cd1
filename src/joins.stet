// Decides whether a student may join a help visit that has begun.

part of labqueue

// A help visit can be joined for this long after it began.
const time_to_join = 2m

// Says why a student can't join a visit, however much time there is for checks.
fn Lab.refusal_to_join(self, visit: Visit, student: Student, now: Moment) -> Refusal? {
  proved require @visits.under_way.has(visit)
  claim (result is none)
    == (@is_open_to(visit, student, now) and @may_serve(visit.assistant, student))

  if not @present.has(student) { return :unknown_student }
  if @visits.of_student(student) is not none { return :being_visited }
  if not visit.can_be_shared() { return :visit_not_shared }
  request =
    @help.requests.first_where(each => each.student == student) else return :no_request_on_step
  if request.step != visit.step { return :no_request_on_step }
  if visit.requests.size >= @max_group_size { return :visit_full }
  if now - visit.started > time_to_join { return :too_late_to_join }

  skills = @assistants[visit.assistant]
  prove every other: Request {
    @can_visit(skills, :help, other) == @could_take(visit.assistant, :help, other)
  }

  if not skills.cover(:help, visit.step) { return :step_not_handled }
  if request.is_repeat
      and @help.requests.any(other => not other.is_repeat and @can_visit(skills, :help, other)) {
    return :first_request_waiting
  }

  none
}

// Returns the requests for help of a visit's students and one more, in queue order.
fn Lab.group_with(self, visit: Visit, student: Student) -> List<Request> {
  claim result == @group_after_join(visit, student) and result.size <= visit.requests.size + 1

  students = Set.of(visit.requests.map(each => each.student) + [student])
  group = @help.requests.filter(each => students.has(each.student))
  proof pigeonhole(
    group,
    each => each.student,
    visit.requests.map(each => each.student) + [student],
  )
  group
}

// Whether time would be short if a student joined a visit and made it this group, and their joining
// would hold up a first check.
fn Lab.would_join_cost_a_check(
  self,
  visit: Visit,
  student: Student,
  group: [Request],
  now: Moment,
) -> Bool {
  proved require @visits.under_way.has(visit) and visit.kind == :help
  proved require @visits.of_student(student) is none
  proved require group == @group_after_join(visit, student) and group.size >= 2
  claim result
    or not @holds_up_a_check(visit, student, now)
    or @has_room_after_join(visit, student, now)
  claim if result {
    @holds_up_a_check(visit, student, now) and not @has_time_to_spare_after_join(visit, now)
  }

  // The group is weighed in place of the visit, for the time that it would have left.
  unsent = @without_visit(visit.id)
  prove every request in group { unsent.visits.of_student(request.student) is none }
  back_at = @booking_of(Visit { ..visit, requests: group }, now).until
  if unsent.has_time_for(visit.assistant, group, back_at - now, now) { return false }
  if @students_near_check(now).has(student) { return true }

  // Those who are already in the visit are only held up if it gets longer.
  if visit.is_group() or @lengths.group <= @lengths.one_to_one { return false }
  skills = @assistants[visit.assistant]
  is_check_ready = unsent.checks.requests.any(check => {
    check.is_first_check() and unsent.can_visit(skills, :check, check)
  })

  prove every check: Request {
    unsent.can_visit(skills, :check, check) == unsent.could_take(visit.assistant, :check, check)
  }

  prove is_check_ready == (unsent.next_check_of(visit.assistant) is not none)
  prove back_at == now + @time_left_as_group(visit, now)
  is_check_ready
    or unsent.should_stand_by(visit.assistant, back_at, now)
    or unsent.students_near_check(now).has(visit.requests[0].student)
}

// Returns the lab as it would be if a visit hadn't set out.
fn Lab.without_visit(self, id: VisitId) -> Lab {
  claim identical(result, Lab { ..self, visits: result.visits })
  claim result.visits.under_way == @visits.under_way.filter(visit => visit.id != id)

  var lab = copy self
  lab.visits.end(id)
  lab
}
