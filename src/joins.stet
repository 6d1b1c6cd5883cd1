// Decides whether a student may join a help visit that has begun.

part of labqueue

// Whether time would be short if a student joined a visit and made it this group, and their joining
// would hold up a first check.
fn Lab.would_join_cost_a_check(
  self,
  visit: Visit,
  student: Student,
  group: [Request],
  now: Moment,
) -> Bool {
  proved require @visits.under_way.has(visit) and visit.kind == :help
  proved require @visits.of_student(student) is none
  proved require group == @group_after_join(visit, student) and group.size >= 2
  claim result
    or not @holds_up_a_check(visit, student, now)
    or @has_room_after_join(visit, student, now)
  claim if result {
    @holds_up_a_check(visit, student, now) and not @has_time_to_spare_after_join(visit, now)
  }

  // The group is weighed in place of the visit, for the time that it would have left.
  unsent = @without_visit(visit.id)
  prove every request in group { unsent.visits.of_student(request.student) is none }
  back_at = @booking_of(Visit { ..visit, requests: group }, now).until
  if unsent.has_time_for(visit.assistant, group, back_at - now, now) { return false }
  if @students_near_check(now).has(student) { return true }

  // Those who are already in the visit are only held up if it gets longer.
  if visit.is_group() or @lengths.group <= @lengths.one_to_one { return false }
  skills = @assistants[visit.assistant]
  is_check_ready = unsent.checks.requests.any(check => {
    check.is_first_check() and unsent.can_visit(skills, :check, check)
  })

  prove every check: Request {
    unsent.can_visit(skills, :check, check) == unsent.could_take(visit.assistant, :check, check)
  }

  prove is_check_ready == (unsent.next_check_of(visit.assistant) is not none)
  prove back_at == now + @time_left_as_group(visit, now)
  is_check_ready
    or unsent.should_stand_by(visit.assistant, back_at, now)
    or unsent.students_near_check(now).has(visit.requests[0].student)
}

// Returns the lab as it would be if a visit hadn't set out.
fn Lab.without_visit(self, id: VisitId) -> Lab {
  claim identical(result, Lab { ..self, visits: result.visits })
  claim result.visits.under_way == @visits.under_way.filter(visit => visit.id != id)

  var lab = copy self
  lab.visits.end(id)
  lab
}
