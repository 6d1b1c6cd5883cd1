// Takes in the report of a visit that has ended: how long it took, and who was served.

part of labqueue

// Time is only kept for first checks, and a further one says little about how long those take.
fn Lab.learn_length(edit self, visit: Visit, now: Moment) {
  if visit.kind == :check and not visit.requests[0].is_first_check() { return }
  edit typical = @lengths.of_visit(visit.kind, visit.requests.size)
  typical = learned(typical, now - visit.started)
}

// The student leaves the queue, whether or not their work was accepted.
fn Lab.settle_check(edit self, request: Request, is_accepted: Bool) {
  proved require @checks.requests.has(request) and @visits.of_student(request.student) is none

  @checks.withdraw(request.student)
  @grades.record(request.student, request.step, is_accepted)
}

// Those who are still stuck keep their places, and don't count as helped.
fn Lab.settle_group(edit self, resolved: [Student], still_stuck: [Student]) {
  proved require every student in resolved { @visits.of_student(student) is none }
  proved require every student in still_stuck { @visits.of_student(student) is none }

  @help.withdraw_all(resolved)
  @helped.extend(resolved)
  @help.mark_tried_group(still_stuck)
}

// The student counts as helped either way, so if they're still stuck, they go last as a repeat.
fn Lab.settle_one_to_one(edit self, request: Request, is_resolved: Bool) {
  proved require @help.requests.has(request) and @visits.of_student(request.student) is none

  @help.withdraw(request.student)
  @helped.add(request.student)
  if not is_resolved {
    @help.ask(request.student, request.bench, request.step, is_repeat: true)
  }
}
