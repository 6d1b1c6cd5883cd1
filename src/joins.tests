fn Lab.expect_refused_join(edit self, id: VisitId, student: Student, now: Moment, reason: Refusal) {
  before = copy self
  @join_visit(id, student, now) catch refusal {
    expect refusal == reason and self == before
    return
  }

  panic("student {student} joined the visit")
}

// ---- What a join does ----

// Makes a lab in which student 3 has joined Ann's visit to student 1, and student 2 is between them
// in the queue, on another step.
fn lab_after_join() -> (Lab, VisitId) {
  var lab = lab_of(6, [ann, bala])
  id = lab.set_out_for([1])
  lab.ask_all(:help, [2], 3)
  lab.ask_all(:help, [3], 2)
  lab.join_visit(id, 3, at_minute(11))
  (lab, id)
}

test "a student joins a visit that has just begun, and is then being visited" {
  var (lab, id) = lab_after_join()
  visit = lab.send(ann, at_minute(11))
  expect visit.id == id and visit.started == at_minute(10) and students_in(visit) == [1, 3]
  expect lab.order(:help) == [1, 2, 3]
  expect lab.ask(:help, 3, 3, 1) fails :being_visited
  expect lab.withdraw(:help, 3) fails :being_visited
  expect lab.remove_student(3) fails :being_visited
}

test "a visit that was joined counts as a group from its start" {
  var (lab, id) = lab_after_join()
  lab.finish_visit(id, [], at_minute(21))
  expect lab.typical_lengths() == Lengths { one_to_one: 4m, group: 7m, check: 3m }
  expect lab.order(:help) == [2]
  lab.ask_all(:help, [1, 3], 2)
  expect lab.requests(:help).map(request => request.is_repeat) == [false, true, true]
}

test "those still stuck after a join keep their priority, and nobody joins one who's seen alone" {
  var (lab, id) = lab_after_join()
  lab.finish_visit(id, [1, 3], at_minute(16))
  expect lab.order(:help) == [1, 2, 3] and lab.requests(:help).all(request => not request.is_repeat)
  expect lab.requests(:help).map(request => request.has_tried_group) == [true, false, true]

  alone = lab.send(ann, at_minute(16))
  expect students_in(alone) == [1]
  lab.ask_all(:help, [4], 2)
  lab.expect_refused_join(alone.id, 4, at_minute(17), :visit_not_shared)
}

test "an abandoned visit costs a student who joined it nothing, and can't be joined" {
  var (lab, id) = lab_after_join()
  lab.abandon_visit(id)
  expect lab.order(:help) == [1, 2, 3]
  expect lab.requests(:help).all(request => not request.has_tried_group)
  lab.expect_refused_join(id, 3, at_minute(11), :unknown_visit)
}

test "after a join, the lab is just as if the student had asked in time for the visit" {
  var late = lab_of(6, [ann, bala]), early = lab_of(6, [ann, bala])
  students: List<Student> = each([1], [1, 2], [1, 2, 3])
  id = late.set_out_for(students)
  late.ask_all(:help, [4], 2)
  late.join_visit(id, 4, at_minute(12))
  _ = early.set_out_for(students + [4])
  expect late == early
}

// Makes a lab of six in which student 2 was helped alone from minute 0 to 4.
fn lab_with_one_helped() -> Lab {
  var lab = lab_of(6, [ann, bala])
  lab.ask_all(:help, [2], 2)
  lab.finish_visit(lab.send(ann).id, [], at_minute(4))
  lab
}

test "a repeat that joins stays a repeat, and the first request that it joined stays a first one" {
  var lab = lab_with_one_helped()
  id = lab.set_out_for([1])
  lab.ask_all(:help, [2], 2)
  lab.join_visit(id, 2, at_minute(11))
  lab.finish_visit(id, [1, 2], at_minute(16))
  expect lab.order(:help) == [1, 2]
  expect lab.requests(:help).map(request => request.is_repeat) == [false, true]
}

// ---- Who may join ----

test "a student who edits their request to the visit's step can join, and is listed in queue order" {
  var lab = lab_of(6, [ann, bala])
  lab.set_assistant(bala, [2], [4])
  lab.ask_all(:help, [1], 3)
  lab.ask_all(:help, [2], 2)
  visit = lab.send(bala, at_minute(10))
  expect students_in(visit) == [2]
  lab.expect_refused_join(visit.id, 1, at_minute(11), :no_request_on_step)

  lab.ask_all(:help, [1], 2)
  lab.join_visit(visit.id, 1, at_minute(11))
  expect students_in(lab.send(bala)) == [1, 2]
}

test "students join in any order, for exactly two minutes, until the group is full" {
  var lab = lab_of(6, [ann, bala])
  id = lab.set_out_for([1])
  lab.ask_all(:help, [2, 3, 4, 5], 2)
  lab.expect_refused_join(id, 5, at_minute(12) + 1us, :too_late_to_join)
  for student in [Student(5), 3, 2] { lab.join_visit(id, student, at_minute(12)) }
  lab.expect_refused_join(id, 4, at_minute(12), :visit_full)
  expect students_in(lab.send(ann)) == [1, 2, 3, 5]
}

test "nobody joins if there are no groups" {
  var lab = Lab { ..lab_of(6, [ann, bala]), max_group_size: 1 }
  id = lab.set_out_for([1])
  lab.ask_all(:help, [2, 3, 4, 5], 2)
  lab.expect_refused_join(id, 5, at_minute(10), :visit_full)
}

test "a visit can be joined if the clock was set back" {
  var lab = lab_of(6, [ann, bala])
  id = lab.set_out_for([1])
  lab.ask_all(:help, [2], 2)
  lab.join_visit(id, 2, start)
  expect lab.send(ann).started == at_minute(10)
}

test "a student who has tried a group can join, and shuts nobody out by being listed first" {
  var lab = lab_of(6, [ann, bala])
  lab.finish_visit(lab.set_out_for([1, 2]), [1], at_minute(16))
  alone = lab.send(ann, at_minute(16))
  lab.ask_all(:help, [3], 2)
  id = lab.send(bala, at_minute(16)).id
  lab.abandon_visit(alone.id)
  lab.ask_all(:help, [4], 2)
  for student in [Student(1), 4] { lab.join_visit(id, student, at_minute(17)) }
  expect students_in(lab.send(bala)) == [1, 3, 4]
}

test "nobody joins an assistant who no longer helps with the step" {
  var lab = lab_of(6, [ann, bala])
  id = lab.set_out_for([1])
  lab.ask_all(:help, [2], 2)
  lab.set_assistant(ann, [1], [2])
  lab.expect_refused_join(id, 2, at_minute(11), :step_not_handled)
}

test "a join is refused for a student who's in a visit, hasn't asked or is unknown, or to a check" {
  var lab = lab_of(6, [ann, bala])
  lab.ask_all(:check, [2], 4)
  check = lab.send(bala, at_minute(10))
  id = lab.set_out_for([1])
  lab.ask_all(:help, [2], 2)
  lab.ask_all(:help, [3], 4)
  lab.expect_refused_join(id, each(1, 2), at_minute(11), :being_visited)
  lab.expect_refused_join(check.id, 3, at_minute(11), :visit_not_shared)
  lab.expect_refused_join(id, 4, at_minute(11), :no_request_on_step)
  lab.expect_refused_join(id, 9, at_minute(11), :unknown_student)
}

test "a join that's wrong in several ways is refused for the first of them" {
  var lab = lab_of(60)
  lab.ask_all(:help, [1, 2, 3, 4, 5], 2)
  visit = lab.send(ann, at_minute(10))
  expect students_in(visit) == [1, 2, 3, 4]
  lab.expect_refused_join(visit.id, 5, at_minute(13), :visit_full)
  lab.expect_refused_join(visit.id, 6, at_minute(13), :no_request_on_step)
  lab.expect_refused_join(visit.id, 1, at_minute(13), :being_visited)
  lab.expect_refused_join(visit.id, 61, at_minute(13), :unknown_student)
  lab.expect_refused_join(99, 61, at_minute(13), :unknown_visit)
}

// ---- Repeats and first requests ----

// Makes a lab in which Ann has set out for student 1, and student 2 has a repeat request on that
// step. Student 3 then has a first request.
fn lab_with_repeat_behind_first(first_step: Step) -> (Lab, VisitId) {
  var lab = lab_with_one_helped()
  id = lab.set_out_for([1])
  lab.ask_all(:help, [2], 2)
  lab.ask_all(:help, [3], first_step)
  (lab, id)
}

test "a repeat doesn't join ahead of a first request that the assistant can handle, on any step" {
  var (lab, id) = lab_with_repeat_behind_first(each(2, 3))
  lab.expect_refused_join(id, 2, at_minute(11), :first_request_waiting)
}

test "a repeat can join once that student has joined, or is in another visit" {
  var (lab, id) = lab_with_repeat_behind_first(2)
  if each(true, false) {
    lab.join_visit(id, 3, at_minute(11))
  } else {
    lab.ask_all(:help, [3], 3)
    expect students_in(lab.send(bala, at_minute(11))) == [3]
  }

  expect lab.join_visit(id, 2, at_minute(11)) succeeds
}

test "a first request that the assistant can't handle keeps no repeat from joining" {
  var (lab, id) = lab_with_repeat_behind_first(3)
  lab.set_assistant(ann, [2], [4])
  expect lab.join_visit(id, 2, at_minute(11)) succeeds
}

// ---- When time is short ----

// Makes a lab with Ann and Chitra, in which only student 11 is unchecked. They've asked for their
// check, which is allowed 3m 45s. A visit is allowed 5m, or 7m 30s for a group.
fn lab_with_last_check() -> Lab {
  var lab = lab_with_ten_accepted(11, [ann, chitra])
  lab.ask_all(:check, [11], 4)
  lab
}

// Sends an assistant to help some students, and has another join a minute later. Says whether
// that's refused for the sake of the checks.
fn Lab.join_costs_check(
  self,
  assistant: Assistant,
  students: [Student],
  joiner: Student,
  started: Moment,
) -> Bool {
  var draft = copy self
  draft.ask_all(:help, students, 2)
  visit = draft.send(assistant, started)
  expect visit.kind == :help and students_in(visit) == students
  draft.ask_all(:help, [joiner], 2)
  draft.join_visit(visit.id, joiner, started + 1m) catch :time_needed_for_checks { return true }
  false
}

test "a join is refused from the moment that a check would no longer fit after the group" {
  lab = lab_with_last_check()

  // The check would wait for its checker, for the lone student, or for the one who joins.
  (assistant, lone, joiner) = each((ann, 1, 2), (chitra, 11, 2), (chitra, 1, 11))
  (students, student) = ([Student(lone)], Student(joiner))
  expect not lab.join_costs_check(assistant, students, student, at_minute(165))
  expect lab.join_costs_check(assistant, students, student, at_minute(165) + 1us)
}

test "a student who's kept free for a check can't join a group either" {
  expect lab_with_last_check().join_costs_check(chitra, [1, 2], 11, at_minute(170))
}

test "a join that holds up no check is made, however short time is" {
  expect not lab_with_last_check().join_costs_check(chitra, [1], 2, at_minute(179))
}

test "a checker's visit can be joined when time is short, if it gets no longer" {
  var lab = lab_with_last_check()
  students: List<Student> = each([1], [1, 2])
  if students.size == 1 { lab.lengths.group = 4m }
  lab.withdraw(:check, 11)
  lab.ask_all(:help, students, 2)
  id = lab.send(ann, at_minute(175)).id
  lab.ask_all(:check, [11], 4)
  lab.ask_all(:help, [4], 2)
  expect lab.join_visit(id, 4, at_minute(176)) succeeds
}

test "a checker's visit gets no longer if a student whom she could check is nearly out of help" {
  var lab = lab_with_last_check()
  lab.ask_all(:help, [11], 1)
  _ = lab.send(chitra, at_minute(164))
  expect lab.join_costs_check(ann, [1], 2, at_minute(166))
}

test "a checker's visit can be joined while another is free for the only waiting check" {
  var (lab, _) = lab_with_checks_behind_help([1])
  lab.withdraw(:check, 1)
  id = lab.send(ann, start + 10.5m).id
  lab.ask_all(:check, [1], 4)
  lab.ask_all(:help, [5], 2)

  var without_bala = copy lab
  without_bala.set_assistant(bala, every_step, [3])
  without_bala.expect_refused_join(id, 5, at_minute(11), :time_needed_for_checks)
  expect lab.join_visit(id, 5, at_minute(11)) succeeds
}

test "a student whose check is far off can join, and be joined, when time is short" {
  lab = crowded_lab()
  expect lab.join_costs_check(chitra, [19], 8, at_minute(20))
  expect not lab.join_costs_check(chitra, [19], 9, at_minute(20))
}

test "nobody is kept from joining for a check that only a quiet assistant could do" {
  lab = crowded_lab([ann])
  expect lab.join_costs_check(chitra, [30], 2, at_minute(28))
  expect not lab.join_costs_check(chitra, [30], 2, at_minute(28) + 1us)
}
