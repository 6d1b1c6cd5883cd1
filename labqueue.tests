// Tests of the queues, groups and graded steps, after the helpers that the parts' tests share.
// The other subjects are beside their code:
// - src/reports.tests: finishing a visit, and learning typical lengths
// - src/joins.tests: joining a visit
// - src/owed.tests: which checks time is kept for
// - src/forecast.tests: how much time is kept for them
// - src/kept_free.tests: keeping students free, and quiet assistants
// - src/standby.tests: standing by, and when a further check waits
// Random sessions and whole labs are in tests/.

const start = Moment.epoch()
const end = start + 3h

// With their margins, these are allowed 5m, 7.5m and 225s. Until ten checks have been accepted, a
// check is allowed 9m.
const guesses = Lengths { one_to_one: 4m, group: 6m, check: 3m }
const usual_settings = Settings { ends_at: end, max_group_size: 4, lengths: guesses }

const every_step: [Step; 4] = [1, 2, 3, 4]
const ann: Assistant = 101
const bala: Assistant = 102
const chitra: Assistant = 103

// ---- Shared helpers ----

fn at_minute(minute: Int) -> Moment { start + minute * 1m }

fn students_from(first: Int, last: Int) -> List<Student> {
  List.filled_by(last - first + 1, i => Student(first + i))
}

fn students_in(visit: Visit) -> List<Student> { visit.requests.map(request => request.student) }

fn Lab.order(self, kind: Kind) -> List<Student> { @requests(kind).map(request => request.student) }

// Each student asks from the bench that has their own number.
fn Lab.ask_all(edit self, kind: Kind, students: [Student], step: Step) {
  for student in students { @ask(kind, student, Bench(Int(student)), step) }
}

// Returns the assistant's next visit, where there has to be one.
fn Lab.send(edit self, assistant: Assistant, now: Moment = start) -> Visit {
  @next_visit(assistant, now) else panic("there's no visit for assistant {assistant}")
}

// Sends an assistant on a visit and finishes it. Returns the students that it was for.
fn Lab.visit(edit self, assistant: Assistant, unresolved: [Student] = []) -> List<Student> {
  visit = @send(assistant)
  @finish_visit(visit.id, unresolved, start)
  students_in(visit)
}

// Has these students ask for help on step 2, and Ann set out for them at minute 10.
fn Lab.set_out_for(edit self, students: [Student]) -> VisitId {
  @ask_all(:help, students, 2)
  visit = @send(ann, at_minute(10))
  expect students_in(visit) == students
  visit.id
}

// Has Ann check a student's work. Unless the test says, that takes as long as was guessed.
fn Lab.check(
  edit self,
  student: Student,
  step: Step,
  is_accepted: Bool = true,
  took: Duration = guesses.check,
) {
  @ask_all(:check, [student], step)
  visit = @send(ann)
  expect visit.kind == :check and students_in(visit) == [student]
  @finish_visit(visit.id, if is_accepted { [] } else { [student] }, start + took)
}

// Has students 1 to `last` accepted on each of these steps.
fn Lab.accept_all(edit self, last: Int, steps: [Step]) {
  for student in students_from(1, last) {
    for step in steps { @check(student, step) }
  }
}

// Says what an assistant would be sent to, and leaves the lab as it is.
fn Lab.choice_at(self, assistant: Assistant, now: Moment) -> (Kind, List<Student>)? {
  var draft = copy self
  draft.next_visit(assistant, now).map(visit => (visit.kind, students_in(visit)))
}

// Whether Ann would help those who are stuck with exactly this much time left, and would check this
// student with a microsecond less.
fn Lab.switches_to(self, checked: Student, left: Duration) -> Bool {
  @choice_at(ann, end - left) == (:help, @order(:help))
    and @choice_at(ann, end - left + 1us) == (:check, [checked])
}

// ---- Shared labs ----

// Makes a lab whose students are numbered from 1. Its assistants help with every step, and all but
// Chitra check step 4.
fn lab_of(size: Int, staff: [Assistant] = [ann, bala, chitra], ends_at: Moment = end) -> Lab {
  var lab = Lab.new(Settings { ..usual_settings, ends_at })
  for student in students_from(1, size) { lab.add_student(student) }
  for assistant in staff {
    lab.set_assistant(assistant, every_step, if assistant == chitra { [] } else { [4] })
  }

  lab
}

// Makes such a lab in which students 1 to 10 have been accepted, so a check's length is trusted.
fn lab_with_ten_accepted(size: Int, staff: [Assistant] = [ann, bala, chitra]) -> Lab {
  var lab = lab_of(size, staff)
  lab.accept_all(10, [4])
  lab
}

// Makes a lab with graded steps, in which Ann is the only assistant and can check every step.
fn graded_lab(size: Int, graded_steps: [Step] = [2, 4]) -> Lab {
  var lab = lab_of(size, [ann])
  lab.set_graded_steps(graded_steps)
  lab.set_assistant(ann, every_step, every_step)
  lab
}

// Makes a lab with only Ann, in which students 11 to 19 are unchecked. Student 11 is stuck, and
// student 12 is waiting for a check.
fn contested_lab(accepted_count: Int = 10) -> Lab {
  var lab = lab_of(accepted_count, [ann])
  lab.accept_all(accepted_count, [4])
  for student in students_from(11, 19) { lab.add_student(student) }
  lab.ask_all(:help, [11], 1)
  lab.ask_all(:check, [12], 4)
  lab
}

// Makes a lab of fifteen who owe nineteen checks. Only student 2 has asked for one.
fn lab_owing_nineteen(stuck: Student) -> Lab {
  var lab = graded_lab(15)
  lab.accept_all(10, [2])
  lab.check(1, 4)
  lab.ask_all(:check, [2], 4)
  lab.ask_all(:help, [stuck], 3)
  lab
}

// Makes a lab of fifteen with only Ann, in which students 1 to 10 have had work accepted. Student
// 1's was turned down so many times before that, and so many times in further checks. Now they're
// stuck, and students 11 to 15 are waiting for checks.
fn lab_after_turning_down(first_checks: Int, further_checks: Int = 0) -> Lab {
  var lab = lab_of(15, [ann])
  for _ in 0..first_checks { lab.check(1, 4, is_accepted: false) }
  lab.accept_all(10, [4])
  for _ in 0..further_checks { lab.check(1, 4, is_accepted: false) }
  lab.ask_all(:check, [11, 12, 13, 14, 15], 4)
  lab.ask_all(:help, [1], 1)
  lab
}

// Makes a lab of sixty, twenty minutes in. Students 1 to 20 have asked for checks, and each checker
// has just begun one. Chitra is free, and has helped student 50.
fn crowded_lab(checkers: [Assistant] = [ann, bala], ends_at: Moment = end) -> Lab {
  var lab = lab_of(60, checkers + [chitra], ends_at)
  lab.ask_all(:help, [50], 1)
  lab.finish_visit(lab.send(chitra).id, [], at_minute(4))
  lab.ask_all(:check, students_from(1, 20), 4)
  for i, checker in checkers {
    check = lab.send(checker, at_minute(20))
    expect check.kind == :check and students_in(check) == [Student(i + 1)]
  }

  lab
}

// Makes a lab of sixty in which Chitra set out to help these students at minute 10. They've since
// asked for checks, and students 2 and 3 for help.
fn lab_with_checks_behind_help(students: [Student]) -> (Lab, VisitId) {
  var lab = lab_of(60)
  lab.ask_all(:help, students, 1)
  id = lab.send(chitra, at_minute(10)).id
  lab.ask_all(:check, students, 4)
  lab.ask_all(:help, [2], 2)
  lab.ask_all(:help, [3], 3)
  (lab, id)
}

// ---- Settings ----

test "a group has to have room for a student" {
  settings = Settings { ..usual_settings, max_group_size: each(0, -1) }
  expect Lab.new(settings) fails :group_size_below_one
}

test "a guess has to be longer than nothing" {
  var lengths = guesses
  lengths.of_visit(each(Kind.all), each(1, 2)) = each(0s, -1s)
  expect Lab.new(Settings { ..usual_settings, lengths }) fails :length_not_positive
}

// ---- Places in the queues ----

test "a student has one place in each queue, and an edit keeps it" {
  var lab = lab_of(9)
  lab.ask_all(:help, [1, 2], 1)
  lab.ask_all(:check, [2, 1], 1)
  lab.ask(:help, 1, 30, 5)
  expect lab.order(:help) == [1, 2] and lab.order(:check) == [2, 1]
  expect lab.requests(:help)[0].step == 5 and lab.requests(:check)[1].step == 1
  expect lab.place(:help, 1) == 0 and lab.place(:check, 1) == 1 and lab.place(:help, 3) is none
}

test "a student who changes bench has to edit both requests" {
  var lab = lab_of(60)
  lab.ask(:check, 1, 11, 4)
  lab.ask(:help, 1, 42, 2)
  visit = lab.send(ann, at_minute(10))
  expect visit.kind == :check and students_in(visit) == [1] and visit.requests[0].bench == 11
  expect lab.requests(:help)[0].bench == 42
}

test "withdrawing from one queue leaves the other" {
  var lab = lab_of(9)
  for kind in Kind.all { lab.ask_all(kind, [1, 2], 1) }
  lab.withdraw(:help, 1)
  expect lab.order(:help) == [2] and lab.order(:check) == [1, 2]
}

test "withdrawing loses the place, but the next request is still a first one" {
  var lab = lab_of(9)
  kind = each(Kind.all)
  lab.ask_all(kind, [3], 4)
  expect lab.visit(ann) == [3]
  lab.ask_all(kind, [1, 2, 3], 4)
  lab.withdraw(kind, 1)
  expect lab.place(kind, 1) is none
  lab.ask_all(kind, [1], 4)
  expect lab.order(kind) == [2, 1, 3]
}

test "a student who leaves is out of both queues, and can't ask" {
  var lab = lab_of(9)
  for kind in Kind.all { lab.ask_all(kind, [1, 2], 1) }
  lab.remove_student(1)
  expect lab.order(:help) == [2] and lab.order(:check) == [2]
  expect lab.ask(each(Kind.all), 1, 1, 1) fails :unknown_student
  expect lab.remove_student(1) fails :unknown_student
}

test "a first request goes before an earlier repeat, even if that student left and came back" {
  var lab = lab_of(9)
  lab.ask_all(:help, [1], 1)
  expect lab.visit(ann) == [1] and lab.order(:help).is_empty()

  lab.remove_student(1)
  lab.add_student(1)
  lab.ask_all(:help, [1], 2)
  lab.ask_all(:help, [2], 3)
  expect lab.visit(ann) == [2]
  expect lab.visit(ann) == [1]
}

test "a request that's being visited can't be changed, but the student's other one can" {
  var lab = lab_of(9)
  lab.ask_all(:help, [1], 1)
  _ = lab.send(ann)
  expect lab.ask(:help, 1, 1, 2) fails :being_visited
  expect lab.withdraw(:help, 1) fails :being_visited
  expect lab.remove_student(1) fails :being_visited
  expect lab.ask(:check, 1, 1, 2) succeeds
}

// ---- Sending an assistant ----

test "an assistant passes over work that they can't handle, and it keeps its place" {
  var lab = lab_of(9)
  lab.set_assistant(ann, [2], [1])
  lab.ask_all(:help, [1], 1)
  lab.ask_all(:check, [2], 2)
  expect lab.next_visit(ann, start) is none

  lab.ask_all(:help, [3], 2)
  expect students_in(lab.send(ann)) == [3]
  expect students_in(lab.send(bala)) == [1]
}

test "asking again for a busy assistant returns the same visit" {
  var lab = lab_of(9)
  lab.ask_all(:check, [1, 2], 4)
  visit = lab.send(ann)
  expect lab.send(ann) == visit and lab.visits_under_way() == [visit]
}

test "a student in both queues is only visited by one assistant at a time" {
  var lab = lab_of(9)
  for kind in Kind.all { lab.ask_all(kind, [1], 4) }
  expect lab.send(ann).kind == :help
  expect lab.next_visit(bala, start) is none
}

test "a student keeps their place if their visit is abandoned or their assistant leaves" {
  var lab = lab_of(9)
  lab.ask_all(:check, [1, 2], 4)
  visit = lab.send(ann)
  if each(true, false) { lab.abandon_visit(visit.id) } else { lab.remove_assistant(ann) }
  expect students_in(lab.send(bala)) == [1]
  expect lab.abandon_visit(visit.id) fails :unknown_visit
}

test "an assistant who has left can't be sent" {
  var lab = lab_of(9)
  lab.remove_assistant(ann)
  expect lab.next_visit(ann, start) fails :unknown_assistant
  expect lab.remove_assistant(ann) fails :unknown_assistant
}

// ---- Groups ----

test "students on the same step share a visit, up to the group's size" {
  var lab = lab_of(9)
  lab.ask_all(:help, [1], 1)
  lab.ask_all(:help, [2], 2)
  lab.ask_all(:help, [3, 4, 5, 6], 1)
  expect students_in(lab.send(ann)) == [1, 3, 4, 5]
  expect lab.visit(bala) == [2]
  expect lab.visit(bala) == [6]
}

test "checks are never shared" {
  var lab = lab_of(9)
  lab.ask_all(:check, [1, 2], 4)
  expect lab.visit(ann) == [1]
}

test "a repeat request only takes a spare seat if no first request is left waiting" {
  var lab = lab_of(9)
  lab.ask_all(:help, [1], 1)
  expect lab.visit(ann, unresolved: [1]) == [1]
  lab.ask_all(:help, [2], 1)
  lab.ask_all(:help, [3], 2)
  expect lab.visit(ann) == [2]
  expect lab.visit(ann) == [3]

  lab.ask_all(:help, [4], 1)
  expect lab.visit(ann) == [4, 1]
}

// ---- After a group has failed ----

test "a group that's never helped doesn't hold up those behind it for ever" {
  var lab = lab_of(9)
  lab.ask_all(:help, [1, 2], 1)
  lab.ask_all(:help, [3], 2)
  expect lab.visit(ann, unresolved: [1, 2]) == [1, 2]
  expect lab.visit(ann, unresolved: [1]) == [1]
  expect lab.visit(ann, unresolved: [2]) == [2]
  expect lab.visit(ann) == [3]
}

test "a student who has tried a group isn't passed over for a seat in another" {
  var lab = lab_of(9)
  lab.ask_all(:help, [1], 1)
  lab.ask_all(:help, [2], 2)
  lab.ask_all(:help, [3], 1)
  expect lab.visit(ann, unresolved: [3]) == [1, 3]
  lab.ask_all(:help, [2, 4, 5, 6], 1)
  expect lab.visit(ann) == [2, 3, 4, 5]
}

// Makes a lab of four with only Ann. Student 1 is still stuck after a group on step 2, which ended
// at minute 6, and students 3 and 4 have asked for help since.
fn lab_after_group(others_step: Step) -> Lab {
  var lab = lab_of(4, [ann])
  lab.ask_all(:help, [1, 2], 2)
  group = lab.send(ann, start)
  expect students_in(group) == [1, 2]
  lab.finish_visit(group.id, [1], start + 6m)
  lab.ask_all(:help, [3, 4], others_step)
  lab
}

test "a student who has moved to another step leads a group again, and keeps their priority" {
  var lab = lab_after_group(others_step: 3)
  lab.ask(:help, 1, 30, 3)
  expect lab.place(:help, 1) == 0 and not lab.requests(:help)[0].is_repeat
  expect lab.choice_at(ann, at_minute(6)) == (:help, [1, 3, 4])
}

test "a repeat request that's moved to another step leads a group, and is still a repeat" {
  var lab = lab_of(9)
  lab.ask_all(:help, [1, 2], 1)
  expect lab.visit(ann) == [1, 2]
  lab.ask_all(:help, [1, 2], 1)
  expect lab.visit(ann, unresolved: [1, 2]) == [1, 2]

  lab.ask_all(:help, [2, 1], 2)
  expect lab.requests(:help).all(request => request.is_repeat)
  expect lab.visit(ann) == [1, 2]
}

test "a student who has only moved to another bench is still seen alone" {
  var lab = lab_after_group(others_step: 2)
  lab.ask(:help, 1, 30, 2)
  expect lab.choice_at(ann, at_minute(6)) == (:help, [1])
}

test "a student who moves to another step and back is seen alone again" {
  var lab = lab_after_group(others_step: 2)
  for step in [Step(3), 2] { lab.ask_all(:help, [1], step) }
  expect lab.choice_at(ann, at_minute(6)) == (:help, [1])
}

test "editing to another step and back doesn't form the same group again" {
  var lab = lab_of(2, [ann])
  lab.ask_all(:help, [1, 2], 2)
  lab.finish_visit(lab.send(ann, start).id, [1, 2], start + 6m)
  for step in [Step(3), 2] { lab.ask_all(:help, [1], step) }
  expect lab.choice_at(ann, at_minute(6)) == (:help, [1])
}

// Makes a lab in which groups have failed student 1's request on steps 2 and 3.
fn lab_after_two_groups() -> Lab {
  var lab = lab_after_group(others_step: 3)
  lab.ask_all(:help, [1], 3)
  expect lab.visit(ann, unresolved: [1]) == [1, 3, 4]
  lab
}

// Returns the steps on which student 1's request for help would be marked as having tried a group.
fn Lab.marked_steps(edit self) -> List<Step> {
  every_step.filter(step => {
    @ask_all(:help, [1], step)
    @requests(:help)[0].has_tried_group
  })
}

test "a request remembers each step on which a group failed it" {
  var lab = lab_after_two_groups()
  if each(true, false) { lab.abandon_visit(lab.send(ann).id) }
  expect lab.marked_steps() == [2, 3]
}

test "a new request remembers no group, even if it's the repeat after a one-to-one visit" {
  var lab = lab_after_two_groups()
  match each(0..4) {
    0 => lab.withdraw(:help, 1)
    1 => lab.remove_student(1)
    2 => expect lab.visit(ann) == [1]
    else => expect lab.visit(ann, unresolved: [1]) == [1]
  }

  lab.add_student(1)
  expect lab.marked_steps().is_empty()
}

// ---- Graded steps ----

test "a student owes each graded step until that very step is accepted" {
  var lab = graded_lab(3, [4, 2, 4])
  expect lab.owed_steps(1) == [2, 4]
  lab.check(1, 4)
  lab.check(1, 2, is_accepted: false)
  lab.check(1, 4, is_accepted: false)
  expect lab.owed_steps(1) == [2] and lab.unchecked_students() == [1, 2, 3]

  lab.remove_student(1)
  expect lab.owed_steps(1) fails :unknown_student
  lab.add_student(1)
  expect lab.owed_steps(1) == [2]
  lab.check(1, 2)
  expect lab.owed_steps(1).is_empty() and lab.unchecked_students().sorted() == [2, 3]
  expect lab.set_graded_steps([1]) fails :checks_have_begun
}

test "a check on a step that isn't graded settles nothing" {
  var lab = graded_lab(1)
  lab.check(1, 3)
  expect lab.owed_steps(1) == [2, 4] and lab.unchecked_students() == [1]
}

test "a new list replaces the old, and applies to students who are added later" {
  var lab = graded_lab(1)
  lab.set_graded_steps([3, -1])
  lab.add_student(2)
  expect lab.owed_steps(each(1, 2)) == [-1, 3]
}

test "with an empty list, no step is owed, and one accepted check on any step is enough" {
  var lab = graded_lab(2)
  lab.set_graded_steps([])
  expect lab.owed_steps(1).is_empty() and lab.unchecked_students() == [1, 2]
  expect lab.owed_steps(3) fails :unknown_student
  lab.check(1, 3)
  expect lab.unchecked_students() == [2]
}

test "a list is refused once a request has entered the queue for checks, and no sooner" {
  var lab = lab_of(1, [])
  lab.ask_all(:help, [1], 2)
  expect lab.ask(:check, 9, 9, 2) fails :unknown_student
  lab.set_graded_steps([2, 4])

  lab.ask_all(:check, [1], each(2, 3))
  lab.withdraw(:check, 1)
  expect lab.set_graded_steps(every_step[..each(0, 1)]) fails :checks_have_begun
  expect lab.owed_steps(1) == [2, 4]
}

// ---- First and further checks ----

fn Lab.further_checks(self) -> List<Student> {
  @requests(:check).filter(request => request.is_repeat).map(request => request.student)
}

test "first checks go in the order asked, whatever their students have had accepted" {
  var lab = graded_lab(2)
  lab.check(1, 2)
  lab.ask_all(:check, [1, 2], 4)
  expect lab.visit(ann) == [1]
}

test "an edit can make a further check a first one, but not the other way around" {
  var lab = graded_lab(4)
  lab.check(1, 2)
  for (student, step) in [(Student(2), Step(3)), (1, 2), (3, 2), (4, 4)] {
    lab.ask_all(:check, [student], step)
  }

  expect lab.order(:check) == [3, 4, 2, 1] and lab.further_checks() == [2, 1]
  lab.ask_all(:check, [1], 4)
  expect lab.order(:check) == [3, 4, 1, 2] and lab.further_checks() == [2]
  lab.ask_all(:check, [3], 4)
  expect lab.order(:check) == [3, 4, 1, 2]

  before = copy lab.requests(:check)
  expect lab.ask(:check, 4, 40, 3) fails :step_not_owed
  expect lab.requests(:check) == before
}

test "an edit between two steps that aren't owed moves nobody" {
  var lab = graded_lab(2)
  lab.check(1, 2)
  lab.ask_all(:check, [1, 2], 3)
  lab.ask_all(:check, [1], 2)
  expect lab.further_checks() == [1, 2] and lab.requests(:check)[0].step == 2
}

test "a check that's under way can't be edited, even to a step that's owed" {
  var lab = graded_lab(1)
  lab.ask_all(:check, [1], each(2, 3))
  _ = lab.send(ann)
  expect lab.ask(:check, 1, 1, each(1, 4)) fails :being_visited
}
