// Finds the time that's allowed for each visit, from the moment at which Ann switches to checks.

// ---- The time for help, and for those who check ----

test "a group needs more time than one student" {
  var lab = contested_lab()
  lab.ask_all(:help, [13], 1)
  expect lab.switches_to(12, left: 7.5m + 10 * 225s)
}

test "another assistant only puts off the switch if they can do the checks" {
  var lab = contested_lab()
  lab.set_assistant(bala, every_step, [2, 3])
  expect lab.switches_to(12, left: 5m + 10 * 225s)
  lab.set_assistant(bala, [], [4])
  expect lab.switches_to(12, left: 5m + 5 * 225s)
}

test "an assistant whose visit is long overdue isn't counted on" {
  var lab = contested_lab()
  lab.set_assistant(bala, [], [4])
  expect lab.send(bala).kind == :check
  lab.ask_all(:check, [13], 4)
  expect lab.switches_to(13, left: 5m + 9 * 225s)
}

// ---- The time for a check ----

test "checks are allowed three times their typical length until ten students have been checked" {
  expect contested_lab(accepted_count: each(0, 9)).switches_to(12, left: 5m + 10 * 9m)
}

test "slow checks bring the switch forward" {
  var lab = contested_lab()
  lab.withdraw(:help, 11)

  // This makes a typical check 4m, which is allowed 5m.
  lab.check(12, 4, took: 8m)
  lab.ask_all(:help, [11], 1)
  lab.ask_all(:check, [13], 4)
  expect lab.switches_to(13, left: 5m + 9 * 5m)
}

test "checks are allowed more time by the share of work that's been turned down" {
  lab = lab_after_turning_down(5)
  expect lab.choice_at(ann, at_minute(141)) == (:help, [1])
  expect lab.choice_at(ann, at_minute(142)) == (:check, [11])
  expect lab.switches_to(11, left: 5m + 6 * 337.5s)
}

test "a check is never allowed more than three typical ones" {
  lab = lab_after_turning_down(20)
  expect lab.choice_at(ann, at_minute(121)) == (:help, [1])
  expect lab.choice_at(ann, at_minute(122)) == (:check, [11])
  expect lab.switches_to(11, left: 5m + 6 * 9m)
}

test "the allowance for a check is rounded down to the microsecond" {
  var lab = lab_after_turning_down(1)
  now = end - 10m
  lab.finish_visit(lab.send(ann, now).id, [], now + 3m)

  // That's 225s, times twelve tries, for eleven students.
  expect lab.switches_to(12, left: 5m + 5 * 245_454_545us)
}

// ---- Which checks count toward that ----

test "students who have left still count, whether their work was accepted or turned down" {
  var lab = lab_after_turning_down(5)
  for student in [Student(1), 2, 3] { lab.remove_student(student) }
  lab.ask_all(:help, [4], 1)
  expect lab.switches_to(11, left: 5m + 6 * 337.5s)
}

test "a check that's turned down counts once, however short it was, and an abandoned one doesn't" {
  var lab = lab_after_turning_down(4)
  now = end - 10m
  lab.abandon_visit(lab.send(ann, now).id)
  lab.finish_visit(lab.send(ann, now).id, [11, 11], now - each(0m, 1m))
  expect lab.switches_to(12, left: 5m + 6 * 337.5s)
}

test "a further check that's turned down doesn't bring the switch forward" {
  lab = lab_after_turning_down(0, further_checks: 5)
  expect lab.choice_at(ann, at_minute(152)) == (:help, [1])
  expect lab.choice_at(ann, at_minute(153)) == (:check, [11])
}

test "quick further checks don't give away the time for first ones" {
  var lab = lab_with_ten_accepted(60)
  for student in students_from(1, 6) { lab.check(student, 4, took: 30s) }
  expect lab.typical_lengths().check == 3m

  lab.ask_all(:check, students_from(11, 60), 4)
  lab.ask_all(:help, [1], 2)
  expect lab.choice_at(ann, at_minute(80)) == (:check, [11])
}

// Makes a lab of eight in which students 1 to 4 are checked, and student 5 owes step 4. Student 1
// was turned down on step 4 so many times, after being accepted on step 2.
fn lab_with_nine_accepted(turn_downs: Int = 0) -> Lab {
  var lab = graded_lab(8)
  lab.accept_all(5, [2])
  for _ in 0..turn_downs { lab.check(1, 4, is_accepted: false) }
  lab.accept_all(4, [4])
  lab
}

test "the allowance counts each accepted first check, and each that's turned down" {
  (turn_downs, is_tenth_accepted, for_checks) =
    each((0, true, 7 * 225s), (0, false, 8 * 9m), (2, true, 7 * 270s))
  var lab = lab_with_nine_accepted(turn_downs)
  if is_tenth_accepted { lab.check(5, 4) }
  lab.ask_all(:check, [6], 2)
  lab.ask_all(:help, [1], 3)
  expect lab.switches_to(6, left: 5m + for_checks)
}

test "a further check counts neither way, even from a student with nothing accepted" {
  var lab = lab_with_nine_accepted()
  (is_tenth_accepted, for_checks) = each((true, 7 * 225s), (false, 8 * 9m))
  if is_tenth_accepted { lab.check(5, 4) }
  lab.check(each(1, 8), 3, is_accepted: each(true, false))
  lab.ask_all(:check, [6], 2)
  lab.ask_all(:help, [1], 3)
  expect lab.switches_to(6, left: 5m + for_checks)
}
