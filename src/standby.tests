// ---- Standing by ----

test "when time is short, an assistant stands by for a check whose student is nearly free" {
  var lab = lab_of(9, [ann, chitra])
  lab.ask_all(:help, [2], 2)
  expect students_in(lab.send(chitra, end - 30m)) == [2]
  lab.ask_all(:check, [2], 4)
  lab.ask_all(:help, [1], 1)
  expect lab.next_visit(ann, end - 26m) is none

  // Chitra's visit is long overdue by now, so Ann stops waiting for it.
  expect students_in(lab.send(ann, end - 15m)) == [1]
}

test "only one of two checkers stands by for one student" {
  var (lab, id) = lab_with_checks_behind_help([1])
  (first, second) = each((ann, bala), (bala, ann))
  expect students_in(lab.send(first, start + 10.5m)) == [2]
  expect lab.next_visit(second, start + 10.5m) is none

  lab.finish_visit(id, [], at_minute(14))
  expect lab.choice_at(second, at_minute(14)) == (:check, [1])
}

test "a checker stands by if the other can't do the check" {
  var (lab, _) = lab_with_checks_behind_help([1])
  lab.set_assistant(bala, every_step, [3])
  expect lab.next_visit(ann, start + 10.5m) is none
}

test "two checkers stand by for two students" {
  var (lab, _) = lab_with_checks_behind_help([1, 4])
  for assistant in [ann, bala] { expect lab.next_visit(assistant, at_minute(13)) is none }
}

// ---- Further checks get the time that's left over ----

test "no time is kept for further checks, so they don't shut out help" {
  var lab = lab_with_ten_accepted(11, [ann, chitra])
  lab.ask_all(:check, [1, 2, 3, 4, 5], 4)
  lab.ask_all(:help, [11], 1)
  expect students_in(lab.send(ann, end - 20m)) == [11]
}

// Makes a lab that's short of time, for the sake of student 11's check, which only Bala can do.
// Student 1 is waiting for a further check, which only Ann can do.
fn lab_that_waits_for_bala() -> Lab {
  var lab = lab_with_ten_accepted(11)
  lab.set_assistant(bala, every_step, [3])
  lab.ask_all(:check, [11], 3)
  lab.ask_all(:check, [1], 4)
  lab
}

test "help goes before a further check, and nobody is kept free for one, though time is short" {
  var lab = lab_that_waits_for_bala()
  stuck: Student = each(1, 2)
  lab.ask_all(:help, [stuck], 1)
  expect lab.choice_at(ann, end - 5m) == (:help, [stuck])
}

test "nobody stands by for a further check" {
  var lab = lab_that_waits_for_bala()
  lab.ask_all(:help, [2], 1)
  expect students_in(lab.send(chitra, end - 9m)) == [2]
  lab.withdraw(:check, 1)
  lab.ask_all(:check, [2], 4)
  lab.ask_all(:help, [3], 1)
  expect students_in(lab.send(ann, end - 5m)) == [3]
}

// ---- Holding back a further check ----

// Makes a lab in which Chitra is helping student 11, who has asked for the last first check. Then
// student 1 asks for a further one.
fn lab_with_first_check_behind_help(help_started: Moment) -> Lab {
  var lab = lab_with_ten_accepted(11, [ann, chitra])
  lab.ask_all(:help, [11], 1)
  expect students_in(lab.send(chitra, help_started)) == [11]
  lab.ask_all(:check, [11, 1], 4)
  lab
}

test "a further check doesn't take the last slot from a student who's still being helped" {
  var lab = lab_with_first_check_behind_help(end - each(9m, 6m))
  expect lab.next_visit(ann, end - 5m) is none

  lab.finish_visit(lab.send(chitra).id, [], end - 4m)
  expect students_in(lab.send(ann, end - 4m)) == [11]
}

test "a further check goes ahead of that student's if there's time for both" {
  var lab = lab_with_first_check_behind_help(end - 15m)
  expect lab.next_visit(ann, end - 3 * 225s + 1us) is none
  expect students_in(lab.send(ann, end - 3 * 225s)) == [1]
}

test "a further check leaves time for a first one to be turned down" {
  var lab = lab_after_turning_down(5)
  lab.withdraw(:help, 1)
  for student in [Student(12), 13, 14, 15] { lab.remove_student(student) }
  lab.set_assistant(chitra, every_step, [])
  lab.ask_all(:help, [11], 1)
  expect students_in(lab.send(chitra, end - 20m)) == [11]
  lab.ask_all(:check, [1], 4)
  expect lab.next_visit(ann, end - 3 * 337.5s + 1us) is none
  expect students_in(lab.send(ann, end - 3 * 337.5s)) == [1]
}

test "a further check doesn't wait for a first one that its assistant can't do" {
  var lab = lab_with_first_check_behind_help(end - 9m)
  lab.set_assistant(chitra, every_step, [3])
  lab.ask_all(:check, [11], 3)
  expect students_in(lab.send(ann, end - 5m)) == [1]
}

test "a further check doesn't wait for an owed step that hasn't been asked for" {
  var lab = graded_lab(2)
  lab.set_assistant(ann, [], [2, 3])
  lab.set_assistant(bala, [], [4])
  lab.ask_all(:check, [1], 4)
  lab.ask_all(:check, [2], 3)
  expect lab.choice_at(ann, at_minute(179)) == (:check, [2])
}

test "two checkers may both hold back a further check for the same student" {
  var lab = lab_with_ten_accepted(60)
  (minute, is_time_short) = each((100, true), (40, false))
  lab.ask_all(:help, [11], 1)
  expect students_in(lab.send(chitra, at_minute(minute))) == [11]
  lab.ask_all(:check, [11, 1], 4)
  for assistant in [ann, bala] {
    expect lab.choice_at(assistant, at_minute(minute + 1))
      == if is_time_short { none } else { (:check, [1]) }
  }
}
