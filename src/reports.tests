// ---- Which reports are taken ----

test "a report that arrives twice doesn't finish the assistant's next visit" {
  var lab = lab_of(9)
  lab.ask_all(:check, [1, 2], 4)
  first = lab.send(ann)
  lab.finish_visit(first.id, [], start)
  second = lab.send(ann)
  expect lab.finish_visit(first.id, [], start) fails :unknown_visit
  expect lab.visits_under_way() == [second]
}

test "a report that names someone outside the visit is refused" {
  var lab = lab_of(9)
  lab.ask_all(:help, [1], 1)
  visit = lab.send(ann)
  expect lab.finish_visit(visit.id, [1, 2], start) fails :not_in_visit
  expect lab.visits_under_way() == [visit]
}

test "a lab numbers its visits from 1, and doesn't use an abandoned one's number again" {
  var lab = lab_of(60), new_lab = lab_of(60)
  expect lab.set_out_for([1]) == 1
  lab.abandon_visit(1)
  expect lab.send(ann, at_minute(10)).id == 2
  expect lab.finish_visit(1, [], at_minute(14)) fails :unknown_visit
  expect new_lab.set_out_for([1]) == 1
}

test "a visit goes on, and counts, though its assistant's steps are replaced" {
  var lab = lab_of(60)
  lab.ask_all(:check, [1], 4)
  check = lab.send(ann, at_minute(10))
  lab.set_assistant(ann, [], [])
  expect lab.send(ann, at_minute(11)) == check
  lab.finish_visit(check.id, [], at_minute(18))
  expect not lab.unchecked_students().has(1) and lab.typical_lengths().check == 4m
}

// ---- Who's served ----

test "a student who is still stuck after a one-to-one visit goes to the back as a repeat" {
  var lab = lab_of(9)
  lab.ask_all(:help, [1], 1)
  expect lab.visit(ann, unresolved: [1]) == [1]
  lab.ask_all(:help, [2], 2)
  expect lab.order(:help) == [2, 1]
}

test "those still stuck after a group keep their priority, and are seen alone in their turn" {
  var lab = lab_of(9)
  lab.ask_all(:help, [1, 2], 1)
  lab.ask_all(:help, [3], 2)
  lab.ask_all(:help, [4, 5, 6], 1)
  expect lab.visit(ann, unresolved: [4, 1]) == [1, 2, 4, 5]
  expect lab.order(:help) == [1, 3, 4, 6]
  expect lab.requests(:help).all(request => not request.is_repeat)
  for student in [Student(1), 3, 4, 6] { expect lab.visit(ann) == [student] }
}

test "only an accepted check counts, and a further one waits behind those who have none" {
  var lab = lab_of(9)
  lab.ask_all(:check, [1, 2], 4)
  expect lab.visit(ann) == [1]
  expect lab.visit(ann, unresolved: [2]) == [2]
  expect lab.order(:check).is_empty()
  expect lab.unchecked_students() == [2, 3, 4, 5, 6, 7, 8, 9]

  lab.ask_all(:check, [1, 2], 4)
  expect lab.order(:check) == [2, 1]
}

// ---- Learning typical lengths ----

test "each sort of visit has a typical length of its own" {
  var lab = lab_of(9)
  lab.ask_all(:help, [1], 1)
  lab.finish_visit(lab.send(ann).id, [], at_minute(9))
  expect lab.typical_lengths() == Lengths { ..guesses, one_to_one: 5m }

  lab.ask_all(:help, [2, 3], 1)
  lab.finish_visit(lab.send(ann, at_minute(9)).id, [], at_minute(10))
  lab.ask_all(:check, [1], 4)
  lab.finish_visit(lab.send(ann, at_minute(10)).id, [1], at_minute(18))
  expect lab.typical_lengths() == Lengths { one_to_one: 5m, group: 330s, check: 4m }
}

test "a visit still finishes if the clock was set back" {
  var lab = lab_of(9)
  lab.ask_all(:help, [1], 1)
  lab.finish_visit(lab.send(ann, start + 10m).id, [], start)
  expect lab.order(:help).is_empty() and lab.typical_lengths() == guesses
}

test "a slow further check leaves the typical length, and a first one that's turned down moves it" {
  var lab = lab_with_ten_accepted(60)
  lab.check(1, 4, is_accepted: each(true, false), took: 8m)
  expect lab.typical_lengths().check == 3m
  lab.check(11, 4, is_accepted: false, took: 8m)
  expect lab.typical_lengths().check == 4m
}

test "with graded steps, the length of a check is only learned on a step that its student owes" {
  var lab = graded_lab(60)
  lab.check(1, 2)
  lab.check(1, each(2, 3), took: 1m)
  expect lab.typical_lengths().check == 3m
  lab.check(1, 4, took: 1m)
  expect lab.typical_lengths().check == 168s
}
