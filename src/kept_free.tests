// ---- Who's kept free ----

test "when time is short, a student who's waiting for a check is kept free for it" {
  var lab = lab_with_ten_accepted(19, [ann, chitra])
  for kind in Kind.all { lab.ask_all(kind, [12], 4) }
  expect lab.choice_at(chitra, start) == (:help, [12])
  expect lab.next_visit(chitra, end - 5m) is none

  lab.ask_all(:help, [11], 4)
  expect students_in(lab.send(chitra, end - 5m)) == [11]
  expect students_in(lab.send(ann, end - 5m)) == [12]
}

test "a student isn't kept for a check that nobody can do" {
  var lab = lab_with_ten_accepted(19, [ann, chitra])
  lab.ask_all(:check, [12], 4)
  lab.ask_all(:check, [11], 99)
  lab.ask_all(:help, [11], 1)
  expect students_in(lab.send(chitra, end - 5m)) == [11]
}

test "nobody is kept free while there's plenty of time" {
  var lab = crowded_lab(ends_at: start + 600m)
  lab.ask_all(:help, [3], 3)
  lab.ask_all(:help, [50], 4)
  expect students_in(lab.send(chitra, at_minute(20))) == [3]
}

test "a student is kept free for a second graded step" {
  var lab = lab_owing_nineteen(stuck: 2)
  lab.set_assistant(chitra, every_step, [])
  expect lab.choice_at(chitra, at_minute(60)) == (:help, [2])
  expect lab.choice_at(chitra, at_minute(120)) is none
}

test "a student whose check is far off is helped in their turn, and keeps their place for it" {
  var lab = crowded_lab()
  lab.ask_all(:help, [20], 3)
  if each(true, false) { lab.ask_all(:help, [50], 4) }
  expect students_in(lab.send(chitra, at_minute(20))) == [20]
  expect lab.place(:check, 20) == 19
}

test "a student whose check is far off leads a group" {
  var lab = crowded_lab()
  lab.ask_all(:help, [20, 50], 3)
  expect students_in(lab.send(chitra, at_minute(20))) == [20, 50]
}

// Whether Chitra would be left waiting, if this student alone asked for help.
fn Lab.keeps_free(self, student: Student) -> Bool {
  var draft = copy self
  draft.ask_all(:help, [student], 3)
  draft.next_visit(chitra, at_minute(20)) is none
}

test "students are kept free for as many rounds of checks as could begin during a help visit" {
  // A group's 6m count as 7m 30s, in which two assistants can each begin three checks of 3m.
  var lab = crowded_lab()
  expect lab.keeps_free(8) and not lab.keeps_free(9)

  // An assistant who can't do any of these checks doesn't bring them nearer.
  lab.set_assistant(bala, [], [2])
  expect lab.keeps_free(5) and not lab.keeps_free(6)
}

test "a check at the back of the queue is near if an assistant can do none of those ahead" {
  var lab = crowded_lab()
  lab.ask_all(:check, [20], 2)
  lab.set_assistant(ann, [], [2, 4])
  expect not lab.keeps_free(20)
  lab.set_assistant(bala, [], [2])
  expect lab.keeps_free(20)
}

test "students who are being helped don't count as ahead in the queue for checks" {
  var lab = crowded_lab()
  lab.set_assistant(104, [1], [])
  lab.ask_all(:help, [9, 10], 1)
  expect students_in(lab.send(104, at_minute(20))) == [9, 10]
  expect not lab.keeps_free(11)
  lab.withdraw(:check, 3)
  expect lab.keeps_free(11) and not lab.keeps_free(12)
}

test "a student who asks again as soon as they're turned down gets no help while time is short" {
  var lab = lab_of(60)
  lab.ask_all(:help, [1], 2)
  lab.ask_all(:check, [1], 4)
  check = lab.send(ann, at_minute(10))
  expect check.kind == :check
  lab.finish_visit(check.id, [1], at_minute(13))
  expect lab.choice_at(chitra, at_minute(13)) == (:help, [1])

  lab.ask_all(:check, [1], 4)
  expect lab.choice_at(chitra, at_minute(13)) is none
  expect lab.choice_at(ann, at_minute(13)) == (:check, [1])
}

test "a student is kept free for checkers who are never sent, until they're all removed" {
  var lab = lab_of(60)
  lab.ask_all(:check, [2], 4)
  lab.ask_all(:help, [2], 2)
  for checker in [ann, bala] {
    expect lab.next_visit(chitra, at_minute(60)) is none
    lab.remove_assistant(checker)
  }

  visit = lab.send(chitra, at_minute(60))
  expect visit.kind == :help and students_in(visit) == [2] and lab.place(:check, 2) == 0
}

// ---- Repeats wait for them ----

test "a repeat waits while a first request is kept free, and is served once that check begins" {
  var lab = crowded_lab()
  lab.ask_all(:help, [3], 3)
  lab.ask_all(:help, [50], 4)
  expect lab.next_visit(chitra, at_minute(20)) is none

  minute_23 = start + 23m
  lab.finish_visit(lab.send(ann, at_minute(20)).id, [], minute_23)
  check = lab.send(ann, minute_23)
  expect check.kind == :check and students_in(check) == [3]
  expect students_in(lab.send(chitra, minute_23)) == [50]
  expect lab.place(:help, 3) == 0 and not lab.requests(:help)[0].is_repeat
}

test "a repeat doesn't join a group while a first request is kept free" {
  var lab = crowded_lab()
  lab.ask_all(:help, [3], 3)
  lab.ask_all(:help, [50, 40], 4)
  expect students_in(lab.send(chitra, at_minute(20))) == [40]
}

test "a first request that an assistant can't handle holds up none of their repeats" {
  var lab = crowded_lab()
  lab.set_assistant(chitra, [4], [])
  lab.ask_all(:help, [3], 3)
  lab.ask_all(:help, [50], 4)
  expect students_in(lab.send(chitra, at_minute(20))) == [50]
}

// ---- Quiet assistants ----

// Ann's check began at minute 20, so she's quiet after minute 29.
test "nobody is kept free for a checker who has gone quiet, though her visit goes on" {
  var lab = crowded_lab([ann])
  check = lab.send(ann)
  lab.ask_all(:help, [2], 2)
  lab.ask_all(:help, [50], 3)
  expect lab.choice_at(chitra, at_minute(29)) is none

  now = start + each(29m + 1us, 30m)
  help = lab.send(chitra, now)
  expect students_in(help) == [2] and lab.order(:check)[..2] == [1, 2]
  expect lab.send(ann, now) == check

  lab.finish_visit(help.id, [], now + 4m)
  expect students_in(lab.send(chitra, now + 4m)) == [50]
}

test "a quiet checker counts again once she reports" {
  var lab = crowded_lab([ann])
  check = lab.send(ann)
  lab.ask_all(:help, [2], 2)
  lab.ask_all(:help, [50], 3)
  lab.finish_visit(check.id, [], start + 30m)
  expect lab.choice_at(chitra, at_minute(30)) is none
  expect lab.choice_at(ann, at_minute(30)) == (:check, [2])
}

test "a quiet checker counts again once her visit is abandoned" {
  var lab = crowded_lab([ann])
  check = lab.send(ann)
  lab.ask_all(:help, [2], 2)
  lab.abandon_visit(check.id)
  expect lab.choice_at(chitra, at_minute(30)) is none
}

test "a quiet checker takes no share of another's rounds" {
  var lab = crowded_lab([ann])
  lab.set_assistant(bala, every_step, [4])
  expect students_in(lab.send(bala, start + 28m)) == [2]

  stuck = Student(each(3..=9))
  lab.ask_all(:help, [stuck], 2)
  lab.ask_all(:help, [50], 3)
  expect lab.choice_at(chitra, at_minute(29)) == if stuck <= 8 { none } else { (:help, [stuck]) }
  expect lab.choice_at(chitra, at_minute(30)) == if stuck <= 5 { none } else { (:help, [stuck]) }
}

test "a quiet checker's student stays in her visit" {
  var lab = crowded_lab([ann])
  lab.ask_all(:help, [1], 2)
  expect lab.choice_at(chitra, at_minute(30)) is none
}

test "a checker who left to help goes quiet after three typical visits of that sort" {
  var lab = lab_of(60, [ann, chitra])
  (helped_count, quiet_after) = each((1, 12m), (2, 18m))
  lab.ask_all(:help, [Student(59), 60][..helped_count], 1)
  expect lab.send(ann, start).requests.size == helped_count

  for kind in Kind.all { lab.ask_all(kind, [1], 4) }
  expect lab.next_visit(chitra, start + quiet_after) is none
  expect students_in(lab.send(chitra, start + quiet_after + 1us)) == [1]
}

test "being quiet goes by the typical length as it is now" {
  var lab = crowded_lab([ann])

  // Bala's check of 8m makes the typical one 4m.
  lab.set_assistant(bala, every_step, [4])
  lab.finish_visit(lab.send(bala, at_minute(20)).id, [], start + 28m)
  lab.remove_assistant(bala)
  lab.ask_all(:help, [3], 2)
  expect lab.choice_at(chitra, at_minute(32)) is none
  expect lab.choice_at(chitra, at_minute(33)) == (:help, [3])
}
