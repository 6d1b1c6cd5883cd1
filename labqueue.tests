// Makes a lab with the students 1 to 9.
fn small_lab() -> Lab {
  var lab = Lab.new()
  for number in 1..=9 { lab.add_student(Student(number)) }
  lab
}

// Each student asks from the bench that has their own number.
fn Lab.ask_all(edit self, kind: Kind, students: [Student], step: Step) {
  for student in students { @ask(kind, student, Bench(Int(student)), step) }
}

fn Lab.order(self, kind: Kind) -> List<Student> { @requests(kind).map(request => request.student) }

test "a student has one place in each queue, and an edit keeps it" {
  var lab = small_lab()
  lab.ask_all(:help, [1, 2], 1)
  lab.ask_all(:check, [2, 1], 1)
  lab.ask(:help, 1, 30, 5)
  expect lab.order(:help) == [1, 2] and lab.order(:check) == [2, 1]
  expect lab.requests(:help)[0].step == 5 and lab.requests(:check)[1].step == 1
  expect lab.place(:help, 1) == 0 and lab.place(:check, 1) == 1 and lab.place(:help, 3) is none
}

test "withdrawing from one queue leaves the other" {
  var lab = small_lab()
  for kind in Kind.all { lab.ask_all(kind, [1, 2], 1) }
  lab.withdraw(:help, 1)
  expect lab.order(:help) == [2] and lab.order(:check) == [1, 2]
}

test "a student who leaves is out of both queues, and can't ask" {
  var lab = small_lab()
  for kind in Kind.all { lab.ask_all(kind, [1, 2], 1) }
  lab.remove_student(1)
  expect lab.order(:help) == [2] and lab.order(:check) == [2]
  expect lab.ask(each(Kind.all), 1, 1, 1) fails :unknown_student
  expect lab.remove_student(1) fails :unknown_student
}
