fn Queue.order(self) -> List<Student> { @requests.map(request => request.student) }

fn queue_of(students: [Student]) -> Queue {
  var queue = Queue.new()
  for student in students { queue.ask(student, 1, 1, is_repeat: false) }
  queue
}

test "requests are kept in the order that they came" {
  expect queue_of([7, 3, 5]).order() == [7, 3, 5]
}

test "asking again edits the request and keeps its place" {
  var queue = queue_of([1, 2, 3])
  queue.ask(2, 9, 4, is_repeat: false)
  expect queue.order() == [1, 2, 3]
  expect queue.requests[1].bench == 9 and queue.requests[1].step == 4
}

test "a first request goes ahead of repeats, which stay in their order" {
  var queue = queue_of([1, 2, 3])
  queue.withdraw_all([1, 2])
  for student in [Student(2), 1, 4] { queue.ask(student, 1, 1, is_repeat: student != 4) }
  expect queue.order() == [3, 4, 2, 1]
}
