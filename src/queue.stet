// One queue of requests, kept in the order in which they should be served.

must only panic explicitly

// The server's own number for a student, such as a roll number.
pub type Student = distinct Int

// The server's own number for a bench.
pub type Bench = distinct Int

// The server's own number for a step of the lab sheet.
pub type Step = distinct Int

// A student's place in a queue.
pub data Request {
  student: Student,
  bench: Bench,
  step: Step,
  // Whether this queue has already served the student.
  is_repeat: Bool,
  // Whether the student was still stuck after a group visit for this request, and hasn't changed
  // its step since.
  has_tried_group: Bool = false,
}

pub type Queue {
  pub readonly requests: List<Request> = [],
  pub readonly served: Set<Student> = Set(),
}
  // A student holds at most one place.
  claim every i, a in @requests {
    every j, b in @requests { i == j or a.student != b.student }
  }
  claim firsts_are_ahead(@requests)
  claim every request in @requests { request.is_repeat == @served.has(request.student) }
  // A request only counts as having tried a group on the step where it did.
  claim every method except [mark_tried_group] { has_no_new_marks(old @requests, @requests) }

spec fn has_no_new_marks(before: [Request], after: [Request]) -> Bool {
  every request in after {
    not request.has_tried_group or any was in before {
      was.has_tried_group and was.student == request.student and was.step == request.step
    }
  }
}

// First requests are ahead of repeat requests.
pub spec fn firsts_are_ahead(requests: [Request]) -> Bool {
  every i, a in requests {
    every j, b in requests {
      if i < j and a.is_repeat { b.is_repeat }
    }
  }
}

pub fn Queue.new() -> Queue { Queue {} }

// Returns how many requests are ahead of the student's, or none if they have no request.
pub fn Queue.place(self, student: Student) -> Int? {
  @requests.find_where(request => request.student == student)
}

// Adds a request behind the others of its kind, or edits the one that the student already has.
pub fn Queue.ask(edit self, student: Student, bench: Bench, step: Step) {
  claim identical(@served, old @served)
  claim is_after_asking(old @requests, @requests, student, bench, step)
  claim if (old @requests).all(request => request.student != student) {
    @requests.has(Request { student, bench, step, is_repeat: @served.has(student) })
  }

  if @place(student) is some(at) {
    has_tried_group = @requests[at].has_tried_group and @requests[at].step == step
    @requests[at] = Request { ..@requests[at], bench, step, has_tried_group }
    return
  }

  is_repeat = @served.has(student)
  first_repeat = @requests.find_where(request => request.is_repeat) else @requests.size
  at = if is_repeat { @requests.size } else { first_repeat }
  @requests.insert(at, Request { student, bench, step, is_repeat })
}

// An edit changes the bench and the step, and moves nobody. It keeps the mark of having tried a
// group just if it keeps the step. A new request leaves the others in their order, and is only
// ahead of any if it's a first request and they are repeats.
pub spec fn is_after_asking(
  before: [Request],
  after: [Request],
  student: Student,
  bench: Bench,
  step: Step,
) -> Bool {
  if before.find_where(request => request.student == student) is some(at) {
    has_tried_group = if step == before[at].step { before[at].has_tried_group } else { false }
    return after == before.with_item_at(at, Request { ..before[at], bench, step, has_tried_group })
  }

  at = after.find_where(request => request.student == student) else return false
  after.without(at) == before
    and after[at].bench == bench
    and after[at].step == step
    and every i in at + 1..after.size { after[i].is_repeat and not after[at].is_repeat }
}

// Drops the student's request, if there is one. That doesn't count as being served.
pub fn Queue.withdraw(edit self, student: Student) {
  claim @requests == (old @requests).filter(request => request.student != student)
  claim identical(@served, old @served)

  @requests.retain(request => request.student != student)
}

// Does the same for several students.
pub fn Queue.withdraw_all(edit self, students: [Student]) {
  claim @requests == (old @requests).filter(request => not students.has(request.student))
  claim identical(@served, old @served)

  @requests.retain(request => not students.has(request.student))
}

// Drops the students' requests, and makes their later ones repeats.
pub fn Queue.serve(edit self, students: [Student]) {
  claim @requests == (old @requests).filter(request => not students.has(request.student))
  claim every student: Student {
    @served.has(student) == (students.has(student) or (old @served).has(student))
  }

  @withdraw_all(students)
  @served.extend(students)
}

// Notes that a group visit didn't help these students. Nobody moves.
pub fn Queue.mark_tried_group(edit self, students: [Student]) {
  claim @requests == (old @requests).map(request => marked(request, students))
  claim every request in old @requests { students.has(request.student) or @requests.has(request) }
  claim identical(@served, old @served)

  @requests = @requests.map(request => marked(request, students))
}

fn marked(request: Request, students: [Student]) -> Request {
  Request { ..request, has_tried_group: request.has_tried_group or students.has(request.student) }
}
