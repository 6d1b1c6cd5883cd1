// One queue of requests, kept in the order in which they should be served.

must only panic explicitly

// The server's own number for a student, such as a roll number.
pub type Student = distinct Int

// The server's own number for a bench.
pub type Bench = distinct Int

// The server's own number for a step of the lab sheet.
pub type Step = distinct Int

// A student's place in a queue.
pub data Request {
  student: Student,
  bench: Bench,
  step: Step,
  // Whether the student has been helped before, or for a check, whether it's a further one.
  is_repeat: Bool,
  // Whether the student was still stuck after a group visit for this request, on its present step.
  has_tried_group: Bool = false,
}

// Whether a request in the queue for checks is for one that its student owes. Any other is a
// further check.
pub fn Request.is_first_check(self) -> Bool { not @is_repeat }

pub type Queue {
  pub readonly requests: List<Request> = [],
  // The student and the step, for each step on which a group failed a request that's still here.
  pub readonly failed_groups: List<(Student, Step)> = [],
}
  // A student holds at most one place.
  claim every i, a in @requests {
    every j, b in @requests { i == j or a.student != b.student }
  }
  claim firsts_are_ahead(@requests)
  // A request counts as having tried a group on just the steps where it did.
  claim every request in @requests {
    request.has_tried_group == @failed_groups.has((request.student, request.step))
  }
  claim every method except [mark_tried_group] {
    every failure in @failed_groups { (old @failed_groups).has(failure) }
  }
  // It remembers those steps for just as long as it's in the queue.
  claim every failure in @failed_groups { has_request(@requests, failure.0) }
  claim every method {
    every failure in old @failed_groups {
      @failed_groups.has(failure) == has_request(@requests, failure.0)
    }
  }

spec fn has_request(requests: [Request], student: Student) -> Bool {
  any request in requests { request.student == student }
}

// First requests are ahead of repeat requests.
pub spec fn firsts_are_ahead(requests: [Request]) -> Bool {
  every i, a in requests {
    every j, b in requests {
      if i < j and a.is_repeat { b.is_repeat }
    }
  }
}

pub fn Queue.new() -> Queue { Queue {} }

// Returns how many requests are ahead of the student's, or none if they have no request.
pub fn Queue.place(self, student: Student) -> Int? {
  @requests.find_where(request => request.student == student)
}

// Whether the student has a request that isn't a repeat.
pub fn Queue.has_first_request(self, student: Student) -> Bool {
  @requests.any(request => request.student == student and not request.is_repeat)
}

// Adds a request behind the others of its kind, or edits the one that the student already has. A
// repeat that becomes a first request goes behind the other first ones.
pub fn Queue.ask(edit self, student: Student, bench: Bench, step: Step, is_repeat: Bool) {
  proved require not (is_repeat and @has_first_request(student))
  claim is_after_asking(old self, self, student, bench, step, is_repeat)

  has_tried_group = @failed_groups.has((student, step))
  asked = Request { student, bench, step, is_repeat, has_tried_group }
  if @place(student) is some(at) {
    if @requests[at].is_repeat == is_repeat {
      @requests[at] = asked
      return
    }

    _ = @requests.remove(at)
  }

  first_repeat = @requests.find_where(request => request.is_repeat) else @requests.size
  at = if is_repeat { @requests.size } else { first_repeat }
  @requests.insert(at, asked)
}

// A request has the mark of having tried a group just if one has failed it on that step. An edit
// moves nobody, unless it makes a repeat a first request. That one, like a new request, leaves the
// others in their order, and is only ahead of any if it's a first request and they are repeats.
pub spec fn is_after_asking(
  was: Queue,
  queue: Queue,
  student: Student,
  bench: Bench,
  step: Step,
  is_repeat: Bool,
) -> Bool {
  (before, after) = (was.requests, queue.requests)
  has_tried_group = was.failed_groups.has((student, step))
  at = after.find_where(request => request.student == student) else return false
  queue.failed_groups == was.failed_groups
    and after[at] == Request { student, bench, step, is_repeat, has_tried_group }
    and match before.find_where(request => request.student == student) {
      some(place) if before[place].is_repeat == is_repeat => {
        at == place and after == before.with_item_at(at, after[at])
      }
      some(place) => after.without(at) == before.without(place) and is_last_of_kind(after, at)
      none => after.without(at) == before and is_last_of_kind(after, at) and not has_tried_group
    }
}

spec fn is_last_of_kind(requests: [Request], at: Int) -> Bool {
  0 <= at < requests.size
    and every i in at + 1..requests.size { requests[i].is_repeat and not requests[at].is_repeat }
}

// Drops the student's request, if there is one.
pub fn Queue.withdraw(edit self, student: Student) {
  claim @requests == (old @requests).filter(request => request.student != student)

  // `withdraw_all([student])` would take over twice as long.
  @withdraw_where(each => each == student)
}

// Does the same for several students.
pub fn Queue.withdraw_all(edit self, students: [Student]) {
  claim @requests == (old @requests).filter(request => not students.has(request.student))

  @withdraw_where(each => students.has(each))
}

fn Queue.withdraw_where(edit self, is_leaving: pure fn(Student) -> Bool) {
  @requests.retain(request => not is_leaving(request.student))
  @failed_groups.retain(failure => not is_leaving(failure.0))
}

// Notes that a group visit didn't help these students. Nobody moves.
pub fn Queue.mark_tried_group(edit self, students: [Student]) {
  claim @requests == (old @requests).map(request => marked(request, students))
  claim every request in old @requests { students.has(request.student) or @requests.has(request) }
  claim every failure in @failed_groups {
    (old @failed_groups).has(failure) or any request in @requests {
      students.has(request.student) and failure == (request.student, request.step)
    }
  }

  newly_failed =
    @requests.filter(request => students.has(request.student) and not request.has_tried_group)
  @failed_groups += newly_failed.map(request => (request.student, request.step))
  @requests = @requests.map(request => marked(request, students))
}

fn marked(request: Request, students: [Student]) -> Request {
  Request { ..request, has_tried_group: request.has_tried_group or students.has(request.student) }
}
