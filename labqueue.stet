// Sends teaching assistants to benches during a programming lab. The lab's server keeps the
// terminals and the clock, reports what happens, and asks for each assistant's next visit.

// A panic would end the server, or lose it every student's place.
must only panic explicitly

import ./src/queue { Bench, Queue, Request, Step, Student, is_after_asking }

// The two queues.
pub type Kind = help | check

// Why a call was refused. A call that's refused changes nothing.
pub type Refusal = unknown_student

// One lab session.
pub type Lab {
  present: Set<Student> = Set(),
  help: Queue = Queue.new(),
  checks: Queue = Queue.new(),
}

export fn Lab.new() -> Lab { Lab {} }

fn Lab.queue(self, kind: Kind) -> edit Queue {
  match kind {
    :help => @help
    :check => @checks
  }
}

// Reports that a student is in the lab. It does nothing if they already are.
export fn Lab.add_student(edit self, student: Student) { @present.add(student) }

// Reports that a student has left, and drops their requests. If they come back, the lab still knows
// whether they've been helped and checked.
export fn Lab.remove_student(edit self, student: Student) fails Refusal {
  claim if fails { identical(self, old self) }

  @withdraw(:help, student)
  @withdraw(:check, student)
  @present.swap_remove(student)
}

// Puts a student in a queue. If they're already in it, this edits their request and keeps its
// place.
export fn Lab.ask(edit self, kind: Kind, student: Student, bench: Bench, step: Step) fails Refusal {
  claim succeeds == (old @present).has(student)
  claim if fails { identical(self, old self) }
  claim if succeeds {
    is_after_asking((old self).requests(kind), @requests(kind), student, bench, step)
  }

  claim every other: Kind {
    other == kind or @requests(other) == (old self).requests(other)
  }

  if not @present.has(student) { fail :unknown_student }
  @queue(kind).ask(student, bench, step)
}

// Takes a student out of a queue. It does nothing if they aren't in it.
export fn Lab.withdraw(edit self, kind: Kind, student: Student) fails Refusal {
  claim if fails { identical(self, old self) }

  if not @present.has(student) { fail :unknown_student }
  @queue(kind).withdraw(student)
}

// Returns a queue's requests in order of priority. They're borrowed until the lab next changes.
export fn Lab.requests(self, kind: Kind) -> [Request] { @queue(kind).requests }

// Returns how many requests are ahead of a student's, or none if they aren't in that queue.
export fn Lab.place(self, kind: Kind, student: Student) -> Int? { @queue(kind).place(student) }
