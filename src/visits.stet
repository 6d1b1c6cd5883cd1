// The visits that are under way.

must only panic explicitly

import ./queue { Request, Step, Student }

// The server's own number for an assistant.
pub type Assistant = distinct Int

// The library's number for a visit. A lab never uses one twice, but another lab uses the same ones.
pub type VisitId = distinct Int

// The two queues.
pub type Kind = help | check

// Where an assistant is to go, and what for.
pub data Visit {
  id: VisitId,
  assistant: Assistant,
  kind: Kind,
  step: Step,
  // The students and their benches, in order of priority.
  requests: List<Request>,
  started: Moment,
} where requests.size > 0

pub fn Visit.includes(self, student: Student) -> Bool {
  claim result == @requests.map(request => request.student).has(student)

  @requests.any(request => request.student == student)
}

pub fn Visit.is_group(self) -> Bool { @requests.size > 1 }

// A check is for one student, and so is a visit that's only for someone whom a group has failed.
pub fn Visit.can_be_shared(self) -> Bool {
  @kind == :help and (@is_group() or not @requests[0].has_tried_group)
}

pub type Visits { pub readonly under_way: List<Visit> = [], started_count: Size = 0 }
  claim every visit in @under_way { Int(visit.id) <= @started_count }
  claim every visit in @under_way {
    every request in visit.requests { request.step == visit.step }
  }
  // The count never goes back, so a late report can't be taken for a later visit's.
  claim every method { @started_count >= old @started_count }
  // Nobody is in two visits at once.
  claim every i, a in @under_way {
    every j, b in @under_way { i == j or are_apart(a, b) }
  }

spec fn are_apart(a: Visit, b: Visit) -> Bool {
  a.id != b.id and a.assistant != b.assistant and every x in a.requests {
    every y in b.requests { x.student != y.student }
  }
}

pub fn Visits.new() -> Visits { Visits {} }

pub fn Visits.with_id(self, id: VisitId) -> read Visit? {
  claim if result is some(found) { @under_way.has(found) and found.id == id }
  claim every visit in @under_way { visit.id != id or result == visit }

  @under_way.first_where(visit => visit.id == id)
}

pub fn Visits.of_assistant(self, assistant: Assistant) -> read Visit? {
  claim if result is some(found) { @under_way.has(found) and found.assistant == assistant }
  claim every visit in @under_way { visit.assistant != assistant or result == visit }

  @under_way.first_where(visit => visit.assistant == assistant)
}

pub fn Visits.of_student(self, student: Student) -> read Visit? {
  @under_way.first_where(visit => visit.includes(student))
}

pub fn Visits.includes(self, kind: Kind, student: Student) -> Bool {
  @of_student(student) is some(visit) and visit.kind == kind
}

// Records a visit by a free assistant to free students, and returns it.
pub fn Visits.start(
  edit self,
  assistant: Assistant,
  kind: Kind,
  requests: [Request],
  now: Moment,
) -> Visit {
  proved require @of_assistant(assistant) is none
  proved require not requests.is_empty()
  proved require every request in requests { @of_student(request.student) is none }
  proved require every request in requests { request.step == requests[0].step }
  claim @under_way == old @under_way + [result]
  claim result.assistant == assistant and result.kind == kind and result.started == now
  claim old @started_count < Int(result.id)
  claim result.requests == requests and result.step == requests[0].step

  @started_count += 1
  id = VisitId(@started_count)
  visit = Visit { id, assistant, kind, step: requests[0].step, requests, started: now }
  @under_way.push(visit)
  visit
}

// Changes whom a visit is for, and nothing else about it.
pub fn Visits.regroup(edit self, id: VisitId, requests: [Request]) {
  proved require not requests.is_empty()
  proved require @with_id(id) is some(visit) and every request in requests {
    request.step == visit.step
      and (visit.includes(request.student) or @of_student(request.student) is none)
  }

  claim is_after_regrouping(old self, self, id, requests)

  at = @under_way.find_where(visit => visit.id == id) else panic("the visit is under way")
  @under_way[at] = Visit { ..@under_way[at], requests }
}

pub spec fn is_after_regrouping(
  was: Visits,
  visits: Visits,
  id: VisitId,
  requests: [Request],
) -> Bool {
  visits.started_count == was.started_count
    and visits.under_way.size == was.under_way.size
    and every i, before in was.under_way {
      after = visits.under_way[i]
      if before.id == id {
        after.requests == requests and after == Visit { ..before, requests: after.requests }
      } else {
        after == before
      }
    }
}

pub fn Visits.end(edit self, id: VisitId) {
  claim @under_way == (old @under_way).filter(visit => visit.id != id)

  @under_way.retain(visit => visit.id != id)
}
