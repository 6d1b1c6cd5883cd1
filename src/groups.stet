// Chooses who shares a help visit.

must only panic explicitly

import ./queue { Request, Step, firsts_are_ahead }

pub type GroupSize = Int where it >= 1

// Returns the earliest of the waiting requests, along with the next ones on the same step.
pub fn form_group(waiting: [Request], max_size: GroupSize) -> List<Request> {
  proved require not waiting.is_empty() and firsts_are_ahead(waiting)
  claim 1 <= result.size <= max_size and result[0] == waiting[0]
  claim every request in result { waiting.has(request) and request.step == waiting[0].step }
  claim if result.any(request => request.is_repeat) {
    every request in waiting { request.is_repeat or result.has(request) }
  }

  claim is_whole_group(result, waiting, max_size)

  // Without this, the same group could be formed again and again, and hold up everyone behind it.
  leader = waiting[0]
  if leader.has_tried_group { return [leader] }

  // A repeat request mustn't ride past a first request that's on another step.
  leaves_first_request =
    waiting.any(request => { not request.is_repeat and request.step != leader.step })
  var group = waiting.filter(request => {
    request.step == leader.step and not (request.is_repeat and leaves_first_request)
  })

  proof firsts_on_step_lead(waiting, leader.step)
  group.truncate(max_size)
  group
}

// The group is the first few requests on its step. Someone who has tried a group is seen alone.
// Otherwise it only leaves out the next request if it's full, or that's a repeat and a first
// request is waiting on another step.
pub spec fn is_whole_group(group: [Request], waiting: [Request], max_size: Int) -> Bool {
  leader = waiting.first() else return false
  if leader.has_tried_group { return group == [leader] }

  on_step = waiting.filter(request => request.step == leader.step)
  group.is_prefix_of(on_step)
    and (group.size == min(max_size, on_step.size)
      or (on_step.get(group.size) is some(next)
        and next.is_repeat
        and any other in waiting { not other.is_repeat and other.step != leader.step }))
}

proof fn firsts_on_step_lead(waiting: [Request], step: Step) {
  require firsts_are_ahead(waiting)
  claim waiting.filter(request => request.step == step)
    == waiting.filter(request => request.step == step and not request.is_repeat)
      + waiting.filter(request => request.step == step and request.is_repeat)
}
