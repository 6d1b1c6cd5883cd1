// Chooses who shares a help visit.

must only panic explicitly

import ./queue { Request, firsts_are_ahead }

pub type GroupSize = Int where it >= 1

// Returns the earliest of the waiting requests, along with the next ones on the same step.
pub fn form_group(waiting: [Request], max_size: GroupSize) -> List<Request> {
  proved require not waiting.is_empty() and firsts_are_ahead(waiting)
  claim 1 <= result.size <= max_size and result[0] == waiting[0]
  claim every request in result { waiting.has(request) and request.step == waiting[0].step }
  claim if result.any(request => request.is_repeat) {
    every request in waiting { request.is_repeat or result.has(request) }
  }

  // Without this, the same group could be formed again and again, and hold up everyone behind it.
  leader = waiting[0]
  if leader.has_tried_group { return [leader] }

  // A repeat request mustn't ride past a first request that's on another step.
  leaves_first_request =
    waiting.any(request => { not request.is_repeat and request.step != leader.step })
  var group = waiting.filter(request => {
    request.step == leader.step and not (request.is_repeat and leaves_first_request)
  })

  group.truncate(max_size)
  group
}
