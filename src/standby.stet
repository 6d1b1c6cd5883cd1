// Decides when a checker waits for a student who's still being helped, in place of other work.

part of labqueue

// Whether a first check that an assistant can do is only waiting for its student's help to end, and
// that's expected before the assistant would be back from a visit of their own. They needn't wait
// if the checks can be left to others.
fn Lab.should_stand_by(self, assistant: Assistant, back_at: Moment, now: Moment) -> Bool {
  proved require @assistants.has(assistant)
  claim result == @is_needed_on_standby(assistant, back_at, now)

  skills = @assistants[assistant]
  is_check_coming = @checks.requests.any(request => {
    request.is_first_check()
      and skills.cover(:check, request.step)
      and @visits.of_student(request.student) is some(visit)
      and visit.kind == :help
      and @booking_of(visit, now).until < back_at
  })

  is_check_coming and not @can_leave_checks_to_others(assistant)
}

// Whether there's another assistant on no visit for each waiting first check, who could do any.
fn Lab.can_leave_checks_to_others(self, assistant: Assistant) -> Bool {
  claim result == @are_others_enough(assistant)

  waiting = @waiting_first_checks()
  free_count = @assistants.count((other, skills) => {
    other != assistant
      and @visits.of_assistant(other) is none
      and waiting.all(request => skills.cover(:check, request.step))
  })

  free_count >= waiting.size
}

// Whether a free assistant is needed for a first check, and a further one would put that at risk.
fn Lab.should_hold_further_check(
  self,
  assistant: Assistant,
  further: Request,
  now: Moment,
) -> Bool {
  proved require @assistants.has(assistant) and @visits.of_assistant(assistant) is none
  claim if result { @may_hold_further_checks(assistant, now) }
  claim result
    or not @has_check_waiting_for(assistant)
    or @leaves_room_for_every_check(assistant, @allowed_for_check(), now)

  skills = @assistants[assistant]
  @waiting_first_checks().any(request => skills.cover(:check, request.step))
    and not @has_time_for(assistant, [further], @planned_check_length(), now)
}
