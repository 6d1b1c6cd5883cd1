// The terms that the lab's claims are written in. None of this runs, and it's worded apart from
// the code that it judges, so that one slip can't change both.

part of labqueue

// ---- What a student owes ----

// With graded steps, a student owes each until it's accepted. With none, a check on any step is
// owed until one is accepted.
spec fn is_owed(grades: Grades, student: Student, step: Step) -> Bool {
  if grades.steps.size == 0 {
    not grades.accepted.has((student, none))
  } else {
    grades.steps.has(step) and not grades.accepted.has((student, step))
  }
}

// Every graded step has been accepted, or if there are none, one check has.
spec fn is_checked(grades: Grades, student: Student) -> Bool {
  if grades.steps.size == 0 {
    grades.accepted.has((student, none))
  } else {
    every step in grades.steps { grades.accepted.has((student, step)) }
  }
}

spec fn is_blank(grades: Grades) -> Bool {
  grades.accepted.is_empty() and grades.turned_down_count == 0
}

// ---- Sorts of visit ----

spec fn is_one_to_one(visit: Visit) -> Bool { visit.kind == :help and visit.requests.size == 1 }

spec fn is_group_help(visit: Visit) -> Bool { visit.kind == :help and visit.requests.size >= 2 }

// A first check is one that its student owes, and any other is a further one. The terms about
// waiting requests go by `is_repeat`, which one of Lab's claims keeps equal to not being owed.
spec fn Lab.is_first_check(self, visit: Visit) -> Bool {
  visit.kind == :check
    and any request in visit.requests { is_owed(@grades, request.student, request.step) }
}

spec fn Lab.is_further_check(self, visit: Visit) -> Bool {
  visit.kind == :check
    and any request in visit.requests { not is_owed(@grades, request.student, request.step) }
}

// ---- Changing a request ----

spec fn Lab.is_being_visited(self, kind: Kind, student: Student) -> Bool {
  any visit in @visits.under_way {
    visit.kind == kind and any request in visit.requests { request.student == student }
  }
}

spec fn Lab.may_change(self, kind: Kind, student: Student) -> Bool {
  @present.has(student) and not @is_being_visited(kind, student)
}

// The student is waiting for a check that they owe, and this would edit it to one that they don't.
spec fn Lab.gives_up_check(self, kind: Kind, student: Student, step: Step) -> Bool {
  kind == :check and not is_owed(@grades, student, step) and any request in @checks.requests {
    request.student == student and is_owed(@grades, student, request.step)
  }
}

// The student's request is gone, and the rest are as they were.
spec fn is_after_withdrawing(before: Queue, after: Queue, student: Student) -> Bool {
  after.requests == before.requests.filter(request => request.student != student)
}

// The same students are in the same order, and the same ones are repeats.
spec fn have_same_priorities(a: [Request], b: [Request]) -> Bool {
  a.size == b.size and every i in 0..a.size {
    a[i].student == b[i].student and a[i].is_repeat == b[i].is_repeat
  }
}

// Nothing has changed but the requests in one queue.
spec fn Lab.differs_only_in_requests(self, was: Lab, kind: Kind) -> Bool {
  identical(self, Lab { ..was, help: @help, checks: @checks })
    and if kind == :help { identical(@checks, was.checks) } else { identical(@help, was.help) }
}

// ---- Whose turn it is ----

// Whether the assistant has the skill for a request, and its student is free.
spec fn Lab.could_take(self, assistant: Assistant, kind: Kind, request: Request) -> Bool {
  skills = @assistants.get(assistant) else return false
  steps = if kind == :help { skills.helps_with } else { skills.checks }
  steps.has(request.step) and every visit in @visits.under_way {
    every other in visit.requests { other.student != request.student }
  }
}

spec fn Lab.could_take_first_check(self, assistant: Assistant, request: Request) -> Bool {
  not request.is_repeat and @could_take(assistant, :check, request)
}

// The first checks that an assistant could take, in order.
spec fn Lab.line_of(self, assistant: Assistant) -> [Request] {
  @checks.requests.filter(request => @could_take_first_check(assistant, request))
}

spec fn Lab.next_check_of(self, assistant: Assistant) -> Request? { @line_of(assistant).first() }

spec fn Lab.next_help_of(self, assistant: Assistant) -> Request? {
  @help.requests.filter(request => @could_take(assistant, :help, request)).first()
}

// When time is short, a student who's kept free for a check isn't given help. Nor is a repeat
// request, while such a student has a first one that the assistant could take.
spec fn Lab.may_take(
  self,
  assistant: Assistant,
  kind: Kind,
  request: Request,
  is_short: Bool,
  now: Moment,
) -> Bool {
  is_held = @is_kept_for_check(request.student, now)
    or (request.is_repeat and @has_kept_first_request(assistant, now))
  @could_take(assistant, kind, request) and not (kind == :help and is_short and is_held)
}

// Everyone in the visit asked for its step, and its assistant can handle that.
spec fn Lab.is_within_skills(self, visit: Visit) -> Bool {
  every request in visit.requests {
    @requests(visit.kind).has(request)
      and request.step == visit.step
      and @could_take(visit.assistant, visit.kind, request)
  }
}

// The visit is led by the earliest request in its queue that its assistant may take.
spec fn Lab.is_in_turn(self, visit: Visit, is_short: Bool, now: Moment) -> Bool {
  queue = @requests(visit.kind)
  at = queue.find_where(request => @may_take(visit.assistant, visit.kind, request, is_short, now))
    else return false
  visit.requests.size > 0 and visit.requests[0] == queue[at]
}

// If the visit has a repeat request, it leaves behind no first one that its assistant could take,
// however short time is.
spec fn Lab.puts_first_requests_first(self, visit: Visit) -> Bool {
  every chosen in visit.requests {
    every other in @requests(visit.kind) {
      if chosen.is_repeat
          and not other.is_repeat
          and @could_take(visit.assistant, visit.kind, other) {
        visit.requests.has(other)
      }
    }
  }
}

spec fn Lab.passes_over_a_check(self, visit: Visit) -> Bool {
  visit.kind == :help
    and any request in @checks.requests { @could_take_first_check(visit.assistant, request) }
}

// ---- The time that's allowed for visits ----

// The time that's allowed for helping this many students, which is a quarter more than is typical.
spec fn Lab.allowed_for_help(self, student_count: Int) -> Duration {
  typical = if student_count >= 2 { @lengths.group } else { @lengths.one_to_one }
  typical + typical / 4
}

spec fn Lab.longest_help(self) -> Duration {
  max(@allowed_for_help(1), @allowed_for_help(@max_group_size))
}

// The time that's allowed for a check. Its length isn't trusted until ten have been accepted.
// From then on, it allows for as many tries as each acceptance has taken so far.
spec fn Lab.allowed_for_check(self) -> Duration {
  typical = @lengths.check
  accepted = @grades.accepted.size
  if accepted < 10 { return typical * 3 }

  micros = (typical + typical / 4).micros() * (accepted + @grades.turned_down_count) / accepted
  min(micros, (typical * 3).micros()) * 1us
}

// An overdue visit is expected to last as long again as it's late.
spec fn Lab.expected_end(self, visit: Visit, now: Moment) -> Moment {
  due = visit.started
    + if visit.kind == :help {
      @allowed_for_help(visit.requests.size)
    } else {
      @lengths.check + @lengths.check / 4
    }

  if now <= due { due } else { now + (now - due) }
}

spec fn Lab.free_at(self, assistant: Assistant, now: Moment) -> Moment {
  at = @visits.under_way.find_where(visit => visit.assistant == assistant) else return now
  @expected_end(@visits.under_way[at], now)
}

// When a student is free, if the students of these requests are first visited for this long.
spec fn Lab.free_after_visit(
  self,
  student: Student,
  requests: [Request],
  away: Duration,
  now: Moment,
) -> Moment {
  if requests.any(request => request.student == student) { return now + away }
  at = @visits.under_way.find_where(visit => visit.includes(student)) else return now
  @expected_end(@visits.under_way[at], now)
}

// When every visit is expected to be over, even one that starts now and takes this long.
spec fn Lab.all_free_at(self, away: Duration, now: Moment) -> Moment {
  claim result >= now + away
  claim every visit in @visits.under_way { result >= @expected_end(visit, now) }

  last_end = @visits.under_way.map(visit => @expected_end(visit, now)).max() else now
  max(last_end, now + away)
}

// ---- The checks that time is kept for ----

// The first checks that haven't begun, and that someone can do.
spec fn Lab.waiting_checks(self) -> [Request] {
  @checks.requests.filter(request => {
    not request.is_repeat
      and not @is_being_visited(:check, request.student)
      and any _, skills in @assistants { skills.checks.has(request.step) }
  })
}

// Whether a student owes a check, and hasn't asked for any.
spec fn Lab.is_yet_to_ask(self, student: Student) -> Bool {
  not is_checked(@grades, student)
    and every request in @checks.requests { request.student != student }
}

spec fn Lab.yet_to_ask_count(self) -> Int {
  @present.keys().filter(student => @is_yet_to_ask(student)).size
}

spec fn Lab.is_due(self, student: Student, step: Step) -> Bool {
  is_under_way = any visit in @visits.under_way {
    visit.kind == :check and visit.step == step and visit.includes(student)
  }

  is_owed(@grades, student, step)
    and not is_under_way
    and any _, skills in @assistants { skills.checks.has(step) }
}

// The graded steps that a student owes, whose checks haven't begun, and that someone can check.
spec fn Lab.due_steps(self, student: Student) -> [Step] {
  @grades.steps.filter(step => @is_due(student, step))
}

spec fn Lab.later_count(self, student: Student) -> Int { max(@due_steps(student).size - 1, 0) }

// How many checks are owed on some steps. None count while no first check is waiting. With no
// graded steps, each step has its waiting checks, and its share of those who have yet to ask.
spec fn Lab.owed_on(self, steps: [Step]) -> Int {
  waiting = @waiting_checks()
  if waiting.size > 0 and @grades.steps.size > 0 {
    return @present.keys().sum(student => @due_steps(student).count(step => steps.has(step)))
  }

  asked = waiting.map(request => request.step)
  asked.count(step => steps.has(step)) + shares_on(steps, asked, @yet_to_ask_count())
}

spec fn Lab.owed_count(self) -> Int {
  if @grades.steps.size > 0 {
    @present.keys().sum(student => @due_steps(student).size)
  } else {
    @waiting_checks().size + @yet_to_ask_count()
  }
}

// ---- The forecast's list of those checks ----

spec fn Owed.steps(self) -> [Step] { [@step] + @later_steps }

spec fn Owed.count_on(self, steps: [Step]) -> Int {
  Int(steps.has(@step)) + @later_steps.count(step => steps.has(step))
}

// No check that time should be kept for is left out.
spec fn Lab.is_all_owed(self, owed: [Owed]) -> Bool {
  opaque
  has_waiting = every request in @waiting_checks() {
    any each in owed {
      each.student == request.student and each.steps().has(request.step)
    }
  }

  has_due = @waiting_checks().is_empty() or every student in @present {
    @due_steps(student).is_empty() or any each in owed {
      each.student == student and each.later_steps.size == @later_count(student)
    }
  }

  has_waiting
    and has_due
    and every steps: List<Step> { @owed_on(steps) <= owed.sum(each => each.count_on(steps)) }
}

// No check is made up.
spec fn Lab.is_only_owed(self, owed: [Owed]) -> Bool {
  opaque
  if @waiting_checks().is_empty() { return owed.is_empty() }
  owed.sum(each => 1 + each.later_steps.size) <= @owed_count() and every each in owed {
    @present.has(each.student)
      and each.later_steps.size == @later_count(each.student)
      and every step in each.steps() { @smallest_team() <= @checker_count(step) }
  }
}

// These are just the graded steps that are due for their student.
spec fn Lab.is_owed_by_student(self, owed: Owed) -> Bool {
  due = @due_steps(owed.student)
  owed.later_steps.size == due.size - 1
    and every step: Step { owed.steps().has(step) == due.has(step) }
}

spec fn are_checks_of(checks: [Check], owed: [Owed]) -> Bool {
  checks.size == owed.size and every i, each in owed {
    checks[i].step == each.step and checks[i].later_steps == each.later_steps
  }
}

// ---- Switching to checks: not too late ----

// What each assistant can check, and from when, if one of them is first away on another visit.
spec fn Lab.checkers_after_visit(
  self,
  visitor: Assistant,
  away: Duration,
  now: Moment,
) -> [Checker] {
  @assistants.map((assistant, skills) => {
    free_at = if assistant == visitor { now + away } else { @free_at(assistant, now) }
    Checker { steps: skills.checks, free_at }
  })
}

// After that visit, the checks owed on any choice of steps fit in the time of those who can check
// them, with one check's time to spare.
spec fn Lab.leaves_room_for_every_check(
  self,
  visitor: Assistant,
  away: Duration,
  now: Moment,
) -> Bool {
  opaque
  checkers = @checkers_after_visit(visitor, away, now)
  length = @allowed_for_check()
  every steps: List<Step> {
    @owed_on(steps) <= capacity(checkers, steps, length, @ends_at - length)
  }
}

// If any of these students is waiting for a first check, there's time for it after a visit this
// long, with one check's time to spare.
spec fn Lab.leaves_time_to_be_checked(
  self,
  requests: [Request],
  away: Duration,
  now: Moment,
) -> Bool {
  opaque
  length = @allowed_for_check()
  every check in @waiting_checks() {
    (@ends_at - length) - (now + away) >= length
      or every request in requests { request.student != check.student }
  }
}

// If these students are first visited for this long, there's still time for each student's graded
// steps, one after another from when that student is free, with one check's time to spare.
spec fn Lab.leaves_time_for_each_student(
  self,
  requests: [Request],
  away: Duration,
  now: Moment,
) -> Bool {
  opaque
  length = @allowed_for_check()
  @waiting_checks().is_empty() or every student in @present {
    free_at = @free_after_visit(student, requests, away, now)
    @due_steps(student).size <= room_between(free_at, @ends_at - length, length)
  }
}

// ---- Switching to checks: not too early ----

spec fn Lab.checker_count(self, step: Step) -> Int {
  @assistants.count((_, skills) => skills.checks.has(step))
}

// The fewest assistants who can do any one of the owed checks.
spec fn Lab.smallest_team(self) -> Int {
  opaque

  claim every request in @waiting_checks() { 0 < result <= @checker_count(request.step) }
  claim every student in @present {
    every step in @due_steps(student) { result <= @checker_count(step) }
  }

  asked = @waiting_checks().map(request => @checker_count(request.step)).min() else 0
  due = @grades.steps.filter(step => any student in @present { @is_due(student, step) })
  min(asked, due.map(step => @checker_count(step)).min() else asked)
}

// Once every visit is over, the smallest team would have time between them for all the owed checks,
// and for one more each, even if all but one stood idle during any one student's later checks. This
// always holds while no first check is waiting.
spec fn Lab.has_time_to_spare(self, away: Duration, now: Moment) -> Bool {
  opaque
  length = @allowed_for_check()
  room = room_between(@all_free_at(away, now), @ends_at - length, length)
  @waiting_checks().is_empty() or every student in @present {
    is_ample(@smallest_team(), room, @owed_count(), @later_count(student))
  }
}

// ---- Keeping students free ----

// An assistant is quiet while their visit has lasted more than three typical ones of its sort.
spec fn Lab.has_gone_quiet(self, assistant: Assistant, now: Moment) -> Bool {
  opaque
  any visit in @visits.under_way {
    typical = if visit.kind == :check {
      @lengths.check
    } else if is_group_help(visit) {
      @lengths.group
    } else {
      @lengths.one_to_one
    }

    visit.assistant == assistant and (now - visit.started).micros() > 3 * typical.micros()
  }
}

// The student is waiting for a first check, which someone who isn't quiet could take.
spec fn Lab.has_checker_to_wait_for(self, student: Student, now: Moment) -> Bool {
  opaque
  any request in @checks.requests {
    request.student == student and any assistant, _ in @assistants {
      @could_take_first_check(assistant, request) and not @has_gone_quiet(assistant, now)
    }
  }
}

// How many assistants can do any of these checks, and aren't quiet.
spec fn Lab.team_size(self, line: [Request], now: Moment) -> Int {
  @assistants.count((assistant, skills) => {
    not @has_gone_quiet(assistant, now) and line.any(request => skills.checks.has(request.step))
  })
}

// The rule in NOTES.md: a line is dealt out in rounds of one typical check, and a place in it is
// near if its round starts before help would end.
spec fn Lab.is_near(self, line: [Request], at: Int, now: Moment) -> Bool {
  team_size = @team_size(line, now)
  team_size > 0 and (at / team_size) * @lengths.check.micros() < @longest_help().micros()
}

spec fn Lab.is_near_in(self, line: [Request], student: Student, now: Moment) -> Bool {
  any at, request in line { request.student == student and @is_near(line, at, now) }
}

spec fn Lab.is_kept_for_check(self, student: Student, now: Moment) -> Bool {
  opaque
  any assistant, _ in @assistants {
    not @has_gone_quiet(assistant, now) and @is_near_in(@line_of(assistant), student, now)
  }
}

spec fn Lab.has_kept_first_request(self, assistant: Assistant, now: Moment) -> Bool {
  any request in @requests(:help) {
    not request.is_repeat
      and @could_take(assistant, :help, request)
      and @is_kept_for_check(request.student, now)
  }
}

// ---- Standing by, and holding back a further check ----

// A student whose first check this assistant can do is still being helped, and that's expected to
// end before `limit`.
spec fn Lab.has_check_behind_help(self, assistant: Assistant, limit: Moment, now: Moment) -> Bool {
  skills = @assistants.get(assistant) else return false
  any request in @checks.requests {
    not request.is_repeat and skills.checks.has(request.step) and any visit in @visits.under_way {
      visit.kind == :help and visit.includes(request.student) and @expected_end(visit, now) < limit
    }
  }
}

// There are as many other assistants as waiting first checks, who are on no visit and can each do
// every one of them.
spec fn Lab.are_others_enough(self, assistant: Assistant) -> Bool {
  opaque
  waiting = @waiting_checks()
  waiting.size <= @assistants.count((other, skills) => {
    other != assistant
      and @visits.under_way.all(visit => visit.assistant != other)
      and waiting.all(request => skills.checks.has(request.step))
  })
}

spec fn Lab.is_needed_on_standby(self, assistant: Assistant, limit: Moment, now: Moment) -> Bool {
  @has_check_behind_help(assistant, limit, now) and not @are_others_enough(assistant)
}

// A waiting first check is one that this assistant can do, even if its student is being helped.
spec fn Lab.has_check_waiting_for(self, assistant: Assistant) -> Bool {
  skills = @assistants.get(assistant) else return false
  any request in @waiting_checks() { skills.checks.has(request.step) }
}

// A further check is only held back for a first one that its assistant can do, and never if there
// would be time to spare after the longest sort of visit.
spec fn Lab.may_hold_further_checks(self, assistant: Assistant, now: Moment) -> Bool {
  @has_check_waiting_for(assistant)
    and not @has_time_to_spare(max(@allowed_for_check(), @longest_help()), now)
}

// ---- Joining a visit ----

// A join is for a free student, who's waiting on the step of a help visit that has a seat, began at
// most two minutes ago, and isn't only for someone who has tried a group.
spec fn Lab.is_open_to(self, visit: Visit, student: Student, now: Moment) -> Bool {
  @present.has(student)
    and not @is_being_visited(:help, student)
    and not @is_being_visited(:check, student)
    and visit.kind == :help
    and not (is_one_to_one(visit) and any request in visit.requests { request.has_tried_group })
    and visit.requests.size < @max_group_size
    and (now - visit.started).micros() <= 120_000_000
    and any request in @help.requests { request.student == student and request.step == visit.step }
}

spec fn Lab.group_after_join(self, visit: Visit, student: Student) -> [Request] {
  @help.requests.filter(request => request.student == student or visit.includes(request.student))
}

// The assistant could take the student's request for help, and if it's a repeat, no first one.
spec fn Lab.may_serve(self, assistant: Assistant, student: Student) -> Bool {
  any request in @help.requests {
    request.student == student
      and @could_take(assistant, :help, request)
      and every other in @help.requests {
        not request.is_repeat or other.is_repeat or not @could_take(assistant, :help, other)
      }
  }
}

// How long a visit would be expected to go on from now, if it had been a group from its start.
spec fn Lab.time_left_as_group(self, visit: Visit, now: Moment) -> Duration {
  due = visit.started + @allowed_for_help(2)
  if now <= due { due - now } else { now - due }
}

// The student is kept free for a check. Or the visit would get longer, and but for it, its lone
// student would be kept free, or its assistant could take a first check or would stand by for one.
spec fn Lab.holds_up_a_check(self, visit: Visit, student: Student, now: Moment) -> Bool {
  unsent = @without_visit(visit.id)
  back_at = now + @time_left_as_group(visit, now)
  @is_kept_for_check(student, now)
    or (is_one_to_one(visit)
      and @lengths.group > @lengths.one_to_one
      and (unsent.is_kept_for_check(visit.requests[0].student, now)
        or unsent.next_check_of(visit.assistant) is not none
        or unsent.is_needed_on_standby(visit.assistant, back_at, now)))
}

// The group leaves the room that it would have to if it set out now, for the time that it has left.
spec fn Lab.has_room_after_join(self, visit: Visit, student: Student, now: Moment) -> Bool {
  unsent = @without_visit(visit.id)
  (group, away) = (@group_after_join(visit, student), @time_left_as_group(visit, now))
  unsent.leaves_room_for_every_check(visit.assistant, away, now)
    and unsent.leaves_time_to_be_checked(group, away, now)
    and unsent.leaves_time_for_each_student(group, away, now)
}

spec fn Lab.has_time_to_spare_after_join(self, visit: Visit, now: Moment) -> Bool {
  @without_visit(visit.id)
    .has_time_to_spare(max(@time_left_as_group(visit, now), @longest_help()), now)
}

// ---- Finishing a visit ----

spec fn Lab.has_same_people_and_settings(self, was: Lab) -> Bool {
  identical(@present, was.present)
    and identical(@assistants, was.assistants)
    and @ends_at == was.ends_at
    and @max_group_size == was.max_group_size
    and @have_checks_begun == was.have_checks_begun
}

spec fn lengths_after(before: Lengths, visit: Visit, took: Duration) -> Lengths {
  require before.are_positive()

  if visit.kind == :check {
    return Lengths { ..before, check: learned(before.check, took) }
  }

  if is_group_help(visit) {
    return Lengths { ..before, group: learned(before.group, took) }
  }

  Lengths { ..before, one_to_one: learned(before.one_to_one, took) }
}

// Those who are still stuck are noted as having tried a group, and no request changes otherwise.
spec fn are_only_marked(before: [Request], after: [Request], still_stuck: [Student]) -> Bool {
  before.size == after.size and every i, request in before {
    has_tried_group = request.has_tried_group or still_stuck.has(request.student)
    after[i] == Request { ..request, has_tried_group }
  }
}
