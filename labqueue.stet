// Sends teaching assistants to benches during a programming lab. The lab's server keeps the
// terminals and the clock, reports what happens, and asks for each assistant's next visit.

part src/forecast, src/joins, src/kept_free, src/lemmas, src/owed, src/reports, src/rules
part src/standby

// A panic would end the server, or lose it every student's place.
must only panic explicitly

import ./src/grades { Grades, are_rising }
import ./src/groups { GroupSize, form_group, is_whole_group }
import ./src/lengths { Lengths, learned }
import ./src/queue { Bench, Queue, Request, Step, Student, is_after_asking }
import ./src/schedule {
  Check, Checker, all_fit, capacity, count_all, count_on, has_ample_room, has_team, is_ample,
  room_between, team_for,
}
import ./src/shares { share_out, shares_on }
import ./src/visits { Assistant, Kind, Visit, VisitId, Visits, is_after_regrouping }

// Why a call was refused. A call that's refused changes nothing.
pub type Refusal =
  // The student hasn't been added, or has left.
  | unknown_student
  // The assistant hasn't been added, or has left.
  | unknown_assistant
  // No visit with that id is under way. It may have been reported already.
  | unknown_visit
  // An assistant has been sent for this request, or a student who would join a visit is already in
  // one. Finish or abandon that visit first.
  | being_visited
  // A student who was listed as unresolved wasn't in the visit.
  | not_in_visit
  // It's too late to list the graded steps, since a request has entered the queue for checks.
  | checks_have_begun
  // A request for a check on a step that its student owes can't be edited to one that they don't.
  | step_not_owed
  // Nobody can join a check, or a visit to a lone student who has tried a group.
  | visit_not_shared
  // The student has no request for help on the visit's step.
  | no_request_on_step
  // The visit has reached the group size.
  | visit_full
  // The visit began more than two minutes ago.
  | too_late_to_join
  // The visit's assistant no longer helps with its step.
  | step_not_handled
  // A repeat request can't join while a first one waits that the visit's assistant can handle.
  | first_request_waiting
  // Time is short, and the join would hold up a first check.
  | time_needed_for_checks

// How a lab is run.
pub data Settings {
  // When the checks have to be done by. This and every `now` are microseconds on the server's
  // clock.
  ends_at: Moment,
  // The most students in one help visit. With 1, there are no groups.
  max_group_size: Int,
  // First guesses, which finished visits then correct.
  lengths: Lengths,
}

// Why a lab couldn't be made.
pub type BadSettings = group_size_below_one | length_not_positive

// The steps that an assistant can handle.
type Skills { helps_with: List<Step>, checks: List<Step> }

fn Skills.cover(self, kind: Kind, step: Step) -> Bool {
  match kind {
    :help => @helps_with.has(step)
    :check => @checks.has(step)
  }
}

// One lab session.
pub type Lab {
  ends_at: Moment,
  max_group_size: GroupSize,
  lengths: Lengths,
  present: Set<Student> = Set(),
  help: Queue = Queue.new(),
  checks: Queue = Queue.new(),
  assistants: Map<Assistant, Skills> = Map(),
  visits: Visits = Visits.new(),
  // Everyone who has been seen alone, or whom a group has got unstuck.
  helped: Set<Student> = Set(),
  grades: Grades = Grades.new([]),
  // Whether any request has ever entered the queue for checks.
  have_checks_begun: Bool = false,
}
  claim @lengths.are_positive()
  // Nobody who has left holds a place.
  claim every request in @help.requests { @present.has(request.student) }
  claim every request in @checks.requests { @present.has(request.student) }
  // A request is a repeat just if its student has been helped, or doesn't owe that check.
  claim every request in @help.requests { request.is_repeat == @helped.has(request.student) }
  claim every request in @checks.requests {
    request.is_repeat != is_owed(@grades, request.student, request.step)
  }
  claim @have_checks_begun or (@checks.requests.is_empty() and is_blank(@grades))
  // No call takes back an acceptance, or changes the graded steps once checks have begun. So nobody
  // ever owes an accepted step again.
  claim every pub method {
    if old @have_checks_begun {
      @have_checks_begun
        and @grades.steps == old @grades.steps
        and every check in old @grades.accepted { @grades.accepted.has(check) }
    }
  }
  // The typical length of a check only changes when a first check is accepted or turned down.
  claim every pub method {
    @lengths.check == old @lengths.check
      or @grades.accepted.size > old @grades.accepted.size
      or @grades.turned_down_count > old @grades.turned_down_count
  }
  // A visit's assistant is in the lab, and its requests stay in their queue as they were when it
  // began.
  claim every visit in @visits.under_way {
    @assistants.has(visit.assistant) and every request in visit.requests {
      if visit.kind == :help { @help.requests.has(request) } else { @checks.requests.has(request) }
    }
  }
  // A check is for one student.
  claim every visit in @visits.under_way { visit.kind == :help or visit.requests.size == 1 }

// Makes a lab with nobody in it. A visit's number means something only in the lab that gave it, so
// drop any report about an earlier lab's visits.
export fn Lab.new(settings: Settings) -> Lab fails BadSettings {
  spec lengths = settings.lengths

  claim succeeds
    == (settings.max_group_size >= 1
      and min(lengths.one_to_one, min(lengths.group, lengths.check)) > 0s)
  claim if succeeds {
    result.ends_at == settings.ends_at
      and result.max_group_size == settings.max_group_size
      and result.lengths == lengths
  }

  claim if succeeds {
    result.present.is_empty()
      and result.assistants.is_empty()
      and result.helped.is_empty()
      and result.grades.steps.is_empty()
      and not result.have_checks_begun
  }

  max_group_size = GroupSize.of(settings.max_group_size) else fail :group_size_below_one
  if not settings.lengths.are_positive() { fail :length_not_positive }
  Lab { ends_at: settings.ends_at, max_group_size, lengths: settings.lengths }
}

fn Lab.queue(self, kind: Kind) -> edit Queue {
  match kind {
    :help => @help
    :check => @checks
  }
}

// Lists the steps that every student has to have accepted, in place of any earlier list. Order and
// duplicates don't matter. With none, a student owes one accepted check, on any step. It's refused
// once any request has entered the queue for checks, even one that has since been withdrawn.
export fn Lab.set_graded_steps(edit self, steps: [Step]) fails Refusal {
  claim if old @have_checks_begun { fails :checks_have_begun } else { succeeds }
  claim if fails { identical(self, old self) }
  claim identical(self, Lab { ..old self, grades: @grades })
  claim if succeeds {
    every step: Step { @grades.steps.has(step) == steps.has(step) }
  }

  if @have_checks_begun { fail :checks_have_begun }
  @grades = Grades.new(steps)
}

// Reports that a student is in the lab. It does nothing if they already are.
export fn Lab.add_student(edit self, student: Student) {
  claim identical(self, Lab { ..old self, present: @present })
  claim every other: Student {
    @present.has(other) == (other == student or (old @present).has(other))
  }

  @present.add(student)
}

// Reports that a student has left, and drops their requests. If they come back, the lab still knows
// whether they've been helped and checked.
export fn Lab.remove_student(edit self, student: Student) fails Refusal {
  spec was = old self

  claim succeeds == (was.may_change(:help, student) and was.may_change(:check, student))
  claim if fails { identical(self, was) }
  claim identical(self, Lab { ..was, present: @present, help: @help, checks: @checks })
  claim if succeeds {
    is_after_withdrawing(was.help, @help, student)
      and is_after_withdrawing(was.checks, @checks, student)
      and every other: Student {
        @present.has(other) == (other != student and was.present.has(other))
      }
  }

  if not @present.has(student) { fail :unknown_student }
  if @visits.of_student(student) is not none { fail :being_visited }
  @help.withdraw(student)
  @checks.withdraw(student)
  @present.swap_remove(student)
}

// Adds an assistant with the steps that they can help with and can check, or replaces those steps.
// A visit that's under way goes on.
export fn Lab.set_assistant(edit self, assistant: Assistant, helps_with: [Step], checks: [Step]) {
  claim @assistants.get(assistant) is some(skills)
    and skills.helps_with == helps_with
    and skills.checks == checks
  claim identical(self, Lab { ..old self, assistants: @assistants })
  claim every other: Assistant {
    other == assistant or @assistants.get(other) == (old @assistants).get(other)
  }

  @assistants[assistant] = Skills { helps_with, checks }
}

// Reports that an assistant has left. If they were on a visit, it's abandoned.
export fn Lab.remove_assistant(edit self, assistant: Assistant) fails Refusal {
  spec was = old self

  claim succeeds == was.assistants.has(assistant)
  claim if fails { identical(self, was) }
  claim identical(self, Lab { ..was, assistants: @assistants, visits: @visits })
  claim not @assistants.has(assistant)
  claim every other: Assistant {
    other == assistant or @assistants.get(other) == was.assistants.get(other)
  }

  claim if succeeds {
    @visits.under_way == was.visits.under_way.filter(visit => visit.assistant != assistant)
  }

  if not @assistants.has(assistant) { fail :unknown_assistant }
  if @visits.of_assistant(assistant) is some(visit) { @visits.end(visit.id) }
  @assistants.swap_remove(assistant)
}

// Says why a student can't make, edit or withdraw a request now. One that's being visited has to
// stay as it is, or its assistant could arrive to work that they can't handle.
fn Lab.refusal_to_change(self, kind: Kind, student: Student) -> Refusal? {
  if not @present.has(student) { return :unknown_student }
  if @visits.includes(kind, student) { return :being_visited }
  none
}

// Puts a student in a queue. If they're already in it, this edits their request and keeps its
// place. The request leads a group on any step but those where a group has already failed it.
//
// An edit that makes a further check a first one puts it behind the other first checks. One that
// would make a first check a further one is refused.
export fn Lab.ask(edit self, kind: Kind, student: Student, bench: Bench, step: Step) fails Refusal {
  spec was = old self
  spec will_be_repeat = if kind == :help {
    was.helped.has(student)
  } else {
    not is_owed(was.grades, student, step)
  }

  claim succeeds == (was.may_change(kind, student) and not was.gives_up_check(kind, student, step))
  claim if fails { identical(self, was) }
  claim if succeeds {
    is_after_asking(was.queue(kind), @queue(kind), student, bench, step, will_be_repeat)
      and @have_checks_begun == (was.have_checks_begun or kind == :check)
  }

  // An edit never puts its student further back, or makes them a repeat.
  claim if was.requests(kind).find_where(request => request.student == student) is some(place) {
    any at, request in @requests(kind) {
      request.student == student
        and at <= place
        and (was.requests(kind)[place].is_repeat or not request.is_repeat)
    }
  }

  // It moves nobody at all, unless it's from a step that isn't owed to one that is.
  claim if any request in was.requests(kind) {
    request.student == student
      and (kind == :help
        or is_owed(was.grades, student, request.step)
        or not is_owed(was.grades, student, step))
  } {
    have_same_priorities(was.requests(kind), @requests(kind))
  }

  claim @differs_only_in_requests(Lab { ..was, have_checks_begun: @have_checks_begun }, kind)

  if @refusal_to_change(kind, student) is some(reason) { fail reason }
  is_repeat = match kind {
    :help => @helped.has(student)
    :check => not @grades.owes(student, step)
  }

  if kind == :check {
    if is_repeat and @checks.has_first_request(student) { fail :step_not_owed }
    @have_checks_begun = true
  }

  @queue(kind).ask(student, bench, step, is_repeat)
}

// Takes a student out of a queue. It does nothing if they aren't in it.
export fn Lab.withdraw(edit self, kind: Kind, student: Student) fails Refusal {
  claim succeeds == (old self).may_change(kind, student)
  claim if fails { identical(self, old self) }
  claim if succeeds {
    is_after_withdrawing((old self).queue(kind), @queue(kind), student)
  }

  claim @differs_only_in_requests(old self, kind)

  if @refusal_to_change(kind, student) is some(reason) { fail reason }
  @queue(kind).withdraw(student)
}

// Sends an assistant on their next visit, or returns none if nothing that they can handle is
// waiting. If they're on a visit already, it returns that one, so it's safe to call again.
//
// Help goes before checks for as long as that leaves time to check everyone. When it doesn't,
// checks go first, and a student whose check could come up during a help visit is kept free for it.
// If that student's request for help is a first one, an assistant who can handle it serves no
// repeat meanwhile. An assistant may also be left idle for a student who's about to be free for
// their check, unless enough others are free for every waiting one. Nobody is kept free for a quiet
// assistant, whose visit has lasted more than three typical ones of its sort.
//
// All of that is for a first check, which is one that its student owes. No time is kept for any
// further one, so help goes before it. It also waits if it would leave too little time for a first
// check that the assistant can do, whose student is still being helped.
export fn Lab.next_visit(edit self, assistant: Assistant, now: Moment) -> Visit? fails Refusal {
  spec was = old self
  spec is_free = was.visits.of_assistant(assistant) is none
  spec is_short = was.is_time_short(assistant, now)
  spec has_time_to_spare = was.has_time_to_spare(was.longest_help(), now)
  spec is_left_idle = succeeds and is_free and result is none
  spec new_visit = if succeeds and is_free { result } else { none }
  spec new_help = if new_visit?.kind == :help { new_visit } else { none }

  // ---- What the call changes ----

  claim succeeds == was.assistants.has(assistant)
  claim identical(self, Lab { ..was, visits: @visits })
  claim if fails or not is_free or result is none { identical(self, was) }
  claim if succeeds and not is_free { result == was.visits.of_assistant(assistant) }

  // ---- Who's visited ----

  claim if new_visit is some(visit) {
    visit.assistant == assistant
      and visit.started == now
      and @visits.under_way == was.visits.under_way + [visit]
      and visit.requests.size <= if visit.kind == :help { was.max_group_size } else { 1 }
      and was.is_within_skills(visit)
      and was.is_in_turn(visit, is_short, now)
      and was.puts_first_requests_first(visit)
  }

  // Those who are stuck on the same step share the visit, in their turn.
  claim if new_help is some(visit) {
    open =
      was.help.requests.filter(request => was.may_take(assistant, :help, request, is_short, now))
    is_whole_group(visit.requests, open, was.max_group_size)
  }

  // ---- Help or a check ----

  // With time to spare, nothing is held back for the checks: the earliest request for help that the
  // assistant could take is served.
  claim if has_time_to_spare { not is_short }
  claim if is_free and has_time_to_spare and was.next_help_of(assistant) is some(request) {
    new_help is some(visit) and visit.requests[0] == request
  }

  // Help only goes ahead of a first check while time isn't short.
  claim if new_visit is some(visit) and was.passes_over_a_check(visit) { not is_short }

  // And a check only goes ahead of help when time is short.
  claim if new_visit is some(visit) and visit.kind == :check {
    is_short or was.next_help_of(assistant) is none
  }

  // ---- The time that help leaves for checks ----

  // Help that doesn't leave room for everyone's check takes nothing from the checks: its assistant
  // had none to do, and none of its students is near theirs.
  claim if new_help is some(visit) {
    was.leaves_room_for_every_check(assistant, was.allowed_for_help(visit.requests.size), now)
      or (not was.passes_over_a_check(visit)
        and every request in visit.requests { not was.is_kept_for_check(request.student, now) })
  }

  // While nobody is kept free, help still leaves time for its own students' checks.
  claim if not is_short and new_help is some(visit) {
    was.leaves_time_to_be_checked(visit.requests, was.allowed_for_help(visit.requests.size), now)
  }

  // It also leaves time for everyone's graded steps, though one student's can't be checked at once.
  claim if not is_short and new_help is some(visit) {
    was.leaves_time_for_each_student(visit.requests, was.allowed_for_help(visit.requests.size), now)
  }

  // ---- Keeping students and checkers free ----

  // When time is short, nobody is tied up in help, even in a group, if they're next for a check by
  // someone who isn't quiet.
  claim if is_short and new_help is some(visit) {
    every checker, _ in was.assistants {
      if not was.has_gone_quiet(checker, now) and was.next_check_of(checker) is some(request) {
        not visit.includes(request.student)
      }
    }
  }

  // Nor does an assistant leave to help if a check of theirs should be free before they'd be back,
  // unless enough others are free for the waiting checks.
  claim if is_short and new_help is some(visit) {
    not was.is_needed_on_standby(assistant, now + was.allowed_for_help(visit.requests.size), now)
  }

  // Nobody loses their turn for help to wait for a check that only a quiet assistant could do. They
  // only wait if this assistant does a check, or stands by for one.
  claim if succeeds
      and is_free
      and was.next_help_of(assistant) is some(request)
      and not was.has_checker_to_wait_for(request.student, now) {
    if result is some(visit) {
      visit.kind == :check or visit.requests[0] == request
    } else {
      was.is_needed_on_standby(assistant, now + was.longest_help(), now)
    }
  }

  // ---- Further checks ----

  // One never goes ahead of help that the assistant may give, however short time is.
  claim if new_visit is some(visit) and was.is_further_check(visit) {
    every request in was.help.requests {
      not was.may_take(assistant, :help, request, is_short, now)
    }
  }

  // Nor does it take time that's needed for a first check that's waiting, even if that student
  // isn't free yet.
  claim if new_visit is some(visit) and was.is_further_check(visit) {
    not was.has_check_waiting_for(assistant)
      or was.leaves_room_for_every_check(assistant, was.allowed_for_check(), now)
  }

  // ---- When there's no visit ----

  // A free assistant is never left idle while there's a first check that they could take.
  claim if is_left_idle { was.next_check_of(assistant) is none }

  // Nor while there's other work that they may take, unless time is short and they're standing by
  // for a check that too few others are free for, or it's a further check that's held back.
  claim if is_left_idle {
    every kind: Kind {
      (is_short and was.is_needed_on_standby(assistant, now + was.longest_help(), now))
        or (kind == :check and was.may_hold_further_checks(assistant, now))
        or every request in was.requests(kind) {
          not was.may_take(assistant, kind, request, is_short, now)
        }
    }
  }

  if not @assistants.has(assistant) { fail :unknown_assistant }
  if @visits.of_assistant(assistant) is some(visit) { return visit }

  is_time_short = @is_time_short(assistant, now)
  help = @open_requests(assistant, :help, is_time_short, now)
  checks = @open_requests(assistant, :check, is_time_short, now)
  prove if checks.is_empty() or not checks[0].is_first_check() {
    every request in @checks.requests { not @could_take_first_check(assistant, request) }
  }

  if checks.first() is some(check)
      and (help.is_empty() or (is_time_short and check.is_first_check())) {
    if not check.is_first_check() and @should_hold_further_check(assistant, check, now) {
      return none
    }

    return @visits.start(assistant, :check, checks[..1], now)
  }

  if help.is_empty() { return none }
  group = form_group(help, @max_group_size)
  prove every request in group { @may_take(assistant, :help, request, is_time_short, now) }
  prove @help.requests.find_where(
    request => @may_take(assistant, :help, request, is_time_short, now)
  ) is some(at) and @help.requests[at] == group[0]
  prove if group.any(request => request.is_repeat) {
    every other in @help.requests {
      other.is_repeat or not @could_take(assistant, :help, other) or help.has(other)
    }
  }

  back_at = now + @planned_help_length(group)
  if is_time_short and @should_stand_by(assistant, back_at, now) { return none }
  @visits.start(assistant, :help, group, now)
}

// Returns the requests that an assistant may take now, in order of priority.
fn Lab.open_requests(
  self,
  assistant: Assistant,
  kind: Kind,
  is_short: Bool,
  now: Moment,
) -> List<Request> {
  proved require @assistants.has(assistant)
  claim result
    == @requests(kind).filter(request => @may_take(assistant, kind, request, is_short, now))

  claim if kind == :help
      and @next_help_of(assistant) is some(request)
      and not @has_checker_to_wait_for(request.student, now) {
    result.first() == request
  }

  skills = @assistants[assistant]
  kept_free = if kind == :help and is_short { @students_near_check(now) } else { Set<Student>() }

  prove every student: Student {
    kept_free.has(student) == (kind == :help and is_short and @is_kept_for_check(student, now))
  }

  // A first request doesn't lose its turn to a repeat while its student is kept free.
  are_repeats_held = @requests(kind).any(request => {
    not request.is_repeat and kept_free.has(request.student) and @can_visit(skills, kind, request)
  })

  prove every request: Request {
    @can_visit(skills, kind, request) == @could_take(assistant, kind, request)
  }

  prove are_repeats_held == (kind == :help and is_short and @has_kept_first_request(assistant, now))

  @requests(kind).filter(request => {
    @can_visit(skills, kind, request)
      and not kept_free.has(request.student)
      and not (request.is_repeat and are_repeats_held)
  })
}

fn Lab.can_visit(self, skills: Skills, kind: Kind, request: Request) -> Bool {
  skills.cover(kind, request.step) and @visits.of_student(request.student) is none
}

// Adds a student to a help visit that began at most two minutes ago, on the step that they're
// waiting on. It's then a group visit, as if they'd been in it from the start, and nobody moves in
// either queue. `next_visit` gives its assistant the new list of students, in queue order.
//
// As with any help, the assistant has to be able to handle the step, and a repeat request doesn't
// go ahead of a first one. When time is short, a student who's kept free for a check can't join,
// and a visit doesn't become a longer sort if a check is waiting for its assistant or its student.
export fn Lab.join_visit(edit self, id: VisitId, student: Student, now: Moment) fails Refusal {
  spec was = old self

  claim if fails { identical(self, was) }
  claim identical(self, Lab { ..was, visits: @visits })

  // The visit is for the student too, in queue order. Nothing else shows that they came late.
  claim if succeeds {
    was.visits.with_id(id) is some(visit)
      and was.is_open_to(visit, student, now)
      and is_after_regrouping(was.visits, @visits, id, was.group_after_join(visit, student))
  }

  claim if succeeds and @visits.with_id(id) is some(visit) {
    is_group_help(visit) and visit.includes(student) and visit.requests.size <= @max_group_size
  }

  // The assistant can handle the new request, and it's only a repeat if that passes no first one.
  claim if succeeds and was.visits.with_id(id) is some(visit) {
    was.may_serve(visit.assistant, student)
  }

  // A join that doesn't leave room for everyone's check takes nothing from the checks.
  claim if succeeds and was.visits.with_id(id) is some(visit) {
    not was.holds_up_a_check(visit, student, now) or was.has_room_after_join(visit, student, now)
  }

  // No other join is refused, and none is for the sake of checks while there's time to spare.
  claim if was.visits.with_id(id) is some(visit)
      and was.is_open_to(visit, student, now)
      and was.may_serve(visit.assistant, student) {
    succeeds
      or (fails :time_needed_for_checks
        and was.holds_up_a_check(visit, student, now)
        and not was.has_time_to_spare_after_join(visit, now))
  }

  visit = @visits.with_id(id) else fail :unknown_visit
  if @refusal_to_join(visit, student, now) is some(reason) { fail reason }
  group = @group_with(visit, student)
  if @would_join_cost_a_check(visit, student, group, now) { fail :time_needed_for_checks }
  @visits.regroup(id, group)
}

// Reports that a visit is over. `unresolved` lists the students who are still stuck, or whose work
// wasn't accepted. The visit's other students are served, and leave its queue.
//
// A student who is still stuck keeps their priority after a group visit, and goes to the back as a
// repeat request after a one-to-one visit. One whose work wasn't accepted leaves the queue, and
// asks again once they've mended it.
//
// Nothing that the lab has lent may be passed to this or any other call that changes it. So don't
// point `unresolved` into `visits_under_way` or `requests`, but at your own copy of the numbers.
export fn Lab.finish_visit(edit self, id: VisitId, unresolved: [Student], now: Moment)
    fails Refusal {
  spec was = old self

  claim succeeds
    == (was.visits.with_id(id) is some(visit)
      and unresolved.all(student => visit.includes(student)))
  claim if fails { identical(self, was) }
  claim @has_same_people_and_settings(was)
  claim if succeeds {
    @visits.under_way == was.visits.under_way.filter(visit => visit.id != id)
  }

  // Help leaves the queue for checks alone, and a check leaves the queue for help.
  claim if succeeds and was.visits.with_id(id) is some(visit) {
    if visit.kind == :help {
      identical(@checks, was.checks) and identical(@grades, was.grades)
    } else {
      identical(@help, was.help) and identical(@helped, was.helped)
    }
  }

  // After a check, its student is out of the queue, accepted or not, and nobody else moves.
  claim if succeeds and was.visits.with_id(id) is some(visit) and visit.kind == :check {
    @checks.requests == was.checks.requests.filter(request => not visit.includes(request.student))
  }

  // After a one-to-one visit, nobody else moves. Its student leaves, or goes last as a repeat.
  claim if succeeds and was.visits.with_id(id) is some(visit) and is_one_to_one(visit) {
    seen = visit.requests[0]
    others = was.help.requests.filter(request => request.student != seen.student)
    again = Request { ..seen, is_repeat: true, has_tried_group: false }
    @help.requests == if unresolved.has(seen.student) { others + [again] } else { others }
  }

  // That repeat is a new request, so it remembers no group.
  claim if succeeds and was.visits.with_id(id) is some(visit) and is_one_to_one(visit) {
    every failure in @help.failed_groups { not visit.includes(failure.0) }
  }

  // After a group visit, only those who were helped leave the queue. Everyone else stays in the
  // same order, and no first request becomes a repeat.
  claim if succeeds and was.visits.with_id(id) is some(visit) and is_group_help(visit) {
    staying = was.help.requests.filter(request => {
      unresolved.has(request.student) or not visit.includes(request.student)
    })

    have_same_priorities(@help.requests, staying)
      and are_only_marked(staying, @help.requests, unresolved)
  }

  // A student counts as helped once they've been seen alone or a group has got them unstuck. By
  // Lab's claim, that's just when their requests are repeats.
  claim if succeeds and was.visits.with_id(id) is some(visit) and visit.kind == :help {
    every student: Student {
      is_helped = visit.includes(student) and (is_one_to_one(visit) or not unresolved.has(student))
      @helped.has(student) == (is_helped or was.helped.has(student))
    }
  }

  // A student only stops owing a step if their check was accepted, and with graded steps, only if
  // it was on that very step.
  claim if succeeds and was.visits.with_id(id) is some(visit) {
    every student: Student {
      is_accepted = visit.kind == :check and visit.includes(student) and not unresolved.has(student)
      every step: Step {
        is_settled = is_accepted and (step == visit.step or was.grades.steps.is_empty())
        is_owed(@grades, student, step) == (is_owed(was.grades, student, step) and not is_settled)
      }
    }
  }

  // Work is only counted as accepted if it was a first check, and then just once.
  claim if succeeds and was.visits.with_id(id) is some(visit) {
    @grades.accepted.size
      == was.grades.accepted.size + Int(was.is_first_check(visit) and unresolved.is_empty())
  }

  // So is work that's turned down.
  claim if succeeds and was.visits.with_id(id) is some(visit) {
    @grades.turned_down_count
      == was.grades.turned_down_count + Int(was.is_first_check(visit) and not unresolved.is_empty())
  }

  // Help or a first check corrects the typical length of its own sort, and no other.
  claim if succeeds and was.visits.with_id(id) is some(visit) {
    if visit.kind == :help or was.is_first_check(visit) {
      @lengths == lengths_after(was.lengths, visit, now - visit.started)
    }
  }

  // A further check changes nothing that the time for first ones is worked out from.
  claim if succeeds and was.visits.with_id(id) is some(visit) and was.is_further_check(visit) {
    @lengths == was.lengths and identical(@grades, was.grades)
  }

  visit = copy @visits.with_id(id) else fail :unknown_visit
  if not unresolved.all(student => visit.includes(student)) { fail :not_in_visit }

  // Don't read `unresolved` once the lab has changed, in case C has pointed it at something lent.
  students = visit.requests.map(request => request.student)
  resolved = students.filter(student => not unresolved.has(student))
  still_stuck = students.filter(student => unresolved.has(student))
  prove every student: Student {
    resolved.has(student) == (visit.includes(student) and not unresolved.has(student))
      and still_stuck.has(student) == unresolved.has(student)
  }

  @visits.end(id)
  @learn_length(visit, now)
  match visit.kind {
    :check => @settle_check(visit.requests[0], is_accepted: still_stuck.is_empty())
    :help if visit.is_group() => @settle_group(resolved, still_stuck)
    :help => @settle_one_to_one(visit.requests[0], is_resolved: still_stuck.is_empty())
  }
}

// Calls off a visit, as when its assistant is called away or finds the bench empty. Its students
// keep their places, and nothing is learned from its length.
export fn Lab.abandon_visit(edit self, id: VisitId) fails Refusal {
  spec was = old self

  claim succeeds == was.visits.under_way.any(visit => visit.id == id)
  claim if fails { identical(self, was) }
  claim identical(self, Lab { ..was, visits: @visits })
  claim @visits.under_way == was.visits.under_way.filter(visit => visit.id != id)

  if @visits.with_id(id) is none { fail :unknown_visit }
  @visits.end(id)
}

// Returns the students in the lab who owe a check, whether or not they've asked for it.
export fn Lab.unchecked_students(self) -> List<Student> {
  claim every student: Student {
    result.has(student) == (@present.has(student) and not is_checked(@grades, student))
  }

  @present.keys().filter(student => @grades.is_unchecked(student))
}

// Returns the graded steps that a student has yet to have accepted, in rising order. There are none
// if no steps are graded.
export fn Lab.owed_steps(self, student: Student) -> List<Step> fails Refusal {
  claim succeeds == @present.has(student)
  claim if succeeds {
    are_rising(result) and every step: Step {
      result.has(step) == (@grades.steps.has(step) and is_owed(@grades, student, step))
    }
  }

  if not @present.has(student) { fail :unknown_student }
  @grades.owed_steps(student)
}

// Returns what the lab has learned so far about how long visits take. It learns nothing from a
// further check.
export fn Lab.typical_lengths(self) -> Lengths { @lengths }

// Returns the visits that are under way. They're borrowed until a call that changes the lab begins,
// so copy out whatever you'll pass to one.
export fn Lab.visits_under_way(self) -> [Visit] { @visits.under_way }

// Returns a queue's requests in order of priority, including those that are being visited. They're
// borrowed until a call that changes the lab begins, so copy out whatever you'll pass to one.
export fn Lab.requests(self, kind: Kind) -> [Request] {
  claim result == if kind == :help { @help.requests } else { @checks.requests }

  @queue(kind).requests
}

// Returns how many requests are ahead of a student's, or none if they aren't in that queue.
export fn Lab.place(self, kind: Kind, student: Student) -> Int? {
  spec queue = @requests(kind)

  claim (result is none) == every request in queue { request.student != student }
  claim if result is some(at) { 0 <= at < queue.size and queue[at].student == student }

  @queue(kind).place(student)
}
