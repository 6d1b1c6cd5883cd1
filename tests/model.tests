// A plain model of a lab, written from SPEC.md, README.md and NOTES.md. sessions.tests compares a
// Lab with it. The model hands out tickets and sorts by them, where the Lab keeps its queues in
// order. Those pages don't say how the forecast breaks every tie, so the model lists its people in
// the same order.

import ../labqueue { Refusal }
import ../src/lengths { Lengths }
import ../src/queue { Bench, Step, Student }
import ../src/visits { Assistant, Kind }

pub const start = Moment.epoch()
pub const sheet: [Step; 3] = [0, 1, 2]

pub data Ticket {
  kind: Kind,
  student: Student,
  bench: Bench,
  step: Step,
  number: Int,
  is_repeat: Bool,
  failed_steps: List<Step> = [],
  visited_by: Assistant? = none,
}

pub fn Ticket.has_tried_group(self) -> Bool { @failed_steps.has(@step) }

pub data Model {
  ends_at: Moment,
  group_size: Int,
  lengths: Lengths,
  now: Moment = start,
  present: Set<Student> = Set(),
  skills: Map<Assistant, List<(Kind, Step)>> = Map(),
  tickets: List<Ticket> = [],
  helped: List<Student> = [],
  graded: List<Step> = [],
  has_had_check_request: Bool = false,
  // Each check that was accepted, whether or not it was owed.
  accepted: List<(Student, Step)> = [],
  // The student of each first check that wasn't accepted.
  turned_down: List<Student> = [],
  issued: Int = 0,
  sent_at: Map<Assistant, Moment> = Map(),
}

pub fn Model.queue(self, kind: Kind) -> List<Ticket> {
  @tickets
    .filter(ticket => ticket.kind == kind)
    .sorted_by(ticket => (ticket.is_repeat, ticket.number))
}

pub fn Model.visit_of(self, assistant: Assistant) -> List<Ticket> {
  (@queue(:help) + @queue(:check)).filter(ticket => ticket.visited_by == assistant)
}

fn Model.is_visited(self, student: Student) -> Bool {
  @tickets.any(ticket => ticket.student == student and ticket.visited_by is not none)
}

fn Model.owes(self, student: Student, step: Step) -> Bool {
  if @graded.is_empty() { return @accepted.all(check => check.0 != student) }
  @graded.has(step) and not @accepted.has((student, step))
}

pub fn Model.owed_steps(self, student: Student) -> List<Step> {
  Set.of(@graded).keys().filter(step => @owes(student, step)).sorted()
}

pub fn Model.set_graded_steps(edit self, steps: [Step]) fails Refusal {
  if @has_had_check_request { fail :checks_have_begun }
  @graded = steps
}

fn Model.check_can_change(self, kind: Kind, student: Student) fails Refusal {
  if not @present.has(student) { fail :unknown_student }
  if @queue(kind).any(ticket => ticket.student == student and ticket.visited_by is not none) {
    fail :being_visited
  }
}

pub fn Model.ask(edit self, kind: Kind, student: Student, bench: Bench, step: Step) fails Refusal {
  @check_can_change(kind, student)
  is_repeat = if kind == :help { @helped.has(student) } else { not @owes(student, step) }
  if kind == :check { @has_had_check_request = true }
  @issued += 1
  for edit ticket in @tickets {
    if ticket.kind != kind or ticket.student != student { continue }
    if is_repeat and not ticket.is_repeat { fail :step_not_owed }
    if ticket.is_repeat and not is_repeat { (ticket.is_repeat, ticket.number) = (false, @issued) }
    (ticket.bench, ticket.step) = (bench, step)
    return
  }

  @tickets.push(Ticket { kind, student, bench, step, number: @issued, is_repeat })
}

pub fn Model.withdraw(edit self, kind: Kind, student: Student) fails Refusal {
  @check_can_change(kind, student)
  @tickets.retain(ticket => ticket.kind != kind or ticket.student != student)
}

pub fn Model.remove_student(edit self, student: Student) fails Refusal {
  for kind in Kind.all { @check_can_change(kind, student) }
  @tickets.retain(ticket => ticket.student != student)
  @present.swap_remove(student)
}

fn Model.open_tickets(self, skills: [(Kind, Step)], kind: Kind) -> List<Ticket> {
  @queue(kind).filter(ticket => skills.has((kind, ticket.step)) and not @is_visited(ticket.student))
}

fn Model.open_first_checks(self, skills: [(Kind, Step)]) -> List<Ticket> {
  @open_tickets(skills, :check).filter(ticket => not ticket.is_repeat)
}

fn Model.help_length(self, student_count: Int) -> Duration {
  if student_count > 1 { @lengths.group } else { @lengths.one_to_one }
}

fn Model.typical_for(self, visit: [Ticket]) -> Duration {
  if visit[0].kind == :check { @lengths.check } else { @help_length(visit.size) }
}

fn Model.allowed_for(self, visit: [Ticket]) -> Duration { @typical_for(visit) * 5 / 4 }

pub fn Model.is_quiet(self, assistant: Assistant) -> Bool {
  visit = @visit_of(assistant)
  not visit.is_empty() and @now > @sent_at[assistant] + @typical_for(visit) * 3
}

pub fn Model.due(self, assistant: Assistant) -> Moment {
  @sent_at[assistant] + @allowed_for(@visit_of(assistant))
}

fn Model.assistant_free_at(self, assistant: Assistant) -> Moment {
  if @visit_of(assistant).is_empty() { return @now }
  due = @due(assistant)
  due + max(@now - due, 0s) * 2
}

fn Model.student_free_at(self, student: Student) -> Moment {
  for ticket in @tickets {
    if ticket.student == student and ticket.visited_by is some(assistant) {
      return @assistant_free_at(assistant)
    }
  }

  @now
}

pub fn Model.unchecked(self) -> List<Student> {
  @present.keys().filter(student => sheet.any(step => @owes(student, step)))
}

// How many first checks have been accepted. With graded steps, a student may have several.
pub fn Model.accepted_check_count(self) -> Int {
  if @graded.is_empty() { return Set.of(@accepted.map(check => check.0)).size }
  Set.of(@accepted).count(check => @graded.has(check.1))
}

fn Model.first_checks(self) -> List<Ticket> {
  @queue(:check).filter(ticket => @owes(ticket.student, ticket.step))
}

fn Model.can_check(self, step: Step) -> Bool {
  @skills.any((_, skills) => skills.has((:check, step)))
}

fn Model.waiting_checks(self) -> List<Ticket> {
  @first_checks().filter(ticket => ticket.visited_by is none and @can_check(ticket.step))
}

// Returns a step for each of so many students who haven't asked. Each step's share brings the
// running total up to its exact part, rounded up, and then the steps take turns.
fn Model.guessed_steps(self, count: Int) -> List<Step> {
  waiting = @waiting_checks()
  var shares = List<Int>(), guessed = List<Step>()
  for step in sheet {
    so_far = count * waiting.count(ticket => ticket.step <= step)
    shares.push(so_far.ceil_div(waiting.size) - shares.sum())
  }

  for turn in 0..count {
    for i, step in sheet {
      if turn < shares[i] { guessed.push(step) }
    }
  }

  guessed
}

fn Model.owed_checks(self) -> List<(Student, Step)> {
  (asked, waiting) = (@first_checks(), @waiting_checks())
  if waiting.is_empty() { return [] }

  var owed = waiting.map(ticket => (ticket.student, ticket.step))
  if @graded.is_empty() {
    yet_to_ask = @unchecked().filter(student => asked.all(ticket => ticket.student != student))
    for i, step in @guessed_steps(yet_to_ask.size) { owed.push((yet_to_ask[i], step)) }
  }

  for student in @unchecked() {
    own = asked.filter(ticket => ticket.student == student)
    for step in @owed_steps(student) {
      if @can_check(step) and own.all(ticket => ticket.step != step) { owed.push((student, step)) }
    }
  }

  owed
}

fn Model.check_allowance(self) -> Duration {
  (accepted, most) = (@accepted_check_count(), @lengths.check * 3)
  if accepted < 10 { return most }
  min(@lengths.check * 5 / 4 * (accepted + @turned_down.size) / accepted, most)
}

// Plays out the owed checks, and sees whether there's time for another after each. A student takes
// a new number after each check. One assistant may be given a further check first.
fn Model.do_checks_fit(self, further: (Assistant, Student)? = none) -> Bool {
  length = @check_allowance()
  var owed = @owed_checks(), issued = owed.size
  var free_at = Map.of(@skills.keys(), assistant => (assistant, @assistant_free_at(assistant)))
  var turns = Map<Student, (Moment, Int)>()
  for number, (student, _) in owed {
    _ = turns.get_or_insert(student, (@student_free_at(student), number))
  }

  if further is some((assistant, student)) {
    free_at[assistant] += length
    if edit turns.get(student) is some(turn) { turn.0 += length }
  }

  while owed.find_min_by(((student, _)) => turns[student]) is some(at) {
    (student, step) = owed.remove(at)
    able = @skills.keys().filter(assistant => @skills[assistant].has((:check, step)))
    checker = able.sorted_by(assistant => free_at[assistant])[0]
    free_at[checker] = max(free_at[checker], turns[student].0) + length
    if free_at[checker] + length > @ends_at { return false }
    issued += 1
    turns[student] = (free_at[checker], issued)
  }

  true
}

// Sends a free assistant to help in a copy of the model, and sees whether the checks still fit.
pub fn Model.is_time_short(self, assistant: Assistant) -> Bool {
  var draft = copy self
  draft.begin(assistant, @seat(@open_tickets(@skills[assistant], :help)))
  not draft.visit_of(assistant).is_empty() and not draft.do_checks_fit()
}

// Deals out each assistant's checks in rounds, for a quarter longer than the longer sort of help
// visit, and sees whether the student's is reached. Quiet assistants are left out.
fn Model.is_near_check(self, student: Student) -> Bool {
  staff = @skills.keys().filter(each => not @is_quiet(each)).map(each => @skills[each])
  for skills in staff {
    var line = @open_first_checks(skills), elapsed = 0s
    team = staff.filter(other => line.any(ticket => other.has((:check, ticket.step))))
    while [1, @group_size].any(size => elapsed < @help_length(size) * 5 / 4) {
      for _ in team {
        if not line.is_empty() and line.remove(0).student == student { return true }
      }

      elapsed += @lengths.check
    }
  }

  false
}

// Whether each waiting check can be given an assistant of its own, other than this one, who's on no
// visit and could do any of them.
fn Model.can_spare(self, assistant: Assistant) -> Bool {
  var others = @skills.keys().filter(each => each != assistant and @visit_of(each).is_empty())
  for check in @waiting_checks() {
    others.retain(each => @skills[each].has((:check, check.step)))
  }

  others.size >= @waiting_checks().size
}

// Whether an assistant can't be spared, and a student whom they could check should be out of help
// before this visit is over.
fn Model.stands_by(self, assistant: Assistant, visit: [Ticket]) -> Bool {
  skills = @skills[assistant]
  not @can_spare(assistant) and @first_checks().any(check => {
    skills.has((:check, check.step)) and @queue(:help).any(help => {
      help.student == check.student
        and help.visited_by is some(helper)
        and @assistant_free_at(helper) < @now + @allowed_for(visit)
    })
  })
}

// Returns the tickets that go with the first of these.
fn Model.seat(self, open: [Ticket]) -> List<Ticket> {
  leader = open.first() else return []
  seats = if leader.kind == :check or leader.has_tried_group() { 1 } else { @group_size }
  var chosen = List<Ticket>(), has_skipped_first = false
  for ticket in open.filter(other => other.kind == leader.kind) {
    if ticket.step == leader.step and chosen.size < seats {
      if not (ticket.is_repeat and has_skipped_first) { chosen.push(ticket) }
    } else if not ticket.is_repeat {
      has_skipped_first = true
    }
  }

  chosen
}

fn Model.begin(edit self, assistant: Assistant, visit: [Ticket]) {
  @sent_at[assistant] = @now
  for edit ticket in @tickets {
    if visit.has(ticket) { ticket.visited_by = assistant }
  }
}

pub fn Model.send(edit self, assistant: Assistant) fails Refusal {
  skills = copy @skills.get(assistant) else fail :unknown_assistant
  if not @visit_of(assistant).is_empty() { return }

  var help = @open_tickets(skills, :help)
  is_needed = @waiting_checks().any(ticket => skills.has((:check, ticket.step)))
  var checks = @open_tickets(skills, :check)
  if is_needed
      and checks.first() is some(next)
      and not @do_checks_fit(further: (assistant, next.student)) {
    checks.retain(ticket => not ticket.is_repeat)
  }

  if not @is_time_short(assistant) {
    @begin(assistant, @seat(help + checks))
    return
  }

  kept_free = help.filter(ticket => @is_near_check(ticket.student))
  if kept_free.any(ticket => not ticket.is_repeat) { help.retain(ticket => not ticket.is_repeat) }
  help.retain(ticket => not kept_free.has(ticket))
  visit = @seat(@open_first_checks(skills) + help + checks)
  if visit.first()?.kind == :help and @stands_by(assistant, visit) { return }
  @begin(assistant, visit)
}

pub fn Model.abandon(edit self, assistant: Assistant) {
  for edit ticket in @tickets {
    if ticket.visited_by == assistant { ticket.visited_by = none }
  }
}

pub fn Model.join(edit self, assistant: Assistant, student: Student) {
  for edit ticket in @tickets {
    if ticket.kind == :help and ticket.student == student { ticket.visited_by = assistant }
  }
}

// Makes the join in a copy of the model, and sees whether the checks still fit, or else whether any
// is held up.
fn Model.does_join_cost_check(self, assistant: Assistant, student: Student) -> Bool {
  var joined = copy self, unsent = copy self
  joined.join(assistant, student)
  unsent.abandon(assistant)
  if joined.do_checks_fit() { return false }

  (visit, skills) = (@visit_of(assistant), @skills[assistant])
  is_checker_needed = @waiting_checks().any(check => {
    is_free_sooner = unsent.student_free_at(check.student) < joined.assistant_free_at(assistant)
    would_stand_by = is_free_sooner and not @can_spare(assistant)
    skills.has((:check, check.step)) and (would_stand_by or not unsent.is_visited(check.student))
  })

  is_longer = visit.size == 1 and @lengths.group > @lengths.one_to_one
  @is_near_check(student)
    or (is_longer and (is_checker_needed or unsent.is_near_check(visit[0].student)))
}

// Returns every reason why a student can't join an assistant's visit.
pub fn Model.reasons_not_to_join(self, assistant: Assistant, student: Student) -> List<Refusal> {
  visit = @visit_of(assistant)
  leader = visit.first() else return [:unknown_visit]
  own = @queue(:help)
    .first_where(ticket => ticket.student == student and ticket.step == leader.step)
  has_first_waiting = @open_tickets(@skills[assistant], :help).any(ticket => not ticket.is_repeat)

  var reasons = List<Refusal>()
  if not @present.has(student) { reasons.push(:unknown_student) }
  if @is_visited(student) { reasons.push(:being_visited) }
  if leader.kind == :check or (visit.size == 1 and leader.has_tried_group()) {
    reasons.push(:visit_not_shared)
  }

  if own is none { reasons.push(:no_request_on_step) }
  if visit.size == @group_size { reasons.push(:visit_full) }
  if @now > @sent_at[assistant] + 120s { reasons.push(:too_late_to_join) }
  if not @skills[assistant].has((:help, leader.step)) { reasons.push(:step_not_handled) }
  if own?.is_repeat == true and has_first_waiting { reasons.push(:first_request_waiting) }
  if reasons.is_empty() and @does_join_cost_check(assistant, student) {
    reasons.push(:time_needed_for_checks)
  }

  reasons
}

fn corrected(typical: Duration, took: Duration) -> Duration {
  if took <= 0s { return typical }
  gap = took.clamp(0s, typical * 4) - typical
  typical + gap / if gap > 0s { 5 } else { 10 }
}

pub fn Model.finish(edit self, assistant: Assistant, unresolved: [Student]) {
  visit = @visit_of(assistant)
  took = @now - @sent_at[assistant]
  if visit[0].kind == :check {
    if @owes(visit[0].student, visit[0].step) { @lengths.check = corrected(@lengths.check, took) }
  } else if visit.size == 1 {
    @lengths.one_to_one = corrected(@lengths.one_to_one, took)
  } else {
    @lengths.group = corrected(@lengths.group, took)
  }

  for ticket in visit {
    @tickets.retain(other => other.number != ticket.number)
    if not unresolved.has(ticket.student) {
      if ticket.kind == :help {
        @helped.push(ticket.student)
      } else {
        @accepted.push((ticket.student, ticket.step))
      }
    } else if visit.size > 1 {
      failed_steps = ticket.failed_steps + [ticket.step]
      @tickets.push(Ticket { ..ticket, failed_steps, visited_by: none })
    } else if ticket.kind == :help {
      @helped.push(ticket.student)
      @ask(:help, ticket.student, ticket.bench, ticket.step) catch _ {
        panic("it was in the queue")
      }
    } else if @owes(ticket.student, ticket.step) {
      @turned_down.push(ticket.student)
    }
  }
}
