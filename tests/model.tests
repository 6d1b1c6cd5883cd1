// Runs random sessions on a Lab and on a plain model that's written from SPEC.md and NOTES.md. The
// model hands out tickets and sorts by them, where the Lab keeps its queues in order. NOTES.md
// doesn't say how the forecast breaks ties, so the model lists its people in the same order.

import random
import ../labqueue { Lab, Refusal, Settings }
import ../src/lengths { Lengths }
import ../src/queue { Bench, Step, Student }
import ../src/visits { Assistant, Kind, VisitId }

const start = Moment.epoch()
const sheet: [Step; 3] = [0, 1, 2]

data Ticket {
  kind: Kind,
  student: Student,
  bench: Bench,
  step: Step,
  number: Int,
  is_repeat: Bool,
  failed_steps: List<Step> = [],
  visited_by: Assistant? = none,
}

fn Ticket.has_tried_group(self) -> Bool { @failed_steps.has(@step) }

type Model {
  ends_at: Moment,
  group_size: Int,
  lengths: Lengths,
  now: Moment = start,
  present: Set<Student> = Set(),
  skills: Map<Assistant, List<(Kind, Step)>> = Map(),
  tickets: List<Ticket> = [],
  helped: List<Student> = [],
  graded: List<Step> = [],
  has_had_check_request: Bool = false,
  // Each check that was accepted, whether or not it was owed.
  accepted: List<(Student, Step)> = [],
  // The student of each first check that wasn't accepted.
  turned_down: List<Student> = [],
  issued: Int = 0,
  sent_at: Map<Assistant, Moment> = Map(),
}

fn Model.queue(self, kind: Kind) -> List<Ticket> {
  @tickets
    .filter(ticket => ticket.kind == kind)
    .sorted_by(ticket => (ticket.is_repeat, ticket.number))
}

fn Model.visit_of(self, assistant: Assistant) -> List<Ticket> {
  (@queue(:help) + @queue(:check)).filter(ticket => ticket.visited_by == assistant)
}

fn Model.is_visited(self, student: Student) -> Bool {
  @tickets.any(ticket => ticket.student == student and ticket.visited_by is not none)
}

fn Model.owes(self, student: Student, step: Step) -> Bool {
  if @graded.is_empty() { return @accepted.all(check => check.0 != student) }
  @graded.has(step) and not @accepted.has((student, step))
}

fn Model.owed_steps(self, student: Student) -> List<Step> {
  Set.of(@graded).keys().filter(step => @owes(student, step)).sorted()
}

fn Model.set_graded_steps(edit self, steps: [Step]) fails Refusal {
  if @has_had_check_request { fail :checks_have_begun }
  @graded = steps
}

fn Model.check_can_change(self, kind: Kind, student: Student) fails Refusal {
  if not @present.has(student) { fail :unknown_student }
  if @queue(kind).any(ticket => ticket.student == student and ticket.visited_by is not none) {
    fail :being_visited
  }
}

fn Model.ask(edit self, kind: Kind, student: Student, bench: Bench, step: Step) fails Refusal {
  @check_can_change(kind, student)
  is_repeat = if kind == :help { @helped.has(student) } else { not @owes(student, step) }
  if kind == :check { @has_had_check_request = true }
  @issued += 1
  for edit ticket in @tickets {
    if ticket.kind != kind or ticket.student != student { continue }
    if is_repeat and not ticket.is_repeat { fail :step_not_owed }
    if ticket.is_repeat and not is_repeat { (ticket.is_repeat, ticket.number) = (false, @issued) }
    (ticket.bench, ticket.step) = (bench, step)
    return
  }

  @tickets.push(Ticket { kind, student, bench, step, number: @issued, is_repeat })
}

fn Model.withdraw(edit self, kind: Kind, student: Student) fails Refusal {
  @check_can_change(kind, student)
  @tickets.retain(ticket => ticket.kind != kind or ticket.student != student)
}

fn Model.remove_student(edit self, student: Student) fails Refusal {
  for kind in Kind.all { @check_can_change(kind, student) }
  @tickets.retain(ticket => ticket.student != student)
  @present.swap_remove(student)
}

fn Model.open_tickets(self, skills: [(Kind, Step)], kind: Kind) -> List<Ticket> {
  @queue(kind).filter(ticket => skills.has((kind, ticket.step)) and not @is_visited(ticket.student))
}

fn Model.open_first_checks(self, skills: [(Kind, Step)]) -> List<Ticket> {
  @open_tickets(skills, :check).filter(ticket => not ticket.is_repeat)
}

fn Model.help_length(self, student_count: Int) -> Duration {
  if student_count > 1 { @lengths.group } else { @lengths.one_to_one }
}

fn Model.typical_for(self, visit: [Ticket]) -> Duration {
  if visit[0].kind == :check { @lengths.check } else { @help_length(visit.size) }
}

fn Model.allowed_for(self, visit: [Ticket]) -> Duration { @typical_for(visit) * 5 / 4 }

fn Model.is_quiet(self, assistant: Assistant) -> Bool {
  visit = @visit_of(assistant)
  not visit.is_empty() and @now > @sent_at[assistant] + @typical_for(visit) * 3
}

fn Model.due(self, assistant: Assistant) -> Moment {
  @sent_at[assistant] + @allowed_for(@visit_of(assistant))
}

fn Model.assistant_free_at(self, assistant: Assistant) -> Moment {
  if @visit_of(assistant).is_empty() { return @now }
  due = @due(assistant)
  due + max(@now - due, 0s) * 2
}

fn Model.student_free_at(self, student: Student) -> Moment {
  for ticket in @tickets {
    if ticket.student == student and ticket.visited_by is some(assistant) {
      return @assistant_free_at(assistant)
    }
  }

  @now
}

fn Model.unchecked(self) -> List<Student> {
  @present.keys().filter(student => sheet.any(step => @owes(student, step)))
}

fn Model.checked_count(self) -> Int {
  if @graded.is_empty() { return Set.of(@accepted.map(check => check.0)).size }
  Set.of(@accepted).count(check => @graded.has(check.1))
}

fn Model.first_checks(self) -> List<Ticket> {
  @queue(:check).filter(ticket => @owes(ticket.student, ticket.step))
}

fn Model.can_check(self, step: Step) -> Bool {
  @skills.any((_, skills) => skills.has((:check, step)))
}

fn Model.waiting_checks(self) -> List<Ticket> {
  @first_checks().filter(ticket => ticket.visited_by is none and @can_check(ticket.step))
}

// Returns a step for each of so many students who haven't asked. Each step's share brings the
// running total up to its exact part, rounded up, and then the steps take turns.
fn Model.guessed_steps(self, count: Int) -> List<Step> {
  waiting = @waiting_checks()
  var shares = List<Int>(), guessed = List<Step>()
  for step in sheet {
    so_far = count * waiting.count(ticket => ticket.step <= step)
    shares.push(so_far.ceil_div(waiting.size) - shares.sum())
  }

  for turn in 0..count {
    for i, step in sheet {
      if turn < shares[i] { guessed.push(step) }
    }
  }

  guessed
}

fn Model.owed_checks(self) -> List<(Student, Step)> {
  (asked, waiting) = (@first_checks(), @waiting_checks())
  if waiting.is_empty() { return [] }

  var owed = waiting.map(ticket => (ticket.student, ticket.step))
  if @graded.is_empty() {
    yet_to_ask = @unchecked().filter(student => asked.all(ticket => ticket.student != student))
    for i, step in @guessed_steps(yet_to_ask.size) { owed.push((yet_to_ask[i], step)) }
  }

  for student in @unchecked() {
    own = asked.filter(ticket => ticket.student == student)
    for step in @owed_steps(student) {
      if @can_check(step) and own.all(ticket => ticket.step != step) { owed.push((student, step)) }
    }
  }

  owed
}

fn Model.check_allowance(self) -> Duration {
  (accepted, most) = (@checked_count(), @lengths.check * 3)
  if accepted < 10 { return most }
  min(@lengths.check * 5 / 4 * (accepted + @turned_down.size) / accepted, most)
}

// Plays out the owed checks, and sees whether there's time for another after each. A student takes
// a new number after each check. One assistant may be given a further check first.
fn Model.do_checks_fit(self, further: (Assistant, Student)? = none) -> Bool {
  length = @check_allowance()
  var owed = @owed_checks(), issued = owed.size
  var free_at = Map.of(@skills.keys(), assistant => (assistant, @assistant_free_at(assistant)))
  var turns = Map<Student, (Moment, Int)>()
  for number, (student, _) in owed {
    _ = turns.get_or_insert(student, (@student_free_at(student), number))
  }

  if further is some((assistant, student)) {
    free_at[assistant] += length
    if edit turns.get(student) is some(turn) { turn.0 += length }
  }

  while owed.find_min_by(((student, _)) => turns[student]) is some(at) {
    (student, step) = owed.remove(at)
    able = @skills.keys().filter(assistant => @skills[assistant].has((:check, step)))
    checker = able.sorted_by(assistant => free_at[assistant])[0]
    free_at[checker] = max(free_at[checker], turns[student].0) + length
    if free_at[checker] + length > @ends_at { return false }
    issued += 1
    turns[student] = (free_at[checker], issued)
  }

  true
}

// Sends a free assistant to help in a copy of the model, and sees whether the checks still fit.
fn Model.is_time_short(self, assistant: Assistant) -> Bool {
  var draft = copy self
  draft.begin(assistant, @seat(@open_tickets(@skills[assistant], :help)))
  not draft.visit_of(assistant).is_empty() and not draft.do_checks_fit()
}

// Deals out each assistant's checks in rounds, for a quarter longer than the longer sort of help
// visit, and sees whether the student's is reached. Quiet assistants are left out.
fn Model.is_near_check(self, student: Student) -> Bool {
  staff = @skills.keys().filter(each => not @is_quiet(each)).map(each => @skills[each])
  for skills in staff {
    var line = @open_first_checks(skills), elapsed = 0s
    team = staff.filter(other => line.any(ticket => other.has((:check, ticket.step))))
    while [1, @group_size].any(size => elapsed < @help_length(size) * 5 / 4) {
      for _ in team {
        if not line.is_empty() and line.remove(0).student == student { return true }
      }

      elapsed += @lengths.check
    }
  }

  false
}

// Whether each waiting check can be given an assistant of its own, other than this one, who's on no
// visit and could do any of them.
fn Model.can_spare(self, assistant: Assistant) -> Bool {
  var others = @skills.keys().filter(each => each != assistant and @visit_of(each).is_empty())
  for check in @waiting_checks() {
    others.retain(each => @skills[each].has((:check, check.step)))
  }

  others.size >= @waiting_checks().size
}

// Whether an assistant can't be spared, and a student whom they could check should be out of help
// before this visit is over.
fn Model.stands_by(self, assistant: Assistant, visit: [Ticket]) -> Bool {
  skills = @skills[assistant]
  not @can_spare(assistant) and @first_checks().any(check => {
    skills.has((:check, check.step)) and @queue(:help).any(help => {
      help.student == check.student
        and help.visited_by is some(helper)
        and @assistant_free_at(helper) < @now + @allowed_for(visit)
    })
  })
}

// Returns the tickets that go with the first of these.
fn Model.seat(self, open: [Ticket]) -> List<Ticket> {
  leader = open.first() else return []
  seats = if leader.kind == :check or leader.has_tried_group() { 1 } else { @group_size }
  var chosen = List<Ticket>(), has_skipped_first = false
  for ticket in open.filter(other => other.kind == leader.kind) {
    if ticket.step == leader.step and chosen.size < seats {
      if not (ticket.is_repeat and has_skipped_first) { chosen.push(ticket) }
    } else if not ticket.is_repeat {
      has_skipped_first = true
    }
  }

  chosen
}

fn Model.begin(edit self, assistant: Assistant, visit: [Ticket]) {
  @sent_at[assistant] = @now
  for edit ticket in @tickets {
    if visit.has(ticket) { ticket.visited_by = assistant }
  }
}

fn Model.send(edit self, assistant: Assistant) fails Refusal {
  skills = copy @skills.get(assistant) else fail :unknown_assistant
  if not @visit_of(assistant).is_empty() { return }

  var help = @open_tickets(skills, :help)
  is_needed = @waiting_checks().any(ticket => skills.has((:check, ticket.step)))
  var checks = @open_tickets(skills, :check)
  if is_needed
      and checks.first() is some(next)
      and not @do_checks_fit(further: (assistant, next.student)) {
    checks.retain(ticket => not ticket.is_repeat)
  }

  if not @is_time_short(assistant) {
    @begin(assistant, @seat(help + checks))
    return
  }

  kept_free = help.filter(ticket => @is_near_check(ticket.student))
  if kept_free.any(ticket => not ticket.is_repeat) { help.retain(ticket => not ticket.is_repeat) }
  help.retain(ticket => not kept_free.has(ticket))
  visit = @seat(@open_first_checks(skills) + help + checks)
  if visit.first()?.kind == :help and @stands_by(assistant, visit) { return }
  @begin(assistant, visit)
}

fn Model.abandon(edit self, assistant: Assistant) {
  for edit ticket in @tickets {
    if ticket.visited_by == assistant { ticket.visited_by = none }
  }
}

fn Model.join(edit self, assistant: Assistant, student: Student) {
  for edit ticket in @tickets {
    if ticket.kind == :help and ticket.student == student { ticket.visited_by = assistant }
  }
}

// Makes the join in a copy of the model, and sees whether the checks still fit, or else whether any
// is held up.
fn Model.does_join_cost_check(self, assistant: Assistant, student: Student) -> Bool {
  var joined = copy self, unsent = copy self
  joined.join(assistant, student)
  unsent.abandon(assistant)
  if joined.do_checks_fit() { return false }

  (visit, skills) = (@visit_of(assistant), @skills[assistant])
  is_checker_needed = @waiting_checks().any(check => {
    is_free_sooner = unsent.student_free_at(check.student) < joined.assistant_free_at(assistant)
    would_stand_by = is_free_sooner and not @can_spare(assistant)
    skills.has((:check, check.step)) and (would_stand_by or not unsent.is_visited(check.student))
  })

  is_longer = visit.size == 1 and @lengths.group > @lengths.one_to_one
  @is_near_check(student)
    or (is_longer and (is_checker_needed or unsent.is_near_check(visit[0].student)))
}

// Returns every reason why a student can't join an assistant's visit.
fn Model.reasons_not_to_join(self, assistant: Assistant, student: Student) -> List<Refusal> {
  visit = @visit_of(assistant)
  leader = visit.first() else return [:unknown_visit]
  own = @queue(:help)
    .first_where(ticket => ticket.student == student and ticket.step == leader.step)
  has_first_waiting = @open_tickets(@skills[assistant], :help).any(ticket => not ticket.is_repeat)

  var reasons = List<Refusal>()
  if not @present.has(student) { reasons.push(:unknown_student) }
  if @is_visited(student) { reasons.push(:being_visited) }
  if leader.kind == :check or (visit.size == 1 and leader.has_tried_group()) {
    reasons.push(:visit_not_shared)
  }

  if own is none { reasons.push(:no_request_on_step) }
  if visit.size == @group_size { reasons.push(:visit_full) }
  if @now > @sent_at[assistant] + 120s { reasons.push(:too_late_to_join) }
  if not @skills[assistant].has((:help, leader.step)) { reasons.push(:step_not_handled) }
  if own?.is_repeat == true and has_first_waiting { reasons.push(:first_request_waiting) }
  if reasons.is_empty() and @does_join_cost_check(assistant, student) {
    reasons.push(:time_needed_for_checks)
  }

  reasons
}

fn corrected(typical: Duration, took: Duration) -> Duration {
  if took <= 0s { return typical }
  gap = took.clamp(0s, typical * 4) - typical
  typical + gap / if gap > 0s { 5 } else { 10 }
}

fn Model.finish(edit self, assistant: Assistant, unresolved: [Student]) {
  visit = @visit_of(assistant)
  took = @now - @sent_at[assistant]
  if visit[0].kind == :check {
    if @owes(visit[0].student, visit[0].step) { @lengths.check = corrected(@lengths.check, took) }
  } else if visit.size == 1 {
    @lengths.one_to_one = corrected(@lengths.one_to_one, took)
  } else {
    @lengths.group = corrected(@lengths.group, took)
  }

  for ticket in visit {
    @tickets.retain(other => other.number != ticket.number)
    if not unresolved.has(ticket.student) {
      if ticket.kind == :help {
        @helped.push(ticket.student)
      } else {
        @accepted.push((ticket.student, ticket.step))
      }
    } else if visit.size > 1 {
      failed_steps = ticket.failed_steps + [ticket.step]
      @tickets.push(Ticket { ..ticket, failed_steps, visited_by: none })
    } else if ticket.kind == :help {
      @helped.push(ticket.student)
      @ask(:help, ticket.student, ticket.bench, ticket.step) catch _ {
        panic("it was in the queue")
      }
    } else if @owes(ticket.student, ticket.step) {
      @turned_down.push(ticket.student)
    }
  }
}

fn refusal_of(call: fn() fails Refusal) -> Refusal? {
  call() catch reason { return reason }
  none
}

fn visit_id(lab: Lab, assistant: Assistant) -> VisitId? {
  lab.visits_under_way().first_where(visit => visit.assistant == assistant)?.id
}

// Gives both a list of graded steps, which may be out of order or have duplicates.
fn list_steps(edit lab: Lab, edit model: Model, edit rng: random.Rng, count: Int) {
  steps = List.filled_by(count, _ => Step(rng.below(3)))
  expected = refusal_of(() => model.set_graded_steps(steps))
  expect refusal_of(() => lab.set_graded_steps(steps)) == expected
}

// Reports one random event to both.
fn take_turn(edit lab: Lab, edit model: Model, edit rng: random.Rng) {
  student = Student(rng.below(8))
  assistant = Assistant(rng.below(3))
  kind: Kind = if rng.below(3) == 0 { :check } else { :help }
  (bench, step) = (Bench(rng.below(9)), Step(rng.below(3)))
  match rng.below(30) {
    0..=2 => {
      lab.add_student(student)
      model.present.add(student)
    }
    3 => {
      expected = refusal_of(() => model.remove_student(student))
      expect refusal_of(() => lab.remove_student(student)) == expected
    }
    4 | 5 => {
      helps_with = [Step(0), 1, 2].filter(_ => rng.below(4) > 0)
      checks = [Step(0), 1, 2].filter(_ => rng.below(4) > 0)
      lab.set_assistant(assistant, helps_with, checks)
      model.skills[assistant] =
        helps_with.map(each => (Kind.help, each)) + checks.map(each => (Kind.check, each))
    }
    6 => {
      was_there = model.skills.swap_remove(assistant) is not none
      model.abandon(assistant)
      expect (refusal_of(() => lab.remove_assistant(assistant)) is none) == was_there
    }
    7 => {
      expected = refusal_of(() => model.withdraw(kind, student))
      expect refusal_of(() => lab.withdraw(kind, student)) == expected
    }
    8 => if visit_id(lab, assistant) is some(id) {
      lab.abandon_visit(id)
      model.abandon(assistant)
    }
    9..=13 => if visit_id(lab, assistant) is some(id) {
      unresolved =
        model.visit_of(assistant).map(ticket => ticket.student).filter(_ => rng.below(2) == 0)
      lab.finish_visit(id, unresolved, model.now)
      model.finish(assistant, unresolved)
    }
    14..=18 => {
      expected = refusal_of(() => model.send(assistant))
      expect refusal_of(() => { _ = lab.next_visit(assistant, model.now) }) == expected
    }
    19 if not model.graded.is_empty() => list_steps(edit lab, edit model, edit rng, rng.below(5))
    else => {
      expected = refusal_of(() => model.ask(kind, student, bench, step))
      expect refusal_of(() => lab.ask(kind, student, bench, step)) == expected
    }
  }
}

fn expect_agreement(lab: Lab, model: Model) {
  for kind in Kind.all {
    expect lab.requests(kind).map(each => (each.student, each.bench, each.step, each.is_repeat))
      == model.queue(kind).map(each => (each.student, each.bench, each.step, each.is_repeat))
    expect lab.requests(kind).map(each => each.has_tried_group)
      == model.queue(kind).map(each => each.has_tried_group())
  }

  for assistant in [Assistant(0), 1, 2] {
    visited = lab.visits_under_way()
      .filter(visit => visit.assistant == assistant)
      .flat_map(visit => {
        visit.requests.map(request => (visit.kind, request.student, request.bench, visit.step))
      })

    expect visited
      == model.visit_of(assistant).map(each => (each.kind, each.student, each.bench, each.step))
  }

  expect lab.unchecked_students().sorted() == model.unchecked().sorted()
  for student in model.present { expect lab.owed_steps(student) == model.owed_steps(student) }
  expect lab.typical_lengths() == model.lengths
}

fn new_session(
  edit rng: random.Rng,
  lengths: Lengths,
  ends_at: Moment,
  is_graded: Bool,
) -> (Lab, Model) {
  group_size = 1 + rng.below(4)
  var lab = Lab.new(Settings { ends_at, max_group_size: group_size, lengths })
  var model = Model { ends_at, group_size, lengths }
  if is_graded { list_steps(edit lab, edit model, edit rng, 1 + rng.below(5)) }
  (lab, model)
}

// The clock stands still here, so the typical lengths never change.
fn run_session(seed: u64, lengths: Lengths, ends_at: Moment, is_graded: Bool) {
  var rng = random.new(seed)
  var (lab, model) = new_session(edit rng, lengths, ends_at, is_graded)
  for _ in 0..300 {
    take_turn(edit lab, edit model, edit rng)
    expect_agreement(lab, model)
  }
}

test "a lab agrees with the plain model" (seed: u64) {
  run_session(
    seed,
    Lengths { one_to_one: 5m, group: 8m, check: 4m },
    ends_at: start + 24h,
    is_graded: each(false, true),
  )
}

type Minutes = Int where 1 <= it <= 8

fn lengths_of(minutes: [Minutes; 3]) -> Lengths {
  Lengths { one_to_one: minutes[0] * 1m, group: minutes[1] * 1m, check: minutes[2] * 1m }
}

test "a lab that's short of time agrees with the plain model" (seed: u64, minutes: [Minutes; 3]) {
  run_session(seed, lengths_of(minutes), ends_at: start, is_graded: each(false, true))
}

fn check_at_once(edit lab: Lab, student: Student, step: Step, unresolved: [Student]) {
  lab.ask(:check, student, 0, step)
  visit = lab.next_visit(0, start) else panic("a check is waiting")
  lab.finish_visit(visit.id, unresolved, start)
}

// Has some students checked who then take no further part, so that a session can pass its tenth.
// Their work is turned down anywhere from never to more often than the allowance has room for.
fn check_earlier_students(edit lab: Lab, edit model: Model, edit rng: random.Rng) {
  steps = if model.graded.is_empty() { [Step(0)] } else { model.owed_steps(100) }
  lab.set_assistant(0, [], steps)
  model.skills[0] = steps.map(step => (Kind.check, step))

  // High counts are likelier, since the allowance only grows from the tenth check on.
  (count, most_tries) = (max(rng.below(13), rng.below(13)), 1 + rng.below(5))
  for number in 0..count {
    (student, step) = (Student(100 + number / steps.size), steps[number % steps.size])
    lab.add_student(student)
    for _ in 0..rng.below(most_tries) {
      check_at_once(edit lab, student, step, [student])
      model.turned_down.push(student)
    }

    check_at_once(edit lab, student, step, [])
    model.present.add(student)
    model.accepted.push((student, step))
    model.has_had_check_request = true
  }
}

// Finds a microsecond at which time becomes short for a free assistant, and compares what they're
// sent to on each side of it. Returns whether there was one.
fn expect_same_switch(lab: Lab, model: Model, assistant: Assistant) -> Bool {
  var before = copy model, after = Model { ..model, now: model.ends_at }
  if before.is_time_short(assistant) or not after.is_time_short(assistant) { return false }
  while (after.now - before.now).abs() > 1us {
    middle = Model { ..model, now: before.now + (after.now - before.now) / 2 }
    if middle.is_time_short(assistant) { after = middle } else { before = middle }
  }

  for now in [before.now, after.now] {
    var lab_draft = copy lab, model_draft = Model { ..model, now }
    _ = lab_draft.next_visit(assistant, now)
    model_draft.send(assistant)
    expect_agreement(lab_draft, model_draft)
  }

  true
}

// What a session has to come across, if it's to try the forecast.
type Sight =
  | switch_ahead
  | short_of_time
  | overdue_visit
  | quiet_assistant
  | new_length
  | tenth_check
  | longer_allowance

// The clock runs for some two hours, and is now and then set back. The lab ends at any time in
// three.
fn run_timed_session(seed: u64, lengths: Lengths, is_graded: Bool) -> Set<Sight> {
  var rng = random.new(seed), seen = Set<Sight>()
  var (lab, model) = new_session(edit rng, lengths, start + rng.below(180) * 1m, is_graded)
  check_earlier_students(edit lab, edit model, edit rng)
  for _ in 0..300 {
    checked_before = model.checked_count()
    model.now += if rng.below(50) == 0 { -3m } else { rng.below(5) * 15s }
    take_turn(edit lab, edit model, edit rng)
    expect_agreement(lab, model)

    if model.lengths != lengths { seen.add(:new_length) }
    if checked_before == 9 and model.checked_count() == 10 { seen.add(:tenth_check) }
    assistant = Assistant(rng.below(3))
    if rng.below(8) > 0 or not model.skills.has(assistant) { continue }
    if not model.visit_of(assistant).is_empty() {
      if model.now > model.due(assistant) { seen.add(:overdue_visit) }
      if model.is_quiet(assistant) { seen.add(:quiet_assistant) }
    } else if model.is_time_short(assistant) {
      seen.add(:short_of_time)
    } else if expect_same_switch(lab, model, assistant) {
      seen.add(:switch_ahead)
      if model.checked_count() >= 10 and not model.turned_down.is_empty() {
        seen.add(:longer_allowance)
      }
    }
  }

  seen
}

test "a lab whose clock runs agrees with the plain model" (seed: u64, minutes: [Minutes; 3]) {
  _ = run_timed_session(seed, lengths_of(minutes), is_graded: each(false, true))
}

test "sessions whose clock runs often cross the switch, run late and learn lengths" {
  is_graded = each(false, true)
  sessions =
    List.filled_by(40, seed => run_timed_session(u64(seed), lengths_of([5, 8, 2]), is_graded))
  expect sessions.count(seen => seen.has(:switch_ahead) and seen.has(:short_of_time)) >= 5
  for sight in Sight.all { expect sessions.count(seen => seen.has(sight)) >= 5 }
}

// Returns the lab as it would be if nobody who's waiting for a further check had asked for it.
fn without_further_checks(lab: Lab) -> Lab {
  var draft = copy lab
  for request in lab.requests(:check) {
    is_under_way =
      lab.visits_under_way().any(visit => visit.kind == :check and visit.includes(request.student))
    if request.is_repeat and not is_under_way { draft.withdraw(:check, request.student) }
  }

  draft
}

// This compares the lab with itself, so it holds whatever rules the model shares with the code.
test "asking for a further check changes no visit that an assistant would have been sent on" (
  seed: u64,
  minutes: [Minutes; 3],
) {
  var rng = random.new(seed)
  var (lab, model) = new_session(
    edit rng,
    lengths_of(minutes),
    start + rng.below(90) * 1m,
    is_graded: each(false, true),
  )
  for _ in 0..300 {
    model.now += rng.below(5) * 15s
    take_turn(edit lab, edit model, edit rng)
    for assistant in model.skills.keys() {
      var with_them = copy lab, without_them = without_further_checks(lab)
      if without_them.next_visit(assistant, model.now) is some(visit) {
        expect with_them.next_visit(assistant, model.now) == visit
      }
    }
  }
}

// Reports a join to both, and returns why it was refused, if it was.
fn try_join(edit lab: Lab, edit model: Model, assistant: Assistant, student: Student) -> Refusal? {
  reasons = model.reasons_not_to_join(assistant, student)
  id = visit_id(lab, assistant) else VisitId(0)
  refusal = refusal_of(() => lab.join_visit(id, student, model.now))
  if refusal is some(reason) {
    expect reasons.has(reason)
  } else {
    expect reasons.is_empty()
    model.join(assistant, student)
  }

  refusal
}

fn stop_helping_with(edit lab: Lab, edit model: Model, assistant: Assistant, step: Step) {
  edit skills = model.skills[assistant]
  skills.retain(skill => skill != (:help, step))
  lab.set_assistant(
    assistant,
    sheet.filter(each => skills.has((:help, each))),
    sheet.filter(each => skills.has((:check, each))),
  )
}

// After each event, some student asks for help on a visit's step, and tries to join it. Now and
// then its assistant has just lost that skill. Returns how each try ended.
fn run_session_with_joins(seed: u64, lengths: Lengths, is_graded: Bool) -> List<Refusal?> {
  var rng = random.new(seed), outcomes = List<Refusal?>()
  var (lab, model) = new_session(edit rng, lengths, start + rng.below(120) * 1m, is_graded)
  check_earlier_students(edit lab, edit model, edit rng)
  for _ in 0..300 {
    model.now += if rng.below(50) == 0 { -3m } else { rng.below(3) * 15s }
    take_turn(edit lab, edit model, edit rng)

    (assistant, student) = (Assistant(rng.below(3)), Student(rng.below(8)))
    if model.visit_of(assistant).first()?.step is some(step) and rng.below(4) > 0 {
      expected = refusal_of(() => model.ask(:help, student, 0, step))
      expect refusal_of(() => lab.ask(:help, student, 0, step)) == expected
      if rng.below(25) == 0 { stop_helping_with(edit lab, edit model, assistant, step) }
    }

    outcomes.push(try_join(edit lab, edit model, assistant, student))
    expect_agreement(lab, model)
  }

  outcomes
}

test "a lab in which students join visits agrees with the plain model" (
  seed: u64,
  minutes: [Minutes; 3],
) {
  _ = run_session_with_joins(seed, lengths_of(minutes), is_graded: each(false, true))
}

test "sessions with joins often make one, and refuse one for each reason" {
  is_graded = each(false, true)
  sessions =
    List.filled_by(80, seed => run_session_with_joins(u64(seed), lengths_of([5, 8, 2]), is_graded))
  other_calls_only: List<Refusal> = [
    :unknown_assistant,
    :not_in_visit,
    :checks_have_begun,
    :step_not_owed,
  ]
  expect sessions.count(outcomes => outcomes.has(none)) >= 40
  for reason in Refusal.all.filter(each => not other_calls_only.has(each)) {
    expect sessions.count(outcomes => outcomes.has(reason)) >= 5
  }
}
