// Runs random sessions on a Lab and on the plain model, and compares them after each event.

import random
import ../labqueue { Lab, Refusal, Settings }
import ../src/lengths { Lengths }
import ../src/queue { Bench, Step, Student }
import ../src/visits { Assistant, Kind, VisitId }
import ./model { Model, sheet, start }

// ---- A session ----

type Session { lab: Lab, model: Model, rng: random.Rng }

// How the clock moves before each event: by up to so many quarters of a minute, or if it may be set
// back, now and then by three minutes the other way.
data Pace { most_quarters: Int = 0, may_be_set_back: Bool = false }

type Minutes = Int where 1 <= it <= 8

fn lengths_of(minutes: [Minutes; 3]) -> Lengths {
  Lengths { one_to_one: minutes[0] * 1m, group: minutes[1] * 1m, check: minutes[2] * 1m }
}

fn Session.new(
  take rng: random.Rng,
  lengths: Lengths,
  ends_at: Moment,
  is_graded: Bool,
) -> Session {
  group_size = 1 + rng.below(4)
  lab = Lab.new(Settings { ends_at, max_group_size: group_size, lengths })
  var session = Session { lab, model: Model { ends_at, group_size, lengths }, rng }
  if is_graded { session.list_steps(1 + session.rng.below(5)) }
  session
}

// Makes a session whose lab ends at some minute before this one.
fn session_ending_before(minute: Int, seed: u64, lengths: Lengths, is_graded: Bool) -> Session {
  var rng = random.new(seed)
  ends_at = start + rng.below(minute) * 1m
  Session.new(rng, lengths, ends_at, is_graded)
}

fn Session.run(edit self, pace: Pace, after_each_turn: fn(edit Session) fails Refusal) {
  for _ in 0..300 {
    if pace.may_be_set_back and @rng.below(50) == 0 {
      @model.now -= 3m
    } else if pace.most_quarters > 0 {
      @model.now += @rng.below(pace.most_quarters + 1) * 15s
    }

    @take_turn()
    expect_agreement(@lab, @model)
    after_each_turn(edit self)
  }
}

// Reports one random event to both.
fn Session.take_turn(edit self) {
  student = Student(@rng.below(8))
  assistant = Assistant(@rng.below(3))
  kind: Kind = if @rng.below(3) == 0 { :check } else { :help }
  (bench, step) = (Bench(@rng.below(9)), Step(@rng.below(3)))
  now = @model.now
  match @rng.below(30) {
    0..=2 => {
      @lab.add_student(student)
      @model.present.add(student)
    }
    3 => expect_same_refusal(
      () => @model.remove_student(student),
      () => @lab.remove_student(student),
    )
    4 | 5 => {
      helps_with = [Step(0), 1, 2].filter(_ => @rng.below(4) > 0)
      checks = [Step(0), 1, 2].filter(_ => @rng.below(4) > 0)
      @lab.set_assistant(assistant, helps_with, checks)
      @model.skills[assistant] =
        helps_with.map(each => (Kind.help, each)) + checks.map(each => (Kind.check, each))
    }
    6 => {
      was_there = @model.skills.swap_remove(assistant) is not none
      @model.abandon(assistant)
      expect (refusal_of(() => @lab.remove_assistant(assistant)) is none) == was_there
    }
    7 => expect_same_refusal(
      () => @model.withdraw(kind, student),
      () => @lab.withdraw(kind, student),
    )
    8 => if @visit_id(assistant) is some(id) {
      @lab.abandon_visit(id)
      @model.abandon(assistant)
    }
    9..=13 => if @visit_id(assistant) is some(id) {
      unresolved =
        @model.visit_of(assistant).map(ticket => ticket.student).filter(_ => @rng.below(2) == 0)
      @lab.finish_visit(id, unresolved, now)
      @model.finish(assistant, unresolved)
    }
    14..=18 => expect_same_refusal(
      () => @model.send(assistant),
      () => { _ = @lab.next_visit(assistant, now) },
    )
    19 if not @model.graded.is_empty() => @list_steps(@rng.below(5))
    else => @ask(kind, student, bench, step)
  }
}

// Gives both a list of graded steps, which may be out of order or have duplicates.
fn Session.list_steps(edit self, count: Int) {
  steps = List.filled_by(count, _ => Step(@rng.below(3)))
  expect_same_refusal(() => @model.set_graded_steps(steps), () => @lab.set_graded_steps(steps))
}

fn Session.ask(edit self, kind: Kind, student: Student, bench: Bench, step: Step) {
  expect_same_refusal(
    () => @model.ask(kind, student, bench, step),
    () => @lab.ask(kind, student, bench, step),
  )
}

// Has some students checked who then take no further part, so that a session can pass its tenth.
// Their work is turned down anywhere from never to more often than the allowance has room for.
fn Session.check_earlier_students(edit self) {
  steps = if @model.graded.is_empty() { [Step(0)] } else { @model.owed_steps(100) }
  @lab.set_assistant(0, [], steps)
  @model.skills[0] = steps.map(step => (Kind.check, step))

  // High counts are likelier, since the allowance only grows from the tenth check on.
  (count, most_tries) = (max(@rng.below(13), @rng.below(13)), 1 + @rng.below(5))
  for number in 0..count {
    (student, step) = (Student(100 + number / steps.size), steps[number % steps.size])
    @lab.add_student(student)
    for _ in 0..@rng.below(most_tries) {
      @check_at_once(student, step, [student])
      @model.turned_down.push(student)
    }

    @check_at_once(student, step, [])
    @model.present.add(student)
    @model.accepted.push((student, step))
    @model.has_had_check_request = true
  }
}

fn Session.check_at_once(edit self, student: Student, step: Step, unresolved: [Student]) {
  @lab.ask(:check, student, 0, step)
  visit = @lab.next_visit(0, start) else panic("a check is waiting")
  @lab.finish_visit(visit.id, unresolved, start)
}

fn Session.visit_id(self, assistant: Assistant) -> VisitId? {
  @lab.visits_under_way().first_where(visit => visit.assistant == assistant)?.id
}

fn refusal_of(call: fn() fails Refusal) -> Refusal? {
  call() catch reason { return reason }
  none
}

// Makes a call on each, and expects both to succeed, or to be refused for the same reason.
fn expect_same_refusal(on_model: fn() fails Refusal, on_lab: fn() fails Refusal) {
  expected = refusal_of(on_model)
  expect refusal_of(on_lab) == expected
}

fn expect_agreement(lab: Lab, model: Model) {
  for kind in Kind.all {
    expect lab.requests(kind).map(each => (each.student, each.bench, each.step, each.is_repeat))
      == model.queue(kind).map(each => (each.student, each.bench, each.step, each.is_repeat))
    expect lab.requests(kind).map(each => each.has_tried_group)
      == model.queue(kind).map(each => each.has_tried_group())
  }

  for assistant in [Assistant(0), 1, 2] {
    visited = lab.visits_under_way()
      .filter(visit => visit.assistant == assistant)
      .flat_map(visit => {
        visit.requests.map(request => (visit.kind, request.student, request.bench, visit.step))
      })

    expect visited
      == model.visit_of(assistant).map(each => (each.kind, each.student, each.bench, each.step))
  }

  expect lab.unchecked_students().sorted() == model.unchecked().sorted()
  for student in model.present { expect lab.owed_steps(student) == model.owed_steps(student) }
  expect lab.typical_lengths() == model.lengths
}

// ---- While the clock stands still, so that the typical lengths never change ----

test "a lab agrees with the plain model" (seed: u64) {
  var session =
    Session.new(random.new(seed), lengths_of([5, 8, 4]), start + 24h, is_graded: each(false, true))
  session.run(Pace {}, _ => {})
}

test "a lab that's short of time agrees with the plain model" (seed: u64, minutes: [Minutes; 3]) {
  var session =
    Session.new(random.new(seed), lengths_of(minutes), start, is_graded: each(false, true))
  session.run(Pace {}, _ => {})
}

// ---- While the clock runs ----

// Finds a microsecond at which time becomes short for a free assistant, and compares what they're
// sent to on each side of it. Returns whether there was one.
fn expect_same_switch(lab: Lab, model: Model, assistant: Assistant) -> Bool {
  var before = copy model, after = Model { ..model, now: model.ends_at }
  if before.is_time_short(assistant) or not after.is_time_short(assistant) { return false }
  while (after.now - before.now).abs() > 1us {
    middle = Model { ..model, now: before.now + (after.now - before.now) / 2 }
    if middle.is_time_short(assistant) { after = middle } else { before = middle }
  }

  for now in [before.now, after.now] {
    var lab_draft = copy lab, model_draft = Model { ..model, now }
    _ = lab_draft.next_visit(assistant, now)
    model_draft.send(assistant)
    expect_agreement(lab_draft, model_draft)
  }

  true
}

// What a session has to come across, if it's to try the forecast.
type Sight =
  | switch_ahead
  | short_of_time
  | overdue_visit
  | quiet_assistant
  | new_length
  | tenth_check
  | longer_allowance

// The clock runs for some two hours, and is now and then set back. The lab ends at any time in
// three.
fn run_timed_session(seed: u64, lengths: Lengths, is_graded: Bool) -> Set<Sight> {
  var session = session_ending_before(180, seed, lengths, is_graded), seen = Set<Sight>()
  session.check_earlier_students()
  var accepted_before = session.model.accepted_check_count()
  session.run(Pace { most_quarters: 4, may_be_set_back: true }, current => {
    accepted = current.model.accepted_check_count()
    if accepted_before == 9 and accepted == 10 { seen.add(:tenth_check) }
    accepted_before = accepted
    if current.model.lengths != lengths { seen.add(:new_length) }
    current.look_at_an_assistant(edit seen)
  })

  seen
}

// Now and then, notes how things stand for a random assistant, and compares any switch ahead of
// them.
fn Session.look_at_an_assistant(edit self, edit seen: Set<Sight>) {
  assistant = Assistant(@rng.below(3))
  if @rng.below(8) > 0 or not @model.skills.has(assistant) { return }
  if not @model.visit_of(assistant).is_empty() {
    if @model.now > @model.due(assistant) { seen.add(:overdue_visit) }
    if @model.is_quiet(assistant) { seen.add(:quiet_assistant) }
  } else if @model.is_time_short(assistant) {
    seen.add(:short_of_time)
  } else if expect_same_switch(@lab, @model, assistant) {
    seen.add(:switch_ahead)
    if @model.accepted_check_count() >= 10 and not @model.turned_down.is_empty() {
      seen.add(:longer_allowance)
    }
  }
}

test "a lab whose clock runs agrees with the plain model" (seed: u64, minutes: [Minutes; 3]) {
  _ = run_timed_session(seed, lengths_of(minutes), is_graded: each(false, true))
}

test "sessions whose clock runs often cross the switch, run late and learn lengths" {
  is_graded = each(false, true)
  sessions =
    List.filled_by(40, seed => run_timed_session(u64(seed), lengths_of([5, 8, 2]), is_graded))
  expect sessions.count(seen => seen.has(:switch_ahead) and seen.has(:short_of_time)) >= 5
  for sight in Sight.all { expect sessions.count(seen => seen.has(sight)) >= 5 }
}

// ---- With and without further checks ----

// Returns the lab as it would be if nobody who's waiting for a further check had asked for it.
fn without_further_checks(lab: Lab) -> Lab {
  var draft = copy lab
  for request in lab.requests(:check) {
    is_under_way =
      lab.visits_under_way().any(visit => visit.kind == :check and visit.includes(request.student))
    if request.is_repeat and not is_under_way { draft.withdraw(:check, request.student) }
  }

  draft
}

// This compares the lab with itself, so it holds whatever rules the model shares with the code.
test "asking for a further check changes no visit that an assistant would have been sent on" (
  seed: u64,
  minutes: [Minutes; 3],
) {
  var session = session_ending_before(90, seed, lengths_of(minutes), is_graded: each(false, true))
  session.run(Pace { most_quarters: 4 }, current => {
    for assistant in current.model.skills.keys() {
      var with_them = copy current.lab, without_them = without_further_checks(current.lab)
      if without_them.next_visit(assistant, current.model.now) is some(visit) {
        expect with_them.next_visit(assistant, current.model.now) == visit
      }
    }
  })
}

// ---- With joins ----

// Reports a join to both, and returns why it was refused, if it was.
fn Session.try_join(edit self, assistant: Assistant, student: Student) -> Refusal? {
  reasons = @model.reasons_not_to_join(assistant, student)
  id = @visit_id(assistant) else VisitId(0)
  refusal = refusal_of(() => @lab.join_visit(id, student, @model.now))
  if refusal is some(reason) {
    expect reasons.has(reason)
  } else {
    expect reasons.is_empty()
    @model.join(assistant, student)
  }

  expect_agreement(@lab, @model)
  refusal
}

fn Session.stop_helping_with(edit self, assistant: Assistant, step: Step) {
  edit skills = @model.skills[assistant]
  skills.retain(skill => skill != (:help, step))
  @lab.set_assistant(
    assistant,
    sheet.filter(each => skills.has((:help, each))),
    sheet.filter(each => skills.has((:check, each))),
  )
}

// Some student asks for help on a visit's step, and tries to join it. Now and then its assistant
// has just lost that skill.
fn Session.try_random_join(edit self) -> Refusal? {
  (assistant, student) = (Assistant(@rng.below(3)), Student(@rng.below(8)))
  if @model.visit_of(assistant).first()?.step is some(step) and @rng.below(4) > 0 {
    @ask(:help, student, 0, step)
    if @rng.below(25) == 0 { @stop_helping_with(assistant, step) }
  }

  @try_join(assistant, student)
}

// Tries a join after each event, and returns how each try ended.
fn run_session_with_joins(seed: u64, lengths: Lengths, is_graded: Bool) -> List<Refusal?> {
  var session = session_ending_before(120, seed, lengths, is_graded), outcomes = List<Refusal?>()
  session.check_earlier_students()
  session.run(Pace { most_quarters: 2, may_be_set_back: true }, current => {
    outcomes.push(current.try_random_join())
  })

  outcomes
}

test "a lab in which students join visits agrees with the plain model" (
  seed: u64,
  minutes: [Minutes; 3],
) {
  _ = run_session_with_joins(seed, lengths_of(minutes), is_graded: each(false, true))
}

test "sessions with joins often make one, and refuse one for each reason" {
  is_graded = each(false, true)
  sessions =
    List.filled_by(80, seed => run_session_with_joins(u64(seed), lengths_of([5, 8, 2]), is_graded))
  other_calls_only: List<Refusal> = [
    :unknown_assistant,
    :not_in_visit,
    :checks_have_begun,
    :step_not_owed,
  ]
  expect sessions.count(outcomes => outcomes.has(none)) >= 40
  for reason in Refusal.all.filter(each => not other_calls_only.has(each)) {
    expect sessions.count(outcomes => outcomes.has(reason)) >= 5
  }
}
