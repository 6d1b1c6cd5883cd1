// Runs random sessions on a Lab and on the plain model, and compares them after each event.

import random
import ../labqueue { Lab, Refusal, Settings }
import ../src/lengths { Lengths }
import ../src/queue { Bench, Step, Student }
import ../src/visits { Assistant, Kind, VisitId }
import ./model { Model, sheet, start }

fn refusal_of(call: fn() fails Refusal) -> Refusal? {
  call() catch reason { return reason }
  none
}

fn visit_id(lab: Lab, assistant: Assistant) -> VisitId? {
  lab.visits_under_way().first_where(visit => visit.assistant == assistant)?.id
}

// Gives both a list of graded steps, which may be out of order or have duplicates.
fn list_steps(edit lab: Lab, edit model: Model, edit rng: random.Rng, count: Int) {
  steps = List.filled_by(count, _ => Step(rng.below(3)))
  expected = refusal_of(() => model.set_graded_steps(steps))
  expect refusal_of(() => lab.set_graded_steps(steps)) == expected
}

// Reports one random event to both.
fn take_turn(edit lab: Lab, edit model: Model, edit rng: random.Rng) {
  student = Student(rng.below(8))
  assistant = Assistant(rng.below(3))
  kind: Kind = if rng.below(3) == 0 { :check } else { :help }
  (bench, step) = (Bench(rng.below(9)), Step(rng.below(3)))
  match rng.below(30) {
    0..=2 => {
      lab.add_student(student)
      model.present.add(student)
    }
    3 => {
      expected = refusal_of(() => model.remove_student(student))
      expect refusal_of(() => lab.remove_student(student)) == expected
    }
    4 | 5 => {
      helps_with = [Step(0), 1, 2].filter(_ => rng.below(4) > 0)
      checks = [Step(0), 1, 2].filter(_ => rng.below(4) > 0)
      lab.set_assistant(assistant, helps_with, checks)
      model.skills[assistant] =
        helps_with.map(each => (Kind.help, each)) + checks.map(each => (Kind.check, each))
    }
    6 => {
      was_there = model.skills.swap_remove(assistant) is not none
      model.abandon(assistant)
      expect (refusal_of(() => lab.remove_assistant(assistant)) is none) == was_there
    }
    7 => {
      expected = refusal_of(() => model.withdraw(kind, student))
      expect refusal_of(() => lab.withdraw(kind, student)) == expected
    }
    8 => if visit_id(lab, assistant) is some(id) {
      lab.abandon_visit(id)
      model.abandon(assistant)
    }
    9..=13 => if visit_id(lab, assistant) is some(id) {
      unresolved =
        model.visit_of(assistant).map(ticket => ticket.student).filter(_ => rng.below(2) == 0)
      lab.finish_visit(id, unresolved, model.now)
      model.finish(assistant, unresolved)
    }
    14..=18 => {
      expected = refusal_of(() => model.send(assistant))
      expect refusal_of(() => { _ = lab.next_visit(assistant, model.now) }) == expected
    }
    19 if not model.graded.is_empty() => list_steps(edit lab, edit model, edit rng, rng.below(5))
    else => {
      expected = refusal_of(() => model.ask(kind, student, bench, step))
      expect refusal_of(() => lab.ask(kind, student, bench, step)) == expected
    }
  }
}

fn expect_agreement(lab: Lab, model: Model) {
  for kind in Kind.all {
    expect lab.requests(kind).map(each => (each.student, each.bench, each.step, each.is_repeat))
      == model.queue(kind).map(each => (each.student, each.bench, each.step, each.is_repeat))
    expect lab.requests(kind).map(each => each.has_tried_group)
      == model.queue(kind).map(each => each.has_tried_group())
  }

  for assistant in [Assistant(0), 1, 2] {
    visited = lab.visits_under_way()
      .filter(visit => visit.assistant == assistant)
      .flat_map(visit => {
        visit.requests.map(request => (visit.kind, request.student, request.bench, visit.step))
      })

    expect visited
      == model.visit_of(assistant).map(each => (each.kind, each.student, each.bench, each.step))
  }

  expect lab.unchecked_students().sorted() == model.unchecked().sorted()
  for student in model.present { expect lab.owed_steps(student) == model.owed_steps(student) }
  expect lab.typical_lengths() == model.lengths
}

fn new_session(
  edit rng: random.Rng,
  lengths: Lengths,
  ends_at: Moment,
  is_graded: Bool,
) -> (Lab, Model) {
  group_size = 1 + rng.below(4)
  var lab = Lab.new(Settings { ends_at, max_group_size: group_size, lengths })
  var model = Model { ends_at, group_size, lengths }
  if is_graded { list_steps(edit lab, edit model, edit rng, 1 + rng.below(5)) }
  (lab, model)
}

// The clock stands still here, so the typical lengths never change.
fn run_session(seed: u64, lengths: Lengths, ends_at: Moment, is_graded: Bool) {
  var rng = random.new(seed)
  var (lab, model) = new_session(edit rng, lengths, ends_at, is_graded)
  for _ in 0..300 {
    take_turn(edit lab, edit model, edit rng)
    expect_agreement(lab, model)
  }
}

test "a lab agrees with the plain model" (seed: u64) {
  run_session(
    seed,
    Lengths { one_to_one: 5m, group: 8m, check: 4m },
    ends_at: start + 24h,
    is_graded: each(false, true),
  )
}

type Minutes = Int where 1 <= it <= 8

fn lengths_of(minutes: [Minutes; 3]) -> Lengths {
  Lengths { one_to_one: minutes[0] * 1m, group: minutes[1] * 1m, check: minutes[2] * 1m }
}

test "a lab that's short of time agrees with the plain model" (seed: u64, minutes: [Minutes; 3]) {
  run_session(seed, lengths_of(minutes), ends_at: start, is_graded: each(false, true))
}

fn check_at_once(edit lab: Lab, student: Student, step: Step, unresolved: [Student]) {
  lab.ask(:check, student, 0, step)
  visit = lab.next_visit(0, start) else panic("a check is waiting")
  lab.finish_visit(visit.id, unresolved, start)
}

// Has some students checked who then take no further part, so that a session can pass its tenth.
// Their work is turned down anywhere from never to more often than the allowance has room for.
fn check_earlier_students(edit lab: Lab, edit model: Model, edit rng: random.Rng) {
  steps = if model.graded.is_empty() { [Step(0)] } else { model.owed_steps(100) }
  lab.set_assistant(0, [], steps)
  model.skills[0] = steps.map(step => (Kind.check, step))

  // High counts are likelier, since the allowance only grows from the tenth check on.
  (count, most_tries) = (max(rng.below(13), rng.below(13)), 1 + rng.below(5))
  for number in 0..count {
    (student, step) = (Student(100 + number / steps.size), steps[number % steps.size])
    lab.add_student(student)
    for _ in 0..rng.below(most_tries) {
      check_at_once(edit lab, student, step, [student])
      model.turned_down.push(student)
    }

    check_at_once(edit lab, student, step, [])
    model.present.add(student)
    model.accepted.push((student, step))
    model.has_had_check_request = true
  }
}

// Finds a microsecond at which time becomes short for a free assistant, and compares what they're
// sent to on each side of it. Returns whether there was one.
fn expect_same_switch(lab: Lab, model: Model, assistant: Assistant) -> Bool {
  var before = copy model, after = Model { ..model, now: model.ends_at }
  if before.is_time_short(assistant) or not after.is_time_short(assistant) { return false }
  while (after.now - before.now).abs() > 1us {
    middle = Model { ..model, now: before.now + (after.now - before.now) / 2 }
    if middle.is_time_short(assistant) { after = middle } else { before = middle }
  }

  for now in [before.now, after.now] {
    var lab_draft = copy lab, model_draft = Model { ..model, now }
    _ = lab_draft.next_visit(assistant, now)
    model_draft.send(assistant)
    expect_agreement(lab_draft, model_draft)
  }

  true
}

// What a session has to come across, if it's to try the forecast.
type Sight =
  | switch_ahead
  | short_of_time
  | overdue_visit
  | quiet_assistant
  | new_length
  | tenth_check
  | longer_allowance

// The clock runs for some two hours, and is now and then set back. The lab ends at any time in
// three.
fn run_timed_session(seed: u64, lengths: Lengths, is_graded: Bool) -> Set<Sight> {
  var rng = random.new(seed), seen = Set<Sight>()
  var (lab, model) = new_session(edit rng, lengths, start + rng.below(180) * 1m, is_graded)
  check_earlier_students(edit lab, edit model, edit rng)
  for _ in 0..300 {
    accepted_before = model.accepted_check_count()
    model.now += if rng.below(50) == 0 { -3m } else { rng.below(5) * 15s }
    take_turn(edit lab, edit model, edit rng)
    expect_agreement(lab, model)

    if model.lengths != lengths { seen.add(:new_length) }
    if accepted_before == 9 and model.accepted_check_count() == 10 { seen.add(:tenth_check) }
    assistant = Assistant(rng.below(3))
    if rng.below(8) > 0 or not model.skills.has(assistant) { continue }
    if not model.visit_of(assistant).is_empty() {
      if model.now > model.due(assistant) { seen.add(:overdue_visit) }
      if model.is_quiet(assistant) { seen.add(:quiet_assistant) }
    } else if model.is_time_short(assistant) {
      seen.add(:short_of_time)
    } else if expect_same_switch(lab, model, assistant) {
      seen.add(:switch_ahead)
      if model.accepted_check_count() >= 10 and not model.turned_down.is_empty() {
        seen.add(:longer_allowance)
      }
    }
  }

  seen
}

test "a lab whose clock runs agrees with the plain model" (seed: u64, minutes: [Minutes; 3]) {
  _ = run_timed_session(seed, lengths_of(minutes), is_graded: each(false, true))
}

test "sessions whose clock runs often cross the switch, run late and learn lengths" {
  is_graded = each(false, true)
  sessions =
    List.filled_by(40, seed => run_timed_session(u64(seed), lengths_of([5, 8, 2]), is_graded))
  expect sessions.count(seen => seen.has(:switch_ahead) and seen.has(:short_of_time)) >= 5
  for sight in Sight.all { expect sessions.count(seen => seen.has(sight)) >= 5 }
}

// Returns the lab as it would be if nobody who's waiting for a further check had asked for it.
fn without_further_checks(lab: Lab) -> Lab {
  var draft = copy lab
  for request in lab.requests(:check) {
    is_under_way =
      lab.visits_under_way().any(visit => visit.kind == :check and visit.includes(request.student))
    if request.is_repeat and not is_under_way { draft.withdraw(:check, request.student) }
  }

  draft
}

// This compares the lab with itself, so it holds whatever rules the model shares with the code.
test "asking for a further check changes no visit that an assistant would have been sent on" (
  seed: u64,
  minutes: [Minutes; 3],
) {
  var rng = random.new(seed)
  var (lab, model) = new_session(
    edit rng,
    lengths_of(minutes),
    start + rng.below(90) * 1m,
    is_graded: each(false, true),
  )
  for _ in 0..300 {
    model.now += rng.below(5) * 15s
    take_turn(edit lab, edit model, edit rng)
    for assistant in model.skills.keys() {
      var with_them = copy lab, without_them = without_further_checks(lab)
      if without_them.next_visit(assistant, model.now) is some(visit) {
        expect with_them.next_visit(assistant, model.now) == visit
      }
    }
  }
}

// Reports a join to both, and returns why it was refused, if it was.
fn try_join(edit lab: Lab, edit model: Model, assistant: Assistant, student: Student) -> Refusal? {
  reasons = model.reasons_not_to_join(assistant, student)
  id = visit_id(lab, assistant) else VisitId(0)
  refusal = refusal_of(() => lab.join_visit(id, student, model.now))
  if refusal is some(reason) {
    expect reasons.has(reason)
  } else {
    expect reasons.is_empty()
    model.join(assistant, student)
  }

  refusal
}

fn stop_helping_with(edit lab: Lab, edit model: Model, assistant: Assistant, step: Step) {
  edit skills = model.skills[assistant]
  skills.retain(skill => skill != (:help, step))
  lab.set_assistant(
    assistant,
    sheet.filter(each => skills.has((:help, each))),
    sheet.filter(each => skills.has((:check, each))),
  )
}

// After each event, some student asks for help on a visit's step, and tries to join it. Now and
// then its assistant has just lost that skill. Returns how each try ended.
fn run_session_with_joins(seed: u64, lengths: Lengths, is_graded: Bool) -> List<Refusal?> {
  var rng = random.new(seed), outcomes = List<Refusal?>()
  var (lab, model) = new_session(edit rng, lengths, start + rng.below(120) * 1m, is_graded)
  check_earlier_students(edit lab, edit model, edit rng)
  for _ in 0..300 {
    model.now += if rng.below(50) == 0 { -3m } else { rng.below(3) * 15s }
    take_turn(edit lab, edit model, edit rng)

    (assistant, student) = (Assistant(rng.below(3)), Student(rng.below(8)))
    if model.visit_of(assistant).first()?.step is some(step) and rng.below(4) > 0 {
      expected = refusal_of(() => model.ask(:help, student, 0, step))
      expect refusal_of(() => lab.ask(:help, student, 0, step)) == expected
      if rng.below(25) == 0 { stop_helping_with(edit lab, edit model, assistant, step) }
    }

    outcomes.push(try_join(edit lab, edit model, assistant, student))
    expect_agreement(lab, model)
  }

  outcomes
}

test "a lab in which students join visits agrees with the plain model" (
  seed: u64,
  minutes: [Minutes; 3],
) {
  _ = run_session_with_joins(seed, lengths_of(minutes), is_graded: each(false, true))
}

test "sessions with joins often make one, and refuse one for each reason" {
  is_graded = each(false, true)
  sessions =
    List.filled_by(80, seed => run_session_with_joins(u64(seed), lengths_of([5, 8, 2]), is_graded))
  other_calls_only: List<Refusal> = [
    :unknown_assistant,
    :not_in_visit,
    :checks_have_begun,
    :step_not_owed,
  ]
  expect sessions.count(outcomes => outcomes.has(none)) >= 40
  for reason in Refusal.all.filter(each => not other_calls_only.has(each)) {
    expect sessions.count(outcomes => outcomes.has(reason)) >= 5
  }
}
