// Runs random sessions on a Lab and on a plain model that's written from SPEC.md and NOTES.md. The
// model hands out tickets and sorts by them, where the Lab keeps its queues in order. The lab's end
// is either far off or already here, since the moment of the switch toward checks has tests of its
// own. The clock stands still, so the typical lengths never change.

import random
import ../labqueue { Lab, Refusal, Settings }
import ../src/lengths { Lengths }
import ../src/queue { Bench, Step, Student }
import ../src/visits { Assistant, Kind, VisitId }

const now = Moment.epoch()

data Ticket {
  kind: Kind,
  student: Student,
  bench: Bench,
  step: Step,
  number: Int,
  is_repeat: Bool,
  has_tried_group: Bool = false,
  visited_by: Assistant? = none,
}

type Model {
  group_size: Int,
  lengths: Lengths,
  is_time_short: Bool,
  present: List<Student> = [],
  skills: Map<Assistant, List<(Kind, Step)>> = Map(),
  tickets: List<Ticket> = [],
  served: List<(Kind, Student)> = [],
  issued: Int = 0,
}

fn Model.queue(self, kind: Kind) -> List<Ticket> {
  @tickets
    .filter(ticket => ticket.kind == kind)
    .sorted_by(ticket => (ticket.is_repeat, ticket.number))
}

fn Model.visit_of(self, assistant: Assistant) -> List<Ticket> {
  (@queue(:help) + @queue(:check)).filter(ticket => ticket.visited_by == assistant)
}

fn Model.is_visited(self, student: Student) -> Bool {
  @tickets.any(ticket => ticket.student == student and ticket.visited_by is not none)
}

fn Model.check_can_change(self, kind: Kind, student: Student) fails Refusal {
  if not @present.has(student) { fail :unknown_student }
  if @queue(kind).any(ticket => ticket.student == student and ticket.visited_by is not none) {
    fail :being_visited
  }
}

fn Model.ask(edit self, kind: Kind, student: Student, bench: Bench, step: Step) fails Refusal {
  @check_can_change(kind, student)
  for edit ticket in @tickets {
    if ticket.kind != kind or ticket.student != student { continue }
    (ticket.bench, ticket.step) = (bench, step)
    return
  }

  @issued += 1
  is_repeat = @served.has((kind, student))
  @tickets.push(Ticket { kind, student, bench, step, number: @issued, is_repeat })
}

fn Model.withdraw(edit self, kind: Kind, student: Student) fails Refusal {
  @check_can_change(kind, student)
  @tickets.retain(ticket => ticket.kind != kind or ticket.student != student)
}

fn Model.remove_student(edit self, student: Student) fails Refusal {
  for kind in Kind.all { @check_can_change(kind, student) }
  @tickets.retain(ticket => ticket.student != student)
  @present.retain(other => other != student)
}

fn Model.open_tickets(self, skills: [(Kind, Step)], kind: Kind) -> List<Ticket> {
  @queue(kind).filter(ticket => skills.has((kind, ticket.step)) and not @is_visited(ticket.student))
}

fn Model.help_length(self, student_count: Int) -> Duration {
  if student_count > 1 { @lengths.group } else { @lengths.one_to_one }
}

// Deals out each assistant's checks in rounds, for a quarter longer than the longer sort of help
// visit, and sees whether the student's is reached.
fn Model.is_kept_free(self, student: Student) -> Bool {
  if not @is_time_short { return false }
  for _, skills in @skills {
    var line = @open_tickets(skills, :check), elapsed = 0s
    team = @skills.values().filter(other => line.any(ticket => other.has((:check, ticket.step))))
    while [1, @group_size].any(size => elapsed * 4 < @help_length(size) * 5) {
      for _ in team {
        if not line.is_empty() and line.remove(0).student == student { return true }
      }

      elapsed += @lengths.check
    }
  }

  false
}

// Whether a student whom these skills could check is on a help visit that's shorter than this one.
fn Model.stands_by(self, skills: [(Kind, Step)], student_count: Int) -> Bool {
  @is_time_short and @queue(:check).any(check => {
    skills.has((:check, check.step)) and @queue(:help).any(help => {
      help.student == check.student
        and help.visited_by is some(helper)
        and @help_length(@visit_of(helper).size) < @help_length(student_count)
    })
  })
}

fn Model.send(edit self, assistant: Assistant) fails Refusal {
  skills = copy @skills.get(assistant) else fail :unknown_assistant
  if not @visit_of(assistant).is_empty() { return }

  var help = @open_tickets(skills, :help)
  if help.any(ticket => not ticket.is_repeat and @is_kept_free(ticket.student)) {
    help.retain(ticket => not ticket.is_repeat)
  }

  help.retain(ticket => not @is_kept_free(ticket.student))
  checks = @open_tickets(skills, :check)
  open = if @is_time_short { checks + help } else { help + checks }
  leader = open.first() else return
  seats = if leader.kind == :check or leader.has_tried_group { 1 } else { @group_size }
  var chosen = List<Int>(), has_skipped_first = false
  for ticket in open.filter(other => other.kind == leader.kind) {
    if ticket.step == leader.step and chosen.size < seats {
      if not (ticket.is_repeat and has_skipped_first) { chosen.push(ticket.number) }
    } else if not ticket.is_repeat {
      has_skipped_first = true
    }
  }

  if leader.kind == :help and @stands_by(skills, chosen.size) { return }
  for edit ticket in @tickets {
    if chosen.has(ticket.number) { ticket.visited_by = assistant }
  }
}

fn Model.abandon(edit self, assistant: Assistant) {
  for edit ticket in @tickets {
    if ticket.visited_by == assistant { ticket.visited_by = none }
  }
}

fn Model.finish(edit self, assistant: Assistant, unresolved: [Student]) {
  visit = @visit_of(assistant)
  for ticket in visit {
    @tickets.retain(other => other.number != ticket.number)
    if not unresolved.has(ticket.student) {
      @served.push((ticket.kind, ticket.student))
    } else if visit.size > 1 {
      @tickets.push(Ticket { ..ticket, has_tried_group: true, visited_by: none })
    } else if ticket.kind == :help {
      @served.push((:help, ticket.student))
      @ask(:help, ticket.student, ticket.bench, ticket.step) catch _ {
        panic("it was in the queue")
      }
    }
  }
}

fn refusal_of(call: fn() fails Refusal) -> Refusal? {
  call() catch reason { return reason }
  none
}

fn visit_id(lab: Lab, assistant: Assistant) -> VisitId? {
  lab.visits_under_way().first_where(visit => visit.assistant == assistant)?.id
}

// Reports one random event to both.
fn take_turn(edit lab: Lab, edit model: Model, edit rng: random.Rng) {
  student = Student(rng.below(8))
  assistant = Assistant(rng.below(3))
  kind: Kind = if rng.below(3) == 0 { :check } else { :help }
  (bench, step) = (Bench(rng.below(9)), Step(rng.below(3)))
  match rng.below(30) {
    0..=2 => {
      lab.add_student(student)
      model.present.push_unique(student)
    }
    3 => {
      expected = refusal_of(() => model.remove_student(student))
      expect refusal_of(() => lab.remove_student(student)) == expected
    }
    4 | 5 => {
      helps_with = [Step(0), 1, 2].filter(_ => rng.below(4) > 0)
      checks = [Step(0), 1, 2].filter(_ => rng.below(4) > 0)
      lab.set_assistant(assistant, helps_with, checks)
      model.skills[assistant] =
        helps_with.map(each => (Kind.help, each)) + checks.map(each => (Kind.check, each))
    }
    6 => {
      was_there = model.skills.swap_remove(assistant) is not none
      model.abandon(assistant)
      expect (refusal_of(() => lab.remove_assistant(assistant)) is none) == was_there
    }
    7 => {
      expected = refusal_of(() => model.withdraw(kind, student))
      expect refusal_of(() => lab.withdraw(kind, student)) == expected
    }
    8 => if visit_id(lab, assistant) is some(id) {
      lab.abandon_visit(id)
      model.abandon(assistant)
    }
    9..=13 => if visit_id(lab, assistant) is some(id) {
      unresolved =
        model.visit_of(assistant).map(ticket => ticket.student).filter(_ => rng.below(2) == 0)
      lab.finish_visit(id, unresolved, now)
      model.finish(assistant, unresolved)
    }
    14..=18 => {
      expected = refusal_of(() => model.send(assistant))
      expect refusal_of(() => { _ = lab.next_visit(assistant, now) }) == expected
    }
    else => {
      expected = refusal_of(() => model.ask(kind, student, bench, step))
      expect refusal_of(() => lab.ask(kind, student, bench, step)) == expected
    }
  }
}

fn expect_agreement(lab: Lab, model: Model) {
  for kind in Kind.all {
    expect lab.requests(kind).map(each => (each.student, each.bench, each.step, each.is_repeat))
      == model.queue(kind).map(each => (each.student, each.bench, each.step, each.is_repeat))
  }

  for assistant in [Assistant(0), 1, 2] {
    visited = lab.visits_under_way()
      .filter(visit => visit.assistant == assistant)
      .flat_map(visit => {
        visit.requests.map(request => (visit.kind, request.student, request.bench, visit.step))
      })

    expect visited
      == model.visit_of(assistant).map(each => (each.kind, each.student, each.bench, each.step))
  }

  unchecked = model.present.filter(student => not model.served.has((:check, student)))
  expect lab.unchecked_students().sorted() == unchecked.sorted()
}

fn run_session(seed: u64, lengths: Lengths, is_time_short: Bool) {
  var rng = random.new(seed)
  group_size = 1 + rng.below(4)
  ends_at = if is_time_short { now } else { now + 24h }
  var lab = Lab.new(Settings { ends_at, max_group_size: group_size, lengths })
  var model = Model { group_size, lengths, is_time_short }
  for _ in 0..300 {
    take_turn(edit lab, edit model, edit rng)
    expect_agreement(lab, model)
  }
}

test "a lab agrees with the plain model" (seed: u64) {
  run_session(seed, Lengths { one_to_one: 5m, group: 8m, check: 4m }, is_time_short: false)
}

type Minutes = Int where 1 <= it <= 8

test "a lab that's short of time agrees with the plain model" (seed: u64, minutes: [Minutes; 3]) {
  lengths = Lengths { one_to_one: minutes[0] * 1m, group: minutes[1] * 1m, check: minutes[2] * 1m }
  run_session(seed, lengths, is_time_short: true)
}
