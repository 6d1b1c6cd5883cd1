// Runs whole labs of sixty in which time is tight, everyone is in both queues, and visits vary in
// length. The rules in NOTES.md are watched from outside, at each call for a visit.

import random
import ../labqueue { Lab, Settings }
import ../src/lengths { Lengths }
import ../src/queue { Bench, Request, Step, Student }
import ../src/visits { Assistant, Kind, Visit, VisitId }

const start = Moment.epoch()
const class_size = 60
const short_queue_size = 8
const guesses = Lengths { one_to_one: 4m, group: 6m, check: 3m }

data Helper { assistant: Assistant, helps_with: List<Step>, checks: List<Step> }

const staff: List<Helper> = [
  Helper { assistant: 1, helps_with: [1, 2, 3, 4], checks: [2, 3, 4] },
  Helper { assistant: 2, helps_with: [1, 2, 3, 4], checks: [2, 4] },
  Helper { assistant: 3, helps_with: [1, 2, 3], checks: [] },
]

type Session {
  lab: Lab,
  rng: random.Rng,
  // A visit's length is off its guess by up to this many percent, either way.
  spread: Int,
  // These are drawn first, so that a lab has the same checks with help as without.
  check_lengths: List<Duration> = [],
  // How many more times each student's work will be turned down.
  turn_downs: List<Int> = [],
  now: Moment = start,
  ends: Map<VisitId, Moment> = Map(),
  helped: Set<Student> = Set(),
  // How often the earliest request for help was passed over, to keep its student free.
  kept_free_count: Int = 0,
  // Whether everyone who's waiting on a visit's step tries to join it. The queue for help is then
  // kept short, or every group would set out full.
  do_students_join: Bool = false,
  join_count: Int = 0,
}

fn Session.new(
  seed: u64,
  spread: Int,
  percent_turned_down: Int,
  graded_steps: [Step],
  ends_at: Moment,
) -> Session {
  lab = Lab.new(Settings { ends_at, max_group_size: 4, lengths: guesses })
  var session = Session { lab, rng: random.new(seed), spread }
  session.lab.set_graded_steps(graded_steps)
  for each in staff {
    session.lab.set_assistant(each.assistant, each.helps_with, each.checks)
  }

  var grades = random.new(~seed)
  for number in 0..class_size {
    session.check_lengths.push(session.varied(guesses.check))
    session.turn_downs.push(0)
    while grades.below(100) < percent_turned_down { session.turn_downs[number] += 1 }
    session.lab.add_student(Student(number))
    step = graded_steps.first() else if number % 6 == 0 { 3 } else { 4 }
    session.lab.ask(:check, Student(number), Bench(number), step)
  }

  session
}

fn Session.varied(edit self, guess: Duration) -> Duration {
  guess * (100 - @spread + @rng.below(2 * @spread + 1)) / 100
}

// Returns the requests on these steps whose students aren't in a visit.
fn Session.open(self, kind: Kind, steps: [Step]) -> List<Request> {
  @lab.requests(kind).filter(request => {
    steps.has(request.step)
      and not @lab.visits_under_way().any(visit => visit.includes(request.student))
  })
}

fn Session.could_stand_by(self, helper: Helper) -> Bool {
  help_visits = @lab.visits_under_way().filter(visit => visit.kind == :help)
  @lab.requests(:check).any(request => {
    helper.checks.has(request.step) and help_visits.any(visit => visit.includes(request.student))
  })
}

// Asks for a free assistant's next visit, and sees that it keeps the rules.
fn Session.send(edit self, helper: Helper) {
  help = @open(:help, helper.helps_with)
  checks = @open(:check, helper.checks)
  next = @lab.next_visit(helper.assistant, @now)

  // The earliest request for help only waits for the sake of a check: the assistant's, or its own.
  is_held_by_check = if next is some(visit) {
    visit.kind == :check
  } else {
    @could_stand_by(helper)
  }

  if help.first() is some(first)
      and not is_held_by_check
      and next.map(visit => visit.requests[0]) != first {
    expect @lab.place(:check, first.student) is not none
    @kept_free_count += 1
  }

  visit = next else {
    expect checks.is_empty()
    return
  }

  open = if visit.kind == :help { help } else { checks }
  expect visit.requests.all(request => open.has(request))
  if visit.kind == :help and visit.requests.any(request => @helped.has(request.student)) {
    expect help.all(request => @helped.has(request.student) or visit.includes(request.student))
  }

  length = match visit.kind {
    :check => @check_lengths[Int(visit.requests[0].student)]
    :help => @varied(if visit.is_group() { guesses.group } else { guesses.one_to_one })
  }

  @ends[visit.id] = @now + length
}

// Those at the back of the queue try first. A visit that becomes a group takes as long as one.
fn Session.let_students_join(edit self, helper: Helper) {
  visit =
    copy @lab.visits_under_way().first_where(each => each.assistant == helper.assistant) else return
  var is_group = visit.is_group()
  for request in reverse @open(:help, [visit.step]) {
    @lab.join_visit(visit.id, request.student, @now) catch _ { continue }
    @join_count += 1
    if @helped.has(request.student) {
      expect @open(:help, helper.helps_with).all(other => @helped.has(other.student))
    }

    if not is_group { @ends[visit.id] = visit.started + @varied(guesses.group) }
    is_group = true
  }
}

// Help works half of the time.
fn Session.finish_help(edit self, visit: Visit) {
  students = visit.requests.map(request => request.student)
  still_stuck = students.filter(_ => @rng.below(2) == 0)
  @lab.finish_visit(visit.id, still_stuck, @now)
  @helped.extend(students.filter(student => students.size == 1 or not still_stuck.has(student)))
}

// A student whose work is turned down asks again at once, and so does one who owes another step.
fn Session.finish_check(edit self, visit: Visit) {
  request = visit.requests[0]
  edit turn_downs = @turn_downs[Int(request.student)]
  if turn_downs == 0 {
    @lab.finish_visit(visit.id, [], @now)
    if @lab.owed_steps(request.student).first() is some(step) {
      @lab.ask(:check, request.student, request.bench, step)
    }

    return
  }

  turn_downs -= 1
  @lab.finish_visit(visit.id, [request.student], @now)
  @lab.ask(:check, request.student, request.bench, request.step)
}

fn Session.ask_for_help(edit self, number: Int) {
  student = Student(number)
  if @lab.place(:help, student) is none {
    @lab.ask(:help, student, Bench(number), Step(1 + @rng.below(4)))
  }
}

// Runs the lab until everyone has been checked. With `is_help_wanted`, the calls for help never
// stop.
fn Session.run(edit self, is_help_wanted: Bool) {
  if is_help_wanted and not @do_students_join {
    var numbers = List.filled_by(class_size, number => number)
    @rng.shuffle(edit numbers)
    for number in numbers { @ask_for_help(number) }
  }

  while not @lab.unchecked_students().is_empty() {
    expect @now < start + 24h
    is_queue_full = @do_students_join and @lab.requests(:help).size >= short_queue_size
    if is_help_wanted and not is_queue_full { @ask_for_help(@rng.below(class_size)) }
    for helper in staff {
      if @lab.visits_under_way().all(visit => visit.assistant != helper.assistant) { @send(helper) }
      if @do_students_join { @let_students_join(helper) }
    }

    // The server wakes when a visit ends, and at least once a minute.
    @now =
      min(@now + 1m, @lab.visits_under_way().map(visit => @ends[visit.id]).min() else @now + 1m)
    for visit in copy @lab.visits_under_way() {
      if @ends[visit.id] > @now { continue }
      if visit.kind == :help { @finish_help(visit) } else { @finish_check(visit) }
    }
  }
}

// Runs a lab with endless calls for help, which has just this much longer than its checks would
// take alone. Returns it, and the time that was left after the last check.
fn run_tight_lab(
  seed: u64,
  spread: Int,
  spare: Duration,
  percent_turned_down: Int = 0,
  graded_steps: [Step] = [],
  do_students_join: Bool = false,
) -> (Session, Duration) {
  var calm = Session.new(seed, spread, percent_turned_down, graded_steps, start + 24h)
  calm.run(is_help_wanted: false)
  ends_at = calm.now + spare
  var busy = Session.new(seed, spread, percent_turned_down, graded_steps, ends_at)
  busy.do_students_join = do_students_join
  busy.run(is_help_wanted: true)
  left = ends_at - busy.now
  (busy, left)
}

type Spread = Int where 0 <= it <= 90

test "a tight lab keeps the rules and checks everyone in the end, however its lengths vary" (
  seed: u64,
  spread: Spread,
  spare_minutes: u8,
) {
  _ = run_tight_lab(seed, spread, Int(spare_minutes) * 1m)
}

// Being on time is a forecast, which README.md says can miss, so these labs are fixed ones. With no
// time to spare, half of them end late if nobody is kept free.
test "keeping students free gets a tight lab checked on time, though its lengths vary" {
  (spread, spare) = (each(10, 50), each(0m, 3m, 30m))
  var labs_that_kept_free = 0
  for seed in 0..30 {
    (session, left) = run_tight_lab(u64(seed), spread, spare)
    expect left >= 0s

    // Help still goes on. The assistant who can't check has time for some eighteen visits.
    expect session.helped.size >= 10
    if session.kept_free_count > 0 { labs_that_kept_free += 1 }
  }

  expect labs_that_kept_free >= 10
}

// The allowance is an average of the checks so far, so a lab whose later ones go worse can still
// end late. With no allowance for second tries, 26 of these 30 do.
test "help leaves time for second tries, in most labs where three checks in ten are turned down" {
  var late_count = 0
  for seed in 0..30 {
    (session, left) = run_tight_lab(u64(seed), 10, 30m, percent_turned_down: 30)
    if left < 0s { late_count += 1 }
    expect session.helped.size >= 10
  }

  expect late_count <= 7
}

test "a tight lab keeps the rules and gets every graded step checked in the end" (
  seed: u64,
  spread: Spread,
  spare_minutes: u8,
) {
  // Both checkers can do steps 2 and 4, and only one can do step 3.
  first_step = Step(2 + Int(seed % 2))
  _ = run_tight_lab(seed, spread, Int(spare_minutes) * 1m, graded_steps: [first_step, 4])
}

test "a tight lab has both of its graded steps checked on time, though its lengths vary" {
  (spread, spare) = (each(10, 50), each(0m, 3m, 30m))
  for seed in 0..10 {
    (session, left) = run_tight_lab(u64(seed), spread, spare, graded_steps: [2, 4])
    expect session.helped.size >= 20

    // Help can change the order of the checks, and so how evenly long and short ones are shared.
    expect left >= if spread == 50 and spare == 0m { -1m } else { 0s }
  }
}

// With no time to spare, a quarter of these end late if no join is refused for the sake of checks.
test "a tight lab in which students join visits keeps the rules, and is checked on time" {
  (spread, spare) = (each(10, 50), each(0m, 3m, 30m))
  graded_steps: List<Step> = each([], [2, 4])
  var join_count = 0
  for seed in 0..10 {
    (session, left) =
      run_tight_lab(u64(seed), spread, spare, 0, graded_steps, do_students_join: true)
    expect left >= 0s
    join_count += session.join_count
  }

  expect join_count >= 10
}
