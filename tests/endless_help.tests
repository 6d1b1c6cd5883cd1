// Runs labs in which every visit takes just as long as was guessed, and sees that calls for help
// that never stop don't make the checks late. whole_lab.tests has labs whose lengths vary.

import ../labqueue { Lab, Settings }
import ../src/lengths { Lengths }
import ../src/queue { Bench, Step, Student }
import ../src/visits { Assistant }

// The fixed labs below were found with these lengths, and with groups of up to three.
const guesses = Lengths { one_to_one: 5m, group: 8m, check: 4m }
const start = Moment.epoch()
const sheet: [Step; 3] = [1, 2, 3]

data Skills { helps_with: List<Step>, checks: List<Step> }

// Makes an empty lab that has accepted ten checks, since the margins are tighter after that. They
// took no time, which leaves the typical lengths alone.
fn lab_with_ten_accepted(ends_at: Moment, graded_steps: [Step]) -> Lab {
  var lab = Lab.new(Settings { ends_at, max_group_size: 3, lengths: guesses })
  lab.set_graded_steps(graded_steps)
  lab.set_assistant(0, [], sheet)
  for number in 1000..1010 {
    lab.add_student(Student(number))
    lab.ask(:check, Student(number), Bench(number), 1)
    visit = lab.next_visit(0, start) else panic("a check is waiting")
    lab.finish_visit(visit.id, [], start)
    lab.remove_student(Student(number))
  }

  lab.remove_assistant(0)
  lab
}

// Runs a lab with a student on each of these steps, and returns when the last check ends. Each asks
// for a check at the start, and is for ever stuck too if `is_help_wanted`. With graded steps, they
// ask for the next one as soon as a check is accepted.
fn end_of_checks(
  steps: [Step],
  skills: [Skills],
  ends_at: Moment,
  is_help_wanted: Bool,
  graded_steps: [Step] = [],
) -> Moment {
  var lab = lab_with_ten_accepted(ends_at, graded_steps)
  for i, each_skills in skills {
    lab.set_assistant(Assistant(i), each_skills.helps_with, each_skills.checks)
  }

  for i, step in steps {
    lab.add_student(Student(i))
    lab.ask(:check, Student(i), Bench(i), step)
    if is_help_wanted { lab.ask(:help, Student(i), Bench(i), step) }
  }

  var now = start
  while not lab.unchecked_students().is_empty() and now < ends_at + 1h {
    for i in 0..skills.size { _ = lab.next_visit(Assistant(i), now) }
    now += 1m
    for visit in copy lab.visits_under_way() {
      if now - visit.started < guesses.of_visit(visit.kind, visit.requests.size) { continue }
      students = visit.requests.map(request => request.student)
      lab.finish_visit(visit.id, if visit.kind == :help { students } else { [] }, now)
      if visit.kind == :check and lab.owed_steps(students[0]).first() is some(step) {
        lab.ask(:check, students[0], visit.requests[0].bench, step)
      }
    }
  }

  now
}

type SheetStep = Int where 1 <= it <= 3
type Class = List<SheetStep> where it.size <= 12

test "endless calls for help never cost a check that there was time for" (
  class: Class,
  second: [Bool; 3],
  third: [Bool; 3],
  spare_minutes: u8,
) {
  skills = [[true; 3], second, third].map(can_check => {
    Skills { helps_with: sheet, checks: sheet.filter(step => can_check[Int(step) - 1]) }
  })

  steps = class.map(step => Step(step))
  ends_at = end_of_checks(steps, skills, start + 3h, false) + Int(spare_minutes) * 1m
  expect end_of_checks(steps, skills, ends_at, true) <= ends_at
}

// No checker stays free for a step that's yet to be asked for. So one who can check only some of
// the graded steps may be away helping when a student gets to theirs, as README.md says.
test "endless calls for help cost no graded step, unless a checker leaves before it's asked for" (
  class: Class,
  second: [Bool; 3],
  third: [Bool; 3],
  spare_minutes: u8,
) {
  graded = sheet[..each(2, 3)]
  does_everyone_help = each(false, true)
  skills = [[true; 3], second, third].map(can_check => {
    checks = graded.filter(step => can_check[Int(step) - 1])
    does_help = does_everyone_help or checks.size == 0 or checks.size == graded.size
    Skills { helps_with: if does_help { sheet[..] } else { [] }, checks }
  })

  steps = class.map(step => graded[step % graded.size])
  ends_at = end_of_checks(steps, skills, start + 3h, false, graded) + Int(spare_minutes) * 1m
  late = end_of_checks(steps, skills, ends_at, true, graded) - ends_at
  expect late <= if does_everyone_help { guesses.group } else { 0s }
}

test "a checker who can do just one graded step may be helping when a student gets to it" {
  skills =
    [sheet[..], sheet[..0], sheet[2..]].map(checks => { Skills { helps_with: sheet, checks } })

  steps: List<Step> = [2, 3, 2, 2, 2, 2]
  expect end_of_checks(steps, skills, start + 3h, false, sheet) == start + 48m
  expect end_of_checks(steps, skills, start + 48m, true, sheet) == start + 49m
}

test "endless calls for help cost a class of sixty no check, though most aren't kept free" {
  steps = List.filled_by(60, i => sheet[i % 3])
  skills = [sheet[..], sheet[..each(0..=3)], sheet[..0]].map(checks => {
    Skills { helps_with: sheet, checks }
  })

  ends_at = end_of_checks(steps, skills, start + 24h, false) + each(0m, 3m, 40m)
  expect end_of_checks(steps, skills, ends_at, true) <= ends_at
}

test "small labs in which help once cost a check" {
  does_all = Skills { helps_with: sheet, checks: sheet }
  only_helps = Skills { helps_with: sheet, checks: [] }
  ends_at = start + each(8m, 246m)
  expect end_of_checks([1, 1], [does_all, only_helps, only_helps], ends_at, true) <= ends_at

  team = [does_all, only_helps, Skills { helps_with: sheet, checks: [2] }]
  expect end_of_checks([2, 1, 2, 1], team, start + 33m, true) <= start + 33m
}
