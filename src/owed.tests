// Finds which checks time is kept for, from the moment at which Ann switches from help to checks.

import random

// ---- With no graded steps ----

test "time is kept for every student's check, even those who haven't asked yet" {
  lab = contested_lab()
  expect lab.switches_to(12, left: 5m + 10 * 225s)
  expect lab.choice_at(ann, end + each(0s, 1h)) == (:check, [12])
}

test "no time is kept for those who have been checked or have left" {
  var lab = lab_with_ten_accepted(19, [ann])
  lab.check(18, 4)
  lab.remove_student(19)
  lab.ask_all(:help, [11], 1)
  lab.ask_all(:check, [12], 4)
  expect lab.switches_to(12, left: 5m + 8 * 225s)
}

test "no time is kept for a check that nobody can do" {
  var lab = contested_lab()
  lab.ask_all(:check, [13], 99)
  expect lab.switches_to(12, left: 5m + 9 * 225s)
}

test "help goes on when time is short, if no check is waiting" {
  var lab = contested_lab()
  lab.withdraw(:check, 12)
  expect lab.choice_at(ann, end - 1m) == (:help, [11])
}

// ---- Sharing out those who haven't asked ----

// Makes a lab in which Ann checks only step 3, and Bala and Chitra only step 4. Students from 11 on
// ask for checks on these steps, and student 1 is stuck.
fn lab_with_split_checkers(steps: [Step]) -> Lab {
  var lab = lab_with_ten_accepted(60)
  lab.set_assistant(ann, every_step, [3])
  lab.set_assistant(chitra, every_step, [4])
  for i, step in steps { lab.ask_all(:check, [Student(11 + i)], step) }
  lab.ask_all(:help, [1], 2)
  lab
}

test "those who haven't asked are shared in proportion to the waiting checks" {
  lab = lab_with_split_checkers(List.filled(16, Step(4)) + List.filled(24, Step(3)))
  expect lab.switches_to(27, left: end - (start + 58.75m))
  expect lab.choice_at(ann, at_minute(59)) == (:check, [27])
}

test "those who haven't asked are shared among the steps alike, in whatever order others asked" {
  (threes, fours) = (List.filled(17, Step(3)), List.filled(17, Step(4)))
  in_turn = List.filled_by(34, i => Step(4 - i % 2))
  (steps, first_on_three) = each((fours + threes, 28), (threes + fours, 11), (in_turn, 12))
  lab = lab_with_split_checkers(steps)
  expect lab.switches_to(Student(first_on_three), left: end - (start + 77.5m))
  expect lab.choice_at(ann, at_minute(92)) == (:check, [Student(first_on_three)])
}

test "a share that isn't whole is rounded up on the lower step, and down on the higher" {
  // Ann's step has one of the three waiting checks, so it gets 16 or 15 of the other 47 students.
  (own, other, last_help) = each((Step(3), Step(4), 107.5m), (Step(4), Step(3), 111.25m))
  var lab = lab_with_split_checkers([own, other, other])
  lab.set_assistant(ann, every_step, [own])
  for assistant in [bala, chitra] { lab.set_assistant(assistant, every_step, [other]) }
  expect lab.switches_to(11, left: end - (start + last_help))
}

test "those who haven't asked are expected to come mixed, whichever step has fewer checkers" {
  var lab = lab_with_split_checkers([3, 4])
  lab.set_assistant(ann, every_step, [3, 4])
  lab.set_assistant(bala, every_step, [each(3, 4)])
  lab.remove_assistant(chitra)

  // Ann has half of the fifty checks, and one more is kept spare.
  expect lab.choice_at(ann, end - (5m + 26 * 225s)) == (:help, [1])
}

const three_steps: [Step; 3] = [1, 2, 3]

// Finds how many checks Ann keeps time for, from the moment of her switch, if she alone checks one
// step. The rest of steps 1 to 3 have checkers to spare, and nobody checks step 4.
fn checks_expected_on(own_step: Step, asked: [Step]) -> Int {
  var lab = lab_with_split_checkers(asked)
  lab.set_assistant(ann, every_step, [own_step])
  for assistant in [bala, chitra] { lab.remove_assistant(assistant) }
  for i in 0..50 {
    lab.set_assistant(Assistant(i), [], three_steps.filter(step => step != own_step))
  }

  var count = 1
  while lab.choice_at(ann, end - (5m + (count + 1) * 225s))?.0 == :check { count += 1 }
  count
}

type AskedCount = Int where 0 <= it <= 47

test "the time that's kept on each step is in proportion to its waiting checks, in any order" (
  seed: u64,
  more: AskedCount,
) {
  var rng = random.new(seed)
  asked = three_steps[..] + List.filled_by(more, _ => every_step[rng.below(4)])
  var reordered = copy asked, total = 0
  rng.shuffle(edit reordered)

  (waiting_count, yet_to_ask) = (asked.count(step => step != 4), 50 - asked.size)
  for step in three_steps {
    (expected, waiting) = (checks_expected_on(step, asked), asked.count(each => each == step))
    expect ((expected - waiting) * waiting_count - yet_to_ask * waiting).abs() < waiting_count
    expect checks_expected_on(step, reordered) == expected
    total += expected
  }

  expect total == waiting_count + yet_to_ask
}

// ---- With graded steps ----

test "time is kept for every owed step, asked for or not" {
  var lab = lab_owing_nineteen(stuck: 1)
  expect lab.switches_to(2, left: 5m + 20 * 225s)
  lab.set_assistant(bala, every_step, [2, 4])
  expect lab.switches_to(2, left: 5m + 10 * 225s)
}

test "each owed step falls to those who can check it, and is left out if nobody can" {
  var lab = graded_lab(12)
  lab.accept_all(11, [2])
  lab.set_assistant(bala, every_step, [2])
  lab.ask_all(:check, [12], 2)
  lab.ask_all(:help, [1], 3)
  expect lab.switches_to(12, left: 5m + 13 * 225s)

  lab.set_assistant(ann, every_step, [2])
  expect lab.switches_to(12, left: 2 * 225s)
  expect lab.unchecked_students().size == 12
}

test "no time is kept for owed steps while no first check that someone can do is waiting" {
  var lab = lab_owing_nineteen(stuck: 1)
  if each(true, false) { lab.withdraw(:check, 2) } else { lab.set_assistant(ann, every_step, [2]) }
  lab.ask_all(:check, [3], 2)
  expect lab.choice_at(ann, at_minute(179)) == (:help, [1])
}

// Makes a lab with Ann and Bala, in which only student 4 owes anything, and they owe four steps.
fn lab_with_one_far_behind() -> Lab {
  var lab = graded_lab(4, every_step)
  lab.accept_all(3, every_step)
  lab.set_assistant(bala, every_step, every_step)
  lab.ask_all(:check, [4], 1)
  lab
}

test "one student's checks have to follow their help, and one another" {
  var lab = lab_with_one_far_behind()
  lab.ask_all(:help, [4], 3)
  expect lab.switches_to(4, left: 5m + 5 * 225s)
}

test "a step whose check is under way is left out, and its student's others wait for it" {
  var lab = lab_with_one_far_behind()
  lab.set_assistant(chitra, [], every_step)
  _ = lab.send(bala, start + 160m)
  lab.add_student(5)
  for step in [Step(1), 2, 3] { lab.check(5, step) }
  lab.ask_all(:check, [5], 4)
  lab.ask_all(:help, [1], 3)

  // The check is due at 163m 45s. At 164m 22.5s it's expected to end at minute 165, which just
  // leaves time for its student's other three and the spare one.
  expect lab.switches_to(5, left: end - (start + 164m + 22.5s))
}
