// Keeps track of the checks that each student owes.

must only panic explicitly

import ./queue { Step, Student }

// The graded steps, and what has come of the first checks so far. A student owes an accepted check
// on each graded step, or if there are none, one on any step.
pub type Grades {
  pub readonly steps: List<Step>,
  // The student and the graded step, if any, of each first check that was accepted.
  pub readonly accepted: Set<(Student, Step?)> = Set(),
  // How many first checks have finished without being accepted.
  pub readonly turned_down_count: Size = 0,
}
  claim are_rising(@steps)

pub spec fn are_rising(steps: [Step]) -> Bool {
  every i, a in steps {
    every j, b in steps { i >= j or a < b }
  }
}

// The steps may be in any order, and may repeat.
pub fn Grades.new(graded_steps: [Step]) -> Grades {
  var steps = graded_steps.sorted()
  steps.dedup()
  Grades { steps }
}

// Whether a check on this step would be the student's first for it.
pub fn Grades.owes(self, student: Student, step: Step) -> Bool {
  if @steps.is_empty() { return @is_unchecked(student) }
  @steps.has(step) and not @accepted.has((student, step))
}

pub fn Grades.is_unchecked(self, student: Student) -> Bool {
  if @steps.is_empty() { return not @accepted.has((student, none)) }
  @steps.any(step => not @accepted.has((student, step)))
}

// Returns the graded steps that a student owes, in rising order.
pub fn Grades.owed_steps(self, student: Student) -> List<Step> {
  @steps.filter(step => not @accepted.has((student, step)))
}

// Notes how a check ended. It changes nothing unless the check was owed.
pub fn Grades.record(edit self, student: Student, step: Step, is_accepted: Bool) {
  if not @owes(student, step) { return }
  if is_accepted {
    @accepted.add((student, if @steps.is_empty() { none } else { step }))
  } else {
    @turned_down_count += 1
  }
}
