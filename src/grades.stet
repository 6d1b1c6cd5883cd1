// Keeps track of the checks that each student owes.

must only panic explicitly

import ./queue { Step, Student }

// What has come of the first checks so far. Each student owes one accepted check, on any step.
pub type Grades {
  pub readonly accepted: Set<Student> = Set(),
  // How many first checks have finished without being accepted.
  pub readonly turned_down_count: Size = 0,
}

pub fn Grades.new() -> Grades { Grades {} }

// Whether a student has yet to have work accepted.
pub fn Grades.owes(self, student: Student) -> Bool { not @accepted.has(student) }

// Notes how a check ended. It changes nothing unless the check was owed.
pub fn Grades.record(edit self, student: Student, is_accepted: Bool) {
  if not @owes(student) { return }
  if is_accepted { @accepted.add(student) } else { @turned_down_count += 1 }
}
