// Lists the checks that the forecast keeps time for, whether or not they've been asked for.

part of labqueue

// The steps on which the forecast has a student checked, in order.
type Owed { student: Student, step: Step, later_steps: List<Step> = [] }

// Returns the checks to keep time for. The students who are waiting for one come first, in order.
fn Lab.checks_to_keep_time_for(self) -> List<Owed> {
  claim @is_all_owed(result) and @is_only_owed(result)

  // With no check waiting, there's nothing to put ahead of help.
  waiting = @waiting_first_checks()
  if waiting.is_empty() { return [] }
  if @grades.steps.is_empty() {
    @owed_in_ungraded_lab(waiting)
  } else {
    @owed_in_graded_lab(waiting)
  }
}

// Returns the first checks that have been asked for and haven't begun. It leaves out any that no
// assistant can do, since keeping time for them wouldn't help.
fn Lab.waiting_first_checks(self) -> List<Request> {
  claim result == @waiting_checks()

  @checks.requests.filter(request => {
    request.is_first_check()
      and not @visits.includes(:check, request.student)
      and @can_be_checked(request.step)
  })
}

fn Lab.can_be_checked(self, step: Step) -> Bool {
  @assistants.any((_, skills) => skills.cover(:check, step))
}

// With graded steps, each student is expected to take the one that they've asked for, and then the
// rest in rising order.
fn Lab.owed_in_graded_lab(self, waiting: [Request]) -> List<Owed> {
  proved require waiting == @waiting_checks() and not waiting.is_empty()
  proved require not @grades.steps.is_empty()
  claim @is_all_owed(result) and @is_only_owed(result)

  var asked = Map<Student, (Int, Step)>()
  for place, request in waiting { asked[request.student] = (place, request.step) }

  in_order = @present.keys().sorted_by(student => asked.get(student)?.0 else waiting.size)
  var owed = List<Owed>()
  for done, student in in_order {
    invariant every steps: List<Step> {
      owed.sum(each => each.count_on(steps))
        == in_order[..done].sum(each => @due_steps(each).count(step => steps.has(step)))
    }

    invariant owed.sum(each => 1 + each.later_steps.size)
      == in_order[..done].sum(each => @due_steps(each).size)

    if @owed_by_student(student, asked.get(student)?.1) is some(checks) { owed.push(checks) }
  }

  proof due_steps_are_just_what_is_owed(self, in_order, owed)
  owed
}

// Returns a student's steps to check, with the one that they've asked for first.
fn Lab.owed_by_student(self, student: Student, asked_step: Step?) -> Owed? {
  claim (result is none) == @due_steps(student).is_empty()
  claim if result is some(owed) { owed.student == student and @is_owed_by_student(owed) }
  claim if result is some(owed) {
    every steps: List<Step> {
      owed.count_on(steps) == @due_steps(student).count(step => steps.has(step))
    }
  }

  steps = @checkable_steps_left(student).sorted_by(step => step != asked_step)
  Owed { student, step: try steps.first(), later_steps: steps[1..] }
}

// Returns the graded steps that a student owes, apart from one whose check is under way and any
// that no assistant can check.
fn Lab.checkable_steps_left(self, student: Student) -> List<Step> {
  claim result == @due_steps(student)

  visit = @visits.of_student(student)
  under_way = if visit?.kind == :check { visit?.step } else { none }
  prove every step in @grades.steps {
    @is_due(student, step)
      == (not @grades.accepted.has((student, step)) and @can_be_checked(step) and step != under_way)
  }

  proof filter_twice(
    @grades.steps,
    step => not @grades.accepted.has((student, step)),
    step => @can_be_checked(step) and step != under_way,
    step => @is_due(student, step),
  )
  @grades.owed_steps(student).filter(step => @can_be_checked(step) and step != under_way)
}

// With no graded steps, each unchecked student needs one check. Those who haven't asked are
// shared among the steps in proportion to those who have.
fn Lab.owed_in_ungraded_lab(self, waiting: [Request]) -> List<Owed> {
  proved require waiting == @waiting_checks() and not waiting.is_empty()
  proved require @grades.steps.is_empty()
  claim @is_all_owed(result) and @is_only_owed(result)
  claim result.size == @owed_count()
  claim every steps: List<Step> { result.sum(each => each.count_on(steps)) == @owed_on(steps) }

  yet_to_ask = @students_yet_to_ask()
  asked = waiting.map(request => request.step)
  guessed = share_out(asked, yet_to_ask.size)
  var owed = waiting.map(request => Owed { student: request.student, step: request.step })
  for i, student in yet_to_ask {
    invariant owed.size == waiting.size + i
    invariant every steps: List<Step> {
      owed.sum(each => each.count_on(steps))
        == asked.count(step => steps.has(step)) + guessed[..i].count(step => steps.has(step))
    }

    invariant every each in owed {
      @present.has(each.student)
        and each.later_steps.is_empty()
        and any request in waiting { request.step == each.step }
    }

    invariant every request in waiting {
      any each in owed {
        each.student == request.student and each.step == request.step
      }
    }

    owed.push(Owed { student, step: guessed[i] })
  }

  prove owed.sum(each => 1 + each.later_steps.size) == owed.size
  prove every student: Student { @due_steps(student).is_empty() }
  prove every steps: List<Step> { @owed_on(steps) == owed.sum(each => each.count_on(steps)) }

  owed
}

fn Lab.students_yet_to_ask(self) -> List<Student> {
  claim result == @present.keys().filter(student => @is_yet_to_ask(student))

  have_asked = Set.of(@checks.requests.map(request => request.student))
  proof filter_twice(
    @present.keys(),
    student => @grades.is_unchecked(student),
    student => not have_asked.has(student),
    student => @is_yet_to_ask(student),
  )
  @unchecked_students().filter(student => not have_asked.has(student))
}
