// Chooses the students who are given no help while time is short, so that they're free for a check.

part of labqueue

// Returns the students whose first checks could come up before a help visit would end. A quiet
// assistant may never come back, so they count as absent.
fn Lab.students_near_check(self, now: Moment) -> Set<Student> {
  claim every student: Student { result.has(student) == @is_kept_for_check(student, now) }
  claim every student in result { @has_checker_to_wait_for(student, now) }
  claim every assistant, _ in @assistants {
    if not @has_gone_quiet(assistant, now) and @next_check_of(assistant) is some(request) {
      result.has(request.student)
    }
  }

  waiting = @checks.requests.filter(request => {
    request.is_first_check() and @visits.of_student(request.student) is none
  })

  var near = Set<Student>()
  for assistant, skills in @assistants {
    invariant every student in near { @is_kept_for_check(student, now) }
    invariant every done, _ in @assistants {
      every student: Student {
        if not _rest.has(done)
            and not @has_gone_quiet(done, now)
            and @is_near_in(@line_of(done), student, now) {
          near.has(student)
        }
      }
    }

    invariant every student in near { @has_checker_to_wait_for(student, now) }
    invariant every done, _ in @assistants {
      if not _rest.has(done)
          and not @has_gone_quiet(done, now)
          and @next_check_of(done) is some(request) {
        near.has(request.student)
      }
    }

    if @is_quiet(assistant, now) { continue }
    line = waiting.filter(request => skills.cover(:check, request.step))
    prove every request: Request {
      @can_visit(skills, :check, request) == @could_take(assistant, :check, request)
    }

    proof filter_twice(
      @checks.requests,
      request => request.is_first_check() and @visits.of_student(request.student) is none,
      request => skills.cover(:check, request.step),
      request => @could_take_first_check(assistant, request),
    )

    prove line == @line_of(assistant)
    students = @near_checks(line, now).map(request => request.student)
    prove every student: Student { students.has(student) == @is_near_in(line, student, now) }
    near.extend(students)
  }

  near
}

// Returns the checks in one assistant's line that could start before a help visit would end.
// They're taken in rounds, by everyone who can do any of them and isn't quiet. The first round
// starts now, since a visit that's under way may end at any moment.
fn Lab.near_checks(self, line: [Request], now: Moment) -> [Request] {
  proved require line.is_empty() or @team_size(line, now) > 0
  claim result.size <= line.size
    and result == line[..result.size]
    and result.is_empty() == line.is_empty()
  claim every at in 0..line.size { (at < result.size) == @is_near(line, at, now) }

  sharers = @assistants.count((assistant, skills) => {
    not @is_quiet(assistant, now) and line.any(request => skills.cover(:check, request.step))
  })

  help_length = with_margin(max(@lengths.one_to_one, @lengths.of_visit(:help, @max_group_size)))
  prove sharers == @team_size(line, now)
  prove help_length == @longest_help()
  var ahead = 0
  while ahead < line.size and (ahead / sharers) * @lengths.check < help_length {
    invariant every at in 0..ahead { @is_near(line, at, now) }

    ahead += 1
  }

  prove ahead == line.size or not @is_near(line, ahead, now)

  line[..ahead]
}

// An assistant is quiet while their visit has lasted more than this many typical ones.
const quiet_ratio = 3

fn Lab.is_quiet(self, assistant: Assistant, now: Moment) -> Bool {
  claim result == @has_gone_quiet(assistant, now)

  @visits.of_assistant(assistant) is some(visit)
    and now - visit.started > @lengths.of_visit(visit.kind, visit.requests.size) * quiet_ratio
}
