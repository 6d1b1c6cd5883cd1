// Facts that the lab's proofs cite.

part of labqueue

proof fn filter_twice<T: Exact>(
  items: [T],
  f: fn(T) -> Bool,
  g: fn(T) -> Bool,
  both: fn(T) -> Bool,
) {
  require every item in items { both(item) == (f(item) and g(item)) }
  claim identical(items.filter(f).filter(g), items.filter(both))
}

// If someone has time for each check that a visitor could take, the visitor has time for any that
// nobody else can do.
proof fn own_check_has_time(lab: Lab, visitor: Assistant, away: Duration, now: Moment) {
  spec checkers = lab.checkers_after_visit(visitor, away, now)
  spec length = lab.allowed_for_check()

  claim if lab.line_of(visitor)
      .all(request => someone_has_time(request.step, checkers, length, lab.ends_at - length)) {
    lab.leaves_time_for_own_checks(visitor, away, now)
  }
}
