// Facts that the lab's proofs cite.

part of labqueue

proof fn filter_twice<T: Exact>(
  items: [T],
  f: fn(T) -> Bool,
  g: fn(T) -> Bool,
  both: fn(T) -> Bool,
) {
  require every item in items { both(item) == (f(item) and g(item)) }
  claim identical(items.filter(f).filter(g), items.filter(both))
}

proof fn later_rounds_start_later(a: Int, b: Int, team_size: Int, length: Int) {
  require 0 <= a <= b, team_size > 0, length > 0
  claim (a / team_size) * length <= (b / team_size) * length
}
