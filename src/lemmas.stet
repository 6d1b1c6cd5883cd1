// Facts that the lab's proofs cite.

part of labqueue

proof fn filter_twice(
  requests: [Request],
  f: fn(Request) -> Bool,
  g: fn(Request) -> Bool,
  both: fn(Request) -> Bool,
) {
  require every request: Request { both(request) == (f(request) and g(request)) }
  claim requests.filter(f).filter(g) == requests.filter(both)
}

proof fn later_rounds_start_later(a: Int, b: Int, team_size: Int, length: Int) {
  require 0 <= a <= b, team_size > 0, length > 0
  claim (a / team_size) * length <= (b / team_size) * length
}
