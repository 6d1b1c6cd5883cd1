// Shares out the students who haven't asked for a check, among the steps of those who have.

must only panic explicitly

import ./queue { Step }

// Returns a step for each of so many students, in proportion to the steps that were asked for.
pub fn share_out(asked: [Step], count: Size) -> List<Step> {
  proved require not asked.is_empty()
  claim result.size == count and every step in result { asked.has(step) }
  claim every steps: List<Step> {
    result.count(step => steps.has(step)) == shares_on(steps, asked, count)
  }

  // Picking at even spaces from the sorted list is what rounds the shares. Pick i lands on or
  // before a step just if i is less than the exact running total of shares up to that step. So each
  // running total is rounded up, as in `share_of`.
  rising = asked.sorted()
  picked = List.filled_by(count, i => rising[Int(i128(i) * rising.size / count)])
  prove every step: Step {
    picked.count(each => each == step) == share_of(step, asked, count)
  } by {
    even_picks_keep_share(rising, picked, each => each <= step)
    even_picks_keep_share(rising, picked, each => each < step)
    prove picked.count(each => each <= step)
      == picked.count(each => each < step) + picked.count(each => each == step)
  }

  prove every steps: List<Step> {
    picked.count(step => steps.has(step)) == shares_on(steps, asked, count)
  } by {
    shares_add_up(steps, picked, asked)
  }

  in_turns(picked)
}

// Reorders a rising list so that its steps take turns. If they came one step after another, the
// forecast would have a checker who can do only the first stand idle through the rest.
fn in_turns(rising: [Step]) -> List<Step> {
  claim is_permutation(result, rising)

  turns = List.filled_by(rising.size, i => {
    (i - rising.partition_point(step => step < rising[i]), rising[i])
  })

  prove turns.map(turn => turn.1) == rising
  turns.sorted().map(turn => turn.1)
}

// The rule in NOTES.md. The exact shares are added up in rising order of step, and each running
// total is rounded up. A step's share is what it adds to that.
pub spec fn share_of(step: Step, asked: [Step], count: Int) -> Int {
  if asked.is_empty() { return 0 }
  (count * asked.count(each => each <= step)).ceil_div(asked.size)
    - (count * asked.count(each => each < step)).ceil_div(asked.size)
}

// The sum of the shares of some steps, each counted once.
pub spec fn shares_on(steps: [Step], asked: [Step], count: Int) -> Int {
  last = steps.last() else return 0
  rest = steps[..steps.size - 1]
  shares_on(rest, asked, count) + if rest.has(last) { 0 } else { share_of(last, asked, count) }
}

// A share is less than one away from its exact proportion.
pub proof fn share_is_in_proportion(step: Step, asked: [Step], count: Int) {
  spec error = share_of(step, asked, count) * asked.size - count * asked.count(each => each == step)

  require not asked.is_empty()

  claim -asked.size < error < asked.size

  prove asked.count(each => each <= step)
    == asked.count(each => each < step) + asked.count(each => each == step)
}

pub proof fn share_ignores_order(step: Step, asked: [Step], reordered: [Step], count: Int) {
  require is_permutation(asked, reordered)
  claim share_of(step, asked, count) == share_of(step, reordered, count)
}

// If some steps lead a list, they get their part of evenly spaced picks from it, rounded up.
proof fn even_picks_keep_share(steps: [Step], picked: [Step], leads: fn(Step) -> Bool) {
  require not steps.is_empty()
  require every i, step in picked { step == steps[i * steps.size / picked.size] }
  require every j in 0..steps.size {
    every i in 0..j { leads(steps[i]) or not leads(steps[j]) }
  }

  claim picked.count(leads) == (picked.size * steps.count(leads)).ceil_div(steps.size)

  spec lead = steps.find_where(step => not leads(step)) else steps.size
  spec share = (picked.size * lead).ceil_div(steps.size)
  count_of_front(steps, lead, leads)

  // The picks that land among the leading steps are just the first `share` of them.
  prove every i in 0..picked.size { (i * steps.size / picked.size < lead) == (i < share) }
  count_of_front(picked, share, leads)
}

proof fn count_of_front(steps: [Step], size: Int, leads: fn(Step) -> Bool) {
  require 0 <= size <= steps.size, every i, step in steps { leads(step) == (i < size) }
  claim steps.count(leads) == size
}

proof fn shares_add_up(steps: [Step], picked: [Step], asked: [Step]) {
  require every step: Step {
    picked.count(each => each == step) == share_of(step, asked, picked.size)
  }

  claim picked.count(step => steps.has(step)) == shares_on(steps, asked, picked.size)

  if steps.last() is some(last) {
    spec rest = steps[..steps.size - 1]
    shares_add_up(rest, picked, asked)
  }
}
