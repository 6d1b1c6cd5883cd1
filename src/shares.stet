// Shares out the students who haven't asked for a check, among the steps of those who have.

must only panic explicitly

import ./queue { Step }

// The rule in NOTES.md. The exact shares are added up in rising order of step, and each running
// total is rounded up. A step's share is what it adds to that.
pub spec fn share_of(step: Step, asked: [Step], count: Int) -> Int {
  if asked.is_empty() { return 0 }
  (count * asked.count(each => each <= step)).ceil_div(asked.size)
    - (count * asked.count(each => each < step)).ceil_div(asked.size)
}

// The sum of the shares of some steps, each counted once.
pub spec fn shares_on(steps: [Step], asked: [Step], count: Int) -> Int {
  last = steps.last() else return 0
  rest = steps[..steps.size - 1]
  shares_on(rest, asked, count) + if rest.has(last) { 0 } else { share_of(last, asked, count) }
}

// A share is less than one away from its exact proportion.
pub proof fn share_is_in_proportion(step: Step, asked: [Step], count: Int) {
  spec error = share_of(step, asked, count) * asked.size - count * asked.count(each => each == step)

  require not asked.is_empty()

  claim -asked.size < error < asked.size

  prove asked.count(each => each <= step)
    == asked.count(each => each < step) + asked.count(each => each == step)
}

pub proof fn share_ignores_order(step: Step, asked: [Step], reordered: [Step], count: Int) {
  require is_permutation(asked, reordered)
  claim share_of(step, asked, count) == share_of(step, reordered, count)
}
