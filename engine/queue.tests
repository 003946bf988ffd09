import random

test "candidates come out tightest first, once each" {
  var rng = random.new(each(1, 2))
  var queue = Queue.new()
  var slacks: List<Int> = [each(-9, 0, -(1 << 56))]
  spread = each(1, 3, 1000, 1 << 56)
  queue.push(Candidate { slack: slacks[0], parent: 0, step: 0 })

  var taken = List<Candidate>()
  while queue.pop() is some(candidate) {
    taken.push(candidate)
    for _ in 0..if slacks.size < 2000 { 3 } else { 0 } {
      slack = candidate.slack + rng.below(spread)
      queue.push(Candidate { slack, parent: slacks.size, step: 0 })
      slacks.push(slack)
    }
  }

  expect queue.is_empty() and taken.map(each => each.slack) == slacks.sorted()
  expect Set.of(taken.map(each => each.parent)).size == slacks.size
}
