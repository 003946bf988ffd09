// Plans for the tests to use.

import critpath { Edit, Node, Plan, Revision, Schedule, Times, removed_edge, removed_node }
import random
import ./model

// Two routes lead from node 0 to node 3: edges 0 and 2 take 7, and edges 1 and 3 take 4.
pub fn diamond() -> Plan {
  var plan = Plan { nodes: [Node { release: 0 }, Node {}, Node {}, Node { deadline: 10 }] }
  plan.add_edge(0, 1, 3)
  plan.add_edge(0, 2, 2)
  plan.add_edge(1, 3, 4)
  plan.add_edge(2, 3, 2)
  plan
}

// Numbers are drawn from -spread to spread. A small spread makes many ties.
pub type Spread = Int where 0 <= it <= 20

pub fn draw(edit rng: random.Rng, spread: Spread) -> Int { rng.below(2 * spread + 1) - spread }

// A small plan whose nodes are numbered in no particular order. It may have parallel edges, several
// starts and ends, and nodes with no edges.
pub fn random_plan(edit rng: random.Rng, spread: Spread) -> Plan {
  size = 1 + rng.below(9)
  var order = List.filled_by(size, node => node)
  rng.shuffle(edit order)

  var plan = Plan { nodes: List.filled(size, Node {}) }
  for _ in 0..rng.below(22) {
    a = rng.below(size)
    b = rng.below(size)
    if a != b {
      plan.add_edge(order[min(a, b)], order[max(a, b)], draw(edit rng, spread))
    }
  }

  with_limits(edit rng, plan, spread)
}

// Gives each start a release time and each end a deadline.
fn with_limits(edit rng: random.Rng, take plan: Plan, spread: Spread) -> Plan {
  for edit node in plan.nodes {
    node = Node { release: draw(edit rng, spread), deadline: draw(edit rng, spread) }
  }

  for edge in plan.edges {
    plan.nodes[edge.to].release = none
    plan.nodes[edge.from].deadline = none
  }

  plan
}

// A few groups of nodes, each fed by any of the groups before it, and not only by the last.
pub fn wide_plan(edit rng: random.Rng, spread: Spread) -> Plan {
  var plan = Plan { nodes: List.filled(1 + rng.below(100), Node {}) }
  var bounds: List<Int> = [0, plan.nodes.size]
  for _ in 0..5 {
    group = rng.below(bounds.size - 1)
    for _ in 0..=rng.below(140) {
      node = plan.add_node()
      for _ in 0..=rng.below(2) {
        source = bounds[group] + rng.below(bounds[group + 1] - bounds[group])
        plan.add_edge(source, node, draw(edit rng, spread))
      }
    }

    bounds.push(plan.nodes.size)
  }

  end = plan.add_node()
  for node in 0..end {
    if rng.below(8) > 0 { plan.add_edge(node, end, draw(edit rng, spread)) }
  }

  with_limits(edit rng, plan, spread)
}

// A larger plan, in which some pairs of nodes have many parallel edges, or many parallel jobs
// between them. Its nodes may be numbered in dependency order or not, and so may its edges.
pub fn crowded_plan(edit rng: random.Rng, spread: Spread) -> Plan {
  var plan = Plan {}, hubs: List<Int> = [plan.add_node()]
  for _ in 0..rng.below(12) {
    var sources = List<Int>()
    for _ in 0..[0, 1, 1, 2, 2, 3, 3, 20][rng.below(8)] {
      source = hubs[rng.below(hubs.size)]
      has_jobs = rng.below(2) == 0
      for _ in 0..if rng.below(4) == 0 { 14 + rng.below(8) } else { 1 } {
        last = if has_jobs { plan.add_node() } else { source }
        if has_jobs { plan.add_edge(source, last, draw(edit rng, spread)) }
        sources.push(last)
      }
    }

    hub = plan.add_node()
    for source in sources { plan.add_edge(source, hub, draw(edit rng, spread)) }
    hubs.push(hub)
  }

  var numbers = List.filled_by(plan.nodes.size, node => node)
  if rng.below(3) > 0 { rng.shuffle(edit numbers) }
  for edit edge in plan.edges {
    (edge.from, edge.to) = (numbers[edge.from], numbers[edge.to])
  }

  if rng.below(2) == 0 { rng.shuffle(edit plan.edges) }
  with_limits(edit rng, plan, spread)
}

// The same plan, with removed nodes and edges among its own, and the new number of each node.
pub fn with_gaps(edit rng: random.Rng, plan: Plan) -> (Plan, List<Int>) {
  var gapped = Plan {}, numbers = List<Int>()
  for node in plan.nodes {
    while rng.below(3) == 0 { gapped.nodes.push(removed_node) }
    numbers.push(gapped.add_node(node.release, node.deadline))
  }

  for edge in plan.edges {
    while rng.below(3) == 0 { gapped.edges.push(removed_edge) }
    gapped.add_edge(numbers[edge.from], numbers[edge.to], edge.delay)
  }

  (gapped, numbers)
}

// Up to four valid edits. Some may set the same value twice, or leave it as it was.
pub fn random_edits(edit rng: random.Rng, plan: Plan, spread: Spread) -> List<Edit> {
  var edits = List<Edit>()
  for _ in 0..rng.below(5) {
    value = draw(edit rng, spread)
    var choices = List<Edit>()
    for edge in 0..plan.edges.size {
      if plan.has_edge(edge) { choices.push(:delay(edge, value)) }
    }

    for number, node in plan.nodes {
      if node == removed_node { continue }
      if node.release is not none { choices.push(:release(number, value)) }
      if node.deadline is not none { choices.push(:deadline(number, value)) }
    }

    edits.push(rng.choice(choices) else break)
  }

  edits
}

// A batch of any kinds of revision. Most go on to give the starts and the ends what they need. Some
// leave a loop, name what doesn't exist, or have values at the ends of their ranges or beyond.
pub fn random_revisions(edit rng: random.Rng, plan: Plan, spread: Spread) -> List<Revision> {
  var after = copy plan, revisions = List<Revision>()
  for _ in 0..rng.below([3, 6, 12][rng.below(3)]) {
    revision = random_revision(edit rng, after, spread)
    if model.revise(edit after, [revision]) is none or rng.below(10) == 0 {
      revisions.push(revision)
    }
  }

  for fault in model.faults(after) {
    if rng.below(20) == 0 { continue }
    revisions.push(match fault {
      :missing_release(node) => :release(node, draw(edit rng, spread))
      :missing_deadline(node) => :deadline(node, draw(edit rng, spread))
      :not_a_start(node) => :no_release(node)
      :not_an_end(node) => :no_deadline(node)
      :delay_out_of_range(edge) if rng.below(2) == 0 => :delay(edge, -after.max_delay())
      else => continue
    })
  }

  revisions
}

fn random_revision(edit rng: random.Rng, plan: Plan, spread: Spread) -> Revision {
  (node, other) = (rng.below(plan.nodes.size + 2) - 1, rng.below(plan.nodes.size + 1))
  edge = rng.below(plan.edges.size + 2) - 1
  var delay = draw(edit rng, spread), time = draw(edit rng, spread)
  if rng.below(8) == 0 {
    (sign, excess) = ([1, -1][rng.below(2)], rng.below(3) - 1)
    (delay, time) = (sign * (plan.max_delay() + excess), sign * ((1 << 61) + excess))
  }

  match rng.below(16) {
    0 | 1 => :add_node(Node {})
    2 => :add_node(Node { release: time, deadline: if rng.below(2) == 0 { time } else { none } })
    3 => :remove_node(node)
    4 | 5 => :remove_edge(edge)
    6 => :delay(edge, delay)
    7 => :release(node, time)
    8 => :deadline(node, time)
    9 => if rng.below(2) == 0 { :no_release(node) } else { :no_deadline(node) }
    10 => :add_edge(plan.nodes.size - 1, node, delay)
    11 => :add_edge(node, plan.nodes.size - 1, delay)
    else => :add_edge(node, other, delay)
  }
}

pub fn times_of(schedule: Schedule) -> List<Times> {
  List.filled_by(schedule.plan().nodes.size, node => schedule.times(node))
}
