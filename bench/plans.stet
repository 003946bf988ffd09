// The plans that a tuner works on.

import critpath { Node, Plan }
import random { Rng }

pub fn any_delay(edit rng: Rng) -> Int { 1000 + rng.below(99_000) }

// Layers of nodes, numbered in no particular order. Each node is fed by three of those
// nearby in the layer before.
pub fn circuit(edit rng: Rng, layers: Size, width: Size) -> Plan {
  var numbers = List.filled_by(layers * width, node => u32(node))
  rng.shuffle(edit numbers)

  var plan = Plan { nodes: List.filled(numbers.size, Node {}) }
  for place, node in numbers {
    (layer, column) = (place / width, place % width)
    if layer == layers - 1 { plan.nodes[node].deadline = 3_500_000 + any_delay(edit rng) }
    if layer == 0 {
      plan.nodes[node].release = any_delay(edit rng)
      continue
    }

    for offset in [0, rng.below(101) - 50, rng.below(101) - 50] {
      nearby = (column + offset).floor_mod(width)
      plan.add_edge(numbers[(layer - 1) * width + nearby], node, any_delay(edit rng))
    }
  }

  plan
}

// A row of stages, each of parallel jobs between two milestones.
pub fn pipeline(edit rng: Rng, stages: Size, jobs: Size) -> Plan {
  var plan = Plan {}
  var milestone = plan.add_node(release: 0)
  for _ in 0..stages {
    next = plan.add_node()
    for _ in 0..jobs {
      job = plan.add_node()
      plan.add_edge(milestone, job, any_delay(edit rng))
      plan.add_edge(job, next, any_delay(edit rng))
    }

    milestone = next
  }

  plan.nodes[milestone].deadline = 20_000_000
  plan
}
