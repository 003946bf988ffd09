// The graph as its user describes it, and the reasons why one may be refused.

// A start is a node that no edge leads to, and it has a release time. An end is a node that no edge
// leaves, and it has a deadline. A node with no edges is both.
pub data Node { release: Int? = none, deadline: Int? = none }

// `to` happens at least `delay` after `from`. A delay may be negative.
pub data Edge { from: Int, to: Int, delay: Int }

// Nodes and edges are known by their positions in these lists.
pub data Plan { nodes: List<Node> = [], edges: List<Edge> = [] }

// A removed node or edge keeps its place in the plan, as one of these. They hold a number that's
// otherwise refused, because a new field would break the programs that take these records apart.
pub const removed_node = Node { release: gone }
pub const removed_edge = Edge { from: gone, to: gone, delay: 0 }

// Its digits are arbitrary, so that nobody would write it for "very early" or "no node".
const gone = -7_640_891_576_956_012_809

// Each case holds the number of an edge or a node, and then its new value.
pub type Edit = delay(Int, Int) | release(Int, Int) | deadline(Int, Int)

// Each case holds the number of the node or the edge that's at fault.
pub type Problem =
  | no_such_node(Int)
  | no_such_edge(Int)
  | missing_release(Int)
  | missing_deadline(Int)
  | not_a_start(Int)
  | not_an_end(Int)
  | time_out_of_range(Int)
  | delay_out_of_range(Int)
  | cycle(List<Int>)  // Each of these nodes leads to the next, and the last leads to the first.
  | too_large

Problem is Shown {
  fn text(self) -> Text {
    match self {
      :no_such_node(node) => "there's no node {node}"
      :no_such_edge(edge) => "there's no edge {edge}"
      :missing_release(node) => "node {node} is a start, so it needs a release time"
      :missing_deadline(node) => "node {node} is an end, so it needs a deadline"
      :not_a_start(node) => "node {node} isn't a start, so it can't have a release time"
      :not_an_end(node) => "node {node} isn't an end, so it can't have a deadline"
      :time_out_of_range(node) => "node {node} has a release time or a deadline beyond 2^61"
      :delay_out_of_range(edge) => "edge {edge} has a delay beyond 2^62 over the number of nodes"
      :cycle(nodes) => "the nodes {nodes} form a loop"
      :too_large => "a plan can have at most 2^30 nodes and 2^30 edges"
    }
  }
}

// Adds a node, and returns its number.
pub fn Plan.add_node(edit self, release: Int? = none, deadline: Int? = none) -> ignorable Int {
  @nodes.push(Node { release, deadline })
  @nodes.size - 1
}

// Adds an edge, and returns its number.
pub fn Plan.add_edge(edit self, from: Int, to: Int, delay: Int) -> ignorable Int {
  @edges.push(Edge { from, to, delay })
  @edges.size - 1
}

pub inline fn Plan.has_node(self, node: Int) -> Bool {
  claim result == is_node(self, node)

  0 <= node < @nodes.size and @nodes[node] != removed_node
}

pub inline fn Plan.has_edge(self, edge: Int) -> Bool {
  claim result == is_edge(self, edge)

  0 <= edge < @edges.size and @edges[edge] != removed_edge
}

// The most nodes that a plan can have, and the most edges.
pub const max_count = 1 << 30

// A path's slack is a deadline, less a release time and fewer delays than there are nodes. These
// two limits keep that in an Int, and every other sum too.
pub const max_time = 1 << 61

pub fn Plan.max_delay(self) -> Int { max_delay_for(@nodes.size) }

pub fn max_delay_for(node_count: Int) -> Int { (1 << 62) / max(node_count, 1) }

pub fn check_node(plan: Plan, node: Int) {
  if not plan.has_node(node) { fail Problem.no_such_node(node) }
}

// The limit is what `max_delay_for` gives. A loop can work it out once, and not for each delay.
pub inline fn is_delay_allowed(delay: Int, limit: Int) -> Bool {
  limit >= 0 and -limit <= delay <= limit
}

pub fn check_delay(edge: Int, delay: Int, node_count: Int) {
  claim succeeds == (delay.abs() <= delay_limit(node_count))

  if not is_delay_allowed(delay, max_delay_for(node_count)) {
    fail Problem.delay_out_of_range(edge)
  }
}

pub fn check_time(node: Int, time: Int) {
  if not -max_time <= time <= max_time { fail Problem.time_out_of_range(node) }
}

pub fn check_edge(plan: Plan, number: Int) {
  edge = plan.edges[number]
  check_node(plan, edge.from)
  check_node(plan, edge.to)
  check_delay(number, edge.delay, plan.nodes.size)
}

pub fn check_limits(number: Int, node: Node, is_start: Bool, is_end: Bool) {
  if node == removed_node {
    if is_start and is_end { return }
    fail Problem.no_such_node(number)
  }

  if node.release is some(time) {
    if not is_start { fail Problem.not_a_start(number) }
    check_time(number, time)
  } else if is_start {
    fail Problem.missing_release(number)
  }

  if node.deadline is some(time) {
    if not is_end { fail Problem.not_an_end(number) }
    check_time(number, time)
  } else if is_end {
    fail Problem.missing_deadline(number)
  }
}

// Edits don't change a plan's shape, so one that passes is still valid after any others.
pub fn check_edit(plan: Plan, change: Edit) {
  claim succeeds == is_valid_edit(plan, change)

  check_subject(plan, change)
  check_start_or_end(plan, change)
  check_value(plan, change)
}

// Accepts the same edits as `check_edit`, but the order of its checks decides which of several
// faults is named. `revise` judges starts and ends on the plan that a whole batch leaves, so there
// any other fault comes first, even that of a later edit.
pub fn check_as_revisions(plan: Plan, edits: [Edit]) {
  claim succeeds == every change in edits { is_valid_edit(plan, change) }

  for change in edits {
    check_subject(plan, change)
    check_value(plan, change)
  }

  for change in edits { check_start_or_end(plan, change) }
}

inline fn check_subject(plan: Plan, change: Edit) {
  match change {
    :delay(edge, _) => if not plan.has_edge(edge) { fail Problem.no_such_edge(edge) }
    :release(node, _) | :deadline(node, _) => check_node(plan, node)
  }
}

inline fn check_start_or_end(plan: Plan, change: Edit) {
  match change {
    :delay(_, _) => {}
    :release(node, _) => if plan.nodes[node].release is none { fail Problem.not_a_start(node) }
    :deadline(node, _) => if plan.nodes[node].deadline is none { fail Problem.not_an_end(node) }
  }
}

inline fn check_value(plan: Plan, change: Edit) {
  match change {
    :delay(edge, delay) => check_delay(edge, delay, plan.nodes.size)
    :release(node, time) | :deadline(node, time) => check_time(node, time)
  }
}

// The rest of this file is for proofs, and is never compiled.

pub spec fn is_node(plan: Plan, node: Int) -> Bool {
  0 <= node < plan.nodes.size and plan.nodes[node] != removed_node
}

pub spec fn is_edge(plan: Plan, edge: Int) -> Bool {
  0 <= edge < plan.edges.size and plan.edges[edge] != removed_edge
}

pub spec fn is_well_formed(plan: Plan) -> Bool {
  (every edge in plan.edges {
    edge == removed_edge or (is_node(plan, edge.from) and is_node(plan, edge.to))
  }) and every node in 0..plan.nodes.size { not is_node(plan, node) or has_limits(plan, node) }
}

// Whether a node has a release time just if it's a start, and a deadline just if it's an end.
pub spec fn has_limits(plan: Plan, node: Int) -> Bool {
  0 <= node < plan.nodes.size
    and (plan.nodes[node].release is none) == (any edge in plan.edges { edge.to == node })
    and (plan.nodes[node].deadline is none) == (any edge in plan.edges { edge.from == node })
}

pub spec fn is_in_range(plan: Plan) -> Bool {
  (every edge in plan.edges { edge.delay.abs() <= delay_limit(plan.nodes.size) })
    and every node in plan.nodes { node == removed_node or has_times_in_range(node) }
}

pub spec fn has_times_in_range(node: Node) -> Bool {
  (node.release else 0).abs() <= 1 << 61 and (node.deadline else 0).abs() <= 1 << 61
}

pub spec fn delay_limit(node_count: Int) -> Int { (1 << 62) / max(node_count, 1) }

// The most that a release time or a deadline can come to with this many delays.
pub spec fn length_limit(node_count: Int, delays: Int) -> Int {
  opaque

  claim if delays == 0 { result == 1 << 61 }
  claim if 0 <= delays < node_count { 1 << 61 <= result < 3 << 61 }

  (1 << 61) + delays * delay_limit(node_count)
}

pub spec fn is_valid_edit(plan: Plan, change: Edit) -> Bool {
  match change {
    :delay(edge, delay) => is_edge(plan, edge) and delay.abs() <= delay_limit(plan.nodes.size)
    :release(node, time) =>
      is_node(plan, node) and plan.nodes[node].release is not none and time.abs() <= 1 << 61
    :deadline(node, time) =>
      is_node(plan, node) and plan.nodes[node].deadline is not none and time.abs() <= 1 << 61
  }
}

// The plan as it is after an edit.
pub spec fn edited(plan: Plan, change: Edit) -> Plan {
  var next = plan
  match change {
    :delay(edge, delay) => if 0 <= edge < next.edges.size { next.edges[edge].delay = delay }
    :release(node, time) => if 0 <= node < next.nodes.size { next.nodes[node].release = time }
    :deadline(node, time) => if 0 <= node < next.nodes.size { next.nodes[node].deadline = time }
  }

  next
}

pub spec fn edited_by_all(plan: Plan, edits: [Edit]) -> Plan {
  last = edits.last() else return plan
  edited(edited_by_all(plan, edits[..edits.size - 1]), last)
}

pub spec fn has_same_nodes(before: Plan, after: Plan) -> Bool {
  before.nodes.size == after.nodes.size
    and every node in 0..after.nodes.size { is_node(before, node) == is_node(after, node) }
}

// Whether a plan is an earlier one, and any further numbers in it are those of removed things.
pub spec fn is_padded(plan: Plan, earlier: Plan) -> Bool {
  earlier.nodes.size <= plan.nodes.size
    and earlier.edges.size <= plan.edges.size
    and (every number, node in plan.nodes { node == (earlier.nodes.get(number) else removed_node) })
    and every number, edge in plan.edges { edge == (earlier.edges.get(number) else removed_edge) }
}

// Whether a plan has gone back to an earlier one, but has used as many numbers as a later one.
pub spec fn is_restored(plan: Plan, earlier: Plan, later: Plan) -> Bool {
  is_padded(plan, earlier)
    and plan.nodes.size == later.nodes.size
    and plan.edges.size == later.edges.size
}

// Whether an earlier plan's delays are within the limit of a later one.
pub spec fn can_restore(earlier: Plan, later: Plan) -> Bool {
  every edge in earlier.edges { edge.delay.abs() <= delay_limit(later.nodes.size) }
}
