// Finds the places where many strands run side by side between the same two nodes. A strand is a
// single edge, or a job, which is a node with just one edge in and one out.
//
// Only a bundle's longest strand can affect the rest of the plan, and a job's times follow from
// those of the two nodes. So the sweeps see one stand-in node in place of all the strands.

import ./answers { Times }
import ./degrees { Degrees }
import ./plan { Plan, is_in_range, removed_edge }
import ./ranking { Ranking }

// Fewer strands than this are quicker to scan than to rank.
pub const min_strands = 16

// If a strand is a single edge, that's both its first and its last.
pub data Strand { first_edge: u32, last_edge: u32 }

// `lead` is the delay of the edge into the job, and `trail` is that of the edge out.
pub data Job { node: Int, lead: Int, trail: Int }

// A bundle's span is the earliest time of the node that it comes from, and the latest time of the
// node that it goes to.
pub inline fn Job.times(self, span: Times) -> Times {
  Times { earliest: span.earliest + @lead, latest: span.latest - @trail }
}

pub spec fn Job.has_times(self, span: Times, times: Times) -> Bool {
  times.earliest == span.earliest + @lead and times.latest == span.latest - @trail
}

// Whether its times in this span can be worked out with no overflow.
pub spec fn Job.fits(self, span: Times) -> Bool {
  (span.earliest + @lead).abs() < 1 << 63 and (span.latest - @trail).abs() < 1 << 63
}

// Either every strand has a job, or none does.
pub type Bundle {
  pub readonly from: Int,
  pub readonly to: Int,
  pub readonly strands: List<Strand>,
  pub readonly jobs: List<Job>,
  pub readonly ranking: Ranking,  // The strands, by their total delays.
}
  claim 0 < @strands.size and @strands.size == @ranking.size()
  claim @jobs.is_empty() or @jobs.size == @strands.size

fn Bundle.new(plan: Plan, take strands: List<Strand>) -> Bundle {
  claim result.is_current(plan)

  Strand { first_edge, last_edge } = strands[0]
  jobs = if first_edge == last_edge {
    List<Job>()
  } else {
    strands.map(strand => job_of(plan, strand))
  }

  ranking = Ranking.new(strands.map(strand => total_delay(plan, strand)))
  Bundle { from: plan.edges[first_edge].from, to: plan.edges[last_edge].to, strands, jobs, ranking }
}

fn job_of(plan: Plan, strand: Strand) -> Job {
  (first, last) = (plan.edges[strand.first_edge], plan.edges[strand.last_edge])
  Job { node: first.to, lead: first.delay, trail: last.delay }
}

fn total_delay(plan: Plan, strand: Strand) -> Int {
  lead = if strand.first_edge == strand.last_edge { 0 } else { plan.edges[strand.first_edge].delay }
  lead + plan.edges[strand.last_edge].delay
}

pub fn Bundle.longest(self) -> Int {
  claim result == @ranking.length(@ranking.top())
  claim never panics

  (@ranking.best() else panic("a bundle has strands")).length
}

// Catches up with an edit to a strand's delays in the plan.
pub fn Bundle.update(edit self, plan: Plan, strand: Int) {
  proved require 0 <= strand < @strands.size and is_in_range(plan)
  proved require @strands[strand].first_edge < plan.edges.size
  proved require @strands[strand].last_edge < plan.edges.size and plan.nodes.size > 1
  claim @from == old @from and @to == old @to and @strands == old @strands
  claim @jobs.size == old @jobs.size and @has_delays(plan, strand)
  claim every other in 0..@strands.size {
    other == strand
      or (@jobs.get(other) == (old @jobs).get(other)
        and @ranking.length(other) == (old @ranking).length(other))
  }

  claim never panics

  if not @jobs.is_empty() { @jobs[strand] = job_of(plan, @strands[strand]) }
  @ranking.set(strand, total_delay(plan, @strands[strand]))
}

// Whether the bundle is up to date with a strand's edges in the plan.
pub spec fn Bundle.has_delays(self, plan: Plan, strand: Int) -> Bool {
  edges = @strands.get(strand) else return false
  first = plan.edges.get(edges.first_edge) else return false
  last = plan.edges.get(edges.last_edge) else return false
  @ranking.length(strand)
      == last.delay + (if edges.first_edge == edges.last_edge { 0 } else { first.delay })
    and (@jobs.is_empty()
      or @jobs.get(strand) == Job { node: first.to, lead: first.delay, trail: last.delay })
}

pub spec fn Bundle.is_current(self, plan: Plan) -> Bool {
  opaque
  every strand in 0..@strands.size { @has_delays(plan, strand) }
}

// Returns a plan's bundles, in the order of the nodes that they come from.
pub fn find_bundles(plan: Plan, degrees: Degrees) -> List<Bundle> {
  claim every bundle in result { bundle.is_current(plan) }

  var strands = list_strands(plan, degrees)
  if not strands.is_sorted_by(((key, _)) => key) { strands.sort_by_int(((key, _)) => key) }

  var bundles = List<Bundle>()
  for group in strands.chunks_by(((key, _)) => key) {
    if group.size < min_strands { continue }
    bundles.push(Bundle.new(plan, group.map(((_, strand)) => strand)))
  }

  bundles
}

// Lists the strands between nodes that have enough edges for a bundle. Each comes with a key, which
// is the same for those that could share one.
fn list_strands(plan: Plan, degrees: Degrees) -> List<(Int, Strand)> {
  Degrees { inputs, outputs } = degrees
  var strands = List<(Int, Strand)>()
  if inputs.all(count => count < min_strands) or outputs.all(count => count < min_strands) {
    return strands
  }

  var an_input = List.filled(plan.nodes.size, u32(0))
  for number, edge in plan.edges {
    if edge != removed_edge { an_input[edge.to] = u32(number) }
  }

  for number, edge in plan.edges {
    if edge == removed_edge or inputs[edge.to] < min_strands { continue }
    has_job = inputs[edge.from] == 1 and outputs[edge.from] == 1
    first_edge = if has_job { an_input[edge.from] } else { u32(number) }
    from = plan.edges[first_edge].from
    if outputs[from] < min_strands { continue }

    key = (from * plan.nodes.size + edge.to) * 2 + Int(has_job)
    strands.push((key, Strand { first_edge, last_edge: u32(number) }))
  }

  strands
}

// Swaps each bundle's strands for its stand-in, in the degrees and in an order of the nodes that
// aren't ends. The stand-ins are numbered after the plan's own nodes.
pub fn add_stand_ins(bundles: [Bundle], edit degrees: Degrees, edit order: List<u32>) {
  if bundles.is_empty() { return }
  for bundle in bundles {
    for job in bundle.jobs {
      (degrees.inputs[job.node], degrees.outputs[job.node]) = (0, 0)
    }
  }

  for node in order.take() {
    if degrees.outputs[node] > 0 { order.push(node) }
    if degrees.outputs[node] < min_strands { continue }
    for number in bundles.partition_point(bundle => bundle.from < node)..bundles.size {
      if bundles[number].from != node { break }
      order.push(u32(degrees.inputs.size + number))
    }
  }

  for bundle in bundles {
    degrees.outputs[bundle.from] -= u32(bundle.strands.size - 1)
    degrees.inputs[bundle.to] -= u32(bundle.strands.size - 1)
  }

  degrees.inputs.grow_by(bundles.size, 1)
  degrees.outputs.grow_by(bundles.size, 1)
}
