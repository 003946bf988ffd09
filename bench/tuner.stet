// Times a tuner's work on two large plans. Build it with `stet build`.
// Its arguments are the number of rounds, and optionally the names of the loads to run.
//
// The times go to standard error. Standard output gets a checksum of the answers, so that
// `stet profile` can compare two builds.

import critpath { Change, Edit, Node, Paths, Plan, Schedule }
import random { Rng }
import ./plans { any_delay, circuit, pipeline }

// `shuffled` and `tiny` check that other plans don't suffer. `shuffled` has its edges in no order
// either. The last two are the first two after an edit of their shape.
type Load = circuit | pipeline | shuffled | tiny | revised_circuit | revised_pipeline

type Tuner { schedule: Schedule, rng: Rng, checksum: Int = 0, reported: Int = 0 }

fn Tuner.read_report(edit self, changes: [Change]) {
  var sum = 0
  for change in changes {
    sum += change.node + change.after.slack() - change.before.slack()
  }

  @checksum = @checksum *% 31 +% sum
  @reported += changes.size
}

fn read_paths(take paths: Paths, count: Int) -> Int {
  var sum = 0
  for _ in 0..count {
    path = paths.next() else break
    sum += path.slack + path.nodes.size + path.edges.size
  }

  sum
}

fn Tuner.shorten_critical_path(edit self) {
  path = @schedule.paths().first() else panic("the plan has a path")
  edge = path.edges[@rng.below(path.edges.size)]
  delay = @schedule.plan().edges[edge].delay
  @read_report(@schedule.set_delay(edge, delay - delay / 4))
}

fn Tuner.edit_one(edit self) {
  edge = @rng.below(@schedule.plan().edges.size)
  @read_report(@schedule.set_delay(edge, any_delay(edit @rng)))
}

// Of the 100 edits, two set release times and two move deadlines.
fn Tuner.edit_batch(edit self, starts: [Int], ends: [Int]) {
  var edits = List<Edit>()
  for _ in 0..2 {
    for _ in 0..48 {
      edits.push(:delay(@rng.below(@schedule.plan().edges.size), any_delay(edit @rng)))
    }

    edits.push(:release(starts[@rng.below(starts.size)], any_delay(edit @rng)))
    end = ends[@rng.below(ends.size)]
    edits.push(:deadline(end, @schedule.times(end).latest + any_delay(edit @rng) - 50_000))
  }

  @read_report(@schedule.apply(edits))
}

fn nodes_where(plan: Plan, is_wanted: fn(Node) -> Bool) -> List<Int> {
  var found = List<Int>()
  for number, node in plan.nodes {
    if is_wanted(node) { found.push(number) }
  }

  found
}

fn tune(load: Load, seed: u64) {
  plan = plan_for(load, seed)
  starts = nodes_where(plan, node => node.release is not none)
  ends = nodes_where(plan, node => node.deadline is not none)

  began = Clock.monotonic()
  var tuner = Tuner { schedule: Schedule.new(plan), rng: random.new(seed) }
  if load is :revised_circuit | :revised_pipeline {
    // This counts as an edit of the shape, but leaves the plan and its numbers as they are.
    tuner.schedule.revise([:no_deadline(starts[0])])
  }

  made = Clock.monotonic()
  for _ in 0..if load is :pipeline | :revised_pipeline { 200 } else { 1000 } {
    tuner.shorten_critical_path()
  }

  shortened = Clock.monotonic()

  var singles = 0s, batches = 0s, through = 0s
  for step in 0..1000 {
    start = Clock.monotonic()
    for _ in 0..20 { tuner.edit_one() }
    edited = Clock.monotonic()
    if step % 20 == 0 { tuner.edit_batch(starts, ends) }
    batched = Clock.monotonic()
    node = tuner.rng.below(tuner.schedule.plan().nodes.size)
    tuner.checksum +%= read_paths(tuner.schedule.paths_through(node), 10)

    singles += edited - start
    batches += batched - edited
    through += Clock.monotonic() - batched
  }

  listing = Clock.monotonic()
  tuner.checksum +%= read_paths(tuner.schedule.paths(), 100_000)
  ended = Clock.monotonic()

  Console.print("{load}: {tuner.reported} changes, checksum {tuner.checksum}")
  Log.line("{load} {ended - began}: new {made - began}, critical {shortened - made}")
  Log.line("  singles {singles}, batches {batches}, through {through}, list {ended - listing}")
}

fn plan_for(load: Load, seed: u64) -> Plan {
  var rng = random.new(seed)
  match load {
    :circuit | :revised_circuit => circuit(edit rng, 40, 25_000)
    :pipeline | :revised_pipeline => pipeline(edit rng, 100, 2000)
    :tiny => circuit(edit rng, 4, 3)
    :shuffled => {
      var plan = circuit(edit rng, 40, 25_000)
      rng.shuffle(edit plan.edges)
      plan
    }
  }
}

fn main() {
  args = Env.args()
  var loads = Load.all.filter(load => args.any(arg => arg == load.name))
  if loads.is_empty() { loads = [:circuit, :pipeline] }
  for seed in 0..(args.first()?.to_u64() else 5) {
    for load in loads { tune(load, seed) }
  }
}
