# critpath
critpath is a Stet package for planning tools and pipeline tuners. It answers "what's holding up the finish now?" after every edit to a plan.

A plan is a graph without loops. Its edges have delays, its starts have release times, and its ends have deadlines. The package keeps each node's earliest time, its latest time and its slack, which is the delay that it can absorb before a deadline is missed. After an edit it revisits only the nodes that are affected, and tells you which ones changed. It also lists paths from the tightest to the loosest, and can take the last edit back.

## Getting started
In your project, run `stet add DIR you/critpath`, where DIR is this folder. Put this in src/main.stet, and run it with `stet run`.

```stet
import you/critpath { Node, Plan, Schedule }

fn main() {
  var plan = Plan {}
  start = plan.add_node(release: 0)
  middle = plan.add_node()
  end = plan.add_node(deadline: 10)
  plan.add_edge(start, middle, 3)
  plan.add_edge(middle, end, 4)
  shortcut = plan.add_edge(start, end, 5)

  var schedule = Schedule.new(plan)
  Console.print("the start can slip by {schedule.slack(start)}")

  // Set a delay, and see what that changed and what's tightest now.
  for change in schedule.set_delay(shortcut, 12) {
    Console.print("node {change.node}: slack {change.before.slack()} to {change.after.slack()}")
  }

  for path in schedule.paths_through(end) {
    Console.print("{path.nodes} has slack {path.slack}")
  }

  // Change the plan's shape, by putting a new node in the place of the shortcut.
  buffer = schedule.next_node()
  effects = schedule.revise([
    :remove_edge(shortcut),
    :add_node(Node {}),
    :add_edge(start, buffer, 1),
    :add_edge(buffer, end, 4),
  ])
  for effect in effects {
    match effect {
      :added(node, times) => Console.print("node {node} is new, with slack {times.slack()}")
      :removed(node, _) => Console.print("node {node} is gone")
      :changed(change) => Console.print("node {change.node} has slack {change.after.slack()}")
    }
  }

  // Take that back.
  schedule.undo()
  Console.print("the shortcut is back, with delay {schedule.plan().edges[shortcut].delay}")
}
```
```text
the start can slip by 3
node 0: slack 3 to -2
node 2: slack 3 to -2
[0, 2] has slack -2
[0, 1, 2] has slack 3
node 0 has slack 3
node 3 is new, with slack 5
node 2 has slack 3
the shortcut is back, with delay 12
```
For another example, run `stet run demo/main.stet` in this folder. It plans the opening of a café.

## Calls
| Call | What it does |
|-|-|
| `plan.add_node(release:, deadline:)`, `plan.add_edge(from, to, delay)` | Adds to a plan, and returns the new number. You can also fill `plan.nodes` and `plan.edges` yourself. |
| `Schedule.new(plan)` | Checks the plan and calculates its times. Like an edit, it fails with a `Problem`, such as `:cycle(nodes)`. |
| `times(node)`, `slack(node)` | Gives a node's `earliest` and `latest` times, or their difference. A negative slack means that a deadline is missed. |
| `paths_through(node)`, `paths()` | Lists each `Path { slack, nodes, edges }` from a start to an end, least slack first. `paths().first()` is a critical path. |
| `set_delay(edge, delay)`, `set_release(start, time)`, `set_deadline(end, time)` | Sets one number, and returns a `Change { node, before, after }` for each node whose times differ. |
| `apply([:delay(edge, 4), :deadline(end, 9)])` | Sets several numbers as one edit, and reports their net effect. If one is refused, none is set. |
| `revise([:remove_edge(edge), :add_node(Node {})])` | Makes a batch that may change the plan's shape, and returns an `Effect` for each node that was added, removed or changed. |
| `add_node(release, deadline)`, `add_edge(from, to, delay)`, `remove_node(node)`, `remove_edge(edge)` | Makes one such edit to a schedule, and returns its effects. |
| `undo()` | Takes back the last edit, and returns its effects, or `none` if there's nothing to take back. |
| `plan()` | Gives the plan as it now stands. |
| `next_node()`, `next_edge()` | Gives the number that the next new node or edge will have. |
| `has_node(node)`, `has_edge(edge)` | Says whether it exists. A plan has these too. |

- Times and delays are whole numbers in a unit of your choice, and may be negative.
- Every start needs a release time and every end needs a deadline, and no other node can have one. To give a deadline to a node in the middle, add an edge with no delay from it to a new end. A release time works the same way.
- There can be astronomically many paths, so call `next()` or leave the loop when you have enough. A list borrows its schedule, so an edit while it's in use doesn't compile.
- `times`, `slack` and `paths_through` panic on a node that doesn't exist.

## What's proved, and what's tested
**Proved.** These hold of every call that returns, for every plan and every series of edits. No proof is about speed or running out of memory.
- Every time is what a new schedule of the same plan would give. A node's earliest time is its release time, or else the last arrival over its edges, and its latest time likewise follows from the deadlines.
- A node's slack is the difference of its times, and is that of the tightest path through it.
- `paths_through` and `paths` list from least slack to most. They list each of the paths that they should exactly once, with its true slack, and nothing else.
- The report of an edit or an `undo` names each node that was added, removed or changed, once, and names no other. It says which of those happened, and gives the true times. Nodes that lie on one path are in that path's order.
- A new schedule holds the plan that it was given. A plan is accepted only if its edges join nodes that exist, its numbers are in range, and just its starts and ends have release times and deadlines.
- An edit is accepted exactly when it keeps to the rules, and then makes just those changes to the plan. A refused one leaves the plan, the times, the paths and what there is to take back as they were. A refused edit of numbers changes nothing at all, but after one of the shape, tied paths may change places.
- No number comes to mean another node or edge. What's removed stays removed unless that edit is taken back, and an edge joins the nodes that it always did.
- `undo` brings back the earlier plan, with its times and its paths, though tied paths may change places. What the edit added counts as removed. `undo` returns `none` exactly when there's nothing to take back, and fails exactly when a delay that it would bring back is beyond the limit. In both cases it changes nothing.
- Only an edit of the shape lays a schedule out again, which is described under Speed.
- `apply` and the `set_` calls never overflow, panic or run forever, and nor does fetching a path. `times`, `slack` and `paths_through` never panic on a node that exists.

The claims are in critpath.stet, engine/paths.stet and proved.stet. guarantees.stet defines their terms, and has lemmas for your own proofs.

**Checked on every call.** Ordering the nodes, grouping parallel edges, sizing the tables, laying a schedule out again and searching for a loop aren't proved. Each call checks what those steps found, and the proofs rest on the checks. So a bug there could make a call panic or run forever, or make `Schedule.new` refuse a good plan. It couldn't give a wrong time, report or path, or make an edit be wrongly refused.

**Only tested.**
- `Schedule.new` accepts every valid plan, and refuses one with a loop.
- `Schedule.new`, `revise`, `undo` and the calls that add and remove never panic or run forever, within the limits below.
- A refusal gives the right `Problem`. No test has a plan or a batch that's `:too_large`.
- A plan's `add_node` and `add_edge` add what they're given, and return its number.
- Removed nodes come first in a report.
- Tied paths are in their old order after an `undo`, in a schedule that has only had numbers set.
- No number that a user would write is taken for a removed node or edge.
- An edit revisits only the nodes that it affects. One part of that is proved: a node that moves has a neighbor revisited only if the route between them decided the neighbor's time, or now matches or beats it.
- Paths are worked out lazily and the first few come quickly, and taking back is about as quick as the opposite edit.

The tests compare the package with a model that walks every path of a small plan, and with a slower version that only sets numbers, on plans of up to 100,000 nodes. Larger revised schedules are compared with new ones, and the scripts in test/ time long series of edits. To run it all, use `stet prove --thorough` and `stet test --thorough --scripts`. To work on the code, begin with engine/README.md.

## Details
You can pass by the rest of this page until you need it.

### Changing a plan's shape
| A `Revision` | What it does |
|-|-|
| `:add_node(Node { release, deadline })` | Adds a node, with either time, both or neither. |
| `:add_edge(from, to, delay)` | Adds an edge. |
| `:remove_node(node)`, `:remove_edge(edge)` | Removes it. A node's edges go with it. |
| `:delay(edge, delay)`, `:release(node, time)`, `:deadline(node, time)` | Sets a number. Unlike `apply`, this can give a node a time that it lacks. |
| `:no_release(node)`, `:no_deadline(node)` | Takes the time away, if it's there. |

- Nodes and edges keep their numbers. New ones count up from `next_node()` and `next_edge()`, so later edits in a batch can name them. A number is never used again, and a refused batch uses up none.
- When its turn comes, each edit has to name things that exist, and have its values in range. Loops, starts and ends are judged on the plan that the whole batch leaves. No release time or deadline is filled in or dropped for you.
- A report begins with the removed nodes, each with the times that it had. In any report, a node that remains comes after those that now lead to it. A node that one batch both adds and removes isn't named.
- In `plan()`, the constants `removed_node` and `removed_edge` stand in the places of what's removed, so skip those when you read `nodes` or `edges`. A new schedule made from that plan has the same numbers and answers.

### Taking an edit back
- `undo` takes back the last edit that was accepted. A batch is one edit, even an empty one, and so is an edit that changed nothing.
- There's only one step. In a new schedule, or right after an `undo`, it returns `none`. An empty list means that an edit was taken back, and no node was affected.
- Its report is like that of `revise`. A node that comes back is `:added`, under the number that it had, and one that goes is `:removed`.
- The numbers of what goes stay used, so `next_node()` and `next_edge()` don't go back, and nor does the limit on a delay. If a delay that would come back is beyond that limit, `undo` fails with `:delay_out_of_range`. A delay within ±2^32 never causes that.

### Limits
- **A node or an edge that's removed or taken back keeps its memory for good.** Adding a node and an edge and taking them back a million times took about 120 MB. `Schedule.new(schedule.plan())` keeps their places too, so to free it you have to build a plan with new numbers.
- A release time or a deadline has to be within ±2^61.
- A delay has to be within ±`plan.max_delay()`, however short the plan's paths are. That's 2^62 over the number of nodes, removed ones included. A batch that adds nodes is refused if it leaves any delay beyond the new limit. If you meet the limit, choose a coarser unit.
- A plan can have 2^30 nodes and 2^30 edges. A call panics if a schedule's tables would need 2^32 slots, which takes some 800 million edges, removed ones included.
- `removed_node` has no deadline and the release time −7,640,891,576,956,012,809, and `removed_edge` has that number for both of its nodes. Use the names, since the number may change.

### Speed
An edit takes time for the nodes that it revisits and for its report, and stays quick where very many edges meet. A path takes time for its length, and for that of the earlier path that it branches from. A list's memory grows with the paths that you take from it. Taking an edit back takes about as long as the opposite edit. Making a large schedule and writing a long report use several cores, and the answers are the same on any number.

bench/tuner.stet and the scripts in test/ measured these on four cores:

| | A circuit of a million nodes and 3 million edges | A pipeline of 100 stages of 2,000 jobs |
|-|-|-|
| `Schedule.new` | 120 ms | 25 ms |
| Finding a critical path, shortening an edge and reading the report | 0.2 ms, changing 2,300 nodes | 2 ms, changing every node |
| A random edit | 7 µs | 5 µs |
| The ten tightest paths through a node | 55 µs | 25 µs |
| The plan's 100,000 tightest paths | 200 ms | 60 ms |
| Putting a new node on an edge, and finding the critical path | 35 µs | 70 µs |
| Peak memory, with the plan, while only numbers are set | 213 MB | 42 MB |

The first edit of a schedule's shape lays it out again with room to change, even if that edit is refused. That takes up to twice as long as making the schedule did. A batch that's empty, or has only `:delay`, `:release` and `:deadline`, isn't an edit of the shape. A few later edits take longer, to make room, but a long series is quick on average.

These cases are slow:
- **Setting numbers after an edit of the shape.** That takes about twice as long in the circuit, with a fifth more memory, and eight times as long in the pipeline, with twice the memory. With 200,000 parallel edges from a start to an end, setting the release time 20,000 times goes from 5 ms to 25 s. `Schedule.new(schedule.plan())` gives a schedule with the first layout again.
- **A dense plan.** If nodes with 128 or more edges on one side have over a quarter of a plan's edges, making its schedule takes about a sixth more time, and up to 8 more bytes for each edge. Its first edits may be slow too. Where each of 4,000 tasks leads to the same 1,000 finishes, the first 32 edits that move a critical task take 10 ms each, and the rest 0.2 ms.
- **Moving a node that has very many edges.** The edit reads every edge by which the move could spread, which takes 0.5 ms for 200,000. Each that leads to another crowded node takes up to 1 µs, so where 5,000 tasks each lead to the same 1,000 finishes, moving one takes 0.2 to 0.5 ms.
- **New edges that join two old nodes,** directly or by way of new ones. Ruling out a loop may take time for the nodes that they lead on to, or for those that lead to them, whichever have fewer edges.
- **A very large batch.** Each revision takes 1 or 2 µs, so to replace most of a plan it's quicker to make a new schedule.
- **A very long chain.** In one of a million nodes, every edit moves every node, which takes 50 ms. The first path takes up to 150 ms, and even a short path that branches from it takes 0.5 ms.
