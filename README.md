# critpath
A Stet package that answers "what's holding up the finish now?" after every edit to a plan. You give it a graph without loops, with delays on its edges, release times at its starts and deadlines at its ends. It keeps each node's earliest time, latest time and slack current by revisiting only the nodes that an edit affects, tells you which ones changed, and lists paths from the tightest to the loosest.

Add it to a program with `stet add DIR you/critpath`, where DIR is this folder.

```stet
import you/critpath { Plan, Schedule }

fn main() {
  var plan = Plan {}
  start = plan.add_node(release: 0)
  middle = plan.add_node()
  end = plan.add_node(deadline: 10)
  plan.add_edge(start, middle, 3)
  plan.add_edge(middle, end, 4)
  shortcut = plan.add_edge(start, end, 5)

  var schedule = Schedule.new(plan)
  Console.print("the start can slip by {schedule.slack(start)}")

  for change in schedule.set_delay(shortcut, 12) {
    Console.print("node {change.node}: slack {change.before.slack()} to {change.after.slack()}")
  }

  for path in schedule.paths_through(end) {
    Console.print("{path.nodes} has slack {path.slack}")
  }
}
```
```text
the start can slip by 3
node 0: slack 3 to -2
node 2: slack 3 to -2
[0, 2] has slack -2
[0, 1, 2] has slack 3
```
demo/main.stet is a longer example, which plans the opening of a café.

## Calls
| Call | What it does |
|-|-|
| `plan.add_node(release:, deadline:)`, `plan.add_edge(from, to, delay)` | Adds to a plan, and returns the new node's or edge's number. You can also fill `plan.nodes` and `plan.edges` yourself. |
| `Schedule.new(plan)` | Checks the plan and calculates its times. It fails with a `Problem`, such as `:cycle(nodes)`. |
| `times(node)`, `slack(node)` | A node's `earliest` and `latest` times, and their difference. A negative slack means that a deadline is missed. |
| `set_delay(edge, delay)`, `set_release(start, time)`, `set_deadline(end, time)` | Makes one edit, and returns a `Change { node, before, after }` for each node whose times differ. |
| `apply([:delay(edge, 4), :deadline(end, 9)])` | Makes several edits as one, and reports their net effect. If one is refused, none is made. |
| `paths_through(node)` | An iterator of each `Path { slack, nodes, edges }` from a start to an end that passes through the node, least slack first. |
| `paths()` | The same for the whole plan. `paths().first()` is a critical path. |
| `plan()` | The plan as it now stands. |

- Times and delays are whole numbers in a unit of your choice, and may be negative. So that no sum overflows, a release time or a deadline has to be within ±2^61, and a delay within ±`plan.max_delay()`, which is 2^62 over the number of nodes. A plan can have 2^30 nodes and 2^30 edges.
- Every start needs a release time and every end needs a deadline, and no other node can have one. To give a deadline to a node in the middle, add an edge with no delay from it to a new end. A release time works the same way.
- Edits change numbers only. To add or remove nodes or edges, change a copy of `plan()` and make a new schedule.
- There can be astronomically many paths, so call `next()` or leave the loop when you have enough. The iterator borrows the schedule, and an edit while it's in use doesn't compile.
- `times`, `slack` and `paths_through` panic on a node that doesn't exist, as an index into a list does.

## Speed
An edit takes time for the nodes that it revisits and their edges, and for its report. A node is revisited only if the edit sets its release time or deadline, or if the route that decided its time has changed, or been matched or beaten. Where 16 or more parallel edges or jobs lie between two nodes, they're kept ranked and never scanned. A job here is a node with one edge in and one out. Any other node that has 4,096 or more edges on one side keeps them ranked too, from the time that the schedule is made. An edit reads only a few of them for each route to the node that it changes.

A path takes time for its length, for the length of the earlier path that it branches from, and for the edges of any node that the list meets for the first time, unless they're ranked. Of those that are, it reads only a few, and the ends are ranked too. So the first few paths of a new list come quickly, however many edges meet at their nodes. Where 200,000 tasks lead to one finish, it takes under 2 µs to find the critical path and shorten it, and 5 µs to find the ten tightest paths. Those times hardly change with 20,000 tasks or 20 million. An iterator remembers what it has traced, so its memory grows with the paths that you take from it.

bench/tuner.stet times a tuner's work. Build it with `stet build`. On four cores it measured:

| | A circuit of a million nodes and 3 million edges | A pipeline of 100 stages of 2,000 jobs |
|-|-|-|
| `Schedule.new` | 120 ms | 25 ms |
| Finding a critical path, shortening an edge and reading the report | 0.2 ms, changing 2,300 nodes | 2 ms, changing every node |
| A random edit | 7 µs | 5 µs |
| The ten tightest paths through a node | 55 µs | 25 µs |
| The plan's 100,000 tightest paths | 200 ms | 60 ms |
| Peak memory, with the plan | 213 MB | 42 MB |

These cases are slow:
- In one chain of a million nodes, every edit moves every node, which takes 50 ms. The first path takes up to 150 ms, and even a short path that branches from it takes 0.5 ms.
- An edit that moves a node reads all the edges by which the move could spread, even if it goes no further. For 200,000 edges, that takes 0.5 ms. Each edge that leads to a node with 4,096 or more takes longer, up to 1 µs. So where 5,000 tasks each lead to the same 1,000 finishes, moving one task takes 1 ms.

Making a large schedule and writing a long report use several cores. The answers are the same on any number.

## What's proved, and what's tested
These are proved of the calls that you import, for every plan and every series of edits, so your own proofs can rest on them. The claims are in critpath.stet, engine/paths.stet and proved.stet.
- A new schedule holds the plan that it was given. A plan is accepted only if its edges join nodes that exist, its numbers are in range, and just its starts have release times and just its ends have deadlines.
- Every time equals that of any schedule with the same plan, including a new one. A node's earliest time is its release time, or else the last arrival over its edges, and its latest time likewise follows from the deadlines.
- A node's slack is the difference of its times, and is that of the tightest path through it.
- The report that an edit returns names each node whose times differ, once and with its true times before and after, and names no other. Nodes that lie on one path are in that path's order.
- An edit or a batch is accepted exactly when it keeps to the rules above, and then changes just those values in the plan. One that's refused changes nothing.
- `paths_through` and `paths` list from least slack to most, and list each of the paths that they should exactly once, with its true slack, and nothing else.
- No edit overflows, panics or runs forever, and nor does fetching a path. `times`, `slack` and `paths_through` never panic on a node that exists. Running out of memory isn't covered.

**Checked as a schedule is made.** Nothing is proved about how `Schedule.new` orders the nodes, finds parallel edges and jobs, or sizes its tables. It checks those results on every call, and the proofs start from the checks. So a bug there would make `Schedule.new` panic or refuse a good plan, but couldn't give a wrong time, report or path.

**Only tested:**
- That `Schedule.new` accepts every valid plan, without panicking or running forever, and that it refuses a loop.
- Which `Problem` a refusal gives. No test has a plan that's `:too_large`.
- That `add_node` and `add_edge` add what they're given, and return its number.
- That an edit revisits only the nodes that it affects. It's proved that a change in one node's time queues a neighbor only if the route between them decided the neighbor's time or now matches or beats it. That no other node is recalculated is tested, in both directions.
- That paths are worked out lazily, and that the first few come quickly. It's proved that every node with 4,096 or more edges on one side has an up-to-date ranking of them between edits, where a ranked group of parallel edges or jobs counts as one. But no proof is about time or memory.

The tests also compare the engine's times, reports, paths and refused plans with those of a slower, plain version in tests/plain, on generated plans of up to 100,000 nodes. On small plans they compare it with a model that walks every path. test/wide.stet, test/first_paths.stet and test/tuning.stet check that small edits and the first few paths stay quick where 100,000 or more branches meet.
