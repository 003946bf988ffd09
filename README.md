# critpath
A Stet package that answers "what's holding up the finish now?" after every edit to a plan. You give it a graph without loops, with delays on its edges, release times at its starts and deadlines at its ends. It keeps each node's earliest time, latest time and slack current by revisiting only the nodes that an edit affects, tells you which ones changed, and lists paths from the tightest to the loosest.

Add it to a program with `stet add DIR you/critpath`, where DIR is this folder.

```stet
import you/critpath { Plan, Schedule }

fn main() {
  var plan = Plan {}
  start = plan.add_node(release: 0)
  middle = plan.add_node()
  end = plan.add_node(deadline: 10)
  plan.add_edge(start, middle, 3)
  plan.add_edge(middle, end, 4)
  shortcut = plan.add_edge(start, end, 5)

  var schedule = Schedule.new(plan)
  Console.print("the start can slip by {schedule.slack(start)}")

  for change in schedule.set_delay(shortcut, 12) {
    Console.print("node {change.node}: slack {change.before.slack()} to {change.after.slack()}")
  }

  for path in schedule.paths_through(end) {
    Console.print("{path.nodes} has slack {path.slack}")
  }
}
```
```text
the start can slip by 3
node 0: slack 3 to -2
node 2: slack 3 to -2
[0, 2] has slack -2
[0, 1, 2] has slack 3
```
demo/main.stet is a longer example, which plans the opening of a café.

## Calls
| Call | What it does |
|-|-|
| `plan.add_node(release:, deadline:)`, `plan.add_edge(from, to, delay)` | Adds to a plan, and returns the new node's or edge's number. You can also fill `plan.nodes` and `plan.edges` yourself. |
| `Schedule.new(plan)` | Checks the plan and calculates its times. It fails with a `Problem`, such as `:cycle(nodes)`. |
| `times(node)`, `slack(node)` | A node's `earliest` and `latest` times, and their difference. A negative slack means that a deadline is missed. |
| `set_delay(edge, delay)`, `set_release(start, time)`, `set_deadline(end, time)` | Makes one edit, and returns a `Change { node, before, after }` for each node whose times differ. |
| `apply([:delay(edge, 4), :deadline(end, 9)])` | Makes several edits as one, and reports their net effect. If one is refused, none is made. |
| `paths_through(node)` | An iterator of each `Path { slack, nodes, edges }` from a start to an end that passes through the node, least slack first. |
| `paths()` | The same for the whole plan. `paths().first()` is a critical path. |
| `plan()` | The plan as it now stands. |

- Times and delays are whole numbers in a unit of your choice, and may be negative. So that no sum overflows, a release time or a deadline has to be within ±2^61, and a delay within ±`plan.max_delay()`, which is 2^62 over the number of nodes. A plan can have 2^30 nodes and 2^30 edges.
- Every start needs a release time and every end needs a deadline, and no other node can have one. To give a deadline to a node in the middle, add an edge with no delay from it to a new end. A release time works the same way.
- Edits change numbers only. To add or remove nodes or edges, change a copy of `plan()` and make a new schedule.
- There can be astronomically many paths, so call `next()` or leave the loop when you have enough. The iterator borrows the schedule, and an edit while it's in use doesn't compile.
- `times`, `slack` and `paths_through` panic on a node that doesn't exist, as an index into a list does.

## Speed
An edit takes time for the nodes that it revisits and their edges. A node is revisited only if the edit sets its release time or deadline, or if the route that decided its time has changed or been overtaken. A path takes time for its length, and for the edges of any node that the list meets for the first time. `paths()` also looks at every end once. test/large.stet measured these, on plans of a million nodes:

| Shape | Edges | `Schedule.new` | A random edit | Finding a critical path and editing it | Paths through a node |
|-|-|-|-|-|-|
| 100 layers | 3 million | 0.4 s | 15 µs, changing 40 nodes | 4 ms | 100,000 in 0.5 s |
| All between one start and one end | 2 million | 0.3 s | 2 µs | 60 ms | 100,000 in 0.3 s |
| One chain | 1 million | 0.1 s | 50 ms, changing every node | 0.5 s | 5 in 1 s |

An iterator remembers the routes that it has ranked, so its memory grows with the paths that you take from it.

## What's proved, and what's tested
These are proved for every plan and every series of edits:
- Every time equals that of a new schedule of the edited plan. A node's earliest time is its release time, or else the last arrival over its edges, and its latest time likewise follows from the deadlines (proved.stet).
- The report that an edit returns names each node whose times differ, once and with its true times before and after, and names no other.
- An edit or a batch is accepted exactly when it keeps to the rules above, and then changes just those values in the plan. One that's refused changes nothing.
- No edit overflows, panics or runs forever, and nor does fetching a path. `times`, `slack` and `paths_through` never panic on a node that exists.
- `paths_through` and `paths` list from least slack to most, and list each of the paths that they should exactly once, with its true slack, and nothing else.
- A node's slack is that of the tightest path through it.

These are only tested: that `Schedule.new` accepts every valid plan without panicking, which `Problem` a refusal gives, the order of a report, that an edit revisits only the nodes that it affects, and that paths are worked out lazily. The tests also compare times, reports and paths with a model that walks every path.
