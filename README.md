# critpath
A Stet package that answers "what's holding up the finish now?" after every edit to a plan. You give it a graph without loops, with delays on its edges, release times at its starts and deadlines at its ends. As you set numbers and add or remove nodes and edges, it keeps each node's earliest time, latest time and slack current by revisiting only the nodes that an edit affects, tells you which ones changed, and lists paths from the tightest to the loosest. You can take the last edit back.

Add it to a program with `stet add DIR you/critpath`, where DIR is this folder.

```stet
import you/critpath { Plan, Schedule }

fn main() {
  var plan = Plan {}
  start = plan.add_node(release: 0)
  middle = plan.add_node()
  end = plan.add_node(deadline: 10)
  plan.add_edge(start, middle, 3)
  plan.add_edge(middle, end, 4)
  shortcut = plan.add_edge(start, end, 5)

  var schedule = Schedule.new(plan)
  Console.print("the start can slip by {schedule.slack(start)}")

  for change in schedule.set_delay(shortcut, 12) {
    Console.print("node {change.node}: slack {change.before.slack()} to {change.after.slack()}")
  }

  for path in schedule.paths_through(end) {
    Console.print("{path.nodes} has slack {path.slack}")
  }
}
```
```text
the start can slip by 3
node 0: slack 3 to -2
node 2: slack 3 to -2
[0, 2] has slack -2
[0, 1, 2] has slack 3
```
demo/main.stet is a longer example, which plans the opening of a café.

## Calls
| Call | What it does |
|-|-|
| `plan.add_node(release:, deadline:)`, `plan.add_edge(from, to, delay)` | Adds to a plan, and returns the new node's or edge's number. You can also fill `plan.nodes` and `plan.edges` yourself. |
| `Schedule.new(plan)` | Checks the plan and calculates its times. It fails with a `Problem`, such as `:cycle(nodes)`. |
| `times(node)`, `slack(node)` | A node's `earliest` and `latest` times, and their difference. A negative slack means that a deadline is missed. |
| `set_delay(edge, delay)`, `set_release(start, time)`, `set_deadline(end, time)` | Makes one edit, and returns a `Change { node, before, after }` for each node whose times differ. |
| `apply([:delay(edge, 4), :deadline(end, 9)])` | Makes several edits as one, and reports their net effect. If one is refused, none is made. |
| `paths_through(node)` | An iterator of each `Path { slack, nodes, edges }` from a start to an end that passes through the node, least slack first. |
| `paths()` | The same for the whole plan. `paths().first()` is a critical path. |
| `plan()` | The plan as it now stands. |
| `revise([:remove_edge(edge), :add_node(Node {}), …])` | Makes a batch of edits that may change the plan's shape, and returns an `Effect` for each node that was added, removed or changed. See below. |
| `add_node(release, deadline)`, `add_edge(from, to, delay)`, `remove_node(node)`, `remove_edge(edge)` | Makes one such edit to a schedule, and returns its effects. |
| `undo()` | Takes back the last accepted edit, and returns its effects, or `none` if there's nothing to take back. See below. |
| `next_node()`, `next_edge()` | The number that the next new node or edge will have. |
| `has_node(node)`, `has_edge(edge)` | Whether it exists. A plan has these too. |

- Times and delays are whole numbers in a unit of your choice, and may be negative. So that no sum overflows, a release time or a deadline has to be within ±2^61, and a delay within ±`plan.max_delay()`, which is 2^62 over the number of nodes. A plan can have 2^30 nodes and 2^30 edges.
- Every start needs a release time and every end needs a deadline, and no other node can have one. To give a deadline to a node in the middle, add an edge with no delay from it to a new end. A release time works the same way.
- There can be astronomically many paths, so call `next()` or leave the loop when you have enough. The iterator borrows the schedule, and an edit while it's in use doesn't compile.
- `times`, `slack` and `paths_through` panic on a node that doesn't exist, as an index into a list does.

## Changing a plan's shape
This puts a buffer in the place of the shortcut above:

```stet
buffer = schedule.next_node()
effects = schedule.revise([
  :remove_edge(shortcut),
  :add_node(Node {}),
  :add_edge(start, buffer, 1),
  :add_edge(buffer, end, 4),
])
for effect in effects {
  match effect {
    :added(node, times) => Console.print("node {node} is new, with slack {times.slack()}")
    :removed(node, _) => Console.print("node {node} is gone")
    :changed(change) => Console.print("node {change.node} has slack {change.after.slack()}")
  }
}
```
```text
node 0 has slack 3
node 3 is new, with slack 5
node 2 has slack 3
```

| A `Revision` | What it does |
|-|-|
| `:add_node(Node { release, deadline })` | Adds a node, with either time, both or neither. |
| `:add_edge(from, to, delay)` | Adds an edge. |
| `:remove_node(node)`, `:remove_edge(edge)` | Removes it. A node's edges go with it. |
| `:delay(edge, delay)`, `:release(node, time)`, `:deadline(node, time)` | Sets a number. Unlike `apply`, this can give a node a time that it lacks. |
| `:no_release(node)`, `:no_deadline(node)` | Takes the time away, if it's there. |

- Nodes and edges keep their numbers. New ones count up from `next_node()` and `next_edge()`, so later edits in a batch can name them. A number is never used again, and a refused batch uses up none.
- When its turn comes, each edit has to name things that exist, and have its values in range. The other rules above are judged on the plan that the whole batch leaves, so a batch may pass through a loop, or leave a node unconnected, on its way. No release time or deadline is filled in or dropped for you.
- The limit on a delay counts removed nodes too. A batch that adds nodes is refused if it leaves any delay beyond the new limit.
- A report begins with the removed nodes, each with the times that it had. Any other node comes after those that now lead to it. A node that one batch both adds and removes isn't named.
- In `plan()`, the constants `removed_node` and `removed_edge` stand in the places of what's removed, so skip those when you read `nodes` or `edges`. A new schedule made from that plan has the same numbers and answers.
- `removed_node` is a node with no deadline and one exact release time, −7,640,891,576,956,012,809, and `removed_edge` has that number for both of its nodes. Use the names, since the number may change. Any other time beyond ±2^61 is refused as out of range.

## Taking an edit back
This takes the buffer out again, and brings the shortcut back:

```stet
if schedule.undo() is some(undone) {
  Console.print("{undone.size} nodes came back, went or changed")
}
Console.print("the shortcut's delay is {schedule.plan().edges[shortcut].delay}")
```
```text
3 nodes came back, went or changed
the shortcut's delay is 12
```

- It takes back the last edit that was accepted, whether that set numbers or changed the shape. A batch is one edit, and so is an edit that changed nothing. A refused one doesn't count.
- There's one step. In a new schedule, or right after an `undo`, it changes nothing and returns `none`. An empty list means that an edit was taken back, and no node was affected.
- The report is like that of `revise`, and in the same order. A node that comes back is `:added`, under the number that it had, and one that goes is `:removed`.
- The numbers of what goes stay used, so `next_node()` and `next_edge()` don't go back, and nor does the limit on a delay. A batch that added nodes may also have shortened or removed a delay that's beyond its new limit. Such a batch can't be taken back: `undo` fails with `:delay_out_of_range`, and changes nothing. A delay within ±2^32 never causes that.

## Speed
An edit takes time for the nodes that it revisits and their edges, and for its report. A node is revisited only if the edit sets its release time or deadline, or if the route that decided its time has changed, or been matched or beaten. Where 16 or more parallel edges or jobs lie between two nodes, they're kept ranked and never scanned. A job here is a node with one edge in and one out. Any other node that has 4,096 or more edges on one side keeps them ranked too, from the time that the schedule is made. An edit reads only a few of them for each route to the node that it changes.

A node with 128 to 4,095 edges on one side has them ranked only while that saves time, which is once 32 edits have had to read them all. Where each of 4,000 tasks leads to the same 1,000 finishes, and each edit moves a task that was holding them up, the first 32 take 10 ms each and the rest 0.2 ms. If nodes with 128 or more have over a quarter of a plan's edges, making its schedule takes about a sixth more time, and up to 8 more bytes for each edge.

A path takes time for its length, for the length of the earlier path that it branches from, and for the edges of any node that the list meets for the first time, unless they're ranked. Of those that are, it reads only a few, and the ends are ranked too. So the first few paths of a new list come quickly, however many edges meet at their nodes. Where 200,000 tasks lead to one finish, it takes under 2 µs to find the critical path and shorten it, and 5 µs to find the ten tightest paths. Those times hardly change with 20,000 tasks or 20 million. An iterator remembers what it has traced, so its memory grows with the paths that you take from it.

bench/tuner.stet times a tuner's work. Build it with `stet build`. On four cores it measured:

| | A circuit of a million nodes and 3 million edges | A pipeline of 100 stages of 2,000 jobs |
|-|-|-|
| `Schedule.new` | 120 ms | 25 ms |
| Finding a critical path, shortening an edge and reading the report | 0.2 ms, changing 2,300 nodes | 2 ms, changing every node |
| A random edit | 7 µs | 5 µs |
| The ten tightest paths through a node | 55 µs | 25 µs |
| The plan's 100,000 tightest paths | 200 ms | 60 ms |
| Peak memory, with the plan | 213 MB | 42 MB |

The first edit of a schedule's shape lays it out again with room to change, even if that edit is refused. That takes up to twice as long as making it did. A batch that's empty, or has only `:delay`, `:release` and `:deadline`, isn't such an edit, even if it's given to `revise`. In the new layout, parallel edges and jobs aren't grouped, and any node with 128 or more edges on one side keeps them ranked. An edit of the shape revisits the two nodes of each edge that it adds or removes, and those that its moves affect. A few take longer, to make room, but a long series is quick on average. test/reshaping.stet measures these averages, which include the new layout:

| | |
|-|-|
| Adding one of 200,000 tasks before one finish, or removing it, and finding the critical path | 4 µs |
| Putting a buffer on a random edge, and finding the critical path | 35 µs in the circuit, 70 µs in the pipeline |
| Adding an edge to the circuit, and removing it | 6 µs |

Taking back takes about as long as the opposite edit would, and taking back an edit of numbers doesn't lay the schedule out again. Until the next edit, a schedule keeps the old value of each thing that the last one changed. test/undoing.stet measures these:

| | The edit | Taking it back |
|-|-|-|
| Halving a critical delay in the circuit | 0.5 ms | 0.55 ms |
| The same in the pipeline | 0.7 ms | 0.8 ms |

To put a buffer in either and take it back takes 10 µs in all. To remove one of 200,000 tasks and bring it back, finding the critical path each time, takes 5 µs.

These cases are slow:
- Setting numbers is slower after an edit of the shape. It takes about twice as long in the circuit, with a fifth more memory, and eight times as long in the pipeline, with twice the memory. It can take thousands of times as long where very many parallel edges join two nodes. With 200,000 from a start to an end, setting the release time 20,000 times goes from 5 ms to 25 s. `Schedule.new(schedule.plan())` gives a schedule with the first layout again.
- The nodes are kept in an order in which every edge leads onward. Where new edges join two old nodes against that order, directly or by way of new nodes, ruling out a loop searches the nodes between the two. It takes time for those that the new edges lead on to, or for those that lead to the new edges, whichever have fewer edges.
- A batch takes 1 or 2 µs for each of its revisions, so to replace most of a plan it's quicker to make a new schedule.
- In one chain of a million nodes, every edit moves every node, which takes 50 ms. The first path takes up to 150 ms, and even a short path that branches from it takes 0.5 ms.
- An edit that moves a node reads all the edges by which the move could spread, even if it goes no further. For 200,000 edges, that takes 0.5 ms. Each edge that leads to a node whose edges are ranked takes longer, up to 1 µs. So where 5,000 tasks each lead to the same 1,000 finishes, moving any one task takes 0.2 to 0.5 ms.

Making a large schedule and writing a long report use several cores. The answers are the same on any number.

## What's proved, and what's tested
These are proved of the calls that you import, for every plan and every series of edits, so your own proofs can rest on them. The claims are in critpath.stet, engine/paths.stet and proved.stet. They hold of every call that returns, and the last point says which calls are proved to return. No proof is about speed or running out of memory.
- A new schedule holds the plan that it was given. A plan is accepted only if its remaining edges join nodes that exist, its numbers are in range, and just its starts have release times and just its ends have deadlines. That `Schedule.new` accepts every valid plan, and refuses one with a loop, is only tested.
- Every time equals that of any schedule with the same plan, including a new one. A node's earliest time is its release time, or else the last arrival over its edges, and its latest time likewise follows from the deadlines.
- A node's slack is the difference of its times, and is that of the tightest path through it.
- An edit's report names each node that was added, removed or changed, once, and names no other. It says which of those happened, and gives the true times. Nodes that lie on one path are in that path's order.
- An edit or a batch is accepted exactly when it keeps to the rules above, and then makes just those changes to the plan. A refused edit of numbers changes nothing. A refused `revise` leaves the plan as it was, and so the times and the paths too, though tied paths may change places. After any refusal, the last accepted edit can be taken back just as before.
- `apply`, the `set_` calls, `undo` and a `revise` that only sets numbers leave a schedule in the layout that it had, whether they're accepted or refused.
- No number comes to mean another node or edge. What's removed stays removed, unless that edit is taken back, and an edge joins the nodes that it always did.
- `undo` brings back the plan that there was before the last accepted edit, and what that edit added counts as removed. Every node then has the times that it had, and there are the same paths with the same slacks, though tied ones may change places. Its report is exact and in order, as an edit's is.
- `undo` returns `none` exactly when there's nothing to take back, and fails exactly when a delay that it would bring back is beyond the limit. In both cases it changes nothing.
- `paths_through` and `paths` list from least slack to most, and list each of the paths that they should exactly once, with its true slack, and nothing else.
- `apply` and the `set_` calls never overflow, panic or run forever, and nor does fetching a path. `times`, `slack` and `paths_through` never panic on a node that exists.

**Checked on every call.** Some steps aren't proved. In `Schedule.new`, those are ordering the nodes, finding parallel edges and jobs, and sizing the tables. In `revise`, `undo` and the calls that add and remove, they're laying the schedule out again, searching for a loop and finding a new order. Each call checks what those steps found, and the proofs rest on the checks. So a bug there could make a call panic or run forever, or make `Schedule.new` refuse a good plan. It couldn't give a wrong time, report or path, or make an edit be wrongly refused.

**Only tested:**
- That `Schedule.new`, `revise`, `undo` and the calls that add and remove never panic or run forever. They do panic if a schedule's tables would need 2^32 slots, which takes some 800 million edges, removed ones included.
- Which `Problem` a refusal gives. No test has a plan or a batch that's `:too_large`.
- That no number a user would write is taken for a removed node or edge. The claims say what's removed by the same two constants as the code.
- That a plan's `add_node` and `add_edge` add what they're given, and return its number.
- That the removed nodes come first in a report.
- That paths of equal slack are in their old order after an `undo`, in a schedule that has only had numbers set.
- That an edit revisits only the nodes that it affects. One part is proved: a node that moves has a neighbor revisited only if the route between them decided the neighbor's time, or now matches or beats it.
- That paths are worked out lazily, that the first few come quickly, and that taking back is about as quick as the opposite edit. It's proved that the rankings of edges, described under Speed, are up to date after every edit.

The tests also compare the engine's times, reports, paths and refused plans with those of a slower, plain version in tests/plain, on generated plans of up to 100,000 nodes. That version only sets numbers. On small plans they compare the engine with a model that walks every path, and that also adds and removes nodes and edges and takes edits back. Larger revised schedules are compared with new ones. test/quick_edits_where_branches_meet.stet, test/first_paths.stet, test/quick_paths_after_each_edit.stet, test/reshaping.stet and test/undoing.stet check that small edits and the first few paths stay quick where 100,000 or more branches meet. test/dense.stet checks edits where thousands meet at each of many nodes, and test/quick_edits_after_revising_numbers.stet those that follow a `revise` of numbers.
