# Reviews

## 2027-01-08, a second review of the same code
I found no new bug. The one in the review below isn't fixed yet.

### For the owner to decide
README.md or NOTES.md allows each of these, so they aren't counted as bugs.
- **Edits are slow where many nodes each have just under 4,096 edges.** Each of 4,000 tasks has release time 0, and an edge with delay 1 to each of the same 4,000 finishes. Setting all but one release time to −1, one call each, took 171 s, though each report names just that task. With 4,096 tasks it took 15 s, and with 4,000 after `revise([])`, 5 s. With 1,000 finishes it took 35 s, against 2 s for 4,096 tasks. README.md gives the threshold, but its list of slow cases has only the quicker side of it. Rule 5 says that an edit "stays quick however many other edges meet", so this is a bug unless "a few thousand edges at a node is fine", which rule 6 says of paths, goes for edits too.
- **One call of `revise` can make setting numbers thousands of times slower, even if it only sets a number.** 200,000 parallel edges join a start to an end. Setting the release time 20,000 times took 4 ms. After `revise([:delay(0, 1)])` it took 16 s, and the same after a refused `remove_edge(-1)`. Rule 9 allows a slowdown after an edit of the shape, which the first of those isn't. README.md says that any `revise` causes one, but its worst figure is eight times.
- **A release time of `-Int.max_value()` is taken for a removed node,** if the node has no deadline. A user might write that for "any time". With an edge from that node, `Schedule.new` says "there's no node 0", and not that the time is out of range. With no edges, it accepts the plan and leaves the node out.

### What I tried
The last review tried small plans, edits of the shape and the first 20 slacks. So I tried large plans, `Schedule.new` and longer lists of paths, from another project.
- 23,000 random plans, 25 of them with over 2^17 edges, where several cores are used, and up to 3.3 million. They had crowds of branches on both sides of each threshold (16, 128 and 4,096), shuffled numbers, removed places, ties, and delays near 2^31 and at the limit. Each had batches of numbers, batches of removals and buffers, and `undo`. Times, reports and their order agreed with a calculation of my own. So did the first 10 to 400 paths, of the plan and through chosen nodes, and the first 5,000 in five plans. Tied paths were in their old order after numbers were taken back.
- Those plans with faults put in: loops, edges to missing or removed nodes, extreme numbers and stray deadlines. Each was refused, with a `Problem` that was true of it. A loop in two million nodes is refused in 0.2 s.
- All 2^24 paths of a ladder whose slacks are known. They came in order, and took under 600 MB.
- Timed series that shorten 200,000 tied branches in both layouts, add a million nodes at the front of a chain, add a million starts and ends along one, refuse edits at a hub, and roll a window of 1,000 tasks on eight million times. All were quick.
- Copies of one schedule edited on several cores at once, and a plan with only removed edges. Editing while listing doesn't compile, and asking about a removed node panics, as README.md says.

## 2027-01-08, after "Take back the last edit"
I found one bug, which is one of speed. I found no wrong answer and no panic.

### Bug: adding tasks at the end of a plan takes minutes at some plan sizes
**Input.** A plan is one chain of `size` nodes. Add 200,000 nodes to its end, one in each batch. No old node's times change, and each report names just the new node.

```stet
import critpath { Node, Plan, Schedule }

fn main() {
  size = 2_796_208
  var plan = Plan { nodes: [Node { release: 0 }] }
  for node in 1..size { plan.add_edge(node - 1, plan.add_node(), 1) }
  plan.nodes[size - 1].deadline = size

  var schedule = Schedule.new(plan)
  for node in size..size + 200_000 {
    schedule.revise([
      :add_node(Node { deadline: node + 1 }),
      :add_edge(node - 1, node, 1),
      :no_deadline(node - 1),
    ])
  }
}
```

**The right answer.** The series takes under a second, whatever the size. Rule 5 in NOTES.md lets an occasional edit of the shape be slow only "if a long series is quick on average", and README.md promises the same. The exception for ruling out a loop doesn't apply, since no new edge joins two old nodes.

**What it did.** It took four minutes, where a plan with 208 fewer nodes took 0.7 s.

| `size` | The 200,000 batches | A nearby `size` | The same batches |
|-|-|-|-|
| 2,796,208 | 238 s | 2,796,000 | 0.7 s |
| 699,054 | 25 s | 699,000 | 0.5 s |
| 262,144, which is 2^18 | 8 s | 262,000 | 0.5 s |

The slow sizes come in narrow bands. Shorter series were also slow at sizes from 174,764, 524,300, 1,048,580 and 1,398,108.

### For the owner to decide
README.md or NOTES.md allows each of these, so they aren't counted as bugs.
- **An edit can be impossible to take back.** In a plan of three nodes, an edge has delay 2^62 / 3. One batch sets that to 1 and adds a node. `undo` then fails with `:delay_out_of_range`, where the ticket makes no exception. This is the open question in NOTES.md. The call fails openly and changes nothing, and only a delay near the limit can cause it.
- **What's tried and taken back keeps its memory.** On a plan of 1,000 nodes, adding a node and an edge and taking that back five million times grew the process from 13 MB to 628 MB. `Schedule.new(schedule.plan())` keeps the removed places too, so a tuner that runs for long has to renumber its plan itself. README.md says that the numbers stay used, but not what that costs.
- **Taking back an edit of the shape can change which tied path comes first.** Three equal edges join a start to an end, and the paths take edges 0, 1 and 2, in that order. After `remove_edge(0)` and `undo()`, they take 2, 1 and 0. So a tuner can get another critical path than it had before the edit.
- **Trying an edge between two long chains is slow, even if no node moves.** With two chains of 200,000 nodes, trying an edge from late in one to early in the other, each way by turns, took 33 ms a try. The ticket allows that time for ruling out a loop.

### What I tried
- 15,000 random series of 60 calls, checked against a calculation of my own: edits of numbers, batches that turn many edges round or form loops, and `undo`. Plans ran from empty to thousands of edges, with crowds of parallel edges, all delays tied, and values at the limits. The plans, times, reports and their order, loops, and answers of `undo` all agreed. The first 20 slacks of each list of paths were those of a new schedule.
- Long timed series that remove and bring back jobs, parallel edges and hubs among 200,000 branches, try buffers at one place in the circuit a million times, join a million lone nodes against their order, and grow a plan from one node to three million. All were quick.
- A loop of a million nodes, which is refused at once.
- README.md's examples, from another project by `stet add`. They print what it shows.
