# Reviews

## 2027-01-08, after "Take back the last edit"
I found one bug, which is one of speed. I found no wrong answer and no panic.

### Bug: adding tasks at the end of a plan takes minutes at some plan sizes
**Input.** A plan is one chain of `size` nodes. Add 200,000 nodes to its end, one in each batch. No old node's times change, and each report names just the new node.

```stet
import critpath { Node, Plan, Schedule }

fn main() {
  size = 2_796_208
  var plan = Plan { nodes: [Node { release: 0 }] }
  for node in 1..size { plan.add_edge(node - 1, plan.add_node(), 1) }
  plan.nodes[size - 1].deadline = size

  var schedule = Schedule.new(plan)
  for node in size..size + 200_000 {
    schedule.revise([
      :add_node(Node { deadline: node + 1 }),
      :add_edge(node - 1, node, 1),
      :no_deadline(node - 1),
    ])
  }
}
```

**The right answer.** The series takes under a second, whatever the size. Rule 5 in NOTES.md lets an occasional edit of the shape be slow only "if a long series is quick on average", and README.md promises the same. The exception for ruling out a loop doesn't apply, since no new edge joins two old nodes.

**What it did.** It took four minutes, where a plan with 208 fewer nodes took 0.7 s.

| `size` | The 200,000 batches | A nearby `size` | The same batches |
|-|-|-|-|
| 2,796,208 | 238 s | 2,796,000 | 0.7 s |
| 699,054 | 25 s | 699,000 | 0.5 s |
| 262,144, which is 2^18 | 8 s | 262,000 | 0.5 s |

The slow sizes come in narrow bands. Shorter series were also slow at sizes from 174,764, 524,300, 1,048,580 and 1,398,108.

### For the owner to decide
README.md or NOTES.md allows each of these, so they aren't counted as bugs.
- **An edit can be impossible to take back.** In a plan of three nodes, an edge has delay 2^62 / 3. One batch sets that to 1 and adds a node. `undo` then fails with `:delay_out_of_range`, where the ticket makes no exception. This is the open question in NOTES.md. The call fails openly and changes nothing, and only a delay near the limit can cause it.
- **What's tried and taken back keeps its memory.** On a plan of 1,000 nodes, adding a node and an edge and taking that back five million times grew the process from 13 MB to 628 MB. `Schedule.new(schedule.plan())` keeps the removed places too, so a tuner that runs for long has to renumber its plan itself. README.md says that the numbers stay used, but not what that costs.
- **Taking back an edit of the shape can change which tied path comes first.** Three equal edges join a start to an end, and the paths take edges 0, 1 and 2, in that order. After `remove_edge(0)` and `undo()`, they take 2, 1 and 0. So a tuner can get another critical path than it had before the edit.
- **Trying an edge between two long chains is slow, even if no node moves.** With two chains of 200,000 nodes, trying an edge from late in one to early in the other, each way by turns, took 33 ms a try. The ticket allows that time for ruling out a loop.

### What I tried
- 15,000 random series of 60 calls, checked against a calculation of my own: edits of numbers, batches that turn many edges round or form loops, and `undo`. Plans ran from empty to thousands of edges, with crowds of parallel edges, all delays tied, and values at the limits. The plans, times, reports and their order, loops, and answers of `undo` all agreed. The first 20 slacks of each list of paths were those of a new schedule.
- Long timed series that remove and bring back jobs, parallel edges and hubs among 200,000 branches, try buffers at one place in the circuit a million times, join a million lone nodes against their order, and grow a plan from one node to three million. All were quick.
- A loop of a million nodes, which is refused at once.
- README.md's examples, from another project by `stet add`. They print what it shows.
