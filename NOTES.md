# Notes

## Open questions
- **Does an edit have to be quick if it moves a node with very many edges, and moves none of the nodes that they lead to?** Here each of those edges is read, since the route by each has changed. With 200,000 of them that takes 0.5 ms, though the report names one node.

## Rules that must always hold
1. After any series of edits, every earliest time, latest time and slack is what a fresh calculation would give.
2. A node's slack is exactly the delay that it can absorb before a deadline is missed.
3. A change report names every node whose times differ, once, and names no other.
4. Paths are listed from least slack to most, and every path through the chosen node is listed exactly once, with its true slack.
5. An edit revisits only the nodes that it affects, and stays quick however many other edges meet at them.
6. The first few paths of a new list come quickly, before any edit and after every one, however many edges meet at the nodes on them. Reading a few thousand edges at a node is fine. A short path that branches from a very long one may take time for the long one.
7. A graph or an edit that makes no sense is refused, and a refused edit changes nothing.

## Other rules
- An edit sets a delay, a release time or a deadline, and never changes the graph's shape.
- Only starts have release times, and only ends have deadlines. Each has to have one, and none is assumed.
- The limit on a delay is 2^62 over the number of nodes, however short the plan's paths are. A user who meets it can choose a coarser unit.
- A node is reported if its earliest or its latest time differs, even if both moved together and its slack is the same.
- In a report, a node comes after any that lead to it.
- If a batch sets the same value twice, the later edit wins, but both have to be valid.
- Two edges may join the same nodes. Paths that differ only in which of those they take are different paths.
- A node with no edges is a start and an end, and is a path by itself. A plan with no nodes is accepted, and has no paths.
- Paths with equal slack come in no promised order.
- If a plan has several faults, the `Problem` names just one of them.
