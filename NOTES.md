# Notes

## Open questions
- **Can an edit change the graph's shape?** SPEC.md speaks only of delays changing. Here an edit sets a delay, a release time or a deadline. To add or remove a node or an edge, make a new schedule.
- **Can a node in the middle have a release time or a deadline?** SPEC.md puts them at starts and ends, so they're refused anywhere else. Every start and every end has to have one, and none is assumed.
- **Does asking for the critical path have to be quick after every edit, in any plan?** SPEC.md says only that paths are listed lazily. Here each new list traces its first path afresh, and reads every edge of the nodes on it, apart from parallel edges and jobs. A tuner that asks after each of 100,000 edits, where a million branches meet, waits several minutes.
- **Is the limit on a delay high enough?** SPEC.md gives none. Here it's 2^62 over the number of nodes, however short the plan's paths are. With a million nodes and times in nanoseconds, a delay of more than 76 minutes is refused.

## Rules that must always hold
1. After any series of edits, every earliest time, latest time and slack is what a fresh calculation would give.
2. A node's slack is exactly the delay that it can absorb before a deadline is missed.
3. A change report names every node whose times differ, once, and names no other.
4. Paths are listed from least slack to most, and every path through the chosen node is listed exactly once.
5. An edit revisits only the nodes that it affects, and stays quick however many other edges meet at them. The first few paths come without working out the rest.
6. A graph or an edit that makes no sense is refused, and a refused edit changes nothing.

## Other rules
- A node is reported if its earliest or its latest time differs, even if both moved together and its slack is the same.
- In a report, a node comes after any that lead to it.
- If a batch sets the same value twice, the later edit wins, but both have to be valid.
- Two edges may join the same nodes. Paths that differ only in which of those they take are different paths.
- A node with no edges is a start and an end, and is a path by itself. A plan with no nodes is accepted, and has no paths.
- Paths with equal slack come in no promised order.
- If a plan has several faults, the `Problem` names just one of them.
