# Notes

## Open questions
None.

## Rules that must always hold
1. After any series of edits, every earliest time, latest time, slack and path is what a fresh calculation would give. Once an edit is taken back, they're what they were before it: what it added is gone, and what it removed is back under the number that it had.
2. A node's slack is exactly the delay that it can absorb before a deadline is missed.
3. The report of an edit, or of taking one back, names every node that came or went or whose earliest or latest time differs, once, and names no other.
4. Paths are listed from least slack to most, and every path through the chosen node is listed exactly once, with its true slack.
5. An edit revisits only the nodes that it affects, and stays quick however many other edges meet at them. Taking back is about as quick as making the opposite edit by hand.
   - An edit may read all the edges by which a move could spread, and those of a node that it removes.
   - It may read a few thousand edges at a few nodes, but not at each of a thousand nodes, edit after edit.
   - Ruling out a loop may take time for the nodes that new edges lead on to, where they join two old nodes, directly or by way of new ones.
   - An occasional edit of the plan's shape may take as long as making a schedule, if a long series is quick on average, whatever the plan's size.
6. The first few paths of a new list come quickly, before any edit and after every one, however many edges meet at the nodes on them. Reading a few thousand edges at a node is fine. A short path that branches from a very long one may take time for the long one.
7. A plan or a batch is accepted exactly when it keeps to the rules, and taking back is refused if it would bring back a delay beyond the limit. A refusal changes nothing and uses up no numbers, and the reason given is true.
8. A number never comes to mean another node or edge.
9. Setting numbers gives the same times, reports and paths, in about the same time and memory, whichever call is used. A batch that only sets delays, release times and deadlines isn't an edit of the shape, and nor is an empty one. Whether it's accepted, refused or taken back, later edits stay as quick as before.
   - Making a schedule of a dense plan may take the extra time and memory that README.md gives.
   - Setting numbers may be slower once a schedule has been given an edit of its shape, even a refused one, and paths of equal slack may then change places.
10. No time that a user would write for "very early" or "very late" is taken for anything else.

## Other rules
- A new node or edge uses up its number even if its own batch goes on to remove it. One that's removed is treated like any other that doesn't exist.
- A batch that takes away a release time or a deadline counts as an edit of the shape, whether that time is there or not.
- If a batch sets the same value twice, the later edit wins, but both have to be valid.
- Two edges may join the same nodes. Paths that differ only in which of those they take are different paths.
- A node with no edges is a start and an end, and is a path by itself. A plan with no nodes is accepted, and has no paths.
- Paths with equal slack come in no promised order.
- If a plan or a batch has several faults, the `Problem` names just one of them, and `apply` and `revise` may name different ones.
