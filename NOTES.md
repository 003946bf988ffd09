# Notes

## Open questions
None.

## Rules that must always hold
1. After any series of edits, every earliest time, latest time, slack and path is what a fresh calculation would give.
2. A node's slack is exactly the delay that it can absorb before a deadline is missed.
3. A report names every node that was added or removed or whose times differ, once, and names no other.
4. Paths are listed from least slack to most, and every path through the chosen node is listed exactly once, with its true slack.
5. An edit revisits only the nodes that it affects, and stays quick however many other edges meet at them. It may read all the edges by which a move could spread, and those of a node that it removes. It may read a few thousand edges at a few nodes, but not at each of a thousand nodes, edit after edit. Ruling out a loop may take time for the nodes that new edges lead on to, where they join two old nodes, directly or by way of new ones. An occasional edit of the plan's shape may take as long as making a schedule, if a long series is quick on average, whatever the plan's size.
6. The first few paths of a new list come quickly, before any edit and after every one, however many edges meet at the nodes on them. Reading a few thousand edges at a node is fine. A short path that branches from a very long one may take time for the long one.
7. A plan or a batch is accepted exactly when it keeps to the rules. One that's refused changes nothing, and uses up no numbers, and the reason given is true of it.
8. A number never comes to mean another node or edge.
9. A program that only sets numbers goes on working as it's written, with the same answers, in about the same time and memory, whichever call it uses. A batch that only sets delays, release times and deadlines isn't an edit of the shape, and nor is an empty one. Whether it's accepted, refused or taken back, later edits stay as quick as before. Making a schedule of a dense plan may take the extra time and memory that README.md gives. Setting numbers may be slower once a schedule has been given an edit of its shape, even a refused one, and paths of equal slack may then change places.
10. Once an edit is taken back, every time, slack and path is what it was before the edit. What it added is gone, and what it removed is back under the number that it had.
11. The report of taking back names exactly the nodes that came back, went or changed.
12. Taking back is about as quick as making the opposite edit by hand.
13. Taking back is refused, and changes nothing, if it would bring back a delay beyond the limit.
14. No time that a user would write for "very early" or "very late" is taken for anything else.

## Other rules
- A new node or edge takes the next number that has never been used, even if its own batch goes on to remove it. One that's removed is treated like any other that doesn't exist.
- Only the last accepted edit can be taken back, and only once. A batch is one edit, and so is an edit that changed nothing, or an empty batch. With nothing to take back, the answer is `none`, and not an empty report.
- Taking back gives no numbers back. The nodes and edges that go are removed ones from then on, and count toward the limit on a delay.
- When its turn comes, an edit has to name things that exist and have its values in range. Loops, starts and ends are judged on the plan that the whole batch leaves.
- Taking away a release time or a deadline that isn't there does nothing. A batch that takes one away counts as an edit of the shape, whether it's there or not.
- Only starts have release times, and only ends have deadlines. Each has to have one, and none is assumed.
- The limit on a delay is 2^62 over the number of nodes, removed ones included, however short the plan's paths are. A batch that adds nodes is refused if it leaves any delay beyond the new limit. A user who meets it can choose a coarser unit.
- A node is reported if its earliest or its latest time differs, even if both moved together and its slack is the same.
- A node that one batch both adds and removes isn't reported.
- In a report, a node that remains comes after any that now lead to it.
- If a batch sets the same value twice, the later edit wins, but both have to be valid.
- Two edges may join the same nodes. Paths that differ only in which of those they take are different paths.
- A node with no edges is a start and an end, and is a path by itself. A plan with no nodes is accepted, and has no paths.
- Paths with equal slack come in no promised order.
- If a plan has several faults, the `Problem` names just one of them.
