# The engine
This folder does the work behind critpath.stet. Users of the package can't import it.

## Where to begin
Read these five in order. `stet doc FILE --code` prints a file without its proofs.

1. plan.stet has the graph as its user describes it, and the rules that it has to keep.
2. network.stet has that graph laid out for speed.
3. sweep.stet keeps the longest route to each node in one direction. A forward sweep gives the earliest times, and a backward one the latest.
4. timing.stet holds a network and its two sweeps. Follow an edit of numbers through `Timing.apply`, and then an edit of the shape through `Timing.revise`.
5. paths.stet and then trails.stet list the paths.

## Words
| Word | What it means |
|-|-|
| node, edge | These are the user's, and are known by the numbers that the user sees. |
| position | The engine's own number for a node, which indexes its tables. A node keeps it until the schedule is laid out again. |
| link | An edge between two positions. It has its edge's number, and the links of stand-ins are numbered after those. |
| arc | A link as it's seen from one of its two positions. Its index in the lists of arcs is its *slot*. |
| row | All the arcs on one side of one position. Its *inputs* are the row by which a walk reaches it, and its *outputs* the row by which the walk leaves. |
| rank | A position's place in the *lineup*, which is an order in which every link leads onward. |
| turn | A rank counted from where a walk begins. Going forward it's the rank itself, and going backward it's counted from the other end. |
| ranking | A heap that keeps the longest of some items at hand. A *ranked* row has one. This has nothing to do with a position's rank. |
| length | Going forward, a route's release time plus its delays. Going backward, its delays less its deadline. The longest route is always the tightest. |
| bundle | Many parallel *strands* between two nodes. A strand is an edge, or a *job*, which is a node with one edge in and one out. The sweeps see one *stand-in* position for them all, so those jobs have no positions and those edges have no links. |
| layout | A *packed* network has bundles, and its positions are their own ranks. A *loose* one has no bundles, and can change its shape. README.md at the top calls packed the first layout. |

## The files
| Job | Files |
|-|-|
| What goes in and comes out | plan, revision, answers |
| Making a network | network, laying_out, checks, degrees, order, bundles, seating, arcs, threads |
| Keeping times current | timing, sweep, walks, worklist, ends, ranking |
| Rows with many arcs | row_policy, ranked_rows, trials |
| Setting numbers | number_edits |
| Changing the shape | proposal, delay_bounds, shifts, lineup, reshaping |
| Reports | report, draft, effects |
| Taking an edit back | undo |
| Listing paths | paths, trails, queue, routes, ways, forks, input_tree |

A file's definitions and lemmas are at its end, or in proofs/ under its name. proofs/ is only for the prover.

## Tests
A module's own tests are beside it, in a .tests file. The rest are outside this folder:
- tests/ tests the package as a user sees it. It compares the answers with those of tests/model.tests, which walks every path, and of tests/plain, which is a slower engine. Keep those two, and every spec function, separate from the code that they check.
- test/ has scripts that run large plans and time long series. `stet test --scripts` runs them.
- Helpers are in tests/helpers.stet if scripts need them too, and otherwise in samples.tests, opening.tests and comparisons.tests. What only scripts need is in test/tools.
