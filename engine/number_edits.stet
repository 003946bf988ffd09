// Sets a delay, a release time or a deadline in a network of either layout.

part of network

// A link, with its delays before and after an edit.
pub data EditedArc { link: Int, from: Int, to: Int, before: Int, after: Int }

// This, `set_release` and `set_deadline` each make an edit that `check_edit` has passed.
pub fn Network.set_delay(edit self, number: Int, delay: Int) -> EditedArc {
  proved require is_valid_edit(@plan, :delay(number, delay))
  claim @plan == edited(old @plan, :delay(number, delay)) and @has_structure_of(old self)
  claim result.leads(old @core, @core)
  claim keeps_jobs(old @bundles, @bundles, @seat_of_edge(number))
  claim never panics

  proof about_edge(self, number)
  if @seat_of_edge(number) is some(seat) { return @set_strand_delay(number, delay, seat) }

  link = link_of(@plan.edges[number], @positions)
  arc = EditedArc { link: number, from: link.from, to: link.to, before: link.delay, after: delay }
  @plan.edges[number].delay = delay
  if @layout is :loose { @delay_bounds.update(@plan.edges, number, arc.before) }
  set_arcs(edit @incoming, edit @outgoing, edit @core, arc)
  proof edit_keeps_seating(old self, :delay(number, delay), @plan, @bundles)

  arc
}

inline fn Network.set_strand_delay(edit self, number: Int, delay: Int, seat: Seat) -> EditedArc {
  proved require is_valid_edit(@plan, :delay(number, delay)) and @seat_of_edge(number) == seat
  claim @plan == edited(old @plan, :delay(number, delay)) and @has_structure_of(old self)
  claim result.leads(old @core, @core)
  claim keeps_jobs(old @bundles, @bundles, seat)
  claim never panics

  proof about_strand(self, seat.bundle, seat.strand)
  proof about_bundle(self, seat.bundle)
  (from, to) = (@stand_in(seat.bundle), @positions[@bundles[seat.bundle].to])
  before = @bundles[seat.bundle].longest()
  @plan.edges[number].delay = delay
  @bundles[seat.bundle].update(@plan, seat.strand)
  link = @plan.edges.size + 2 * Int(seat.bundle) + 1
  arc = EditedArc { link, from, to, before, after: @bundles[seat.bundle].longest() }
  set_arcs(edit @incoming, edit @outgoing, edit @core, arc)
  proof edit_keeps_seating(old self, :delay(number, delay), @plan, @bundles)
  prove every at, bundle in @bundles { bundle.is_current(@plan) } by {
    other_strands_stay(old self, number, delay, at)
  }

  arc
}

fn set_arcs(edit incoming: Arcs, edit outgoing: Arcs, edit core: ProofOnly<Plan>, arc: EditedArc) {
  proved require incoming.holds(core.edges, :forward) and outgoing.holds(core.edges, :backward)
  proved require 0 <= arc.to < incoming.rows() and 0 <= arc.from < outgoing.rows()
  proved require core.edges.get(arc.link) == Edge { from: arc.from, to: arc.to, delay: arc.before }
  claim incoming.holds(core.edges, :forward) and outgoing.holds(core.edges, :backward)
  claim incoming.has_rows_of(old incoming) and outgoing.has_rows_of(old outgoing)
  claim arc.leads(old core, core)
  claim never panics

  incoming.set_delay(arc.to, arc.link, arc.after, proof_only(core.edges), :forward)
  outgoing.set_delay(arc.from, arc.link, arc.after, proof_only(core.edges), :backward)
  core = proof_only(edited(core, :delay(arc.link, arc.after)))
}

pub fn Network.set_release(edit self, node: Int, time: Int) {
  proved require is_valid_edit(@plan, :release(node, time))
  claim @plan == edited(old @plan, :release(node, time)) and @has_structure_of(old self)
  claim @positions[node] < @nodes.size and is_origin((old @core).nodes[@positions[node]], :forward)
  claim @core == edited(old @core, :release(@positions[node], time))
  claim identical(@bundles, old @bundles)
  claim never panics

  @plan.nodes[node].release = time
  @core = proof_only(edited(@core, :release(@positions[node], time)))
}

pub fn Network.set_deadline(edit self, node: Int, time: Int) {
  proved require is_valid_edit(@plan, :deadline(node, time))
  claim @plan == edited(old @plan, :deadline(node, time)) and @has_structure_of(old self)
  claim @positions[node] < @nodes.size and is_origin((old @core).nodes[@positions[node]], :backward)
  claim @core == edited(old @core, :deadline(@positions[node], time))
  claim identical(@bundles, old @bundles)
  claim never panics

  proof about_node(self, node)
  @plan.nodes[node].deadline = time
  @core = proof_only(edited(@core, :deadline(@positions[node], time)))
}
