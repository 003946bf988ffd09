// Says when a row is ranked. That goes by how many arcs it has, and by the layout:
//
//   Arcs            Packed          Loose
//   under 128       scanned         scanned
//   128 to 4,095    on trial        always ranked
//   4,096 or more   always ranked   always ranked
//
// A loose network has no bundles, so there a stage of parallel jobs relies on being ranked. A row
// that's on trial is ranked while that pays, which trials.stet decides.

import ./arcs { Arcs }

pub type Policy = scanned | on_trial | always_ranked

// A narrower row is about as quick to scan as to keep ranked.
pub const min_ranked = 128

// A narrower row takes only microseconds to scan, and always ranking it slows a dense plan.
pub const min_always_ranked = 4096

pub inline fn policy_for(inputs: Arcs, position: Int) -> Policy {
  proved require 0 <= position < inputs.rows()
  claim (result is :always_ranked) == must_be_ranked(inputs, position)
  claim never panics

  size = inputs.end(position) - inputs.start(position)
  if size < min_ranked { return :scanned }
  if size < min_always_ranked and inputs.layout is :packed { :on_trial } else { :always_ranked }
}

// The rest of this file is for proofs, and is never compiled.

pub spec fn must_be_ranked(inputs: Arcs, position: Int) -> Bool {
  inputs.size_at(position) >= if inputs.layout is :loose { min_ranked } else { min_always_ranked }
}
