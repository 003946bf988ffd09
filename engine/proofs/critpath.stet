// The private lemmas behind the claims in critpath.stet, which turn what the engine claims of a
// report into the terms of guarantees.stet.

part of critpath

proof fn report_is_exact(changes: [Change], before: Schedule, after: Schedule) {
  require is_exact(changes, before.timing, after.timing)
  require plans.has_same_nodes(before.plan(), after.plan())
  claim is_exact_report(changes, before, after)

  prove every change in changes { plans.is_node(after.plan(), change.node) } by {
    if not plans.is_node(after.plan(), change.node) {
      removed_node_rests(before.timing, change.node)
      removed_node_rests(after.timing, change.node)
    }
  }
}

proof fn report_follows_paths(changes: [Change], was: Timing, now: Timing) {
  require is_exact(changes, was, now)
  claim follows_paths(changes, now.network.plan)

  paths_rise_in_rank(now)
}

// `loose` is the timing that the batch was made on, which may have been laid out for it.
proof fn effects_are_exact(effects: [Effect], before: Schedule, loose: Timing, after: Schedule) {
  require loose.network.plan == before.plan() and are_exact(effects, loose, after.timing)
  claim are_exact_effects(effects, before, after) and effects_follow_paths(effects, after.plan())

  prove every node in 0..before.plan().nodes.size {
    not before.has_node(node) or loose.has_times(node, before.times(node))
  } by {
    if before.has_node(node) {
      lengths_agree(before.timing, loose, :forward, node)
      lengths_agree(before.timing, loose, :backward, node)
    }
  }

  paths_rise_in_rank(after.timing)
}

// A report is in the order of the ranks, so by this it's in the order of each path too.
proof fn paths_rise_in_rank(timing: Timing) {
  spec network = timing.network
  claim every path: Path {
    every later, to in path.nodes {
      every earlier in 0..later {
        if answers.is_path(network.plan, path) {
          network.rank(path.nodes[earlier]) < network.rank(to) and plans.is_node(network.plan, to)
        }
      }
    }
  } by {
    path_moves_on(timing, path, earlier, later)
  }
}
