// Lists paths from least slack to most.

import ./answers { Path, is_path }
import ./proofs/branches { about_branch, spent_branches_have_all }
import ./network { about_position }
import ./plan { Plan, is_node }
import ./timing { Timing, about_end, end_is_ranked }
import ./trails { Trails }
import ./ways { Search, path_has_a_way, path_has_one_way, way_has_one_path }

// An iterator, which works out each path when it's asked for it. It borrows its schedule.
pub type Paths { trails: Trails, pub readonly listed: ProofOnly<List<Path>> = proof_only([]) }
  claim @trails.is_resting() and @listed.size == @trails.branches.size
  claim every at, path in @listed {
    @trails.search().spells(@trails.branches[at].way(), path) and path.slack <= @trails.slack
  }

// Lists the paths through a node, or if there's none, all of the plan's.
pub fn of_timing(timing: Timing, through: Int?) -> Paths {
  proved require if through is some(node) { is_node(timing.network.plan, node) }
  claim never panics

  Paths { trails: Trails.new(Search.new(timing, through)) }
}

pub Paths is Iterator {
  // Returns the tightest path that hasn't been listed, or none if they all have.
  fn next(edit self) -> Path? {
    claim never panics
    claim terminates
    claim @plan() == (old self).plan() and @chosen() == (old self).chosen()
    claim if result is some(path) {
      @listed == old @listed + [path]
        and @is_wanted(path)
        and every earlier in old @listed { earlier != path and earlier.slack <= path.slack }
    } else {
      @listed == old @listed and every path: Path {
        if @is_wanted(path) { @listed.has(path) }
      }
    }

    claim if (old @listed).is_empty() and @chosen().size == 1 {
      result is some(path) and path.slack == (old self).slack_at(@chosen()[0])
    }

    proof chosen_are_hubs(self)
    proof only_hub_is_tightest(self)
    slack = @trails.advance() else {
      prove every path: Path {
        if @is_wanted(path) { @listed.has(path) }
      } by {
        path_was_listed(self, path)
      }

      return none
    }

    path = @trails.write_out(slack)
    prove every at, earlier in @listed { earlier != path } by {
      paths_differ(@trails, at, @listed.size, path)
    }

    @listed = proof_only(@listed + [path])
    path
  }
}

// The rest of this file is for proofs, and is never compiled.

pub spec fn Paths.plan(self) -> Plan { @trails.search().plan() }

// The nodes whose paths are listed. That's the one that was asked for, or else the ends.
pub spec fn Paths.chosen(self) -> [Int] {
  search = @trails.search()
  if search.through is some(node) {
    [node]
  } else {
    ends_before(search.plan(), search.plan().nodes.size)
  }
}

spec fn ends_before(plan: Plan, count: Int) -> [Int] {
  decreases max(count, 0)
  claim every node in result {
    0 <= node < min(count, plan.nodes.size) and plan.nodes[node].deadline is not none
  }

  claim every node in 0..min(count, plan.nodes.size) {
    plan.nodes[node].deadline is none or result.has(node)
  }

  if count <= 0 { return [] }
  earlier = ends_before(plan, count - 1)
  if plan.nodes.get(count - 1) is some(last) and last.deadline is not none {
    earlier + [count - 1]
  } else {
    earlier
  }
}

pub spec fn Paths.slack_at(self, node: Int) -> Int {
  timing = @trails.search().timing
  -(timing.length(:forward, node) + timing.length(:backward, node))
}

// Whether this is one of the paths that are to be listed.
pub spec fn Paths.is_wanted(self, path: Path) -> Bool {
  is_path(@plan(), path) and any node in path.nodes { @chosen().has(node) }
}

proof fn chosen_are_hubs(paths: Paths) {
  claim every node: Int {
    paths.chosen().has(node) == paths.trails.search().is_hub(node)
  }
}

proof fn only_hub_is_tightest(paths: Paths) {
  spec search = paths.trails.search()
  claim if paths.chosen().size == 1 {
    search.has_paths() and search.least_slack() == paths.slack_at(paths.chosen()[0])
  }

  if search.through is not none or paths.chosen().size != 1 { return }
  (timing, node) = (search.timing, paths.chosen()[0])
  end_is_ranked(timing, node)
  about_end(timing, timing.ends.top())
  about_position(timing.network, timing.ends.position(timing.ends.top()))
}

proof fn paths_differ(trails: Trails, earlier: Int, later: Int, path: Path) {
  require 0 <= earlier < later < trails.branches.size

  spec search = trails.search()

  require search.spells(trails.branches[later].way(), path)

  claim not search.spells(trails.branches[earlier].way(), path)

  about_branch(search, trails.branches, later)
  path_has_one_way(search, trails.branches[later].way(), path)
  if search.spells(trails.branches[earlier].way(), path) {
    path_has_one_way(search, trails.branches[earlier].way(), path)
  }
}

proof fn path_was_listed(paths: Paths, path: Path) {
  spec search = paths.trails.search()

  require paths.trails.is_exhausted() and search.is_wanted(path)

  claim paths.listed.has(path)

  way = search.way_for(path)
  path_has_a_way(search, path)
  spent_branches_have_all(search, paths.trails.branches, way)
  at = paths.trails.branches.find_where(branch => branch.way() == way) else return
  way_has_one_path(search, way, path, paths.listed[at])
}
