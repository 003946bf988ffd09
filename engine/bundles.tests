import ./degrees { count_degrees }
import /tests/helpers { ladder }

// Nodes 0 and 1, with these many edges and jobs between them. The later ones are longer.
fn stage(edges: Size, jobs: Size) -> Plan {
  var plan = ladder(1, List.filled_by(edges, delay => delay), 0, 0)
  for delay in 0..jobs {
    job = plan.add_node()
    plan.add_edge(0, job, delay)
    plan.add_edge(job, 1, 100)
  }

  plan
}

test "edges and jobs form separate bundles, if there are enough of them" {
  (edges, jobs) = (each(15, 16), each(15, 16))
  plan = stage(edges, jobs)
  found =
    find_bundles(plan, count_degrees(plan)).map(bundle => (bundle.jobs.size, bundle.longest()))
  expect found.has((0, 15)) == (edges == 16) and found.has((16, 115)) == (jobs == 16)
  expect found.size == Int(edges == 16) + Int(jobs == 16)
}

test "a bundle follows an edit to its longest strand" {
  var plan = stage(0, 16), bundles = find_bundles(plan, count_degrees(plan))
  plan.edges[31].delay = 0
  bundles[0].update(plan, 15)
  expect bundles[0].longest() == 114
}

test "stand-ins take the place of the strands" {
  plan = stage(16, 16)
  var degrees = count_degrees(plan), order = [u32(0)] + List.filled_by(16, job => u32(job + 2))
  add_stand_ins(find_bundles(plan, degrees), edit degrees, edit order)
  expect order == [0, 18, 19] and degrees.outputs[0] == 2 and degrees.inputs[1] == 2
}
