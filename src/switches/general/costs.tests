// Makes some searches that each take one of these amounts of work, and returns their total.
fn Costs.run(edit self, searches: Int, breadth_first: Size, probing: Size) -> Int {
  var total = 0
  for _ in 0..searches {
    @start_search()
    work = if @method is :probing { probing } else { breadth_first }
    if @is_counting { @add_search(work) }
    total += work
  }

  total
}

test "a run takes little more work than its quicker method would alone" {
  (breadth_first, probing) = (each(40, 500, 20_000), each(10, 500, 20_000))
  var costs = Costs.new(may_probe: true)
  least = 20_000 * min(breadth_first, probing)

  // While the stints are still doubling, each has a trial.
  expect costs.run(20_000, breadth_first, probing)
    <= least + least / 20 + 15 * max(breadth_first, probing)
}

test "a quick run never probes, and counts few of its searches" {
  var costs = Costs.new(may_probe: true)
  _ = costs.run(1000, breadth_first: 20, probing: 1)
  expect costs.probing.searches == 1 and costs.breadth_first.searches < 40
}

test "the method changes when the traffic does" {
  var costs = Costs.new(may_probe: true)
  _ = costs.run(10_000, breadth_first: 20, probing: 20)
  for (breadth_first, probing) in [(50_000, 10_000), (10_000, 50_000)] {
    _ = costs.run(100_000, breadth_first, probing)
    expect costs.run(10_000, breadth_first, probing) <= 10_000 * 10_500
  }
}
