// Makes some searches that each take one of these amounts of work, and returns their total.
fn Costs.run(edit self, searches: Int, plain: Size, probing: Size) -> Int {
  var total = 0
  for _ in 0..searches {
    method = @next_method()
    work = if method is :probing { probing } else { plain }
    if method is not :uncounted { @add_search(work) }
    total += work
  }

  total
}

test "a run takes little more work than its quicker method would alone" {
  (plain, probing) = (each(40, 500, 20_000), each(10, 500, 20_000))
  var costs = Costs.new(may_probe: true)
  least = 20_000 * min(plain, probing)

  // While the stints are still doubling, each has a trial.
  expect costs.run(20_000, plain, probing) <= least + least / 20 + 15 * max(plain, probing)
}

test "a quick run never probes, and counts few of its searches" {
  var costs = Costs.new(may_probe: true)
  _ = costs.run(1000, plain: 20, probing: 1)
  expect costs.probing.searches == 1 and costs.plain.searches < 40
}

test "the method changes when the traffic does" {
  var costs = Costs.new(may_probe: true)
  _ = costs.run(10_000, plain: 20, probing: 20)
  for (plain, probing) in [(50_000, 10_000), (10_000, 50_000)] {
    _ = costs.run(100_000, plain, probing)
    expect costs.run(10_000, plain, probing) <= 10_000 * 10_500
  }
}
