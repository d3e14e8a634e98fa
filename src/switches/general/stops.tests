import ../../helpers { new_design }

test "two laps of 100 or 400 ticks" {
  stops = Stops.new(new_design([100, 400], 2))
  expect stops.step == 100
  expect stops.fewest_laps == [0, 1, 2, 3, 1, 2, 3, 3, 2]
  expect stops.next_within_limit == [0, 1, 2, 4, 4, 5, 8, 8, 8]
  expect [-3, 1, 2, 4, 5, 9].map(steps => stops.first_coil_covering(steps)) == [0, 0, 1, 1, 2, 2]
  expect [0, 1, 200, 201, 501, 801].map(delay => stops.first_from(delay)) == [0, 1, 2, 4, 8, none]
}

test "with no coils or no laps there's no delay" {
  (coils, laps) = each((List<model.CoilDelay>(), 3), ([5], 0))
  stops = Stops.new(new_design(coils, laps))
  expect stops.first_from(0) == 0
  expect stops.first_from(1) is none
}
