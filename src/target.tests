test "a target is read to a millionth of a percent" {
  expect ["0%", "5%", "0.1%", "0.010%", "33.333333%", "007.5%", "100.000000%"].map(parse)
    == [0, 5_000_000, 100_000, 10_000, 33_333_333, 7_500_000, 100_000_000]
}

test "a wrong target is refused" {
  expect parse(each("", "%", "0.1", "5%%", "5 %", " 5%", ".5%", "5.%", "1.2.3%", "1,5%")) is none
  expect parse(each("-0%", "+5%", "5.-1%", "5.+1%", "1e1%", "1_0%", "NaN%", "0.1000000%")) is none
  expect parse(each("101%", "100.000001%", "9223372036854775807%", "99999999999999999999%")) is none
}

test "a target is met exactly, and not as it would be printed" {
  expect most_lost(33_333_333, 3) == 0 and most_lost(33_333_334, 3) == 1
  expect most_lost(2_500_000, 2000) == 50 and most_lost(2_500_000, 1999) == 49
  expect most_lost(1, 1_000_000_000) == 10 and most_lost(all_packets, 1 << 56) == 1 << 56
  expect most_lost(0, 1_000_000_000) == 0
}
