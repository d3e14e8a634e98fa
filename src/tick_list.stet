// The notation for coil lengths and packet lengths on the command line, as in 1,2,4x3,8..32:8.

// Items are separated by commas. Each is N, FROM..TO or FROM..TO:STEP, and xCOUNT after it repeats
// it. Returns none unless there are at most `max_count` numbers, each from 1 to `max_value`.
pub fn parse(text: Str, max_value: Size, max_count: Size) -> List<Int>? {
  var numbers = List<Int>()
  for item in text.split(',') {
    (range, count_text) = item.cut('x')
    (bounds, step_text) = range.cut(':')
    (first_text, last_text) = bounds.cut_text("..")
    if step_text is not none and last_text is none { return none }

    first = try number_between(first_text, 1, max_value)
    last = try number_between(last_text else first_text, first, max_value)
    step = try number_between(step_text else "1", 1, max_value)
    count = try number_between(count_text else "1", 1, max_count)
    for number in first..=last by step {
      if numbers.size + count > max_count { return none }
      numbers.grow_by(count, number)
    }
  }

  numbers
}

// Writes the numbers in their order, with each run of repeats gathered and no ranges.
pub fn format(numbers: [Int]) -> Text {
  numbers
    .chunks_by(number => number)
    .map(run => if run.size == 1 { "{run[0]}" } else { "{run[0]}x{run.size}" })
    .join(",")
}

fn number_between(text: Str, low: Int, high: Int) -> Int? {
  number = try text.parse_digits(10)
  if low <= number <= high { number } else { none }
}
