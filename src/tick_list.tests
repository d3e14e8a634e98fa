test "numbers, ranges and repeats" {
  expect parse("7", 99, 6) == [7]
  expect parse("4,1,99", 99, 6) == [4, 1, 99]
  expect parse("2..4,9x3", 99, 6) == [2, 3, 4, 9, 9, 9]
  expect parse("10..35:10x2", 99, 6) == [10, 10, 20, 20, 30, 30]
}

test "a wrong list is refused" {
  expect parse(each("", "1,", ",1", "a", "-1", "1.5", "1..", "..2", "1:2", "1x", "1 2"), 99, 6)
    is none
  expect parse(each("0", "100", "3..2", "1..100", "1..4:0", "1x0"), 99, 6) is none
  expect parse(each("1..7", "1x7", "1x6,2", "1x99999999999999999999"), 99, 6) is none
}

expect format([1, 1, 1, 2, 3, 4, 4]) == "1x3,2,3,4x2"

type Digit = Int where 1 <= it <= 9

test "what's written is read back" (first: Digit, rest: List<Digit>) {
  numbers = ([first].list() + rest).map(digit => Int(digit))
  expect parse(format(numbers), 9, numbers.size) == numbers
}
