expect read_list("1.25, .9\n2") == [1.25, 0.9, 2]
expect read_list(each("3x1.5 2", "3 x 1.5, 2", "3 × 1.5 2", " 3X  1.5 2 ")) == [1.5, 1.5, 1.5, 2]
expect read_list("0.01 50") == [0.01, 50]
expect read_list("500x1").size == 500

expect read_list(" ") fails ListProblem.empty
expect read_list(each("500x1 2", "9223372036854775807x1")) fails ListProblem.too_many

test "a weight is never guessed at or rounded" {
  entry =
    each("1,5", "1.255", "0", "-1", "50.01", "0x1", "-2x1", "1.5x2", "2x", "x2", "2x2x2", "lb", ".")
  expect read_list(entry) fails problem and problem == :unreadable(entry)
}

test "a list reads back as it was written" (first: Weight, runs: List<(u8, Weight)>) {
  var text = "{first}", expected: List<Weight> = [first]
  for (extra, weight) in runs {
    count = Int(extra % 4) + 1
    text.add(", {count} x {weight}")
    for _ in 0..count { expected.push(weight) }
  }

  if expected.size <= 500 {
    expect read_list(text) == expected
  } else {
    expect read_list(text) fails ListProblem.too_many
  }
}

expect read_list("1\u{a0}1\u{a0}1") == [1, 1, 1]
