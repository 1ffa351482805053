test "a line waits for its causes, and the rest keep their order" {
  expect causal_order([[], [0, 3], [0], [2]]) == Order { lines: [0, 2, 3, 1], places: [0, 3, 1, 2] }
  expect causal_order([[], [], []]).lines == [0, 1, 2]
  expect causal_order([]).lines.is_empty()
}

fn loop_in(causes: [List<Size>]) -> List<Size> {
  _ = causal_order(causes) catch Loop(found) { return found.lines }
  []
}

test "a loop leaves out the lines that only wait for it" {
  expect loop_in([[1], [3], [1], [2]]) == [2, 3, 1]
  expect loop_in([[], [0, 1]]) == [1]
}

test "a long chain doesn't overflow the stack" {
  count = 100_000
  causes = List<List<Size>>.filled_by(count, line => if line + 1 < count { [line + 1] } else { [] })
  expect causal_order(causes).places[0] == count - 1
}
