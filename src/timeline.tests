fn timeline_of(causes: [List<Size>], logged: [Time]) -> Timeline {
  Timeline.of(causes, logged, order.causal_order(causes))
}

test "a slow clock is nudged to the send's time, until it has caught up" {
  timeline = timeline_of([[3], [0], [1], []], [1, 2, 9, 5])
  expect timeline.times == [5, 5, 9, 5]
  expect timeline.order.lines == [3, 0, 1, 2]
}

test "a nudge is passed along a chain, and the latest cause decides" {
  expect timeline_of([[1, 3], [2], [], []], [0, 1, 7, 4]).times == [7, 7, 7, 4]
}

test "lines with no causes are sorted by the times that they have" {
  timeline = timeline_of([[], [], []], [3, -1, 3])
  expect timeline.times == [3, -1, 3] and timeline.order.lines == [1, 0, 2]
}
