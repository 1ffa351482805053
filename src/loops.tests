import ./order { Loop }
import ./samples { logs_of }
import ./story { Story }

fn loop_in(texts: [Str]) -> Text {
  all = logs_of(texts)
  _ = Story.of(all) catch Loop(found) { return found.lines.map(line => all.label(line)).join(" ") }
  "no loop"
}

test "a loop leaves out the lines between a receipt and a send" {
  expect loop_in(["1 recv=y, 2 idle, 3 idle, 4 send=x", "1 idle, 2 recv=x, 3 idle, 4 send=y"])
    == "a:1 a:4 b:2 b:4"
}

test "a loop leaves out a round trip that has no part in the contradiction" {
  expect loop_in(["1 recv=y, 2 send=q, 3 recv=r, 4 send=x", "1 recv=x send=y", "1 recv=q send=r"])
    == "a:1 a:4 b:1"
}

test "a machine can contradict itself" {
  expect loop_in(["1 recv=m, 2 idle, 3 send=m"]) == "a:1 a:3"
  expect loop_in(["1 idle, 2 send=m recv=m"]) == "a:2"
  expect loop_in(["1 send=m, 2 recv=m"]) == "no loop"
}

test "a loop that visits a machine twice gives way to a smaller one" {
  all = logs_of(["1 recv=w send=x, 2 recv=y send=z", "1 recv=z send=w, 2 recv=x send=y"])
  expect shortened(all.lines, [0, 3, 1, 2]) == [0, 1, 2]
  expect shortened(all.lines, [1, 2, 0, 3]) == [0, 1, 2]
}

test "a loop leaves out a detour that returns to the same line" {
  all = logs_of(["1 recv=y recv=r send=q send=x", "1 recv=q send=r", "1 recv=x send=y"])
  expect shortened(all.lines, [0, 1, 0, 2]) == [0, 2]
}
