import ./samples { logs_of }

fn listing(texts: [Str]) -> Text {
  story = Story.of(logs_of(texts))
  rows = story.timeline.order.lines.map(line => {
    "{story.logs.label(line)}@{story.timeline.times[line] / 1_000_000_000}"
  })

  rows.join(" ")
}

test "a reply no longer arrives before its request was sent" {
  expect listing(["10 send=q, 12 recv=r", "3 recv=q, 4 send=r, 11 idle"])
    == "a:1@10 b:1@10 b:2@10 b:3@11 a:2@12"
}

test "a clock that steps back doesn't reorder its own log" {
  expect listing(["9 one, 2 two", "5 other"]) == "b:1@5 a:1@9 a:2@9"
}

test "when every time is the same, the messages still decide" {
  expect listing(["1 recv=y", "1 recv=x send=y", "1 send=x"]) == "c:1@1 b:1@1 a:1@1"
}

test "a chain may pass through lines that send nothing" {
  all = logs_of(["5 send=q, 6 idle", "1 recv=q, 2 idle, 3 send=r", "9 idle, 9 recv=r"])
  story = Story.of(all)
  expect story.relations_to(3)
    == [:before, :independent, :before, :chosen, :after, :independent, :after]

  expect story.timeline.order.lines == [0, 2, 3, 4, 1, 5, 6]
  expect [1, 2, 3, 4, 5, 6].filter(place => story.follows(place, place - 1)) == [1, 2, 3, 6]
}

test "a line may follow one that's far above it, whatever lies between them" {
  story = Story.of(logs_of(["1 send=q, 3 idle", "2 idle, 4 recv=q, 5 send=r", "6 recv=r"]))
  expect story.timeline.order.lines == [0, 2, 1, 3, 4, 5]
  expect [1, 2, 3, 4, 5].filter(place => story.follows(place, above: 0)) == [2, 3, 4, 5]

  // These lines share a cause with a:2, but that's above it, and orders nothing.
  expect not story.follows(each(3, 4, 5), above: 2)
}

test "a retry's influence is followed through other machines and other retries" {
  relayed = logs_of(["1 send=q, 2 send=q", "1 send=r, 2 recv=q, 3 send=r", "4 recv=r"])
  story = Story.of(relayed)
  expect story.relations_to(1)
    == [:before, :chosen, :independent, :uncertain, :uncertain, :uncertain]
  expect story.relations_to(5) == [:uncertain, :uncertain, :before, :uncertain, :uncertain, :chosen]
}

test "a retry that's known to follow a receipt casts no doubt on it" {
  all = logs_of(["1 send=q, 2 idle, 3 recv=no, 4 send=q", "1 recv=q, 2 send=no"])
  expect Story.of(all).relations_to(4) == [:before, :independent, :after, :after, :chosen, :after]
}
