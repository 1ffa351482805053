import ./samples { logs_of }

fn links_of(texts: [Str]) -> Links { link(logs_of(texts).lines) }

test "a line's causes are the line above it and the sends that it receives" {
  expect links_of(["1 send=q, 2 recv=r", "3 recv=q, 4 send=r"]).causes == [[], [0, 3], [0], [2]]
}

test "a broadcast has many receipts, and a lost message has none" {
  expect links_of(["1 send=all send=lost", "1 recv=all", "1 recv=all"]).causes == [[], [0], [0]]
}

test "a receipt with no send forces nothing" {
  expect links_of(["1 send=m", "2 recv=x"]).causes == [[], []]
}

test "only the first send of a retried message surely came first" {
  expect links_of(["1 send=m, 2 send=m", "3 recv=m"]).causes == [[], [0], [0]]
}

test "two machines can't send the same identifier" {
  expect links_of(["1 send=m", "2 recv=m", "3 send=m"]) fails TwoSenders { first: 0, second: 2, .. }
}

test "a second sender is refused wherever its word stands, and with no receipt" {
  expect links_of(["1 send=x send=m, 2 send=m", "3 send=y, 4 send=z send=m"]) fails TwoSenders {
    first: 0,
    second: 3,
    ..,
  }
}
