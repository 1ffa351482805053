part of history

proof fn loop_is_impossible(lines: [Line], moments: [Int], steps: [Size]) {
  require has_one_sender_each(lines), is_possible(lines, moments)
  claim not is_contradiction(lines, steps)

  if is_contradiction(lines, steps) {
    chain_came_first(lines, moments, steps.map(step => Int(step)) + [steps[0]], steps[0], steps[0])
  }
}

proof fn chained_came_first(lines: [Line], moments: [Int], from: Int, to: Int) {
  require has_one_sender_each(lines), is_possible(lines, moments)
  claim if is_chained(lines, from, to) { moments[from] < moments[to] }

  prove every chain: Chain {
    if is_chain(lines, chain.lines, from, to) {
      0 <= from < moments.size and 0 <= to < moments.size and moments[from] < moments[to]
    }
  } by {
    chain_came_first(lines, moments, chain.lines, from, to)
  }
}

proof fn chain_came_first(lines: [Line], moments: [Int], steps: [Int], from: Int, to: Int) {
  require has_one_sender_each(lines), is_possible(lines, moments), is_chain(lines, steps, from, to)
  claim 0 <= from < moments.size and 0 <= to < moments.size and moments[from] < moments[to]
  decreases steps.size

  // This is the step that needs each message to have one sender.
  evidence_came_first(lines, moments, from, steps[1])
  if steps.size > 2 { chain_came_first(lines, moments, steps[1..], steps[1], to) }
}

// Whichever send a receipt answered, it's on the same machine as the first, and no earlier.
proof fn evidence_came_first(lines: [Line], moments: [Int], first: Int, second: Int) {
  require has_one_sender_each(lines), is_possible(lines, moments), is_evidence(lines, first, second)
  claim moments[first] < moments[second]
}
