part of history

proof fn loop_is_impossible(lines: [Line], moments: [Int], steps: [Size]) {
  require has_one_sender_each(lines), is_possible(lines, moments)
  claim not is_contradiction(lines, steps)

  if is_contradiction(lines, steps) {
    chain_came_first(lines, moments, steps.map(step => Int(step)) + [steps[0]], steps[0], steps[0])
  }
}

proof fn chained_came_first(lines: [Line], moments: [Int], from: Int, to: Int) {
  require has_one_sender_each(lines), is_possible(lines, moments)
  claim if is_chained(lines, from, to) { moments[from] < moments[to] }

  prove every chain: Chain {
    if is_chain(lines, chain.lines, from, to) {
      0 <= from < moments.size and 0 <= to < moments.size and moments[from] < moments[to]
    }
  } by {
    chain_came_first(lines, moments, chain.lines, from, to)
  }
}

proof fn chain_came_first(lines: [Line], moments: [Int], steps: [Int], from: Int, to: Int) {
  require has_one_sender_each(lines), is_possible(lines, moments), is_chain(lines, steps, from, to)
  claim 0 <= from < moments.size and 0 <= to < moments.size and moments[from] < moments[to]
  decreases steps.size

  // This is the step that needs each message to have one sender.
  evidence_came_first(lines, moments, from, steps[1])
  if steps.size > 2 { chain_came_first(lines, moments, steps[1..], steps[1], to) }
}

// Whichever send a receipt answered, it's on the same machine as the first, and no earlier.
proof fn evidence_came_first(lines: [Line], moments: [Int], first: Int, second: Int) {
  require has_one_sender_each(lines), is_possible(lines, moments), is_evidence(lines, first, second)
  claim moments[first] < moments[second]
}

// Each line of a real path happened between its two ends, so no chain can put it outside them.
proof fn real_path_is_open(lines: [Line], moments: [Int], steps: [Int], from: Int, to: Int) {
  require has_one_sender_each(lines), is_possible(lines, moments)
  claim if is_real_path(lines, moments, steps, from, to) {
    story.is_open_chain(lines, steps, from, to)
  }

  if is_real_path(lines, moments, steps, from, to) {
    prove every at in 0..steps.size {
      not is_chained(lines, steps[at], from) and not is_chained(lines, to, steps[at])
    } by {
      // Each step happened between the path's two ends.
      path_moves_forward(lines, moments, steps, 0, at)
      path_moves_forward(lines, moments, steps, at, steps.size - 1)
      chained_came_first(lines, moments, steps[at], from)

      // Nor can a chain lead back to it from the end.
      chained_came_first(lines, moments, to, steps[at])
    }
  }
}

proof fn path_moves_forward(lines: [Line], moments: [Int], steps: [Int], early: Int, late: Int) {
  require 0 <= early <= late < steps.size
  require is_real_path(lines, moments, steps, steps[0], steps[steps.size - 1])
  claim 0 <= steps[early] < moments.size
    and 0 <= steps[late] < moments.size
    and moments[steps[early]] <= moments[steps[late]]
  decreases late

  if early < late { path_moves_forward(lines, moments, steps, early, late - 1) }
}
