part of story

// If each line is shown before the next in its log, it's shown before all the later ones.
proof fn log_order_is_kept(lines: [Line], shown: Timeline, earlier: Int, later: Int) {
  require is_grouped(lines), 0 <= earlier < later < lines.size
  require lines[earlier].machine == lines[later].machine
  require every below in 1..lines.size {
    if links.is_line_above(lines, below - 1, below) { is_shown_before(shown, below - 1, below) }
  }

  claim is_shown_before(shown, earlier, later)
  decreases later

  if earlier + 1 < later { log_order_is_kept(lines, shown, earlier, later - 1) }
}

// The direct causes lead from one line to another just when the logs' own evidence does.
proof fn causes_match_evidence(lines: [Line], causes: [List<Size>], from: Int, to: Int) {
  require is_grouped(lines), are_causes(lines, causes)
  claim precedes(causes, from, to) == is_chained(lines, from, to)

  // Each direct cause is evidence, so the same chain serves.
  prove every chain: Chain {
    if influence.leads(causes, chain.lines, from, to) { is_chained(lines, from, to) }
  } by {
    prove is_chain(lines, chain.lines, from, to)
  }

  prove every chain: Chain {
    if is_chain(lines, chain.lines, from, to) { precedes(causes, from, to) }
  } by {
    chain_precedes(lines, causes, chain.lines, from, to)
  }
}

proof fn chain_precedes(lines: [Line], causes: [List<Size>], steps: [Int], from: Int, to: Int) {
  require is_grouped(lines), are_causes(lines, causes), is_chain(lines, steps, from, to)
  claim precedes(causes, from, to)
  decreases steps.size

  last = steps[steps.size - 2]
  if steps.size > 2 {
    chain_precedes(lines, causes, steps[..steps.size - 1], from, last)
  }

  extend_by_evidence(lines, causes, from, last, to)
}

// One step of evidence may pass over many lines of a log, each of which directly causes the next.
proof fn extend_by_evidence(lines: [Line], causes: [List<Size>], from: Int, last: Int, to: Int) {
  require is_grouped(lines), are_causes(lines, causes), is_evidence(lines, last, to)
  require from == last or precedes(causes, from, last)
  claim precedes(causes, from, to)
  decreases to

  if is_message(lines, last, to) or last + 1 == to {
    influence.extend_on(causes, from, last, to)
  } else {
    extend_by_evidence(lines, causes, from, last, to - 1)

    // The line above `to` has been reached, and is a direct cause of it.
    influence.extend_on(causes, from, to - 1, to)
  }
}
