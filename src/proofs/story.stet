part of story

// If each line is shown before the next in its log, it's shown before all the later ones.
proof fn log_order_is_kept(lines: [Line], shown: Timeline, earlier: Int, later: Int) {
  require is_grouped(lines), 0 <= earlier < later < lines.size
  require lines[earlier].machine == lines[later].machine
  require every below in 1..lines.size {
    if links.is_line_above(lines, below - 1, below) { is_shown_before(shown, below - 1, below) }
  }

  claim is_shown_before(shown, earlier, later)
  decreases later

  if earlier + 1 < later { log_order_is_kept(lines, shown, earlier, later - 1) }
}

// The direct causes lead from one line to another just when the logs' own evidence does.
proof fn causes_match_evidence(lines: [Line], causes: [List<Size>], from: Int, to: Int) {
  require is_grouped(lines), are_causes(lines, causes)
  claim precedes(causes, from, to) == is_chained(lines, from, to)

  // Each direct cause is evidence, so the same chain serves.
  prove every chain: Chain {
    if influence.leads(causes, chain.lines, from, to) { is_chained(lines, from, to) }
  }

  prove every chain: Chain {
    if is_chain(lines, chain.lines, from, to) { precedes(causes, from, to) }
  } by {
    chain_precedes(lines, causes, chain.lines, from, to)
  }
}

proof fn chain_precedes(lines: [Line], causes: [List<Size>], steps: [Int], from: Int, to: Int) {
  require is_grouped(lines), are_causes(lines, causes), is_chain(lines, steps, from, to)
  claim precedes(causes, from, to)
  decreases steps.size

  last = steps[steps.size - 2]
  if steps.size > 2 {
    chain_precedes(lines, causes, steps[..steps.size - 1], from, last)
  }

  extend_by_evidence(lines, causes, from, last, to)
}

// One step of evidence may pass over many lines of a log, each of which directly causes the next.
proof fn extend_by_evidence(lines: [Line], causes: [List<Size>], from: Int, last: Int, to: Int) {
  require is_grouped(lines), are_causes(lines, causes), is_evidence(lines, last, to)
  require from == last or precedes(causes, from, last)
  claim precedes(causes, from, to)
  decreases to

  if is_message(lines, last, to) or last + 1 == to {
    influence.extend_on(causes, from, last, to)
  } else {
    extend_by_evidence(lines, causes, from, last, to - 1)

    // The line above `to` has been reached, and is a direct cause of it.
    influence.extend_on(causes, from, to - 1, to)
  }
}

// The two searches from the chosen line cover every open chain that ends or starts there.
proof fn open_chains_are_reached(
  lines: [Line],
  chosen: Size,
  is_before: [Bool],
  is_after: [Bool],
  past: [Bool],
  future: [Bool],
) {
  require Direction.past.is_closed(lines, is_after, past),
    Direction.future.is_closed(lines, is_before, future)
  require chosen < lines.size, past[chosen], future[chosen]
  require every line in 0..lines.size {
    is_before[line] == is_chained(lines, line, chosen)
      and is_after[line] == is_chained(lines, chosen, line)
  }

  claim every line in 0..lines.size {
    (if may_be_chained(lines, line, chosen) { past[line] })
      and (if may_be_chained(lines, chosen, line) { future[line] })
  }

  prove every line in 0..lines.size {
    every chain: Chain {
      if is_open_chain(lines, chain.lines, line, chosen) { past[line] }
    }
  } by {
    // The search goes back along the chain a step at a time, and nothing on it is barred.
    past_is_reached(lines, is_after, past, chain.lines, 0)
  }

  // The future is the same, walking each chain from its start and not from its end.
  prove every line in 0..lines.size {
    every chain: Chain {
      if is_open_chain(lines, chain.lines, chosen, line) { future[line] }
    }
  } by {
    future_is_reached(lines, is_before, future, chain.lines, chain.lines.size - 1)
  }
}

spec fn is_unbarred(lines: [Line], barred: [Bool], steps: [Int]) -> Bool {
  (every step in steps { 0 <= step < barred.size and not barred[step] })
    and every at in 1..steps.size { may_lead(lines, steps[at - 1], steps[at]) }
}

proof fn past_is_reached(lines: [Line], barred: [Bool], past: [Bool], steps: [Int], at: Int) {
  require Direction.past.is_closed(lines, barred, past), is_unbarred(lines, barred, steps)
  require 0 <= at < steps.size, past[steps[steps.size - 1]]
  claim past[steps[at]]
  decreases steps.size - at

  if at + 1 < steps.size { past_is_reached(lines, barred, past, steps, at + 1) }
}

proof fn future_is_reached(lines: [Line], barred: [Bool], future: [Bool], steps: [Int], at: Int) {
  require Direction.future.is_closed(lines, barred, future), is_unbarred(lines, barred, steps)
  require 0 <= at < steps.size, future[steps[0]]
  claim future[steps[at]]
  decreases at

  if at > 0 { future_is_reached(lines, barred, future, steps, at - 1) }
}

// With no retries, every step is a direct cause, so the searches find only what's already marked.
proof fn known_marks_are_closed(
  lines: [Line],
  causes: [List<Size>],
  chosen: Size,
  is_before: [Bool],
  is_after: [Bool],
) {
  spec past = range_list(0, lines.size).map(line => line == chosen or is_before[line])
  spec future = range_list(0, lines.size).map(line => line == chosen or is_after[line])

  require are_causes(lines, causes), is_before.size == lines.size, is_after.size == lines.size
  require every line in 0..lines.size {
    is_before[line] == precedes(causes, line, chosen)
      and is_after[line] == precedes(causes, chosen, line)
  }

  claim if has_no_retries(lines) {
    Direction.past.is_closed(lines, is_after, past)
      and Direction.future.is_closed(lines, is_before, future)
  }

  if has_no_retries(lines) {
    prove every first in 0..lines.size {
      every second in 0..lines.size {
        if may_lead(lines, first, second) {
          (if past[second] { past[first] }) and (if future[first] { future[second] })
        }
      }
    } by {
      if past[second] { influence.extend_back(causes, first, second, chosen) }
      if future[first] { influence.extend_on(causes, chosen, first, second) }
    }
  }
}
