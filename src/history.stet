// States the harms that must never happen: saying that one line came before another when it may not
// have, or that it had no influence on another when it may have had. They're worded from what could
// really have happened, and not from the rule about first sends.
import ./influence { Chain }
import ./links { has_one_sender_each, is_line_above }
import ./logs { Line, Logs }
import ./loops { is_contradiction, is_evidence }
import ./order { Loop }
import ./story { Story, is_chain, is_chained }

part proofs/history

// When each line really happened, by a perfect clock.
pub spec data History { moments: List<Int> }

// Each machine wrote its lines in order, and each receipt answered one of the sends of its message,
// which may be any of them.
pub spec fn is_possible(lines: [Line], moments: [Int]) -> Bool {
  moments.size == lines.size
    and (every later in 0..lines.size {
      every earlier in 0..later {
        if lines[earlier].machine == lines[later].machine { moments[earlier] < moments[later] }
      }
    })
    and every receipt, line in lines {
      every id in line.received {
        if any other in lines { other.sent.has(id) } {
          any send, sender in lines { sender.sent.has(id) and moments[send] < moments[receipt] }
        }
      }
    }
}

// The marks `before` and `after` are true of whatever really happened.
pub proof fn marks_hold_in_any_history(merged: Story, real: History, chosen: Size, line: Size) {
  spec lines = merged.logs.lines

  require is_possible(lines, real.moments), chosen < lines.size, line < lines.size

  claim if merged.relations_to(chosen)[line] is :before {
    real.moments[line] < real.moments[chosen]
  }

  claim if merged.relations_to(chosen)[line] is :after { real.moments[chosen] < real.moments[line] }

  chained_came_first(lines, real.moments, line, chosen)

  // `after` is the same, with the two lines swapped.
  chained_came_first(lines, real.moments, chosen, line)
}

// So is the mark `|`, whichever line is listed above.
pub proof fn gutter_holds_in_any_history(merged: Story, real: History, place: Size, above: Size) {
  spec listed = merged.timeline.order.lines

  require is_possible(merged.logs.lines, real.moments), above < place < listed.size

  claim if merged.follows(place, above) {
    real.moments[listed[above]] < real.moments[listed[place]]
  }

  chained_came_first(merged.logs.lines, real.moments, listed[above], listed[place])
}

// Something could have passed from one line to the other: down a log, or from any send of a message
// to a receipt that really came after it.
spec fn is_real_step(lines: [Line], moments: [Int], first: Int, second: Int) -> Bool {
  0 <= first < min(lines.size, moments.size)
    and 0 <= second < min(lines.size, moments.size)
    and moments[first] < moments[second]
    and (is_line_above(lines, first, second)
      or any id in lines[first].sent { lines[second].received.has(id) })
}

pub spec fn is_real_path(lines: [Line], moments: [Int], steps: [Int], from: Int, to: Int) -> Bool {
  steps.size >= 2
    and steps[0] == from
    and steps[steps.size - 1] == to
    and every at in 1..steps.size { is_real_step(lines, moments, steps[at - 1], steps[at]) }
}

// Nothing could have passed either way between the chosen line and one that's `independent`.
pub proof fn independent_holds_in_any_history(
  merged: Story,
  real: History,
  path: Chain,
  chosen: Size,
  line: Size,
) {
  spec lines = merged.logs.lines

  require is_possible(lines, real.moments), chosen < lines.size, line < lines.size

  claim if merged.relations_to(chosen)[line] is :independent {
    not is_real_path(lines, real.moments, path.lines, line, chosen)
      and not is_real_path(lines, real.moments, path.lines, chosen, line)
  }

  real_path_is_open(lines, real.moments, path.lines, line, chosen)

  // A path from the chosen line is the same, with the two lines swapped.
  real_path_is_open(lines, real.moments, path.lines, chosen, line)
}

// The order of the rows is one that could have happened.
pub proof fn timeline_is_possible(all: Logs) {
  claim if Story.of(all) returns merged {
    is_possible(all.lines, merged.timeline.order.places.map(place => Int(place)))
  }
}

// Logs of something that really happened are never called contradictory, whatever their clocks
// said.
pub proof fn real_logs_have_no_loop(all: Logs, real: History) {
  claim if Story.of(all) fails Loop(_) { not is_possible(all.lines, real.moments) }

  if has_one_sender_each(all.lines) and is_possible(all.lines, real.moments) {
    prove every found: Loop { not is_contradiction(all.lines, found.lines) } by {
      loop_is_impossible(all.lines, real.moments, found.lines)
    }
  }
}
