// States the harm that must never happen: saying that one line came before another when it may not
// have. It's worded from what could really have happened, and not from the rule about first sends.
import ./influence { Chain }
import ./links { has_one_sender_each }
import ./logs { Line, Logs }
import ./loops { is_contradiction, is_evidence }
import ./order { Loop }
import ./story { Story, is_chain, is_chained }

part proofs/history

// When each line really happened, by a perfect clock.
pub spec data History { moments: List<Int> }

// Each machine wrote its lines in order, and each receipt answered one of the sends of its message,
// which may be any of them.
pub spec fn is_possible(lines: [Line], moments: [Int]) -> Bool {
  moments.size == lines.size
    and (every later in 0..lines.size {
      every earlier in 0..later {
        if lines[earlier].machine == lines[later].machine { moments[earlier] < moments[later] }
      }
    })
    and every receipt, line in lines {
      every id in line.received {
        if any other in lines { other.sent.has(id) } {
          any send, sender in lines { sender.sent.has(id) and moments[send] < moments[receipt] }
        }
      }
    }
}

// The marks `before` and `after` are true of whatever really happened.
pub proof fn marks_hold_in_any_history(merged: Story, real: History, chosen: Size, line: Size) {
  spec lines = merged.logs.lines

  require is_possible(lines, real.moments), chosen < lines.size, line < lines.size

  claim if merged.relations_to(chosen)[line] is :before {
    real.moments[line] < real.moments[chosen]
  }

  claim if merged.relations_to(chosen)[line] is :after { real.moments[chosen] < real.moments[line] }

  chained_came_first(lines, real.moments, line, chosen)

  // `after` is the same, with the two lines swapped.
  chained_came_first(lines, real.moments, chosen, line)
}

// So is the mark `|`.
pub proof fn gutter_holds_in_any_history(merged: Story, real: History, place: Size) {
  spec listed = merged.timeline.order.lines

  require is_possible(merged.logs.lines, real.moments), 0 < place < listed.size

  claim if merged.follows_previous(place) {
    real.moments[listed[place - 1]] < real.moments[listed[place]]
  }

  chained_came_first(merged.logs.lines, real.moments, listed[place - 1], listed[place])
}

// The order of the rows is one that could have happened.
pub proof fn timeline_is_possible(all: Logs) {
  claim if Story.of(all) returns merged {
    is_possible(all.lines, merged.timeline.order.places.map(place => Int(place)))
  }
}

// Logs of something that really happened are never called contradictory, whatever their clocks
// said.
pub proof fn real_logs_have_no_loop(all: Logs, real: History) {
  claim if Story.of(all) fails Loop(_) { not is_possible(all.lines, real.moments) }

  if has_one_sender_each(all.lines) and is_possible(all.lines, real.moments) {
    prove every found: Loop { not is_contradiction(all.lines, found.lines) } by {
      loop_is_impossible(all.lines, real.moments, found.lines)
    }
  }
}
