// Merges the logs into one story. The claims here state the rules in terms of the log lines.
import ./influence { Chain, Relation, precedes }
import ./links { are_causes_of, has_one_sender_each, is_message }
import ./logs { Line, Logs, is_grouped }
import ./loops { is_contradiction, is_evidence }
import ./order { Loop, is_causal, lists_each_once }
import ./retries { Direction, may_lead }
import ./timeline { Timeline, is_by_time, is_consistent, is_earliest }
import ./warnings { Warning }

part proofs/story

pub type Story {
  pub readonly logs: read Logs,
  pub readonly causes: List<List<Size>>,
  pub readonly timeline: Timeline,
  pub readonly message_warnings: List<Warning>,
}
  claim are_causes(@logs.lines, @causes) and is_causal(@causes, @timeline.order)
  claim has_one_sender_each(@logs.lines)

spec fn are_causes(lines: [Line], causes: [List<Size>]) -> Bool {
  causes.size == lines.size
    and every effect, direct in causes { are_causes_of(lines, effect, direct) }
}

// `first` is listed above `second`, and its time is no later.
spec fn is_shown_before(shown: Timeline, first: Int, second: Int) -> Bool {
  0 <= first < min(shown.order.places.size, shown.times.size)
    and 0 <= second < min(shown.order.places.size, shown.times.size)
    and shown.order.places[first] < shown.order.places[second]
    and shown.times[first] <= shown.times[second]
}

spec fn keeps_messages_in_order(lines: [Line], shown: Timeline) -> Bool {
  every receipt in 0..lines.size {
    every send in 0..lines.size {
      if is_message(lines, send, receipt) { is_shown_before(shown, send, receipt) }
    }
  }
}

spec fn keeps_machines_in_order(lines: [Line], shown: Timeline) -> Bool {
  every later in 0..lines.size {
    every earlier in 0..later {
      if lines[earlier].machine == lines[later].machine { is_shown_before(shown, earlier, later) }
    }
  }
}

pub spec fn is_chain(lines: [Line], steps: [Int], from: Int, to: Int) -> Bool {
  steps.size >= 2
    and steps[0] == from
    and steps[steps.size - 1] == to
    and every at in 1..steps.size { is_evidence(lines, steps[at - 1], steps[at]) }
}

// Some chain of messages and log order leads from one line to the other.
pub spec fn is_chained(lines: [Line], from: Int, to: Int) -> Bool {
  any chain: Chain { is_chain(lines, chain.lines, from, to) }
}

// A chain that could be real if receipts answered later sends. None of its lines is known to come
// before its start or after its end.
pub spec fn is_open_chain(lines: [Line], steps: [Int], from: Int, to: Int) -> Bool {
  steps.size >= 2
    and steps[0] == from
    and steps[steps.size - 1] == to
    and (every at in 1..steps.size { may_lead(lines, steps[at - 1], steps[at]) })
    and every step in steps {
      not is_chained(lines, step, from) and not is_chained(lines, to, step)
    }
}

pub spec fn may_be_chained(lines: [Line], from: Int, to: Int) -> Bool {
  any chain: Chain { is_open_chain(lines, chain.lines, from, to) }
}

spec fn has_no_retries(lines: [Line]) -> Bool {
  every send, line in lines {
    every id in line.sent { links.is_first_send(lines, send, id) }
  }
}

pub fn Story.of(all: Logs) -> Story {
  spec lines = all.lines

  claim never panics
  claim terminates
  claim if succeeds { result.logs.lines == lines }
  claim if succeeds { warnings.are_about_messages(lines, result.message_warnings) }
  claim if succeeds { keeps_messages_in_order(lines, result.timeline) }
  claim if succeeds { keeps_machines_in_order(lines, result.timeline) }
  claim if succeeds { lists_each_once(result.timeline.order, lines.size) }
  claim if succeeds { is_by_time(result.timeline.order, result.timeline.times) }
  claim if succeeds {
    logged = lines.map(line => line.logged)
    is_consistent(result.causes, logged, result.timeline.times)
      and is_earliest(result.causes, logged, result.timeline.times)
  }

  claim if fails Loop(found) { is_contradiction(lines, found.lines) }
  claim if fails Loop(found) { loops.visits_each_once(lines, found.lines) }
  claim (fails links.TwoSenders(_)) == not has_one_sender_each(lines)
  claim if fails links.TwoSenders(clash) { links.is_clash(lines, clash) }

  links.Links { causes, first_sends } = links.link(all.lines)

  // These are found now so that the map of sends can be freed, since keeping it would raise the
  // peak of memory by 15%.
  message_warnings = warnings.about_messages(all.lines, first_sends)
  causal = order.causal_order(causes) catch Loop(found) {
    fail Loop { lines: loops.shortened(all.lines, found.lines) }
  }

  merged = Timeline.of(causes, all.lines.map(line => line.logged), causal)
  prove every later in 0..lines.size {
    every earlier in 0..later {
      if lines[earlier].machine == lines[later].machine { is_shown_before(merged, earlier, later) }
    }
  } by {
    log_order_is_kept(lines, merged, earlier, later)
  }

  Story { logs: all, causes, timeline: merged, message_warnings }
}

// Whether the line at this place in the timeline has to come after the one at `above`.
pub fn Story.follows(self, place: Size, above: Size) -> Bool {
  spec listed = @timeline.order.lines
  require above < place < @logs.lines.size
  claim never panics
  claim result == is_chained(@logs.lines, listed[above], listed[place])

  proof causes_match_evidence(@logs.lines, @causes, listed[above], listed[place])
  influence.follows(@causes, @timeline.order, place, above)
}

// How each line is related to the chosen one.
pub fn Story.relations_to(self, chosen: Size) -> List<Relation> {
  spec lines = @logs.lines
  require chosen < @logs.lines.size
  claim never panics
  claim result.size == lines.size
  claim every line, relation in result {
    (relation is :chosen) == (line == chosen)
      and (relation is :before) == is_chained(lines, line, chosen)
      and (relation is :after) == is_chained(lines, chosen, line)
  }

  claim every line, relation in result {
    if relation is :independent {
      not may_be_chained(lines, line, chosen) and not may_be_chained(lines, chosen, line)
    }
  }

  claim if has_no_retries(lines) { not result.has(:uncertain) }

  // In both directions, the direct causes reach just what the logs' own evidence does.
  prove every line in 0..lines.size {
    precedes(@causes, line, chosen) == is_chained(lines, line, chosen)
      and precedes(@causes, chosen, line) == is_chained(lines, chosen, line)
  } by {
    causes_match_evidence(lines, @causes, line, chosen)
    causes_match_evidence(lines, @causes, chosen, line)
  }

  known = influence.relations(@causes, @timeline.order, chosen)

  // Whatever is known to follow the chosen line can't have led to it, and the other way around.
  is_before = known.map(relation => relation is :before)
  is_after = known.map(relation => relation is :after)
  past = Direction.past.reach(@logs.lines, chosen, barred: is_after)
  future = Direction.future.reach(@logs.lines, chosen, barred: is_before)
  proof open_chains_are_reached(lines, chosen, is_before, is_after, past, future)
  proof known_marks_are_closed(lines, @causes, chosen, is_before, is_after)

  List.filled_by(known.size, line => {
    is_reached = past[line] or future[line]
    if known[line] is :independent and is_reached { :uncertain } else { known[line] }
  })
}
