// Merges the logs into one story. The claims here state the rules in terms of the log lines.
import ./influence { Relation }
import ./links { Doubt, are_causes_of, has_one_sender_each, is_message }
import ./logs { Line, Logs, is_grouped }
import ./loops { is_contradiction }
import ./order { Loop, is_causal, lists_each_once }
import ./timeline { Timeline, is_by_time, is_consistent, is_earliest }

pub type Story {
  pub readonly logs: read Logs,
  pub readonly causes: List<List<Size>>,
  pub readonly timeline: Timeline,
  pub readonly doubts: List<Doubt>,
}
  claim are_causes(@logs.lines, @causes) and is_causal(@causes, @timeline.order)
  claim has_one_sender_each(@logs.lines)

spec fn are_causes(lines: [Line], causes: [List<Size>]) -> Bool {
  causes.size == lines.size
    and every effect, direct in causes { are_causes_of(lines, effect, direct) }
}

// `first` is listed above `second`, and its time is no later.
spec fn is_shown_before(shown: Timeline, first: Int, second: Int) -> Bool {
  0 <= first < min(shown.order.places.size, shown.times.size)
    and 0 <= second < min(shown.order.places.size, shown.times.size)
    and shown.order.places[first] < shown.order.places[second]
    and shown.times[first] <= shown.times[second]
}

spec fn keeps_messages_in_order(lines: [Line], shown: Timeline) -> Bool {
  every receipt in 0..lines.size {
    every send in 0..lines.size {
      if is_message(lines, send, receipt) { is_shown_before(shown, send, receipt) }
    }
  }
}

spec fn keeps_machines_in_order(lines: [Line], shown: Timeline) -> Bool {
  every later in 0..lines.size {
    every earlier in 0..later {
      if lines[earlier].machine == lines[later].machine { is_shown_before(shown, earlier, later) }
    }
  }
}

pub fn Story.of(all: Logs) -> Story {
  spec lines = all.lines
  claim if succeeds { result.logs.lines == lines }
  claim if succeeds { keeps_messages_in_order(lines, result.timeline) }
  claim if succeeds { keeps_machines_in_order(lines, result.timeline) }
  claim if succeeds { lists_each_once(result.timeline.order, lines.size) }
  claim if succeeds { is_by_time(result.timeline.order, result.timeline.times) }
  claim if succeeds {
    logged = lines.map(line => line.logged)
    is_consistent(result.causes, logged, result.timeline.times)
      and is_earliest(result.causes, logged, result.timeline.times)
  }

  claim if fails Loop(found) { is_contradiction(lines, found.lines) }
  claim (fails links.TwoSenders(_)) == not has_one_sender_each(lines)
  claim if fails links.TwoSenders(clash) { links.is_clash(lines, clash) }

  links.Links { causes, doubts } = links.link(all.lines)
  causal = order.causal_order(causes) catch Loop(found) {
    fail Loop { lines: loops.shortened(all.lines, found.lines) }
  }

  merged = Timeline.of(causes, all.lines.map(line => line.logged), causal)
  prove every later in 0..lines.size {
    every earlier in 0..later {
      if lines[earlier].machine == lines[later].machine { is_shown_before(merged, earlier, later) }
    }
  } by {
    log_order_is_kept(lines, merged, earlier, later)
  }

  Story { logs: all, causes, timeline: merged, doubts }
}

// Whether the row at this place has to come after the row above it.
pub fn Story.follows_previous(self, place: Size) -> Bool {
  influence.follows_previous(@causes, @timeline.order, place)
}

// How each line is related to the chosen one.
pub fn Story.relations_to(self, chosen: Size) -> List<Relation> {
  influence.relations(@causes, @timeline.order, chosen)
}

// If each line is shown before the next in its log, it's shown before all the later ones.
proof fn log_order_is_kept(lines: [Line], shown: Timeline, earlier: Int, later: Int) {
  require is_grouped(lines), 0 <= earlier < later < lines.size
  require lines[earlier].machine == lines[later].machine
  require every below in 1..lines.size {
    if links.is_line_above(lines, below - 1, below) { is_shown_before(shown, below - 1, below) }
  }

  claim is_shown_before(shown, earlier, later)
  decreases later

  if earlier + 1 < later { log_order_is_kept(lines, shown, earlier, later - 1) }
}
