// Nudges times forward until no line is earlier than its causes, and sorts the lines by them.
import ./order { Order, is_causal }
import ./stamps { Time }

// `times` is indexed by line, and not by place.
pub data Timeline { order: Order, times: List<Time> }

// No time has moved back, and no line is earlier than one of its causes.
pub spec fn is_consistent(causes: [List<Size>], logged: [Time], times: [Time]) -> Bool {
  logged.size == causes.size and times.size == causes.size and every line, direct in causes {
    logged[line] <= times[line]
      and every cause in direct { cause < times.size and times[cause] <= times[line] }
  }
}

// No other consistent times have any line earlier than these do.
pub spec fn is_earliest(causes: [List<Size>], logged: [Time], times: [Time]) -> Bool {
  every other: List<Time> {
    if is_consistent(causes, logged, other) {
      times.size == other.size and every line in 0..times.size { times[line] <= other[line] }
    }
  }
}

pub spec fn is_by_time(order: Order, times: [Time]) -> Bool {
  (every line in order.lines { line < times.size }) and every place in 1..order.lines.size {
    times[order.lines[place - 1]] <= times[order.lines[place]]
  }
}

pub fn Timeline.of(causes: [List<Size>], logged: [Time], causal: Order) -> Timeline {
  proved require is_causal(causes, causal) and logged.size == causes.size
  claim is_consistent(causes, logged, result.times) and is_earliest(causes, logged, result.times)
  claim is_causal(causes, result.order) and is_by_time(result.order, result.times)

  times = nudged_times(causes, logged, causal)
  Timeline { order: sorted_by_time(causes, logged, times, causal), times }
}

fn nudged_times(causes: [List<Size>], logged: [Time], causal: Order) -> List<Time> {
  proved require is_causal(causes, causal) and logged.size == causes.size
  claim is_consistent(causes, logged, result)
  claim is_earliest(causes, logged, result)

  var times = copy logged
  for place, line in causal.lines {
    // A time is only raised to that of a cause, which any consistent times have to reach as well.
    invariant times.size == logged.size and is_earliest(causes, logged, times)
    invariant every done in 0..times.size {
      if causal.places[done] < place {
        every cause in causes[done] { times[cause] <= times[done] }
      }
    }

    var time = logged[line]
    for at, cause in causes[line] {
      invariant logged[line] <= time and every seen in causes[line][..at] { times[seen] <= time }

      time = max(time, times[cause])
    }

    times[line] = time
  }

  times
}

// A receipt that was nudged has the same time as its send, so ties keep their causal order.
fn sorted_by_time(causes: [List<Size>], logged: [Time], times: [Time], causal: Order) -> Order {
  proved require is_causal(causes, causal) and is_consistent(causes, logged, times)
  claim is_causal(causes, result) and is_by_time(result, times)

  lines = causal.lines.sorted_by(line => (times[line], causal.places[line]))
  var places = List<Size>.filled(lines.size, 0)
  for place, line in lines { places[line] = place }
  Order { lines, places }
}
