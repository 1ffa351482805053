// Finds the logs that may give a wrong story, though nothing in them is contradictory.
import ./logs { Line, Logs }
import ./stamps { Time }

spec fn is_silent(lines: [Line], machine: Int) -> Bool {
  (any line in lines { line.machine == machine }) and every line in lines {
    if line.machine == machine { line.sent.is_empty() and line.received.is_empty() }
  }
}

// The logs that have lines but name no message. One that's given alone has no need to.
pub fn silent_logs(all: Logs) -> List<Size> {
  claim every machine: Size {
    result.has(machine) == (all.names.size >= 2 and is_silent(all.lines, machine))
  }

  claim every at in 1..result.size { result[at - 1] < result[at] }

  if all.names.size < 2 { return [] }

  var has_lines = List.filled(all.names.size, false), has_messages = copy has_lines
  for index, line in all.lines {
    invariant every machine in 0..all.names.size {
      has_lines[machine] == (any done in all.lines[..index] { done.machine == machine })
        and has_messages[machine] == any done in all.lines[..index] {
          done.machine == machine and not (done.sent.is_empty() and done.received.is_empty())
        }
    }

    has_lines[line.machine] = true
    if not line.sent.is_empty() or not line.received.is_empty() {
      has_messages[line.machine] = true
    }
  }

  var silent = List<Size>()
  for machine in 0..all.names.size {
    invariant every done: Size {
      silent.has(done) == (done < machine and has_lines[done] and not has_messages[done])
    }

    if has_lines[machine] and not has_messages[machine] { silent.push(machine) }
  }

  silent
}

// Ten minutes. Clocks that drift seldom differ by so much, but those in different zones do.
const large_nudge = 600_000_000_000

spec fn is_first_large_nudge(lines: [Line], times: [Time], index: Int) -> Bool {
  0 <= index < min(lines.size, times.size)
    and times[index] - lines[index].logged >= 600 * 1_000_000_000
    and every earlier in 0..index {
      if lines[earlier].machine == lines[index].machine {
        times[earlier] - lines[earlier].logged < 600 * 1_000_000_000
      }
    }
}

// The first line of each log that was nudged so far as to suggest a wrong time zone.
pub fn first_large_nudges(all: Logs, times: [Time]) -> List<Size> {
  require times.size == all.lines.size
  claim every index: Size {
    result.has(index) == is_first_large_nudge(all.lines, times, index)
  }

  claim every at in 1..result.size { result[at - 1] < result[at] }

  var found = List<Size>(), is_found = List.filled(all.names.size, false)
  for index, line in all.lines {
    invariant is_found.size == all.names.size and every machine in 0..all.names.size {
      is_found[machine] == any done in 0..index {
        all.lines[done].machine == machine and times[done] - all.lines[done].logged >= large_nudge
      }
    }

    if not is_found[line.machine] and times[index] - line.logged >= large_nudge {
      is_found[line.machine] = true
      found.push(index)
    }
  }

  found
}
