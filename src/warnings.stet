// Finds the logs that may give a wrong story, though nothing in them is contradictory.
import ./logs { Line, Logs }

spec fn is_silent(lines: [Line], machine: Int) -> Bool {
  (any line in lines { line.machine == machine }) and every line in lines {
    if line.machine == machine { line.sent.is_empty() and line.received.is_empty() }
  }
}

// The logs that have lines but name no message. One that's given alone has no need to.
pub fn silent_logs(all: Logs) -> List<Size> {
  claim every machine: Size {
    result.has(machine) == (all.names.size >= 2 and is_silent(all.lines, machine))
  }

  claim every at in 1..result.size { result[at - 1] < result[at] }

  if all.names.size < 2 { return [] }

  var has_lines = List.filled(all.names.size, false), has_messages = copy has_lines
  for line in all.lines {
    has_lines[line.machine] = true
    if not line.sent.is_empty() or not line.received.is_empty() {
      has_messages[line.machine] = true
    }
  }

  var silent = List<Size>()
  for machine in 0..all.names.size {
    if has_lines[machine] and not has_messages[machine] { silent.push(machine) }
  }

  silent
}
