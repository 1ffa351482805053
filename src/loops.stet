// Cuts a loop down to the lines that someone needs to read. As it's found, it may pass through
// thousands of lines of one log, or visit a machine many times.
import ./links { is_message }
import ./logs { Line }

// The logs themselves show that `first` came before `second`.
pub spec fn is_evidence(lines: [Line], first: Int, second: Int) -> Bool {
  0 <= first < lines.size
    and 0 <= second < lines.size
    and ((lines[first].machine == lines[second].machine and first < second)
      or is_message(lines, first, second))
}

spec fn is_trail(lines: [Line], steps: [Size]) -> Bool {
  (every step in steps { step < lines.size })
    and every at in 1..steps.size { is_evidence(lines, steps[at - 1], steps[at]) }
}

pub spec fn is_contradiction(lines: [Line], steps: [Size]) -> Bool {
  steps.size > 0 and is_trail(lines, steps) and is_evidence(lines, steps[steps.size - 1], steps[0])
}

// Two steps are on one machine only if they're neighbors, so no machine has three.
pub spec fn visits_each_once(lines: [Line], steps: [Size]) -> Bool {
  (every step in steps { step < lines.size }) and every later in 0..steps.size {
    every earlier in 0..later {
      if lines[steps[earlier]].machine == lines[steps[later]].machine {
        earlier + 1 == later and steps[earlier] < steps[later]
      }
    }
  }
}

// The result begins at a receipt, and has at most two lines of each machine: the one where the loop
// arrives, and the one where it leaves.
pub fn shortened(lines: [Line], steps: [Size]) -> List<Size> {
  proved require is_contradiction(lines, steps)
  claim is_contradiction(lines, result) and visits_each_once(lines, result)

  var kept: List<Size> = [steps[0]]
  for at in 1..steps.size {
    invariant is_trail(lines, kept) and kept.size > 0 and visits_each_once(lines, kept)
    invariant kept[0] == steps[0] and kept[kept.size - 1] == steps[at - 1]

    step = steps[at]
    machine = lines[step].machine
    if kept.find_last_where(line => lines[line].machine == machine) is some(left) {
      // Coming back above where we left this machine closes a smaller loop.
      if step < kept[left] { return [step] + kept[left..] }

      // Coming back there or below makes the detour needless, since the log's own order leads here.
      arrived = left > 0 and lines[kept[left - 1]].machine == machine
      kept.truncate(if arrived or step == kept[left] { left } else { left + 1 })
    }

    kept.push(step)
  }

  kept
}
