// Finds the lines that might be joined by a chain. The logs only force a receipt to follow the
// first send of its message, but it may have answered any of them.
import ./links { is_line_above }
import ./logs { Line }
import ./words { MessageId }

// Which way to look from a line: at what may have led to it, or at what it may have led to.
pub type Direction = past | future

// The second line is the next in the same log, or receives something that the first sends.
pub spec fn may_lead(lines: [Line], first: Int, second: Int) -> Bool {
  0 <= first < lines.size
    and 0 <= second < lines.size
    and (is_line_above(lines, first, second)
      or any id in lines[first].sent { lines[second].received.has(id) })
}

pub spec fn Direction.is_step(self, lines: [Line], from: Int, to: Int) -> Bool {
  if self is :past { may_lead(lines, to, from) } else { may_lead(lines, from, to) }
}

// No step leads out of the lines that were reached, except to one that's barred.
pub spec fn Direction.is_closed(self, lines: [Line], barred: [Bool], reached: [Bool]) -> Bool {
  barred.size == lines.size and reached.size == lines.size and every from in 0..lines.size {
    every to in 0..lines.size {
      if reached[from] and @is_step(lines, from, to) { reached[to] or barred[to] }
    }
  }
}

// Which lines can be reached from `start` without passing through a barred one.
pub fn Direction.reach(self, lines: [Line], start: Size, barred: [Bool]) -> List<Bool> {
  require start < lines.size, barred.size == lines.size
  claim @is_closed(lines, barred, result) and (result[start] or barred[start])
  claim every other: List<Bool> {
    if @is_closed(lines, barred, other) and other[start] {
      every line in 0..lines.size {
        if result[line] { other[line] }
      }
    }
  }

  // A message is taken out as it's crossed, so that many sends and receipts don't multiply the
  // work.
  var uncrossed = @far_ends(lines)
  var reached = List.filled(lines.size, false), pending: List<Size> = [start]
  while not pending.is_empty() {
    decreases (reached.count(is_reached => not is_reached), pending.size)
    invariant reached.size == lines.size and (every line in pending { line < lines.size })
    invariant is_found(barred, reached, pending, start)
    invariant every id, ends in uncrossed {
      every end in ends { end < lines.size and @arrives_by(lines[end]).has(id) }
    }

    invariant every to in 0..lines.size {
      every id in @arrives_by(lines[to]) {
        is_found(barred, reached, pending, to) or (uncrossed.get(id) is some(ends) and ends.has(to))
      }
    }

    invariant every from in 0..lines.size {
      if reached[from] {
        (every id in @leaves_by(lines[from]) { not uncrossed.has(id) })
          and if @neighbor(lines, from) is some(next) { is_found(barred, reached, pending, next) }
      }
    }

    invariant every other: List<Bool> {
      if @is_closed(lines, barred, other) and other[start] {
        every line in 0..lines.size {
          if (reached[line] or pending.has(line)) and not barred[line] { other[line] }
        }
      }
    }

    line = pending.remove(pending.size - 1)
    if reached[line] or barred[line] { continue }
    reached[line] = true
    if @neighbor(lines, line) is some(next) { pending.push(next) }
    cross(@leaves_by(lines[line]), edit uncrossed, edit pending)
  }

  reached
}

spec fn is_found(barred: [Bool], reached: [Bool], pending: [Size], line: Int) -> Bool {
  0 <= line < min(barred.size, reached.size)
    and (barred[line] or reached[line] or pending.has(line))
}

// Moves the lines that these messages lead to from `uncrossed` to `pending`.
fn cross(ids: [MessageId], edit uncrossed: Map<MessageId, List<Size>>, edit pending: List<Size>) {
  claim every id: MessageId {
    uncrossed.get(id) == if ids.has(id) { none } else { (old uncrossed).get(id) }
  }

  claim every line: Size {
    pending.has(line)
      == ((old pending).has(line)
        or any id in ids { (old uncrossed).get(id) is some(ends) and ends.has(line) })
  }

  for at, id in ids {
    invariant every each: MessageId {
      uncrossed.get(each) == if ids[..at].has(each) { none } else { (old uncrossed).get(each) }
    }

    if uncrossed.swap_remove(id) is some(ends) { pending.append(ends) }
  }
}

fn Direction.neighbor(self, lines: [Line], line: Size) -> Size? {
  next = try Size.of(if self is :past { line - 1 } else { line + 1 })
  if lines.get(next)?.machine == lines[line].machine { next } else { none }
}

fn Direction.leaves_by(self, line: Line) -> [MessageId] {
  if self is :past { line.received } else { line.sent }
}

fn Direction.arrives_by(self, line: Line) -> [MessageId] {
  if self is :past { line.sent } else { line.received }
}

// The lines that each message leads to.
fn Direction.far_ends(self, lines: [Line]) -> Map<MessageId, List<Size>> {
  claim every id, found in result {
    every end in found { end < lines.size and @arrives_by(lines[end]).has(id) }
  }

  claim every index, line in lines {
    every id in @arrives_by(line) { result.get(id) is some(found) and found.has(index) }
  }

  var ends = Map<MessageId, List<Size>>()
  for index, line in lines {
    for at, id in @arrives_by(line) {
      invariant every each, found in ends {
        every end in found { end < lines.size and @arrives_by(lines[end]).has(each) }
      }

      invariant every done in 0..index {
        every each in @arrives_by(lines[done]) { ends.get(each) is some(found) and found.has(done) }
      }

      invariant every each in @arrives_by(line)[..at] {
        ends.get(each) is some(found) and found.has(index)
      }

      ends.get_or_insert(id, []).push(index)
    }
  }

  ends
}
