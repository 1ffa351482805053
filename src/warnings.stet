// Finds what may make the story wrong, though the logs can still be merged. report.stet words it.
import ./links { FirstSends, has_first_sends, is_first_send }
import ./logs { Line, Logs }
import ./stamps { Time }
import ./words { MessageId, Prefixes }

// A log is given by its index in `Logs.names`, and a line by its index in `Logs.lines`.
pub type Warning =
  | cut_short(id: MessageId, line: Size)
  | not_json(line: Size)
  | unclosed_quote(line: Size)
  | silent_log(log: Size)
  | never_sent(id: MessageId, receipt: Size)
  | sent_again(id: MessageId, first: Size, again: Size)
  | large_nudge(line: Size)

// These are printed first, since they may explain a loop or a refusal for two senders.
pub fn before_merge(all: Logs, prefixes: Prefixes, warn: fn(Warning)) {
  for line in all.unfinished_lines {
    if final_id(all.lines[line], prefixes) is some(id) { warn(:cut_short(id, line)) }
  }
}

// These are printed only with a timeline, and in this order. The merge gives each line's time, and
// the warnings that `about_messages` found.
pub fn after_merge(all: Logs, times: [Time], message_warnings: [Warning], warn: fn(Warning)) {
  for index, line in all.lines {
    if line.shape is :broken_object { warn(:not_json(index)) }
    for _ in 0..line.unclosed_quotes { warn(:unclosed_quote(index)) }
  }

  for log in silent_logs(all) { warn(:silent_log(log)) }
  for warning in message_warnings { warn(warning) }
  for line in first_large_nudges(all, times) { warn(:large_nudge(line)) }
}

// The unquoted identifier, if any, whose word ends the line. If the log was copied while that line
// was being written, the identifier may be only the start of a longer one.
fn final_id(line: Line, prefixes: Prefixes) -> MessageId? {
  // An object's closing brace shows that all of it was written.
  if line.shape is :object { return none }

  // The words are read again, as that's cheaper for one line of a log than keeping their places
  // would be for every line.
  found = words.mentions(line.text, prefixes)
  last = try found.last()
  ends_line = last.end == line.text.size
  if ends_line and last.form is :bare and last.names_message() { last.id } else { none }
}

spec fn is_silent(lines: [Line], machine: Int) -> Bool {
  (any line in lines { line.machine == machine }) and every line in lines {
    if line.machine == machine { line.sent.is_empty() and line.received.is_empty() }
  }
}

// The logs that have lines but name no message. One that's given alone has no need to.
fn silent_logs(all: Logs) -> List<Size> {
  claim every machine: Size {
    result.has(machine) == (all.names.size >= 2 and is_silent(all.lines, machine))
  }

  claim every at in 1..result.size { result[at - 1] < result[at] }

  if all.names.size < 2 { return [] }

  var has_lines = List.filled(all.names.size, false), has_messages = copy has_lines
  for index, line in all.lines {
    invariant every machine in 0..all.names.size {
      has_lines[machine] == (any done in all.lines[..index] { done.machine == machine })
        and has_messages[machine] == any done in all.lines[..index] {
          done.machine == machine and not (done.sent.is_empty() and done.received.is_empty())
        }
    }

    has_lines[line.machine] = true
    if not line.sent.is_empty() or not line.received.is_empty() {
      has_messages[line.machine] = true
    }
  }

  var silent = List<Size>()
  for machine in 0..all.names.size {
    invariant every done: Size {
      silent.has(done) == (done < machine and has_lines[done] and not has_messages[done])
    }

    if has_lines[machine] and not has_messages[machine] { silent.push(machine) }
  }

  silent
}

// The warning is true of a receipt or a send on one of the first `count` lines.
spec fn is_about_a_message(lines: [Line], warning: Warning, count: Int) -> Bool {
  match warning {
    :never_sent(id, receipt) => receipt < min(count, lines.size)
      and lines[receipt].received.has(id)
      and every line in lines { not line.sent.has(id) }
    :sent_again(id, first, again) => again < min(count, lines.size)
      and lines[again].sent.has(id)
      and first < again
      and is_first_send(lines, first, id)
    else => false
  }
}

// `found` has every receipt with no send and every repeated send, and nothing else.
pub spec fn are_about_messages(lines: [Line], found: [Warning]) -> Bool {
  every warning: Warning {
    found.has(warning) == is_about_a_message(lines, warning, lines.size)
  }
}

// They're listed line by line, and a line's receipts come before its sends.
pub fn about_messages(lines: [Line], take senders: FirstSends) -> List<Warning> {
  proved require has_first_sends(lines, senders, lines.size)
  claim are_about_messages(lines, result)

  var found = List<Warning>()
  for index, line in lines {
    for id in line.received {
      invariant every warning in found { is_about_a_message(lines, warning, lines.size) }

      if not senders.has(id) { found.push(:never_sent(id, index)) }
    }

    for at, id in line.sent {
      invariant every warning: Warning {
        if is_about_a_message(lines, warning, index) { found.has(warning) }
      }

      invariant every done in line.received {
        senders.has(done) or found.has(:never_sent(done, index))
      }

      invariant every done in line.sent[..at] {
        senders.get(done) is some(first)
          and (first == index or found.has(:sent_again(done, first, index)))
      }

      first = senders.get(id) else panic("everything that's sent has a first send")
      if first != index { found.push(:sent_again(id, first, index)) }
    }
  }

  found
}

// Ten minutes. Clocks that drift seldom differ by so much, but those in different zones do.
const large_nudge = 600_000_000_000

spec fn is_first_large_nudge(lines: [Line], times: [Time], index: Int) -> Bool {
  0 <= index < min(lines.size, times.size)
    and times[index] - lines[index].logged >= 600 * 1_000_000_000
    and every earlier in 0..index {
      if lines[earlier].machine == lines[index].machine {
        times[earlier] - lines[earlier].logged < 600 * 1_000_000_000
      }
    }
}

// The first line of each log that was nudged so far as to suggest a wrong time zone.
fn first_large_nudges(all: Logs, times: [Time]) -> List<Size> {
  require times.size == all.lines.size
  claim every index: Size {
    result.has(index) == is_first_large_nudge(all.lines, times, index)
  }

  claim every at in 1..result.size { result[at - 1] < result[at] }

  var found = List<Size>(), is_found = List.filled(all.names.size, false)
  for index, line in all.lines {
    invariant is_found.size == all.names.size and every machine in 0..all.names.size {
      is_found[machine] == any done in 0..index {
        all.lines[done].machine == machine and times[done] - all.lines[done].logged >= large_nudge
      }
    }

    if not is_found[line.machine] and times[index] - line.logged >= large_nudge {
      is_found[line.machine] = true
      found.push(index)
    }
  }

  found
}
