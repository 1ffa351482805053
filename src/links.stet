// Works out each line's direct causes: the line above it, and the sends that it receives.
import ./logs { Line, is_grouped }
import ./words { MessageId }

// Two machines sent the same identifier, so nothing says which one a receipt came from.
pub data TwoSenders { id: MessageId, first: Size, second: Size }

// The index of the line that first sends each message.
pub type FirstSends = Map<MessageId, Size>

pub data Links { causes: List<List<Size>>, first_sends: FirstSends }

pub spec fn is_line_above(lines: [Line], above: Int, below: Int) -> Bool {
  0 <= above and above + 1 == below < lines.size and lines[above].machine == lines[below].machine
}

pub spec fn is_first_send(lines: [Line], send: Int, id: [u8]) -> Bool {
  0 <= send < lines.size
    and lines[send].sent.has(id)
    and every earlier in 0..send { not lines[earlier].sent.has(id) }
}

pub spec fn is_message(lines: [Line], send: Int, receipt: Int) -> Bool {
  0 <= receipt < lines.size and any id in lines[receipt].received { is_first_send(lines, send, id) }
}

// Only a machine's own sends have a known order. So without this, which send is the first would
// depend on the order in which the logs were given.
pub spec fn has_one_sender_each(lines: [Line]) -> Bool {
  every one in lines {
    every other in lines {
      every id in one.sent {
        if other.sent.has(id) { one.machine == other.machine }
      }
    }
  }
}

pub spec fn is_clash(lines: [Line], clash: TwoSenders) -> Bool {
  clash.first < lines.size
    and clash.second < lines.size
    and lines[clash.first].machine != lines[clash.second].machine
    and lines[clash.first].sent.has(clash.id)
    and lines[clash.second].sent.has(clash.id)
}

// `causes` lists all the direct causes of `effect`, and nothing else.
pub spec fn are_causes_of(lines: [Line], effect: Int, causes: [Size]) -> Bool {
  (every cause in causes { cause < lines.size }) and every cause in 0..lines.size {
    causes.has(cause) == (is_line_above(lines, cause, effect) or is_message(lines, cause, effect))
  }
}

pub fn link(lines: [Line]) -> Links {
  claim succeeds == has_one_sender_each(lines)
  claim if succeeds {
    result.causes.size == lines.size
      and every effect, causes in result.causes { are_causes_of(lines, effect, causes) }
  }

  claim if succeeds { has_first_sends(lines, result.first_sends, lines.size) }
  claim if fails TwoSenders(clash) { is_clash(lines, clash) }

  first_sends = find_first_sends(lines)
  causes = List.filled_by(lines.size, effect => causes_of(lines, first_sends, effect))
  Links { causes, first_sends }
}

// `senders` has each message that the first `count` lines send, and only real first sends.
pub spec fn has_first_sends(lines: [Line], senders: FirstSends, count: Int) -> Bool {
  (every id, send in senders { is_first_send(lines, send, id) }) and every index, line in lines {
    if index < count {
      every id in line.sent { senders.has(id) }
    }
  }
}

spec fn is_sent_first_by(lines: [Line], senders: FirstSends, id: MessageId, machine: Int) -> Bool {
  senders.get(id) is some(first) and first < lines.size and lines[first].machine == machine
}

fn find_first_sends(lines: [Line]) -> FirstSends {
  claim succeeds == has_one_sender_each(lines)
  claim if succeeds { has_first_sends(lines, result, lines.size) }
  claim if fails TwoSenders(clash) { is_clash(lines, clash) }

  var senders = FirstSends()
  for index, line in lines {
    for at, id in line.sent {
      invariant has_first_sends(lines, senders, index)
      invariant every done in line.sent[..at] {
        is_sent_first_by(lines, senders, done, line.machine)
      }

      invariant every above in lines[..index] {
        every done in above.sent { is_sent_first_by(lines, senders, done, above.machine) }
      }

      match senders.get(id) {
        none => senders[id] = index
        some(first) if lines[first].machine == line.machine => {}
        some(first) => fail TwoSenders { id, first, second: index }
      }
    }
  }

  senders
}

fn causes_of(lines: [Line], senders: FirstSends, effect: Size) -> List<Size> {
  require effect < lines.size
  proved require has_first_sends(lines, senders, lines.size)
  claim are_causes_of(lines, effect, result)

  var causes = List<Size>()
  if effect > 0 and lines[effect - 1].machine == lines[effect].machine { causes.push(effect - 1) }
  for id in lines[effect].received {
    if senders.get(id) is some(send) { causes.push(send) }
  }

  causes
}

// The messages that put `send` before `receipt`, each once. One that's only sent again there isn't
// among them, since the receipt may have answered its first send.
pub fn messages_between(lines: [Line], send: Size, receipt: Size) -> List<MessageId> {
  require send < lines.size, receipt < lines.size
  claim if is_grouped(lines) and has_one_sender_each(lines) {
    every id: MessageId {
      result.has(id) == (lines[receipt].received.has(id) and is_first_send(lines, send, id))
    }
  }

  // Only the sender's own log is searched, so that a loop through every log reads each just once.
  var wanted = Set.of(lines[receipt].received), top = send
  while top > 0 and lines[top - 1].machine == lines[send].machine {
    invariant every id: MessageId {
      wanted.has(id)
        == (lines[receipt].received.has(id)
          and every above in top..send { not lines[above].sent.has(id) })
    }

    top -= 1
    for id in lines[top].sent { _ = wanted.swap_remove(id) }
  }

  spec new_here = wanted
  var ids = List<MessageId>()
  for at, id in lines[send].sent {
    invariant every each: MessageId {
      ids.has(each) == (new_here.has(each) and lines[send].sent[..at].has(each))
        and wanted.has(each) == (new_here.has(each) and not ids.has(each))
    }

    if wanted.swap_remove(id) { ids.push(id) }
  }

  ids
}
