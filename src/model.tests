// Compares the whole command with a slow model, which is written from SPEC.md and shares no code
// with the program. It covers the parts that aren't proved: reading the logs, and the printed text.
import server/scenarios { run_command, write_file }
import ./main

// There are few of each, so that times tie and messages cross.
type Machine = a | b | c
type Message = p | q | r | s
type Second = Int where 0 <= it <= 9
data Step { machine: Machine, second: Second, receives: Message?, sends: Message? }
type Steps = List<Step> where it.size <= 12

fn label(steps: [Step], at: Size) -> Text {
  "{steps[at].machine.name}:{steps[..=at].count(step => step.machine == steps[at].machine)}"
}

fn words(step: Step) -> Text {
  var text = "work"
  if step.receives is some(message) { text.add(" recv={message.name}") }
  if step.sends is some(message) { text.add(" send={message.name}") }
  text
}

fn is_forced(steps: [Step], first: Size, second: Size) -> Bool {
  if steps[first].machine == steps[second].machine and first < second { return true }
  message = steps[second].receives else return false
  steps.find_where(step => step.sends == message) == first
}

// Whether a chain leads from each step to each other one.
fn chains(steps: [Step]) -> List<List<Bool>> {
  count = steps.size
  var leads = List.filled_by(count, from => List.filled_by(count, to => is_forced(steps, from, to)))
  for middle in 0..count {
    for from in 0..count {
      for to in 0..count {
        if leads[from][middle] and leads[middle][to] { leads[from][to] = true }
      }
    }
  }

  leads
}

fn has_two_senders(steps: [Step]) -> Bool {
  steps.any(one => steps.any(other => {
    one.sends is not none and one.sends == other.sends and one.machine != other.machine
  }))
}

// The steps that a report names, in the order that it names them.
fn named_in(steps: [Step], text: Str) -> List<Size> {
  labels = List.filled_by(steps.size, at => label(steps, at))
  text.words().filter_map(word => labels.find(word))
}

fn expect_loop(steps: [Step], report: Str) {
  named = named_in(steps, report)
  expect named.size >= 2 and named.first() == named.last()
  for at in 1..named.size { expect is_forced(steps, named[at - 1], named[at]) }
  for machine in Machine.all {
    expect named[1..].count(at => steps[at].machine == machine) <= 2
  }
}

fn expect_timeline(steps: [Step], chosen: Size, output: Str) {
  leads = chains(steps)
  rows = output.cut_text("\n\n").0
  listed = named_in(steps, rows)
  expect listed.sorted() == List<Size>.filled_by(steps.size, at => at)

  var latest = 0
  for place, at in listed {
    expect not listed[place..].any(below => leads[below][at])

    var second: Int = steps[at].second
    for cause, step in steps {
      if leads[cause][at] { second = max(second, step.second) }
    }

    expect second >= latest
    latest = second

    var relation = "independent"
    if at == chosen { relation = "chosen" }
    if leads[at][chosen] { relation = "before" }
    if leads[chosen][at] { relation = "after" }
    gutter = if place == 0 { "" } else if leads[listed[place - 1]][at] { "|" } else { "~" }
    nudge = if second == steps[at].second { "" } else { "+{second - steps[at].second}s" }
    time = "2027-01-06T10:00:0{second}Z"
    expected = "{relation} {gutter} {time} {nudge} {label(steps, at)} {words(steps[at])}"
    expect rows.lines()[place].words().list() == expected.words().list()
  }
}

fn expect_model(steps: [Step], choice: u8) {
  if steps.is_empty() { return }
  chosen = Int(choice) % steps.size
  scenarios.run(main.main, autostart: false, () => {
    for machine in Machine.all {
      own = steps.filter(step => step.machine == machine)
      lines = own.map(step => "2027-01-06T10:00:0{step.second}Z {words(step)}\n")
      write_file(machine.name, lines.join(""))
    }

    ran = run_command("a b c --line {label(steps, chosen)}")
    if has_two_senders(steps) {
      expect ran.exit_code == 2 and ran.stdout == ""
    } else if has_loop(steps) {
      expect ran.exit_code == 1 and ran.stdout == ""
      expect_loop(steps, ran.stderr)
    } else {
      expect ran.exit_code == 0
      expect_timeline(steps, chosen, ran.stdout)
    }
  })
}

fn has_loop(steps: [Step]) -> Bool {
  for at, leads in chains(steps) {
    if leads[at] { return true }
  }

  false
}

// Drops each send that clashes with an earlier one, since most long inputs would be refused for
// one.
fn with_one_sender_each(steps: [Step]) -> List<Step> {
  var kept = List<Step>()
  for step in steps {
    kept.push(if has_two_senders(kept + [step]) { Step { ..step, sends: none } } else { step })
  }

  kept
}

// Drops each receipt that no earlier step sent, so that the steps could really have happened.
fn with_no_early_receipts(steps: [Step]) -> List<Step> {
  List.filled_by(steps.size, at => {
    was_sent = steps[..at].any(step => step.sends == steps[at].receives)
    if was_sent { steps[at] } else { Step { ..steps[at], receives: none } }
  })
}

test "any logs get the model's answer" (steps: Steps, choice: u8) with scenarios {
  expect_model(steps, choice)
}

test "logs with one sender for each message get it" (steps: Steps, choice: u8) with scenarios {
  expect_model(with_one_sender_each(steps), choice)
}

test "logs of a real run get a timeline, whatever the clocks say" (steps: Steps, choice: u8)
    with scenarios {
  real = with_no_early_receipts(with_one_sender_each(steps))
  expect not has_loop(real)
  expect_model(real, choice)
}
