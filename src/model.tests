// Compares the whole command with a slow model, which is written from the rules in README.md and
// NOTES.md. It shares no code with the program, and words each message itself, on purpose. It
// covers the parts that aren't proved: reading the logs, and the printed text.
import server/scenarios { CommandResult }
import ./commands { run_files }
import ./drawn { Formats, Machine, Message, Options, Stamp, Step, Steps, label, log_contents }

const nanos_per_second = 1_000_000_000
const nanos_per_minute = 60 * nanos_per_second

// The time on the line, or else on the nearest one above it in the same log.
fn logged(steps: [Step], at: Size) -> Int? {
  own = steps[..=at].filter(step => step.machine == steps[at].machine)
  own.filter_map(step => step.stamp).last()?.nanos()
}

fn first_send(steps: [Step], message: Message) -> Size? {
  steps.find_where(step => step.sends.has(message))
}

fn is_forced(steps: [Step], first: Size, second: Size) -> Bool {
  if steps[first].machine == steps[second].machine and first < second { return true }
  steps[second].receives.any(message => first_send(steps, message) == first)
}

// Whether a chain of direct links leads from each step to each other one.
fn closure(count: Size, is_direct: fn(Size, Size) -> Bool) -> List<List<Bool>> {
  var leads = List.filled_by(count, from => List.filled_by(count, to => is_direct(from, to)))
  for middle in 0..count {
    for from in 0..count {
      for to in 0..count {
        if leads[from][middle] and leads[middle][to] { leads[from][to] = true }
      }
    }
  }

  leads
}

fn chains(steps: [Step]) -> List<List<Bool>> {
  closure(steps.size, (from, to) => is_forced(steps, from, to))
}

fn may_be_linked(steps: [Step], first: Size, second: Size) -> Bool {
  is_forced(steps, first, second)
    or steps[second].receives.any(message => steps[first].sends.has(message))
}

// The steps that have a chain to or from the chosen one if any send counts, and not just the first.
// A chain to it can't pass through what's known to follow it, nor one from it through its past.
fn possibly_chained(steps: [Step], chosen: Size) -> List<Bool> {
  leads = chains(steps)
  into =
    closure(steps.size, (from, to) => may_be_linked(steps, from, to) and not leads[chosen][from])
  out = closure(steps.size, (from, to) => may_be_linked(steps, from, to) and not leads[to][chosen])
  List.filled_by(steps.size, at => into[at][chosen] or out[chosen][at])
}

fn has_loop(steps: [Step]) -> Bool {
  for at, leads in chains(steps) {
    if leads[at] { return true }
  }

  false
}

// The steps that begin a log, but have no time.
fn untimed_openings(steps: [Step]) -> List<Int> {
  openings = Machine.all.filter_map(machine => steps.find_where(step => step.machine == machine))
  openings.filter(at => steps[at].stamp is none)
}

// The steps that a report names, in the order that it names them.
fn named_in(steps: [Step], text: Str) -> List<Size> {
  labels = List.filled_by(steps.size, at => label(steps, at))
  text.words().filter_map(word => labels.find(word))
}

// A repeated send isn't evidence, since the receipt may have answered the first one.
fn reason(steps: [Step], first: Size, second: Size) -> Text {
  if steps[first].machine == steps[second].machine and first < second {
    return "is earlier in the same log than"
  }

  var names = List<Text>()
  for message in steps[first].sends {
    if steps[second].receives.has(message) and first_send(steps, message) == first {
      names.push_unique(message.id)
    }
  }

  "sends {names.join(" and ")} to"
}

fn expect_loop(steps: [Step], options: Options, report: Str) {
  named = named_in(steps, report)
  expect named.size >= 2 and named.first() == named.last()
  for machine in Machine.all {
    expect named[1..].count(at => steps[at].machine == machine) <= 2
  }

  var expected = "cause: the logs contradict each other, "
    + "since this line would have to come before itself:\n"

  for at in 1..named.size {
    (first, second) = (named[at - 1], named[at])
    expect is_forced(steps, first, second)
    expected.add("  {label(steps, first)}  {options.text_of(steps, first)}\n")
    expected.add("      {reason(steps, first, second)}\n")
  }

  expect report == "{expected}  {label(steps, named[0])}  (the line that this loop began with)\n"
}

// The fewest decimals that show all of these times.
fn decimals_for(times: [Int]) -> Int {
  [0, 3, 6].first_where(count => times.all(time => time % 10.pow(9 - count) == 0)) else 9
}

fn seconds_text(nanos: Int, decimals: Int) -> Text {
  digits = (nanos % nanos_per_second).zero_pad(9)[..decimals]
  "{nanos / nanos_per_second}{if decimals > 0 { "." } else { "" }}{digits}"
}

// What the timeline should say about one step.
data Row { relation: Text, time: Int, stamp: Text, nudge: Text, label: Text }

fn rows_of(steps: [Step], chosen: Size?) -> List<Row> {
  leads = chains(steps)
  times = List.filled_by(steps.size, at => logged(steps, at) else panic("a log opens with a time"))
  decimals = decimals_for(times)
  List.filled_by(steps.size, at => {
    var time = times[at]
    for cause in 0..steps.size {
      if leads[cause][at] { time = max(time, times[cause]) }
    }

    var relation = ""
    if chosen is some(line) {
      relation = if possibly_chained(steps, line)[at] { "uncertain" } else { "independent" }
      if at == line { relation = "chosen" }
      if leads[at][line] { relation = "before" }
      if leads[line][at] { relation = "after" }
    }

    minute = (time / nanos_per_minute).zero_pad(2)
    stamp = "2027-01-06T10:{minute}:0{seconds_text(time % nanos_per_minute, decimals)}Z"
    nudge = if time == times[at] { "" } else { "+{seconds_text(time - times[at], decimals)}s" }
    Row { relation, time, stamp, nudge, label: label(steps, at) }
  })
}

fn lines_text(count: Int) -> Text {
  if count == 1 { "1 line" } else { "{count} lines" }
}

fn summary(rows: [Row], chosen: Size?) -> Text {
  nudged = rows.count(row => row.nudge != "")
  totals = "# {lines_text(rows.size)} from 3 logs. {nudged} nudged forward.\n"
    + "# | must follow the row above.  ~ has no chain to the row above, and may have come first.\n"

  line = chosen else return totals
  before = lines_text(rows.count(row => row.relation == "before"))
  after = lines_text(rows.count(row => row.relation == "after"))
  independent = lines_text(rows.count(row => row.relation == "independent"))
  unsure = rows.count(row => row.relation == "uncertain")
  uncertain = "# uncertain: {lines_text(unsure)} may have had a chain to or from it, "
    + "by a message that was sent again.\n"

  "{totals}# before: {before} could have influenced {rows[line].label}.\n"
    + "# after: {after} could have been influenced by it.\n"
    + (if unsure > 0 { uncertain } else { "" })
    + "# independent: {independent} had no chain to or from it.\n"
}

// No drawn text has a byte that a row would replace, so it's enough to look at what the row shows.
fn is_wanted(steps: [Step], options: Options, at: Size) -> Bool {
  options.searches.is_empty()
    or options.chosen(steps) == at
    or options.searches.any(search => options.text_of(steps, at).contains(search.text))
}

fn listed_in(steps: [Step], output: Str) -> List<Size> { named_in(steps, output.cut_text("\n#").0) }

// Lines that tie may be listed either way, so this checks the order that was printed, and then
// expects the exact text for that order.
fn expect_timeline(steps: [Step], options: Options, output: Str) {
  chosen = options.chosen(steps)
  leads = chains(steps)
  rows = rows_of(steps, chosen)
  listed = listed_in(steps, output)
  expect listed.sorted()
    == List<Size>.filled_by(steps.size, at => at).filter(at => is_wanted(steps, options, at))
  expect listed.map(at => rows[at].time).is_sorted()

  nudge_width = rows.map(row => row.nudge.size).max() else 0
  label_width = rows.map(row => row.label.size).max() else 0
  var expected = ""
  for place, at in listed {
    expect not listed[place..].any(below => leads[below][at])

    row = rows[at]
    gutter = if place == 0 { " " } else if leads[listed[place - 1]][at] { "|" } else { "~" }
    if chosen is not none { expected.add(row.relation.pad_end(12)) }
    expected.add("{gutter} {row.stamp}")
    if nudge_width > 0 { expected.add(" {row.nudge.pad_start(nudge_width)}") }
    expected.add("  {row.label.pad_end(label_width)}  {options.text_of(steps, at)}\n")
  }

  expected.add("\n{summary(rows, chosen)}")
  if not options.searches.is_empty() {
    expected.add("# Showing {listed.size} of {lines_text(steps.size)}.\n")
  }

  expect output == expected
}

// There's one for each word that leaves a quote open, receives what nobody sent, or repeats an
// earlier line's send.
fn word_warnings(steps: [Step]) -> List<Text> {
  var found = List<Text>()
  for at, step in steps {
    start = "cause: warning: {label(steps, at)}"
    for _ in 0..step.decoy.unclosed {
      found.push("{start} has an identifier with no closing quote, so it is ignored")
    }

    for message in step.receives {
      if first_send(steps, message) is none {
        found.push("{start} receives {message.id}, which no log sends")
      }
    }

    for message in step.sends {
      if first_send(steps[..at], message) is some(first) {
        found.push(
          "{start} sends {message.id} again, "
            + "so its receipts are only known to follow {label(steps, first)}"
        )
      }
    }
  }

  found
}

// There's at most one of each kind for each log.
fn log_warnings(steps: [Step]) -> List<Text> {
  rows = rows_of(steps, none)
  var found = List<Text>()
  for machine in Machine.all {
    for at, step in steps {
      nudge = rows[at].time - (logged(steps, at) else panic("a log opens with a time"))
      if step.machine == machine and nudge >= 10 * nanos_per_minute {
        found.push(
          "cause: warning: {label(steps, at)} was nudged by ten minutes or more, "
            + "so check each log's time zone"
        )

        break
      }
    }

    own = steps.filter(step => step.machine == machine)
    if not own.is_empty() and own.all(step => step.sends.is_empty() and step.receives.is_empty()) {
      found.push(
        "cause: warning: {machine.name} names no message, "
          + "so nothing orders it against the other logs"
      )
    }
  }

  found
}

// These come first, in the order that the logs were given. A whole JSON object isn't cut short.
fn cut_warnings(steps: [Step], options: Options) -> Text {
  var text = ""
  for machine in options.order.machines() {
    at = steps.find_last_where(step => step.machine == machine) else continue
    if options.format_of(steps[at].machine).field != "" { continue }
    if steps[at].ending is :cut and steps[at].last_bare_message() is some(message) {
      text.add("cause: warning: {label(steps, at)} ends with no newline, ")
      text.add("so {message.id} may be cut short\n")
    }
  }

  text
}

// Any one of these may be given as the reason for refusing the logs.
fn refusals(steps: [Step], options: Options) -> List<Text> {
  var found = untimed_openings(steps).map(at => {
    format = options.format_of(steps[at].machine)
    form = if format.time == "" {
      ", such as 2027-01-06T10:00:00.250Z"
    } else {
      " that fits {format.time}"
    }

    field = if format.field == "" { "" } else { ", in the JSON field {format.field}" }
    "cause: {label(steps, at)}: a log has to begin with a timestamp{form}{field}\n"
  })

  cuts = cut_warnings(steps, options)
  for first, one in steps {
    for second, other in steps {
      for message in one.sends {
        if one.machine == other.machine or not other.sends.has(message) { continue }
        found.push(
          "{cuts}cause: {label(steps, first)} and {label(steps, second)} both send "
            + "{message.id}, but only one machine may send each identifier\n"
        )
      }
    }
  }

  found
}

fn run_steps(steps: [Step], options: Options) -> CommandResult {
  machines = options.order.machines()
  logs = machines.map(machine => log_contents(steps, machine, options.format_of(machine)))
  files = List<(Str, [u8])>.filled_by(logs.size, at => (machines[at].name, logs[at]))
  run_files(files, options.arguments(steps))
}

fn expect_answer(steps: [Step], options: Options, ran: CommandResult) {
  reasons = refusals(steps, options)
  if not reasons.is_empty() {
    expect ran.exit_code == 2 and ran.stdout == ""
    expect reasons.has(ran.stderr)
    return
  }

  cuts = cut_warnings(steps, options)
  expect ran.stderr.starts_with(cuts)
  stderr = ran.stderr[cuts.size..]
  if has_loop(steps) {
    expect ran.exit_code == 1 and ran.stdout == ""
    expect_loop(steps, options, stderr)
  } else {
    expect ran.exit_code == 0
    expect_timeline(steps, options, ran.stdout)
    warnings = word_warnings(steps) + log_warnings(steps)
    expect stderr.lines().map(line => "{line}").sorted() == warnings.sorted()
  }
}

// The steps are run in the usual format, then in those that were drawn, and then with --match.
fn expect_model(steps: [Step], narrowed: Options) {
  options = Options { ..narrowed, searches: [] }
  usual = Options { ..options, formats: Formats {} }
  (as_usual, as_drawn) = (run_steps(steps, usual), run_steps(steps, options))
  expect_answer(steps, usual, as_usual)
  expect_answer(steps, options, as_drawn)

  // The model allows any order for a tie, and any loop, but the format mustn't decide which.
  expect named_in(steps, as_drawn.stdout) == named_in(steps, as_usual.stdout)
  expect named_in(steps, as_drawn.stderr.trim_prefix(cut_warnings(steps, options)))
    == named_in(steps, as_usual.stderr.trim_prefix(cut_warnings(steps, usual)))

  // Nor may --match.
  as_narrowed = run_steps(steps, narrowed)
  expect_answer(steps, narrowed, as_narrowed)
  expect as_narrowed.stderr == as_drawn.stderr
  expect listed_in(steps, as_narrowed.stdout)
    == listed_in(steps, as_drawn.stdout).filter(at => is_wanted(steps, narrowed, at))
}

// Most long inputs would be refused. Each of the `with_` functions takes away one reason for
// that, so that the tests reach what lies behind it.

fn with_opening_times(steps: [Step]) -> List<Step> {
  var timed = copy steps
  for at in untimed_openings(steps) { timed[at].stamp = Stamp {} }
  timed
}

fn is_sent_elsewhere(steps: [Step], message: Message, machine: Machine) -> Bool {
  steps.any(step => step.machine != machine and step.sends.has(message))
}

// Drops each send that clashes with an earlier one.
fn with_one_sender_each(steps: [Step]) -> List<Step> {
  var kept = List<Step>()
  for step in steps {
    sends = step.sends.filter(message => not is_sent_elsewhere(kept, message, step.machine))
    kept.push(Step { ..step, sends })
  }

  kept
}

// Drops each receipt that no earlier step sent, so that the steps could really have happened.
fn with_no_early_receipts(steps: [Step]) -> List<Step> {
  List.filled_by(steps.size, at => {
    receives = steps[at].receives.filter(message => first_send(steps[..at], message) is not none)
    Step { ..steps[at], receives }
  })
}

test "any logs get the model's answer" (steps: Steps, options: Options) with scenarios {
  expect_model(steps, options)
}

test "logs that open with a time get the model's answer" (steps: Steps, options: Options)
    with scenarios {
  expect_model(with_opening_times(steps), options)
}

test "logs with one sender for each message get the model's answer" (steps: Steps, options: Options)
    with scenarios {
  expect_model(with_one_sender_each(with_opening_times(steps)), options)
}

test "logs of a real run get a timeline, whatever the clocks say" (steps: Steps, options: Options)
    with scenarios {
  real = with_no_early_receipts(with_one_sender_each(with_opening_times(steps)))
  expect not has_loop(real)
  expect_model(real, options)
}
