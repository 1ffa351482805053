// Says how lines are related: by a chain of direct causes, or not at all.
import ./order { Order, is_causal, is_direct }

part proofs/influence

// A line is `uncertain` if no chain is known, but a message that was sent again may have made one.
pub type Relation = before | chosen | after | uncertain | independent

pub spec data Chain { lines: List<Int> }

pub spec fn leads(causes: [List<Size>], lines: [Int], from: Int, to: Int) -> Bool {
  lines.size >= 2
    and lines[0] == from
    and lines[lines.size - 1] == to
    and every at in 1..lines.size { is_direct(causes, lines[at - 1], lines[at]) }
}

// Some chain of direct causes leads from one line to the other.
pub spec fn precedes(causes: [List<Size>], from: Int, to: Int) -> Bool {
  any chain: Chain { leads(causes, chain.lines, from, to) }
}

// Whether a chain leads to the line at `place` from the one at `above`. Such a chain can only pass
// through the places between them, so asking this of each row of a listing takes one pass in all.
pub fn follows(causes: [List<Size>], causal: Order, place: Size, above: Size) -> Bool {
  require above < place < causal.lines.size
  proved require is_causal(causes, causal)
  claim result == precedes(causes, causal.lines[above], causal.lines[place])

  // Without --match, every row asks about its neighbor, and such a chain can have only one step.
  if above + 1 == place {
    proof by_last_step(causes, causal.lines[above], causal.lines[place])
    return causes[causal.lines[place]].has(causal.lines[above])
  }

  var marked = List<Bool>()  // Whether a chain reaches each place between the two.
  for between in above + 1..place {
    invariant are_marks(causes, causal, above, marked) and marked.size == between - above - 1

    marked.push(is_led_to(causes, causal, above, marked))
  }

  is_led_to(causes, causal, above, marked)
}

spec fn are_marks(causes: [List<Size>], causal: Order, above: Int, marked: [Bool]) -> Bool {
  0 <= above and above + marked.size + 1 < causal.lines.size and every at, is_marked in marked {
    is_marked == precedes(causes, causal.lines[above], causal.lines[above + 1 + at])
  }
}

// The mark for the next place, given those of all the places between `above` and it.
fn is_led_to(causes: [List<Size>], causal: Order, above: Size, marked: [Bool]) -> Bool {
  proved require is_causal(causes, causal) and are_marks(causes, causal, above, marked)
  claim result == precedes(causes, causal.lines[above], causal.lines[above + 1 + marked.size])

  line = causal.lines[above + 1 + marked.size]
  proof by_last_step(causes, causal.lines[above], line)

  causes[line].any(cause => {
    gap = causal.places[cause] - above
    gap == 0 or (gap > 0 and marked[gap - 1])
  })
}

// How each line is related to the chosen one, by the direct causes alone.
pub fn relations(causes: [List<Size>], causal: Order, chosen: Size) -> List<Relation> {
  require chosen < causes.size
  proved require is_causal(causes, causal)
  claim result.size == causes.size
  claim every line, relation in result {
    (relation is :chosen) == (line == chosen)
      and (relation is :before) == precedes(causes, line, chosen)
      and (relation is :after) == precedes(causes, chosen, line)
      and relation is not :uncertain
  }

  is_before = past_of(causes, causal, chosen)
  is_after = future_of(causes, causal, chosen)

  // Chains only lead down the order, so no line is both before and after the chosen one.
  prove every line in 0..causes.size {
    (if precedes(causes, line, chosen) { causal.places[line] < causal.places[chosen] })
      and (if precedes(causes, chosen, line) { causal.places[chosen] < causal.places[line] })
  }

  List.filled_by(causes.size, line => relation_of(line == chosen, is_before[line], is_after[line]))
}

table relation_of(is_chosen: Bool, is_before: Bool, is_after: Bool) -> Relation {
  true | _    | _    => :chosen
  _    | true | _    => :before
  _    | _    | true => :after
  _    | _    | _    => :independent
}

// Going up the order, a line's effects have all been seen by the time that it's reached.
fn past_of(causes: [List<Size>], causal: Order, chosen: Size) -> List<Bool> {
  require chosen < causes.size
  proved require is_causal(causes, causal)
  claim result.size == causes.size
  claim every line, is_before in result { is_before == precedes(causes, line, chosen) }

  var marked = List.filled(causes.size, false)
  for place, line in reverse causal.lines {
    invariant every done in 0..causes.size {
      if causal.places[done] >= place and (done == chosen or marked[done]) {
        every cause in causes[done] { marked[cause] }
      }
    }

    if line != chosen and not marked[line] { continue }
    spec before = marked
    for at, cause in causes[line] {
      invariant every each in 0..causes.size {
        if marked[each] { precedes(causes, each, chosen) }
      }

      invariant every each in 0..causes.size {
        marked[each] == (before[each] or causes[line][..at].has(each))
      }

      proof extend_back(causes, cause, line, chosen)
      marked[cause] = true
    }
  }

  prove every line in 0..causes.size {
    if precedes(causes, line, chosen) { marked[line] }
  } by {
    past_is_marked(causes, marked, line, chosen)
  }

  marked
}

// Going down the order, a line's causes have all been seen by the time that it's reached.
fn future_of(causes: [List<Size>], causal: Order, chosen: Size) -> List<Bool> {
  require chosen < causes.size
  proved require is_causal(causes, causal)
  claim result.size == causes.size
  claim every line, is_after in result { is_after == precedes(causes, chosen, line) }

  var marked = List.filled(causes.size, false)
  for place, line in causal.lines {
    invariant every done in 0..causes.size {
      if causal.places[done] < place { marked[done] == precedes(causes, chosen, done) }
    }

    proof by_last_step(causes, chosen, line)
    marked[line] = causes[line].any(cause => cause == chosen or marked[cause])
  }

  marked
}
