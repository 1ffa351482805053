part of influence

// A chain can be given one more step at its start.
pub proof fn extend_back(causes: [List<Size>], from: Int, next: Int, to: Int) {
  require is_direct(causes, from, next), next == to or precedes(causes, next, to)
  claim precedes(causes, from, to)

  if next == to {
    witness(causes, [from, to], from, to)
  } else {
    prove every chain: Chain {
      if leads(causes, chain.lines, next, to) { precedes(causes, from, to) }
    } by {
      witness(causes, [from] + chain.lines, from, to)
    }
  }
}

// A chain can be given one more step at its end.
pub proof fn extend_on(causes: [List<Size>], from: Int, last: Int, to: Int) {
  require is_direct(causes, last, to), from == last or precedes(causes, from, last)
  claim precedes(causes, from, to)

  if from == last {
    witness(causes, [from, to], from, to)
  } else {
    prove every chain: Chain {
      if leads(causes, chain.lines, from, last) { precedes(causes, from, to) }
    } by {
      witness(causes, chain.lines + [to], from, to)
    }
  }
}

proof fn witness(causes: [List<Size>], lines: [Int], from: Int, to: Int) {
  require leads(causes, lines, from, to)
  claim precedes(causes, from, to)
}

// A chain reaches a line just when it starts at one of the line's causes, or reaches one.
proof fn by_last_step(causes: [List<Size>], from: Int, to: Int) {
  require order.are_in_range(causes), 0 <= to < causes.size
  claim precedes(causes, from, to)
    == any cause in causes[to] { cause == from or precedes(causes, from, cause) }

  prove every cause in causes[to] {
    if cause == from or precedes(causes, from, cause) { precedes(causes, from, to) }
  } by {
    extend_on(causes, from, cause, to)
  }

  prove every chain: Chain {
    if leads(causes, chain.lines, from, to) {
      any cause in causes[to] { cause == from or precedes(causes, from, cause) }
    }
  } by {
    size = chain.lines.size
    if size > 2 {
      witness(causes, chain.lines[..size - 1], from, chain.lines[size - 2])
    }
  }
}

// If marks spread from `to` to all causes of marked lines, they cover every chain that ends there.
proof fn past_is_marked(causes: [List<Size>], marked: [Bool], from: Int, to: Int) {
  require order.are_in_range(causes), marked.size == causes.size, 0 <= from < causes.size
  require every line in 0..causes.size {
    if line == to or marked[line] {
      every cause in causes[line] { marked[cause] }
    }
  }

  claim if precedes(causes, from, to) { marked[from] }

  prove every chain: Chain {
    if leads(causes, chain.lines, from, to) { marked[from] }
  } by {
    chain_is_marked(causes, marked, chain.lines, from, to)
  }
}

proof fn chain_is_marked(causes: [List<Size>], marked: [Bool], lines: [Int], from: Int, to: Int) {
  require order.are_in_range(causes), marked.size == causes.size, leads(causes, lines, from, to)
  require every line in 0..causes.size {
    if line == to or marked[line] {
      every cause in causes[line] { marked[cause] }
    }
  }

  claim 0 <= from < marked.size and marked[from]
  decreases lines.size

  if lines.size > 2 { chain_is_marked(causes, marked, lines[1..], lines[1], to) }
}
