// Three machines, with the lines 0 to 2, 3 to 5, and 6. Line 1 sends to 4, and 6 sends to 5.
const causes: List<List<Size>> = [[], [0], [1], [], [3, 1], [4, 6], []]

fn relations_to(chosen: Size) -> List<Relation> {
  relations(causes, order.causal_order(causes), chosen)
}

test "influence follows chains, in both directions" {
  expect relations_to(4) == [:before, :before, :independent, :before, :chosen, :after, :independent]
}

test "sharing a cause or an effect doesn't order two lines" {
  expect relations_to(2)[4] == :independent and relations_to(6)[4] == :independent
}
