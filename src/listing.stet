// Picks the lines to print. The story is already finished, so this can't change a time or a nudge.
import ./logs { Line }
import ./story { Story }

// What `--match` and `--line` ask for. With no texts, every line is listed.
pub data Query { texts: List<List<u8>>, chosen: Size? }

spec fn Query.asks_for(self, line: Int, logged: [u8]) -> Bool {
  @texts.size == 0 or @chosen == line or any text in @texts {
    any at in 0..=logged.size { appears_at(logged, text, at) }
  }
}

// The places in the timeline of the lines that are listed, from the top.
pub fn Query.places_in(self, merged: Story) -> List<Size> {
  spec lines = merged.logs.lines

  claim never panics
  claim every line, place in merged.timeline.order.places {
    result.has(place) == @asks_for(line, lines[line].text)
  }

  // So no line is listed twice, and they keep their order.
  claim every row, place in result {
    place < lines.size and every above in result[..row] { above < place }
  }

  var places = List<Size>()
  for place, line in merged.timeline.order.lines {
    invariant every each, at in merged.timeline.order.places {
      places.has(at) == (at < place and @asks_for(each, lines[each].text))
    }

    if @lists(merged.logs.lines, line) { places.push(place) }
  }

  places
}

fn Query.lists(self, lines: [Line], line: Size) -> Bool {
  require line < lines.size
  claim result == @asks_for(line, lines[line].text)

  @texts.is_empty() or @chosen == line or @texts.any(text => lines[line].text.contains(text))
}
