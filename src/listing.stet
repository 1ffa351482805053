// Picks the lines to print. The story is already finished, so this can't change a time or a nudge.
import ./logs { Line }
import ./story { Story }

// What `--match` and `--line` ask for. With no texts, every line is listed.
pub data Query { texts: List<List<u8>>, chosen: Size? }

// The places in the timeline of the lines that are listed, from the top.
pub fn Query.places_in(self, merged: Story) -> List<Size> {
  var places = List<Size>()
  for place, line in merged.timeline.order.lines {
    if @lists(merged.logs.lines, line) { places.push(place) }
  }

  places
}

fn Query.lists(self, lines: [Line], line: Size) -> Bool {
  @texts.is_empty() or @chosen == line or @texts.any(text => lines[line].text.contains(text))
}
