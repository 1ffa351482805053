// Reads the times of one log, a line at a time, in that log's format.
import ./formats { Format }
import ./objects { Value }
import ./patterns { Match }
import ./stamps { BadStamp, Stamped, Time }

// It remembers what the lines so far say about how to read the next.
pub type LogClock {
  pub readonly format: Format,
  has_spaced_offsets: Bool? = none,
  last_month: YearMonth? = none,
}

data YearMonth { year: Int, month: Int }

pub fn LogClock.new(format: Format) -> LogClock { LogClock { format } }

// Splits a line into its time and its text. It returns none if the line has no time, and fails if
// the time isn't a real one.
pub inline fn LogClock.split_time(edit self, line: [u8]) -> Stamped? {
  pattern = @format.pattern else {
    // The first line decides, so that text such as "-1000 credits" can't move a time in other logs.
    if @has_spaced_offsets is none { @has_spaced_offsets = stamps.has_spaced_offset(line) }
    return stamps.read(line.trim_end(), @has_spaced_offsets == true, @format.zone)
  }

  unpadded = stamps.without_padding(line)
  found = try pattern.find(unpadded)
  rest = if pattern.is_anywhere { line.trim_end() } else { unpadded[found.end..].trim() }
  Stamped { time: @time_of(found), rest }
}

// The time of the JSON object that has these values. It returns none if the object lacks the field,
// and fails unless the whole of the field is a real time.
pub fn LogClock.time_in_object(edit self, values: [Value]) -> Time? {
  name = try @format.time_field
  text = (try values.first_where(value => value.is_top and value.is_in(name))).text
  pattern = @format.pattern else return stamps.read_whole(text, @format.zone)
  found = pattern.find(text) else fail BadStamp {}
  if found.end < text.size { fail BadStamp {} }
  @time_of(found)
}

fn LogClock.time_of(edit self, found: Match) -> Time {
  if @format.year is some(first_year) {
    year = @last_month?.year_of_next(found.month) else first_year
    @last_month = YearMonth { year, month: found.month }
  }

  found.time(@format.zone, @last_month?.year)
}

fn YearMonth.year_of_next(self, month: Int) -> Int {
  match (@month, month) {
    (12, 1) => @year + 1
    (1, 12) => @year - 1
    else => @year
  }
}
