// Reads the times of one log, a line at a time, in that log's format.
import ./formats { Format }
import ./patterns { Match }
import ./stamps { Stamped, Time }

// It remembers what the lines so far say about how to read the next.
pub type LogClock {
  format: Format,
  has_spaced_offsets: Bool? = none,
  last_month: YearMonth? = none,
}

data YearMonth { year: Int, month: Int }

pub fn LogClock.new(format: Format) -> LogClock { LogClock { format } }

// Splits a line into its time and its text. It returns none if the line has no time, and fails if
// the time isn't a real one.
pub fn LogClock.read_line(edit self, line: [u8]) -> Stamped? {
  pattern = @format.pattern else {
    // The first line decides, so that text such as "-1000 credits" can't move a time in other logs.
    if @has_spaced_offsets is none { @has_spaced_offsets = stamps.has_spaced_offset(line) }
    return stamps.read(line.trim_end(), @has_spaced_offsets == true, @format.zone)
  }

  unpadded = stamps.without_padding(line)
  found = try pattern.find(unpadded)
  rest = if pattern.is_anywhere { line.trim_end() } else { unpadded[found.end..].trim() }
  Stamped { time: @time_of(found), rest }
}

fn LogClock.time_of(edit self, found: Match) -> Time {
  if @format.year is some(first_year) {
    year = @last_month?.year_of_next(found.month) else first_year
    @last_month = YearMonth { year, month: found.month }
  }

  found.time(@format.zone, @last_month?.year)
}

fn YearMonth.year_of_next(self, month: Int) -> Int {
  match (@month, month) {
    (12, 1) => @year + 1
    (1, 12) => @year - 1
    else => @year
  }
}
