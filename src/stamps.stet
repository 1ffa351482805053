// Reads the timestamp at the start of a log line, and writes times for the timeline.
//
// An offset from UTC is recognized by one of three rules, depending on how sure it is to be one:
// - `Parts.has_zone` is for one that's joined to a time in the usual form. It can be nothing else,
//   so any spelling that the time library reads will do, even +01.
// - `zone_size` is for %z and --zone, where the user has said that one comes next. Other text may
//   follow it directly, so its form is fixed, but it may have any value.
// - `is_likely_offset` is for a word that follows a time in the usual form. That may be ordinary
//   text, such as +1500 points, so it only counts if it looks like a zone that's in use.
import time

const nanos_per_second = 1_000_000_000

// Nanoseconds since 1970, in the years 0 to 9999. An Int would only reach the year 2262.
pub type Time = i128 where -62_167_219_200_000_000_000 <= it < 253_402_300_800_000_000_000

pub data Stamped { time: Time, rest: [u8] }
pub data BadStamp {}

// An offset from UTC, as it's written after a time.
pub type Zone { pub readonly written: Text }

pub const utc = Zone { written: "Z" }

pub fn Zone.parse(bytes: [u8]) -> Zone? {
  if zone_size(bytes) != bytes.size { return none }
  written = try bytes.utf8()

  // The library only checks an offset's range as part of a time. Any real time would do here.
  _ = parse("1970-01-01T00:00:00{written}") catch _ { return none }
  Zone { written }
}

// The size of the Z, or of the offset like +0100 or -05:30, that the text starts with.
pub fn zone_size(text: [u8]) -> Size? {
  match try text.first() {
    'Z' => 1
    '+' | '-' if starts_like(text[1..], "0000") => 5
    '+' | '-' if starts_like(text[1..], "00:00") => 6
    else => none
  }
}

// A line that starts like this is meant to have a timestamp.
const opening = "0000-00-00T00:"

// Each 0 in the shape stands for any digit.
inline fn starts_like(line: [u8], shape: Str) -> Bool {
  if line.size < shape.size { return false }
  for at, wanted in shape.bytes {
    fits = match wanted {
      '0' => line[at].is_digit()
      'T' => line[at] is 'T' | 't' | ' '
      else => line[at] == wanted
    }

    if not fits { return false }
  }

  true
}

const blanks = ascii_set(" \t")
const zone_starts = ascii_set("Zz+-")

// A timestamp up to the first blank after its opening, and what follows that.
type Parts { stamp: [u8], rest: [u8] }

// Joining two logs can leave a byte-order mark before a time, and a crash can leave zero bytes.
pub fn without_padding(line: [u8]) -> [u8] {
  var rest = line
  while (rest.strip_prefix("\u{0}") else rest.strip_prefix("\u{feff}")) is some(shorter) {
    rest = shorter
  }

  rest
}

fn Parts.of(padded: [u8]) -> Parts? {
  line = without_padding(padded)
  if not starts_like(line, opening) { return none }

  // The search starts after the opening, which may have a space between the date and the time.
  end = opening.size + line[opening.size..].find_in_or_end(blanks)
  Parts { stamp: line[..end], rest: line[end..].trim() }
}

// This only looks for the start of one, and leaves it to `parse` to refuse one that's damaged.
fn Parts.has_zone(self) -> Bool { @stamp[opening.size..].find_in(zone_starts) is not none }

// The next word, if the timestamp has no zone and that word could be it.
fn Parts.spaced_offset(self) -> [u8]? {
  word = @rest[..@rest.find_in_or_end(blanks)]
  if not @has_zone() and is_likely_offset(word) { word } else { none }
}

// Whether a word is like +0200 or -05:30. No zone in use is over 14 hours out or has other minutes.
fn is_likely_offset(word: [u8]) -> Bool {
  if word.size < 5 or word[0] is not '+' | '-' { return false }
  hours = word[1..3].parse_digits(10) else return false
  minutes = word[3..].strip_prefix(":") else word[3..]
  hours <= 14 and minutes.utf8() is some("00" | "30" | "45")
}

// Whether the line starts like 2027-01-06 12:00:00 +0200.
pub fn has_spaced_offset(line: [u8]) -> Bool { Parts.of(line)?.spaced_offset() is not none }

// Splits a line into its time and the rest. It returns none if the line has no timestamp, and fails
// if it has a damaged one, so that a typing mistake isn't taken for a line with no time.
pub fn read(line: [u8], has_spaced_offsets: Bool = false, zone: Zone = utc) -> Stamped? {
  from line

  parts = try Parts.of(line)
  var stamp = (parts.stamp.utf8() else fail BadStamp {}).replace(",", "."), rest = parts.rest
  if has_spaced_offsets and parts.spaced_offset() is some(offset) {
    stamp.add(offset.utf8_lossy())
    rest = rest[offset.size..].trim()
  } else if not parts.has_zone() {
    stamp.add(zone.written)
  }

  Stamped { time: parse(stamp), rest }
}

// Reads a timestamp that has nothing around it, so an offset after a space can't be anything else.
pub fn read_whole(text: [u8], zone: Zone) -> Time {
  stamped = read(text, true, zone) else fail BadStamp {}

  // `read` skips padding before a time and whitespace after it, so `rest` wouldn't show those.
  has_margins = without_padding(text).trim_end().size < text.size
  if has_margins or not stamped.rest.is_empty() { fail BadStamp {} }
  stamped.time
}

// Reads a time like 2027-01-06T10:00:00.250+01:00, and fails if there's no such time.
pub fn parse(stamp: Str) -> Time {
  parsed = time.Timestamp.parse(stamp) catch _ { fail BadStamp {} }
  (seconds, nanos) = parsed.to_parts()
  i128(seconds) * nanos_per_second + nanos
}

// How many digits follow the seconds. One precision serves a whole timeline, to line it up.
pub table Precision | digits: Int | unit: Int {
  seconds           | 0           | 1_000_000_000
  milliseconds      | 3           | 1_000_000
  microseconds      | 6           | 1_000
  nanoseconds       | 9           | 1
}

// The coarsest precision that shows all of these times exactly.
pub fn Precision.needed_for(times: [Time]) -> Precision {
  claim every instant in times { instant % result.unit == 0 }
  claim every coarser: Precision {
    if coarser.digits < result.digits {
      any instant in times { instant % coarser.unit != 0 }
    }
  }

  for precision in Precision.all {
    if times.all(instant => instant % precision.unit == 0) { return precision }
  }

  :nanoseconds
}

// Writes a time in UTC, as in 2027-01-06T10:00:00.250Z.
pub fn Precision.time_text(self, instant: Time) -> Text {
  parts = (Int(instant.floor_div(nanos_per_second)), Int(instant.floor_mod(nanos_per_second)))
  stamp = time.Timestamp.from_stand_in(parts) else panic("a Time is in a Timestamp's range")
  stamp.format_fixed(@digits)
}

// Writes how far it is from one time to a later one, as in +0.250s.
pub fn Precision.gap_text(self, from: Time, to: Time) -> Text {
  require from <= to

  seconds = (to - from) / nanos_per_second
  fraction = Int((to - from) % nanos_per_second) / @unit
  if self is :seconds { "+{seconds}s" } else { "+{seconds}.{fraction.zero_pad(@digits)}s" }
}
