// Reads the patterns that --time gives, and finds the times that fit them.
import time
import ./stamps { BadStamp, Time, Zone }

table Code     | letter: u8 {
  year         | 'Y'
  month        | 'm'
  month_name   | 'b'
  day          | 'd'
  hour         | 'H'
  minute       | 'M'
  second       | 'S'
  zone         | 'z'
  epoch_second | 's'
  epoch_milli  | 'Q'
}

type Piece = code(Code) | spaces(least: Int) | literal(u8)

pub type Pattern {
  pub readonly written: List<u8>,
  pub readonly is_anywhere: Bool,
  pieces: List<Piece>,
}

pub table BadPattern | message: Str {
  unknown_code       | "the codes are %Y, %m, %b, %d, %H, %M, %S, %z, %s and %Q"
  wrong_codes        | "expected just %s or %Q, or else %m or %b, %d, %H, %M, %S and perhaps %Y and %z, each once"
}

const digits = ascii_set("0123456789")

pub fn Pattern.parse(written: [u8]) -> Pattern {
  var pieces = List<Piece>(), rest = written.strip_prefix("*") else written
  while not rest.is_empty() {
    (piece, size) = first_piece(rest)
    pieces.push(piece)
    rest = rest[size..]
  }

  if not gives_one_time(pieces) { fail BadPattern.wrong_codes }
  Pattern { written, is_anywhere: written.starts_with("*"), pieces }
}

fn first_piece(written: [u8]) -> (Piece, Size) {
  spaces = written.skip(0, " ")
  if spaces > 0 { return (:spaces(spaces), spaces) }
  if written[0] != '%' { return (:literal(written[0]), 1) }
  code =
    Code.all.first_where(code => written.get(1) == code.letter) else fail BadPattern.unknown_code
  (:code(code), 2)
}

fn gives_one_time(pieces: [Piece]) -> Bool {
  if count(pieces, :epoch_second) + count(pieces, :epoch_milli) > 0 {
    return pieces.count(piece => piece is :code(_)) == 1
  }

  count(pieces, :month) + count(pieces, :month_name) == 1
    and [Code.day, Code.hour, Code.minute, Code.second].all(code => count(pieces, code) == 1)
    and [Code.year, Code.zone].all(code => count(pieces, code) <= 1)
}

fn count(pieces: [Piece], code: Code) -> Size { pieces.count(piece => piece == :code(code)) }

pub fn Pattern.needs_year(self) -> Bool {
  @pieces.has(:code(:day)) and not @pieces.has(:code(:year))
}

// What a pattern's codes matched, which needn't be a real time.
pub type Match {
  pub readonly end: Size,
  year: Int? = none,
  pub readonly month: Int = 0,
  day: Int = 0,
  hour: Int = 0,
  minute: Int = 0,
  second: Int = 0,
  fraction: [u8] = "",
  zone: [u8]? = none,
  epoch: Epoch? = none,
}

// How long it is since 1970, in units of so many nanoseconds.
type Epoch { digits: [u8], unit: Int }

pub fn Pattern.find(self, text: [u8]) -> Match? {
  from text

  if not @is_anywhere { return @match_at(text, 0) }
  for start in 0..text.size {
    if start > 0 and @pieces[0].takes_run_of(text[start - 1]) { continue }
    if @match_at(text, start) is some(found) { return found }
  }

  none
}

// A piece that takes a whole run ends in the same place wherever in the run it starts. So only the
// run's first byte is tried, or a long one would take quadratic time.
fn Piece.takes_run_of(self, byte: u8) -> Bool {
  match self {
    :code(:epoch_second | :epoch_milli) => byte.is_digit()
    :spaces(_) => byte == ' '
    else => false
  }
}

fn Pattern.match_at(self, text: [u8], start: Size) -> Match? {
  from text

  var found = Match { end: start }
  for at, piece in @pieces {
    rest = text[found.end..]
    size = match piece {
      :code(code) => try found.read(code, rest, next: @pieces.get(at + 1))
      :spaces(least) if rest.skip(0, " ") >= least => rest.skip(0, " ")
      :literal(byte) if rest.first() == byte => 1
      else => return none
    }

    found.end += size
  }

  found
}

// Notes what the code matches at the start of the text, and returns its size.
fn Match.read(edit self, code: Code, text: [u8], next: Piece?) -> Size? {
  from text

  size = try code.size_in(text)
  written = text[..size]
  match code {
    :year => @year = try written.parse_digits(10)
    :month => @month = try written.parse_digits(10)
    :month_name =>
      @month = 1 + (try time.month_names.find_where(name => name.bytes[..3] == written))
    :day => @day = try written.parse_digits(10)
    :hour => @hour = try written.parse_digits(10)
    :minute => @minute = try written.parse_digits(10)
    :second => @second = try written.parse_digits(10)
    :zone => @zone = written
    :epoch_second => @epoch = Epoch { digits: written, unit: 1_000_000_000 }
    :epoch_milli => @epoch = Epoch { digits: written, unit: 1_000_000 }
  }

  if code is not :second | :epoch_second or text.get(size) is not some('.' | ',') { return size }

  // A mark that the pattern asks for next is a separator, and starts no fraction.
  if next == :literal(text[size]) { return size }
  @fraction = text[size + 1..text.skip(size + 1, digits)]
  if @fraction.is_empty() { size } else { size + 1 + @fraction.size }
}

// How much of the text the code would take, not counting a fraction.
fn Code.size_in(self, text: [u8]) -> Size? {
  size = match self {
    :year => 4
    :month_name => 3
    :month | :hour | :minute | :second => 2
    :day => text.first_items(2).skip(0, digits)
    :zone => try stamps.zone_size(text)
    :epoch_second | :epoch_milli => text.skip(0, digits)
  }

  if 0 < size <= text.size { size } else { none }
}

// The zone and the year are for a match that lacks its own. A date is rewritten in the usual form,
// so that every format agrees on which times are real.
pub fn Match.time(self, zone: Zone, log_year: Int? = none) -> Time {
  nanos = @fraction.first_items(9).utf8_lossy().pad_end(9, '0')
  if @epoch is some(epoch) {
    units = epoch.digits.parse_digits(10) else fail BadStamp {}
    fraction = nanos.parse_digits(10) else panic("a fraction is all digits")
    return Time.of(i128(units) * epoch.unit + fraction) else fail BadStamp {}
  }

  year = @year else log_year else panic("a pattern that needs a year is given one")
  offset = (@zone else zone.written.bytes).utf8_lossy()
  date = "{year.zero_pad(4)}-{@month.zero_pad(2)}-{@day.zero_pad(2)}"
  stamps.parse(
    "{date}T{@hour.zero_pad(2)}:{@minute.zero_pad(2)}:{@second.zero_pad(2)}.{nanos}{offset}"
  )
}
