fn time_of(line: Str) -> Time { (read(line) else panic("the line has a timestamp")).time }

test "each way of writing a time gives the same instant" {
  stamp = each(
    "1970-01-01T00:00:01.25Z",
    "1970-01-01t00:00:01.250z",
    "1970-01-01 00:00:01.250",
    "1970-01-01 00:00:01,250",
    "1970-01-01T02:00:01.250+02:00",
    "1969-12-31T19:00:01.250-0500",
    "1970-01-01T00:00:01.2500000009Z",
  )

  gap = each(" \t", "\t")
  expect read("{stamp}{gap}GET /a-b ") == Stamped { time: 1_250_000_000, rest: "GET /a-b".bytes }
  expect read(stamp) == Stamped { time: 1_250_000_000, rest: [] }
}

test "an offset after a space is read only if it's asked for" {
  line = each("1970-01-01 05:45:00 +0545 up", "1969-12-31 14:30:00.0\t-09:30  up")
  expect has_spaced_offset(line) and read(line, true) == Stamped { time: 0, rest: "up".bytes }
  expect read("1970-01-01 00:00:00 +0100") == Stamped { time: 0, rest: "+0100".bytes }
}

test "a number after a time is text unless it looks like an offset in use" {
  word =
    each("+1500", "-0215", "+02", "+200", "+02000", "0200", "+0200ms", "+-100", "+02:", "+02::00")
  line = "1970-01-01 00:00:00 {word}"
  expect not has_spaced_offset(line) and read(line, true) == Stamped { time: 0, rest: word.bytes }
}

test "a time has only one zone" {
  line = each("1970-01-01T00:00:00Z +0200", "1970-01-01T01:00:00+01:00 +0200")
  expect read(line, true) == Stamped { time: 0, rest: "+0200".bytes }
}

test "a line that doesn't start with a date and an hour has no time" {
  expect read(each("", "  at main.py:3", "2027-01-06 is a date", "10:00:00 up")) is none
}

test "a damaged timestamp is refused" {
  line = each("2027-02-30T10:00:00Z a", "2027-01-06T10:00 a", "2027-01-06T10:00:00Za")
  expect read(line) fails BadStamp {}
}

test "the first and last times are written as they were read" {
  stamp = each(
    "0000-01-01T00:00:00.000000000Z",
    "1969-12-31T23:59:59.999999999Z",
    "9999-12-31T23:59:59.999999999Z",
  )

  expect Precision.nanoseconds.time_text(time_of(stamp)) == stamp
}

test "any time reads back" (instant: Time) {
  expect time_of(Precision.needed_for([instant]).time_text(instant)) == instant
}

test "no more digits are shown than are needed" {
  expect Precision.needed_for([]) == :seconds
  expect Precision.needed_for([0, -250_000_000]) == :milliseconds
  expect Precision.needed_for([1_000, 2_000_000_000]) == :microseconds
}

test "a gap is in seconds, however long it is" {
  expect Precision.milliseconds.gap_text(-5_000_000, 1_000_000_000) == "+1.005s"
  expect Precision.seconds.gap_text(0, time_of("9999-01-01T00:00:00Z")) == "+253370764800s"
}

test "a zone counts in deciding whether a time is real" {
  zone = Zone.parse("+01:00") else panic("that's an offset")
  expect read("2017-01-01 00:59:60", zone: zone)?.time == time_of("2017-01-01T00:00:00Z")
  expect read(each("2016-12-31 23:59:60", "0000-01-01 00:00:00"), zone: zone) fails BadStamp {}
}
