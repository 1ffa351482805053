fn lines_of(contents: [u8]) -> List<Line> {
  var logs = Logs()
  logs.add("a", contents)
  logs.lines
}

fn texts(ids: [MessageId]) -> List<Text> { ids.map(id => id.utf8_lossy()) }

test "a line may send and receive several messages" {
  [line] = lines_of("1970-01-01T00:00:01Z recv=a send=b\tthen send=c=1") else panic("one line")
  expect line.logged == 1_000_000_000
  expect texts(line.received) == ["a"] and texts(line.sent) == ["b", "c=1"]
}

test "a prefix names nothing after a letter or a ?, or with no identifier" {
  [line] = lines_of("1970-01-01T00:00:01Z resend=3 /?recv=1 send= recv") else panic("one line")
  expect line.sent.is_empty() and line.received.is_empty()
}

test "identifiers that aren't UTF-8 stay different" {
  lines = lines_of(concat(["1970-01-01T00:00:01Z send=", [0xfe], " send=", [0xff]]))
  expect lines[0].sent[0] != lines[0].sent[1]
}

test "an identifier keeps its case and its whole length" {
  long = "7".repeat(300)
  [line] =
    lines_of("1970-01-01T00:00:01Z send=m send=M send={long}a send={long}b") else panic("one line")
  expect texts(line.sent) == ["m", "M", "{long}a", "{long}b"]
}

test "blank lines are counted but not kept, and a line with no time takes the one above" {
  lines = lines_of("\u{feff}1970-01-01T00:00:01Z\r\n \r\n  at main.py:3\r\n\n")
  expect lines.map(line => line.number) == [1, 3]
  expect lines.map(line => line.text.utf8_lossy()) == ["", "  at main.py:3"]
  expect lines[1].logged == 1_000_000_000
}

test "a byte-order mark or zero bytes in the middle of a log don't hide a line's time" {
  padding = each("\u{feff}", "\u{0}\u{0}\u{0}")
  lines = lines_of("1970-01-01T00:00:01Z down\n{padding}1970-01-01T00:00:09Z up")
  expect lines[1].logged == 9_000_000_000 and lines[1].text.utf8_lossy() == "up"
}

test "a time that's indented is only quoted, and isn't the line's own" {
  lines = lines_of("1970-01-01T00:00:01Z last run:\n  1970-01-01T00:00:09Z")
  expect lines[1].logged == 1_000_000_000
}

test "a log's first line says whether offsets follow a space" {
  ledger = lines_of("1970-01-01 00:00:01 opened\n1970-01-01 00:00:02 -1000 credits")
  expect ledger[1].logged == 2_000_000_000 and ledger[1].text.utf8_lossy() == "-1000 credits"

  summer = lines_of("\n1970-01-01 01:00:01 +0100\r\n1970-01-01 02:00:02 +0200 up")
  expect summer.map(line => line.logged) == [1_000_000_000, 2_000_000_000]
}

test "a bad line is refused by its number" {
  expect lines_of("\nJan 6 10:00:00 up") fails BadLine { number: 2, fault: :no_first_time }
  expect lines_of("2027-01-06T10:00:00Z\n2027-01-06T25:00:00Z") fails BadLine {
    number: 2,
    fault: :bad_time,
  }
}

test "each log is a machine of its own, even an empty one" {
  var logs = Logs()
  logs.add("a", "2027-01-06T10:00:00Z up")
  logs.add("b", "")
  logs.add("c", "\n2027-01-06T10:00:00Z up")
  expect logs.label(0) == "a:1" and logs.label(1) == "c:2"
  expect logs.add("d", "no time of its own") fails BadLine { number: 1, fault: :no_first_time }
}

test "a line is found by its label" {
  var logs = Logs()
  logs.add("a", "2027-01-06T10:00:00Z up")
  logs.add("host:80", "\n2027-01-06T10:00:00Z up")
  expect logs.find("a:1") == 0 and logs.find("host:80:2") == 1
  expect logs.find(each("a", "a:", "a:-1", "a:99999999999999999999")) fails :malformed
  expect logs.find("b:1") fails :no_such_log
  expect logs.find(each("a:0", "a:2", "host:80:1")) fails :no_such_line
}

test "a damaged log is read or refused, and never crashes" (position: u8, byte: u8?) {
  var contents = copy "2027-01-06 10:00:00,5 send=a\n b\n2027-01-06T10:00:01+01:00 recv=é\n".bytes
  at = Int(position) % contents.size
  if byte is some(new_byte) { contents[at] = new_byte } else { contents.truncate(at) }
  _ = lines_of(contents) catch BadLine(bad) {
    expect 1 <= bad.number <= 4
    return
  }
}
