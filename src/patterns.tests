import ./stamps { Precision }

// The time that the pattern finds, and what follows it.
fn found(pattern: Str, text: Str) -> Text {
  matched = Pattern.parse(pattern).find(text) else return "no match"
  instant = matched.time(stamps.utc) catch _ { return "not real" }
  "{Precision.needed_for([instant]).time_text(instant)}{text[matched.end..]}"
}

const plain = "%Y-%m-%d %H:%M:%S"
const access = "*[%d/%b/%Y:%H:%M:%S %z]"

test found {
  plain, "2027-01-06 10:00:01 up"              => "2027-01-06T10:00:01Z up"
  plain, "2027-01-6   10:00:01,25x"            => "2027-01-06T10:00:01.250Zx"
  plain, "2027-01-06 10:00:01.1234567899"      => "2027-01-06T10:00:01.123456789Z"
  plain, "2027-01-06 10:00:01. up"             => "2027-01-06T10:00:01Z. up"
  plain, "2027-01-06 10:00:012"                => "2027-01-06T10:00:01Z2"
  plain, "2016-12-31 23:59:60"                 => "2017-01-01T00:00:00Z"
  plain, " 2027-01-06 10:00:01"                => "no match"
  plain, "2027-1-06 10:00:01"                  => "no match"
  plain, "2027-01-006 10:00:01"                => "no match"
  plain, "2027-01-06\t10:00:01"                => "no match"
  plain, "2027-01-06 10:00:0"                  => "no match"
  plain, "2027-02-30 10:00:01"                 => "not real"
  plain, "2027-13-06 10:00:01"                 => "not real"
  plain, "2027-01-06 24:00:00"                 => "not real"
  plain, "2027-01-06 10:00:60"                 => "not real"
  "%Y%m%d%H%M%S", "20270106100001"             => "2027-01-06T10:00:01Z"
  "%Y%m%d%H%M%S", "2027016100001"              => "no match"
  access, "[a] [6/Dec/2027:04:30:01 -05:30] b" => "2027-12-06T10:00:01Z b"
  access, "[06/Jan/2027:10:00:01 Z]"           => "2027-01-06T10:00:01Z"
  access, "[06/jan/2027:10:00:01 Z]"           => "no match"
  access, "[06/Jan/2027:10:00:01 +01]"         => "no match"
  access, "[06/Jan/2027:10:00:01 +2400]"       => "not real"
  "%s", "1799229601,5 up"                      => "2027-01-06T10:00:01.500Z up"
  "%s", "0000000000000000000000001"            => "1970-01-01T00:00:01Z"
  "%s", "253402300799.9999999999"              => "9999-12-31T23:59:59.999999999Z"
  "%s", "253402300800"                         => "not real"
  "%s", "99999999999999999999999"              => "not real"
  "%s", "-1"                                   => "no match"
  "%s.", "1.5.2"                               => "1970-01-01T00:00:01Z5.2"
  "%s.", "1,5.2"                               => "1970-01-01T00:00:01.500Z2"
  "%s,", "1.5 up"                              => "no match"
  "%s ,", "1,5 ,2"                             => "1970-01-01T00:00:01.500Z2"
  ",%s", ",1,5"                                => "1970-01-01T00:00:01.500Z"
  "%s0", "10"                                  => "no match"
  "%Q", "1799229601250.5"                      => "2027-01-06T10:00:01.250Z.5"
  "é*%s  |", "é*1   |"                         => "1970-01-01T00:00:01Z"
  "é*%s  |", "é*1 |"                           => "no match"
  "*%s|", "11 1.22.5| 33|"                     => "1970-01-01T00:00:22.500Z 33|"
  "* %Q", "1  a   2 3"                         => "1970-01-01T00:00:00.002Z 3"
  "**%s", "1 *2"                               => "1970-01-01T00:00:02Z"
}

test "a pattern has to give one time" {
  expect Pattern.parse(each("%s%", "%s %%", "{plain}.%f")) fails :unknown_code
  expect Pattern.parse(each("", "*", "up", "%s %s", "%s%Q", "%Q %z", "%Y %s")) fails :wrong_codes
  expect Pattern.parse(plain.replace(each("%m", "%d", "%H", "%M", "%S"), "")) fails :wrong_codes
}

test "no code may be repeated in a pattern" {
  extra = each("%Y", "%m", "%b", "%d", "%H", "%M", "%S", "%z%z", "%s", "%Q")
  expect Pattern.parse(plain + extra) fails :wrong_codes
}

test "a pattern with a * finds what trying every start would" (picks: List<u8>) {
  text = picks.map(pick => "12 .|x"[Int(pick) % 6])
  pattern = Pattern.parse(each("*%s|", "*%Q ", "*  %s|", "*1%s.", "*%s."))
  matches = List.filled_by(text.size, start => pattern.match_at(text, start))
  expect pattern.find(text) == matches.filter_map(matched => matched).first()
}

type Digit = Int where 0 <= it <= 9
type Digits = List<Digit> where it.size <= 3

table Separator | written: Str {
  comma         | ","
  point         | "."
  semicolon     | ";"
  space         | " "
}

fn text_of(drawn: Digits) -> Text { drawn.map(digit => "{digit}").join("") }

// What's expected comes from the drawing, and never from parsing the line.
test "a time takes nothing from the field after it, whatever separates them" (
  fraction: Digits,
  field: Digits,
  between: Separator,
  has_comma: Bool,
) {
  (pattern, time) = each((plain, "2027-01-06 10:00:01"), ("%s", "1799229601"))
  (separator, mark) = (between.written, if has_comma { "," } else { "." })
  decimals = if mark == separator { "" } else { text_of(fraction) }
  rest = "{text_of(field)}{each("", separator, mark)}GET".trim_start()
  line = "{time}{if decimals == "" { "" } else { mark }}{decimals}{separator}{rest}"

  millis = if decimals.trim_chars("0") == "" { "" } else { ".{decimals.pad_end(3, '0')}" }
  expect found("{each("", "*")}{pattern}{separator}", line) == "2027-01-06T10:00:01{millis}Z{rest}"
}
