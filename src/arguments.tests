// An option is matched by the very bytes that it was given, which needn't be UTF-8.
import shlex
import system
import server/scenarios { CommandResult }
import ./commands { legend, refused, rows, run_files, run_logs }

// An argument with these very bytes.
fn quoted(bytes: [u8]) -> Text { shlex.join([system.decode_file_name(bytes)]) }

test "a prefix may have a byte that isn't UTF-8" with scenarios {
  prefix = concat(["re", [0xe7], "u="])
  expected = """
    chosen        2027-01-06T10:00:05Z      a:1  send=m
    after       | 2027-01-06T10:00:05Z +4s  b:1  re\u{fffd}u=m send=r
    """

  a = "2027-01-06T10:00:05Z send=m\n"
  b = concat(["2027-01-06T10:00:01Z ", prefix, "m send=r\n"])
  ran = run_files([("a", a), ("b", b)], "--recv {quoted(prefix)} --line a:1")
  expect rows(ran).join("\n") == expected and ran.stderr == ""
}

test "neither of --send and --recv may start with the other's bytes" with scenarios {
  expect run_files([("web", "")], "--send é= --recv {quoted([0xc3])}")
    == refused("neither of --send and --recv may start with the other (see --help)")
}

test "a pattern may have a byte that isn't UTF-8, and a refusal shows it as U+FFFD" with scenarios {
  option = "--time {quoted(concat(["f=%d/%m/%Y ", [0xe0], " %H:%M:%S"]))}"
  same = concat(["06/01/2027 ", [0xe0], " 10:00:00 ok\n"])
  expect rows(run_files([("f", same)], option)) == ["  2027-01-06T10:00:00Z  f:1  ok"]

  other = concat(["06/01/2027 ", each([0xe1], "\u{fffd}".bytes), " 10:00:00 ok\n"])
  expect run_files([("f", other)], option)
    == refused("f:1: a log has to begin with a timestamp that fits %d/%m/%Y \u{fffd} %H:%M:%S")
}

// Valid JSON is UTF-8, but an argument is escaped for this character as it is for a stray byte.
test "a JSON time's field is matched by its bytes" with scenarios {
  field = "t\u{10fee7}"
  log = "\{\"{field}\":\"2027-01-06T10:00:00Z\"}\n"
  expect run_files([("j", log)], "--json j={quoted(field)}").exit_code == 0
  expect run_files([("j", log)], "--json j={quoted(['t', 0xe7])}") == refused(
    "j:1: a log has to begin with a timestamp, such as 2027-01-06T10:00:00.250Z, "
      + "in the JSON field t\u{fffd}"
  )
}

// The first two bytes of a euro sign, which a log's text would show as one U+FFFD.
test "a refusal shows each stray byte of an argument as its own U+FFFD" with scenarios {
  stray = quoted([0xe2, 0x82])
  expect run_logs("", "", "--zone a.log={stray}")
    == refused("--zone a.log=\u{fffd}\u{fffd}: expected Z or an offset, such as +0100 or -05:30")

  expect run_logs("up", "", "--time a.log={stray}%s")
    == refused("a.log:1: a log has to begin with a timestamp that fits \u{fffd}\u{fffd}%s")
}

test "every option that meets a log's text may have accented letters" with scenarios {
  a = `{"créé":"2027-01-06T10:00:05Z","envoyé":"m"}`
  b = "06/01/2027 à 10:00:01 reçu=m\n06/01/2027 à 10:00:06 payé\n"
  options = "--json a.log=créé --time 'b.log=%d/%m/%Y à %H:%M:%S' "
    + "--send envoyé= --recv reçu= --match é"

  expected = """
      2027-01-06T10:00:05Z      a.log:1  {a}
    | 2027-01-06T10:00:06Z      b.log:2  payé

    # 3 lines from 2 logs. 1 nudged forward.
    {legend}
    # Showing 2 of 3 lines.

    """

  expect run_logs("{a}\n", b, options) == CommandResult { stdout: expected }
}

test "an option and --line may name a log whose name isn't UTF-8" with scenarios {
  name = system.decode_file_name(['a', 0xe7])
  expect rows(run_files([(name, "1 up\n")], "--time {name}=%s --line {name}:1"))
    == ["chosen        1970-01-01T00:00:01Z  a\u{fffd}:1  up"]
}

// What text in some encoding may hold. An argument escapes the third as well as a stray byte.
type Glyph = accented | replacement | private_use | stray(u8)
type Glyphs = List<Glyph> where it.size <= 4

fn Glyph.bytes(self) -> List<u8> {
  match self {
    :accented => concat(["é"])
    :replacement => concat(["\u{fffd}"])
    :private_use => concat(["\u{10fee7}"])
    :stray(byte) => [byte | 0x80]
  }
}

test "an option finds the bytes that it was given, and no others" (given: Glyphs, other: Glyphs)
    with scenarios {
  (own, others) = (given.flat_map(glyph => glyph.bytes()), other.flat_map(glyph => glyph.bytes()))
  logged = each(own, others)
  is_same = logged == own
  argument = quoted(concat([own, "="]))
  log = concat(["2027-01-06T10:00:03Z ", logged, "=m\n"])
  sending =
    run_files([("own", log), ("early", "2027-01-06T10:00:01Z recv=m\n")], "--send {argument}")
  expect sending.stdout.contains("+2s  early:1") == is_same

  receiving =
    run_files([("own", log), ("late", "2027-01-06T10:00:05Z send=m\n")], "--recv {argument}")
  expect receiving.stdout.contains("+2s  own:1") == is_same

  text = quoted(concat(["<", own, ">"]))
  timed = concat(["<", logged, ">1\n"])
  expect (run_files([("timed", timed)], "--time timed={text}%s").exit_code == 0) == is_same

  matching = run_files([("timed", timed)], "--time 'timed=*%s' --match {text}")
  expect matching.stdout.contains("timed:1") == is_same
}
