// Builds small logs for the other tests.
import ./logs { Logs }

// Each text is one machine's log, with its lines separated by commas. A line is a number of seconds
// and then its words, as in "5 send=m". The machines are named a, b, c and so on.
pub fn logs_of(texts: [Str]) -> Logs {
  var all = Logs()
  for machine, text in texts {
    var contents = ""
    for line in text.split_text(", ") {
      (seconds, words) = line.cut(' ')
      contents.add("1970-01-01T00:00:{seconds.pad_start(2, '0')}Z {words else ""}\n")
    }

    all.add("{Char(u8('a' + machine))}", contents)
  }

  all
}
