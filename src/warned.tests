// The line that each warning prints, for the tests that expect one. The slow model has its own.

fn warning(message: Str) -> Text { "cause: warning: {message}\n" }

pub fn cut_short(line: Str, id: Str) -> Text {
  warning("{line} ends with no newline, so {id} may be cut short")
}

pub fn not_json(line: Str) -> Text { warning("{line} is not valid JSON, so it is read as text") }

pub fn unclosed_quote(line: Str) -> Text {
  warning("{line} has an identifier with no closing quote, so it is ignored")
}

pub fn silent_log(name: Str) -> Text {
  warning("{name} names no message, so nothing orders it against the other logs")
}

pub fn never_sent(line: Str, id: Str) -> Text {
  warning("{line} receives {id}, which no log sends")
}

pub fn sent_again(line: Str, id: Str, first: Str) -> Text {
  warning("{line} sends {id} again, so its receipts are only known to follow {first}")
}

pub fn large_nudge(line: Str) -> Text {
  warning("{line} was nudged by ten minutes or more, so check each log's time zone")
}
