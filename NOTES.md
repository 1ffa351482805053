# Notes

## Rules that must always hold
1. A receipt never comes before its send, either in the listing or by its time, and each machine's
   lines stay in the order of its log, even if its clock went backward. A time only moves forward,
   and no further than that needs.
2. Every line is in the timeline exactly once. `--match` lists just the lines that match or are
   chosen, and never changes a line's time, nudge or relation to the chosen line.
3. Two lines are said to be ordered if a chain of messages and log order joins them, and never
   otherwise. A line is never called independent of one that it may have influenced, whichever send
   each receipt really answered.
4. Two lines are linked by a message only if they name the same whole identifier, byte for byte,
   however each is quoted or punctuated.
5. Logs that contradict each other get no timeline. They get a loop of real lines, each of which
   has to come before the next. Logs with no such loop are never called contradictory.
6. Logs in which two machines send the same identifier are refused. So the order of the arguments
   never decides which lines are said to be ordered.
7. A warning never changes the timeline or the exit code.
8. The same events get the same times, nudges, order and marks, whichever format each log is in.
   `--time`, `--year`, `--zone` and `--json` change only how their own log is read.
9. A repeated option either adds to the earlier one or is refused.

## Other rules

### Logs and options
- A file that's given twice, by any name or link, is refused. A copy counts as another machine's log.
- `--send` and `--recv` are refused if the bytes of one start with those of the other. With `--json`,
  they're also refused if they would have the same field, as `id=` and `id:` do.
- The FIELD of `--json` can't be empty.
- The argument after `--match` is its TEXT, even if it starts with a dash or isn't UTF-8.

### Times
- Formats, years and zones are never guessed.
- In every format, a real time is in the years 0 to 9999, and its offset is at most 23:59, as is
  that of `--zone`. Digits after the ninth decimal are dropped.
- A leap second is read as the second after it, so the lines that follow may be nudged.
- In the usual form, an offset that follows a space has four digits, at most 14 hours, and 00, 30 or
  45 minutes. Any other word there is text. A JSON time may have one even if the first line's doesn't.
- Byte-order marks and zero bytes in front of a time or a JSON object are skipped, on any line. A row
  that shows the whole line still has them, except for a mark that opens the file.
- A pattern never gives back digits or a fraction to make the rest fit. A fraction has at least one
  digit, `%s` and `%Q` have no sign, `%b` and `%z` mind their case, and two spaces match two or more.
- A `%` that starts no known code is refused, so that `%f` or `%e` isn't silently taken for text.
- The months that turn a year are those that are written, before any offset is applied.

### JSON
- A line with text after its object is read as text. An object may be indented.
- A time that's `null`, or anything else but a string or a number, refuses the log. So does one with
  spaces around it that its pattern doesn't have. With a `*` pattern, the leftmost match may start
  anywhere, but has to reach the string's end.
- Each string or number in a `send` or `recv` list names a message, whatever else is in the list.
  A list or an object inside it is read like any other. The time's string is read for words too.
- An escape for half a surrogate pair is decoded to three bytes of its own, so that different
  identifiers stay different.

### Words and messages
- A prefix may itself begin with a bracket or a quote. It still has to start its word or follow
  another, so `--send '(id='` isn't found in `call(id=m)`.
- What follows a closing quote, up to the next whitespace, is ignored. A word whose quote is never
  closed ends at the first whitespace, and the words after it are read as usual.
- A receipt may be listed above a later send of its identifier, as when a `ping` is reused, and
  `--line` calls that pair `uncertain`.
- A line with no known chain to or from the chosen one is `uncertain` if there'd be one with every
  send counted. A chain to the chosen line can't pass through what's `after` it, nor one from it
  through what's `before` it.

### What's printed
- Lines with the same time and no chain between them are listed in an order that depends only on the
  logs and the order of the arguments.
- The first row has neither `|` nor `~`, and the count of `uncertain` lines is left out if it's zero.
- All times are shown with 0, 3, 6 or 9 decimals, whichever is the fewest that loses nothing.
- Control characters other than tabs are shown as U+FFFD, in a log's text and in its name.
- A contradiction is reported as one loop, even if there are more, and it may not be the shortest.
  A step that's a message names each identifier that forces it, once, and none that the line only
  sends again.
- A warning of an open quote, a receipt with no send or a repeated send is about one word, so a line
  that repeats the word gets it again.
- A line that's a whole JSON object never gets the warning that an identifier may be cut short.
- An empty log counts toward the two that it takes to warn of a log that names no message.
