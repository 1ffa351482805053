# Notes

## Open questions
None.

## Rules that must always hold
1. A receipt never comes before its send, either in the listing or by its time, wherever in a word
   README.md's rules find them, and whatever bytes their prefixes have.
2. Each machine's lines stay in the order of its log, even if its clock went backward.
3. Every line is in the timeline exactly once. With `--match`, each line that matches or is chosen is
   listed once, and no other is.
4. A time only moves forward, and no further than rules 1 and 2 need.
5. Two lines are said to be ordered if a chain of messages and log order joins them, and never
   otherwise.
6. Logs that contradict each other get no timeline. They get a loop of real lines, each of which
   has to come before the next. Logs with no such loop are never called contradictory.
7. Logs in which two machines send the same identifier are refused. So the order of the arguments
   never decides which lines are said to be ordered.
8. A line is never called independent of one that it may have influenced, whichever send each
   receipt really answered.
9. Two lines are linked by a message only if they name the same whole identifier, however each is
   quoted or punctuated.
10. A plain identifier, with none of those quotes, brackets, end marks or placeholders, is just
    what follows the prefix in its word.
11. A warning never changes the timeline or the exit code.
12. The same events get the same times, nudges, order and marks, whichever format each log is in.
13. `--time`, `--year`, `--zone` and `--json` change only how their own log is read. A log with none
    of them is read in the usual form, and no slower for their being there.
14. `--match` never changes a line's time, nudge or relation to the chosen line, and a run without it
    is no slower for its being there.
15. A repeated option either adds to the earlier one or is refused.

## Other rules
- A log has the usual format, or the one that its options describe, as README.md gives them. A later
  line of text whose time is in another format takes the time above it. Formats, years and zones are
  never guessed.
- A receipt is linked to the first logged send of its identifier, even if that's reused, as a `ping`
  is, or the log was rotated after an earlier send. It may be listed above a later send, and `--line`
  calls that pair `uncertain`.
- A receipt may have the same time as its send, and is still listed below it.
- A line is one moment, with its receipts before its sends. So `send=q recv=r` is a loop if r answers q.
- A line with no known chain to or from the chosen one is `uncertain` if there'd be one with every
  send counted. A chain to the chosen line can't pass through what's `after` it, nor one from it
  through what's `before` it. The count of `uncertain` lines is left out when there are none.
- Lines with the same time and no chain between them are listed in an order that depends only on the
  logs and the order of the arguments.
- All times are shown with 0, 3, 6 or 9 decimals, whichever is the fewest that loses nothing. Digits
  after the ninth are dropped as a log is read.
- A log is refused if its first line has no time, or if a line in the usual format starts like a date
  and an hour but isn't a valid time. So is a file that's given twice, by any name or link. A copy of
  a log counts as another machine's.
- In every format, a real time is in the years 0 to 9999, and its offset is at most 23:59, as is
  that of `--zone`.
- In the usual form, an offset that follows a space has four digits, at most 14 hours, and 00, 30 or
  45 minutes. Any other word there is text. A JSON time may have one even if the first line's doesn't.
- Byte-order marks and zero bytes in front of a time are skipped, on any line, and so are those in
  front of a JSON object. A row that shows the whole line still has them, except for a mark that
  opens the file.
- A pattern never gives back digits or a fraction to make the rest fit. A fraction has at least one
  digit, `%s` and `%Q` have no sign, `%b` and `%z` mind their case, and two spaces match two or more.
- The months that turn a year are those that are written, before any offset is applied.
- A `%` that starts no known code is refused, so that `%f` or `%e` isn't silently taken for text.
- With a `*` pattern, a JSON time's leftmost match may start anywhere, but has to reach the string's end.
- A JSON time that's `null`, or anything else but a string or a number, refuses the log. So does one
  with spaces around it that its pattern doesn't have. FIELD can't be empty.
- Each string or number in a `send` or `recv` list names a message, whatever else is in the list.
  A list or an object inside it is read like any other. The time's string is read for words too.
- JSON is strict, so a line with `NaN`, text after its object or bytes that aren't UTF-8 is read as
  text. An object may be indented, but an indented line that isn't one gets no warning.
- An escape for half a surrogate pair is decoded to three bytes of its own, so that different
  identifiers stay different.
- `--json` is refused if `--send` and `--recv` would have the same field, as `id=` and `id:` do.
- A leap second is read as the second after it, so the lines that follow may be nudged.
- Identifiers are compared byte for byte, and so is the FIELD of `--json`.
- `--send` and `--recv` are refused if the bytes of one start with those of the other.
- A prefix may itself begin with a bracket or a quote. It still has to start its word or follow
  another, so `--send '(id='` isn't found in `call(id=m)`.
- What follows a closing quote, up to the next whitespace, is ignored. A word whose quote is never
  closed ends at the first whitespace, and the words after it are read as usual.
- A contradiction is reported as one loop, even if there are more, and it may not be the shortest.
  A step that's a message names each identifier that forces it, once, and none that the line only
  sends again.
- The warning about an identifier that may be cut short comes first. It's the only one that's printed
  with a loop or a refusal for two senders, and none is printed with any other refusal. A line that's
  a whole JSON object never gets it.
- A warning of an open quote, a receipt with no send or a repeated send is about one word, so a line
  that repeats the word gets it again.
- An empty log counts toward the two that it takes to warn of a log that names no message.
- With `--match`, `|` and `~` are about the row that's printed above, by rule 5. A chain counts even if
  it passes through lines that aren't listed, and the first row has neither mark.
- The argument after `--match` is its TEXT, even if it starts with a dash or isn't UTF-8.
- A line's text has no whitespace at its end, so `--match 'order 7 '` misses a line that ends there.
  A byte that's shown as U+FFFD is matched as the byte that was logged.
- Control characters other than tabs, and bytes that aren't UTF-8, are shown as U+FFFD in a log's text
  and its name.
