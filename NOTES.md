# Notes

## Open questions
None.

## Rules that must always hold
1. A receipt never comes before its send, either in the listing or by its time.
2. Each machine's lines stay in the order of its log, even if its clock went backward.
3. Every line is in the timeline exactly once.
4. A time only moves forward, and no further than rules 1 and 2 need.
5. Two lines are said to be ordered if a chain of messages and log order joins them, and never
   otherwise.
6. Logs that contradict each other get no timeline. They get a loop of real lines, each of which
   has to come before the next. Logs with no such loop are never called contradictory.
7. Logs in which two machines send the same identifier are refused. So the order of the arguments
   never decides which lines are said to be ordered.
8. A line is never called independent of one that it may have influenced, whichever send each
   receipt really answered.
9. Two lines are linked by a message only if they name the same whole identifier, however each is
   quoted or punctuated.
10. A plain identifier, with none of those quotes, brackets, end marks or placeholders, is just
    what follows the prefix in its word.
11. A warning never changes the timeline or the exit code.

## Other rules
- A log has the format that README.md gives. A later line whose time is in another format, such as
  `[2027-01-06T12:00:00Z]`, takes the time above it. Zones are never guessed.
- A receipt is linked to the first logged send of its identifier, even if that's reused, as a `ping`
  is, or the log was rotated after an earlier send. It may be listed above a later send, and `--line`
  calls that pair `uncertain`.
- A receipt may have the same time as its send, and is still listed below it.
- A line is one moment, with its receipts before its sends. So `send=q recv=r` is a loop if r answers q.
- A line with no known chain to or from the chosen one is `uncertain` if there'd be one with every
  send counted. A chain to the chosen line can't pass through what's `after` it, nor one from it
  through what's `before` it. The count of `uncertain` lines is left out when there are none.
- Lines with the same time and no chain between them are listed in an order that depends only on the
  logs and the order of the arguments.
- All times are shown with 0, 3, 6 or 9 decimals, whichever is the fewest that loses nothing. Digits
  after the ninth are dropped as a log is read.
- A log is refused if its first line has no time, or if a line starts like a date and an hour but
  isn't a valid time. So is a file that's given twice, by any name or link. A copy of a log counts
  as another machine's.
- An offset that follows a space has four digits, at most 14 hours, and 00, 30 or 45 minutes. Any
  other word there is text.
- Byte-order marks and zero bytes in front of a time are skipped, on any line.
- A leap second is read as the second after it, so the lines that follow may be nudged.
- Identifiers are compared byte for byte.
- A prefix may itself begin with a bracket or a quote. If a word then fits both prefixes, it has the
  one that starts sooner.
- What follows a closing quote, up to the next whitespace, is ignored. A word whose quote is never
  closed ends at the first whitespace, and the words after it are read as usual.
- A contradiction is reported as one loop, even if there are more, and it may not be the shortest.
  A step that's a message names each identifier that forces it, once, and none that the line only
  sends again.
- The warning about an identifier that may be cut short comes first. It's the only one that's printed
  with a loop or a refusal for two senders, and none is printed with any other refusal.
- A warning of an open quote, a receipt with no send or a repeated send is about one word, so a line
  that repeats the word gets it again.
- An empty log counts toward the two that it takes to warn of a log that names no message.
- Control characters other than tabs, and bytes that aren't UTF-8, are shown as U+FFFD in a log's text
  and its name.
