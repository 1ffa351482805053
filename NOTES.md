# Notes

## Open questions
- **What does a log look like?** SPEC.md gives no format. We take one file for each machine, with an
  RFC 3339 time at the start of a line, and the words `send=ID` and `recv=ID` in its text.
- **Which send does a receipt answer, if its identifier was sent more than once?** If one machine
  sent it each time, as in a retry, only the first send surely came before the receipt. So we link
  to that one, and warn. The receipt may then be listed above a later send, and `--line` calls the
  pair `uncertain`. If two machines sent it, neither surely came first, so we refuse the logs.
- **Must a receipt's time be later than its send's, or may it be the same?** We allow the same time,
  since any gap would be invented. The receipt is still listed below the send.
- **Should a reused identifier be matched in turn?** If `ping` is sent every second, each receipt is
  still only placed after the first send, with a warning. Pairing the nth receipt with the nth send
  would be tighter, but wrong whenever a message is lost or delivered twice.
- **What if a log starts after a message's first send?** A receipt of the lost send is linked to the
  retry, with no warning. That can give a wrong order or a false contradiction. The logs can't show
  it, so the alternative is an option that names identifiers to ignore.
- **May one line log a request and its reply?** We take a line's receipts to come before its sends,
  so `send=q recv=r` is reported as a loop if r answers q. The alternative is to split the line into
  two events, in the order of its words.

## Rules that must always hold
1. A receipt never comes before its send, either in the listing or by its time.
2. Each machine's lines stay in the order of its log, even if its clock went backward.
3. Every line is in the timeline exactly once.
4. A time only moves forward, and no further than rules 1 and 2 need.
5. Two lines are said to be ordered if a chain of messages and log order joins them, and never
   otherwise.
6. Logs that contradict each other get no timeline. They get a loop of real lines, each of which
   has to come before the next. Logs with no such loop are never called contradictory.
7. Logs in which two machines send the same identifier are refused. So the order of the arguments
   never decides which lines are said to be ordered.
8. A line is never called independent of one that it may have influenced, whichever send each
   receipt really answered.
9. Two lines are linked by a message only if they name the same whole identifier, however each is
   quoted or punctuated.
10. A plain identifier, with none of those quotes, brackets, end marks or placeholders, is just
    what follows the prefix in its word.

## Other rules
- A line with no known chain to or from the chosen one is `uncertain` if there'd be one with every
  send counted. A chain to the chosen line can't pass through what's `after` it, nor one from it
  through what's `before` it. The count of `uncertain` lines is left out when there are none.
- Lines with the same time and no chain between them are listed in an order that depends only on the
  logs and the order of the arguments.
- All times are shown with 0, 3, 6 or 9 decimals, whichever is the fewest that loses nothing. Digits
  after the ninth are dropped as a log is read.
- A log is refused if its first line has no time, or if a line starts like a date and an hour but
  isn't a valid time. So is a file that's given twice, by any name or link. A copy of a log counts
  as another machine's.
- An offset that follows a space has four digits, at most 14 hours, and 00, 30 or 45 minutes. Any
  other word there is text.
- Byte-order marks and zero bytes in front of a time are skipped, on any line.
- A leap second is read as the second after it, so the lines that follow may be nudged.
- Identifiers are compared byte for byte.
- A prefix may itself begin with a bracket or a quote. If a word then fits both prefixes, it has the
  one that starts sooner.
- What follows a closing quote, up to the next whitespace, is ignored. A word whose quote is never
  closed ends at the first whitespace, and the words after it are read as usual.
- A contradiction is reported as one loop, even if there are more, and it may not be the shortest.
  A step that's a message names each identifier that forces it, once, and none that the line only
  sends again.
- The warning about an identifier that may be cut short comes first. It's the only one that's printed
  with a loop or a refusal for two senders, and none is printed with any other refusal.
- A warning is about one word, so a line that repeats the word gets the warning again.
- Control characters other than tabs, and bytes that aren't UTF-8, are shown as U+FFFD in a log's text
  and its name.
