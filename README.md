# Cause Before Effect

When you merge the logs of machines whose clocks disagree, a reply can seem to arrive before its
request was sent. `cause` is a command that merges such logs into one timeline in which that never
happens. It uses the messages between the machines to work out what must have happened first, and
nudges times forward only as far as that needs. It can also show which lines could have influenced
any line that you choose.

## Merging logs

Give it one log for each machine. Each line starts with a time, and names the messages that it sends
or receives with the words `send=ID` and `recv=ID`. To build the program and try it on the logs in
examples/, start at the top of this project:

    $ stet release -o out/cause
    $ export PATH="$PWD/out:$PATH"
    $ cd examples
    $ cause web.log api.log db.log
      2027-01-06T09:59:59.900Z          db.log:1   vacuum started
    ~ 2027-01-06T10:00:00.100Z          web.log:1  POST /checkout send=req-7
    | 2027-01-06T10:00:00.180Z          web.log:2  health check passed
    ~ 2027-01-06T10:00:00.310Z          api.log:1  charging order 7 recv=req-7
    | 2027-01-06T10:00:00.320Z          api.log:2  UPDATE orders send=sql-1
    | 2027-01-06T10:00:00.320Z +0.300s  db.log:2   waiting for a lock recv=sql-1
    | 2027-01-06T10:00:00.320Z +0.250s  db.log:3   lock timeout send=err-1
    | 2027-01-06T10:00:00.350Z          db.log:4   vacuum finished
    ~ 2027-01-06T10:00:00.390Z          api.log:3  query failed recv=err-1 send=res-7
    | 2027-01-06T10:00:00.460Z          web.log:3  500 Internal Server Error recv=res-7

    # 10 lines from 3 logs. 2 nudged forward.
    # | must follow the row above.  ~ has no chain to the row above, and may have come first.

Each row has a line's time in UTC, any nudge, the line's log and number, and its text. The database's
clock is slow, so two of its lines were nudged, by the amounts shown.

## What could have influenced a line?

    $ cause web.log api.log db.log --line api.log:3
    before        2027-01-06T09:59:59.900Z          db.log:1   vacuum started
    before      ~ 2027-01-06T10:00:00.100Z          web.log:1  POST /checkout send=req-7
    independent | 2027-01-06T10:00:00.180Z          web.log:2  health check passed
    before      ~ 2027-01-06T10:00:00.310Z          api.log:1  charging order 7 recv=req-7
    before      | 2027-01-06T10:00:00.320Z          api.log:2  UPDATE orders send=sql-1
    before      | 2027-01-06T10:00:00.320Z +0.300s  db.log:2   waiting for a lock recv=sql-1
    before      | 2027-01-06T10:00:00.320Z +0.250s  db.log:3   lock timeout send=err-1
    independent | 2027-01-06T10:00:00.350Z          db.log:4   vacuum finished
    chosen      ~ 2027-01-06T10:00:00.390Z          api.log:3  query failed recv=err-1 send=res-7
    after       | 2027-01-06T10:00:00.460Z          web.log:3  500 Internal Server Error recv=res-7

    # 10 lines from 3 logs. 2 nudged forward.
    # | must follow the row above.  ~ has no chain to the row above, and may have come first.
    # before: 6 lines could have influenced api.log:3.
    # after: 1 line could have been influenced by it.
    # independent: 2 lines had no chain to or from it.

Give `--line` once, and name the log just as you gave it. To see one group alone, pipe the output to
`grep ^before`.

If a message was sent again, as in a retry, the logs don't say which send a receipt answered. A line
that has a chain only by way of a later send is marked `uncertain`. Don't rule it out as a cause or
an effect. The mark is cautious, and may also fall on a line that couldn't have been either.

## Listing only some lines

    $ cause web.log api.log db.log --match req-7 --match res-7 --match vacuum
      2027-01-06T09:59:59.900Z          db.log:1   vacuum started
    ~ 2027-01-06T10:00:00.100Z          web.log:1  POST /checkout send=req-7
    | 2027-01-06T10:00:00.310Z          api.log:1  charging order 7 recv=req-7
    | 2027-01-06T10:00:00.350Z          db.log:4   vacuum finished
    ~ 2027-01-06T10:00:00.390Z          api.log:3  query failed recv=err-1 send=res-7
    | 2027-01-06T10:00:00.460Z          web.log:3  500 Internal Server Error recv=res-7

    # 10 lines from 3 logs. 2 nudged forward.
    # | must follow the row above.  ~ has no chain to the row above, and may have come first.
    # Showing 6 of 10 lines.

`--match TEXT` lists the lines whose text contains any TEXT that's given, and the line chosen by
`--line`. A line's text is what its row shows after the log's name and line number, but as it was
logged. It's compared byte for byte, so case matters, nothing is a wildcard, and JSON isn't decoded.
TEXT can't be empty. A line's text has no whitespace at its end, so no TEXT picks out just order 7:
`'order 7 '` misses a line that ends there, and `'order 7'` also lists `order 77`.

Every line is still merged, so the times, nudges, columns, counts, warnings and exit code are as
without the option, even if nothing is listed. `|` and `~` are about the row that's printed above,
and a chain may pass through lines that aren't listed, as it does from api.log:1 to db.log:4 here.

## When the logs contradict each other

    $ cause web.log api-shuffled.log db.log
    cause: the logs contradict each other, since this line would have to come before itself:
      api-shuffled.log:1  query failed send=res-7 recv=err-1
          is earlier in the same log than
      api-shuffled.log:3  UPDATE orders send=sql-1
          sends sql-1 to
      db.log:2  waiting for a lock recv=sql-1
          is earlier in the same log than
      db.log:3  lock timeout send=err-1
          sends err-1 to
      api-shuffled.log:1  (the line that this loop began with)

The exit code is 0 for a timeline, 1 for a contradiction, 2 for input or options that can't be used,
and 3 if the output couldn't be written. Loops, errors and warnings go to standard error.

## What a log looks like

Give one file for each machine, with its lines in the order that they happened. If a machine has
several logs with no common order, give each as a file of its own. Blank lines are skipped.

A log needn't be UTF-8. `--send`, `--recv`, `--time` and `--json` match the very bytes that you give,
as in bash's `--recv $'re\xe7u='` for a Latin-1 log. Bytes that aren't UTF-8 are shown as U+FFFD,
in a log's text and in its name.

### Times

- A line starts with a time, such as `2027-01-06T10:00:00.250+01:00` or `2027-01-06 10:00:00,250`.
- It's taken as UTC unless it has an offset or you give `--zone`. A zone's name, such as `CET`, isn't
  read.
- An offset may follow a space, as in `2027-01-06 10:00:00 +0100`, if it does on the log's first line.
- A later line with no time, as in a stack trace, takes that of the line above.
- A log is refused if its first line has no time, or if any line starts like a date and an hour but
  isn't a valid time. So one odd line is enough, such as `2027-01-06 09:00-17:00 opening hours`, or a
  live log's last line that's cut to `2027-01-06T10:0`. The error names that line.

### Identifiers

- The word `send=ID` is a send, and `recv=ID` is a receipt. The identifier is what follows the prefix,
  and words end at whitespace. If your logs say `tx:ID` and `rx:ID`, pass `--send tx: --recv rx:`.
  Each of those options is refused if it's given twice.
- A prefix counts at the start of a word, or directly after any of `( [ { " '` anywhere in it. So
  `call(send=m)` and `msg="send=m to b"` both send `m`, but `resend=m` and `x,send=m` name nothing.
  Only the first prefix that counts in a word is read, so `send=f(recv=x)` is just a send.
- An identifier may be in double or single quotes, as in `send="job 1"`, and the quotes aren't part
  of it. It runs to the next such quote on the line that doesn't follow a backslash. Backslashes stay
  in it, and nothing inside it names another message.
- An unquoted identifier loses any run of `) ] } " ' . , ; :` at its end. So `(send=m)` and `recv=m,`
  both name `m`, but `a,b` stays whole. A row still shows the line as it was logged.
- An identifier that's empty, just `-` or made only of the brackets `( ) [ ] { }` names no message,
  quoted or not. So `send=[]` sends nothing.

### Messages

- A line may name several messages, and its receipts count as coming before its sends.
- A message may be received many times, or never.
- If a machine sends an identifier again, its receipts are linked to the first send. If two machines
  send the same one, the logs are refused.

### Warnings

A warning never changes the timeline or the exit code. There are seven kinds, which are printed in
this order, except that those in one item are mixed, line by line:

1. A log's last byte is in a word that names an unquoted identifier. That may have been cut short, as
   when a live log is copied, but it's still linked.
2. A line of a JSON log starts with `{` but isn't valid JSON, so it's read as text. Or an identifier's
   quote is never closed, so that word is ignored.
3. A log has lines but names no message, and it isn't the only log that was given.
4. A line receives a message that no log sends, or sends one again.
5. A line is the first in its log to be nudged by ten minutes or more, which hints at a wrong zone.

The first kind is printed even before a loop or a refusal for two senders, since it may explain them.
Otherwise, warnings only come with a timeline.

### Size

The logs are held in memory. A million short lines take about 2 seconds and 400 MB, or 3 seconds and
500 MB with `--line`.

## Logs in other formats

Four options each describe one log, and each may be given once for it. LOG is the log's name just as
you gave it, or the longest name if several fit. These recipes can be mixed in one command:

    # Syslog, which has no year and is in local time
    cause gw.log --time 'gw.log=%b %d %H:%M:%S' --year gw.log=2027 --zone gw.log=+01:00

    # An access log from Apache or nginx
    cause access.log --time 'access.log=*[%d/%b/%Y:%H:%M:%S %z]'

    # JSON lines, with "time":"2027-01-06T10:00:00Z" or with "ts":1799229600.25
    cause app.log --json app.log=time
    cause app.log --json app.log=ts --time app.log=%s

**`--time LOG=PATTERN`** replaces the usual form of time.

| In a pattern | Matches |
|-|-|
| `%Y` | four digits |
| `%m`, `%H`, `%M` | two digits |
| `%S` | two digits, and any fraction after `.` or `,` |
| `%d` | one or two digits |
| `%b` | `Jan` to `Dec` |
| `%z` | `Z`, or an offset like `+0100` or `-05:30` |
| `%s` | seconds since 1970, and any fraction |
| `%Q` | milliseconds since 1970 |
| a space | one or more spaces |
| anything else but `%` | itself |

- A pattern's only code is `%s` or `%Q`, or else it has a month, day, hour, minute and second, and
  perhaps `%Y` and `%z`, each once.
- If a pattern has `,` or `.` directly after `%S` or `%s`, that character never starts a fraction
  there, though the other still does. So `%s,` reads `1799229600,200,GET` with the text `200,GET`.
- It matches at the line's start, and the row shows what follows. If it begins with `*`, the leftmost
  match anywhere counts, and the row shows the whole line.
- A line with no match has no time. A match that's no real time, such as February 30, refuses the log.

**`--year LOG=YYYY`** gives the first line's year. It's required if the pattern has a month but no
year, and refused otherwise. From one timed line to the next, December to January adds a year, and
January to December takes one away.

**`--zone LOG=OFFSET`**, written like `%z`, applies in any format to times with no offset of their
own. It never moves `%s` or `%Q`, and isn't shown as a nudge. A fixed offset doesn't follow daylight
saving, so if the clocks changed during a log, the times on one side of the change are an hour out.

**`--json LOG=FIELD`** reads each line as a JSON object, and its row shows the whole line.

- The top-level FIELD is the time. Its whole string, or its number as written, has to fit the log's
  pattern or else the usual form, or the log is refused. An object without FIELD has no time.
- At any depth, a field called `send` or `recv` names a message by its whole string or its number as
  written, or several by a list of those. `""`, `"-"`, a string of brackets such as `"[]"` and other
  values name none. With `--send tx:` or `--send tx=`, the field is `tx`.
- Every other string value is decoded and read by itself for words like `send=ID`.
- If a field is repeated, the first gives the time, and all name messages.
- A line that isn't a JSON object is text with no time. It gets a warning if it starts with `{`.

A million short lines take up to twice as long in these formats.

## What it can't catch

"Independent" means that these logs show no chain, so a message that wasn't logged can't be seen.
The cases below can give a wrong story too, and may get no warning.

### Links that are missed

- A word names only one identifier. `send=a,recv=b` sends `a,recv=b`, and `send="a",recv="b"` only
  sends `a`. Nor is the receipt in `call(send=a)(recv=b)` seen.
- A list in brackets isn't split. `send=[a,b]` sends `[a,b`, and `send=[m]` doesn't match `recv=m`.
  Only a JSON field's list, under `--json`, names several messages.
- A prefix isn't seen after anything else in its word, as in `call(x,send=m)` or after color codes.
  Nor are the fields of JSON that's read without `--json`. If the log names even one other message,
  it isn't warned of.
- Even with `--json`, no receipt is seen in `"recv":{"id":"m"}`, or in JSON that's inside a string, as
  in Docker's `"log":"{\"recv\":\"m\"}\n"`.
- A JSON line with `NaN` or with bytes that aren't UTF-8 is read as text, so its time and its fields
  are lost. If it's indented, there's no warning.
- A quote that's left open is closed by a later one on the line, so `send="a recv="b"` sends
  `a recv=`. A value that ends with a prefix, as in `msg="send="`, opens a quote too.

### Links that are false

- Unquoted identifiers are the same if they differ only after a space or in their end marks.
  `send=job 1` is linked to `recv=job 2`, and `send=v1.` to `recv=v1`. Escaped quotes, as in
  `send=\"job 1\"`, don't quote.
- Other placeholders, such as `null`, are linked like any identifier. So is a count of bytes, as in
  `send=512`.
- A word counts even if the line only quotes it, as in `agent "x recv=m y"`. So whoever writes a user
  agent can move a log's times.
- An identifier that was cut short gets no warning of that, unless it's at the very end of its log.
- If a log was rotated between a send and its retry, the receipt is linked to the retry.

### Times that are wrong

The marks stay right in these cases, but the times may be hours or years out.
- A wrong zone gets no warning unless it causes a nudge of ten minutes. A log that's read an hour late
  and only receives causes none.
- `PM` isn't read, so `01:00:00 PM` is 01:00.
- An offset after a space is text if it has only hours, as in Postgres's `11:00:01 +01`, or a mark
  after it, as in `11:00:00 +0100: started`.
- A last line that's cut just before its offset is read as if it had none.
- A later line's time isn't read if it's in another format, as `[2027-01-06T10:00:09Z]` is.
- A pattern may fit something else first. `*%s` takes a line's first number, whatever that is.
- Under `%s`, a number that opens a continuation line is its time. `3 rows affected` loses its `3`, and
  `8589934592 bytes read` moves to the year 2242 with all that follows it. Any warning blames the zone.
- Under `--year`, the year doesn't turn if there's no line in December, or none in January.
- If a crash leaves half a line and then zero bytes, the next line is joined to it and loses its time.

### Real runs that get no timeline

- A relay that passes an identifier on, with `recv=m send=m`, is called contradictory if the first
  sender's log isn't given. If it is given, the logs are refused for having two senders.
- A request and its reply are called contradictory if one line logs both, as `send=q recv=r`, or if
  threads wrote them out of order.
- A bare CR doesn't end a line. So a log whose lines all end that way is one line, and a request and
  its reply in it are called contradictory.

## What's proved, and what's tested

The merge is proved: a receipt never comes before its send, each machine's order is kept, no time moves
further than it must, and lines are only said to be ordered if a chain joins them. So is finding the
messages in a line's words. Reading times, taking JSON apart and all of the printing are only tested.

### Proved

These are proved of each log that's accepted:
- Every line that isn't blank is kept once, in order, with its own line number.
- A line's sends and receipts are just those that the words of its text name, by the rules above for
  where a prefix counts, quotes, brackets, end marks and placeholders. That holds for prefixes of any
  bytes, though getting those from the command line is only tested. Each word whose quote is never
  closed is found, for its warning.
- A line that's read as JSON sends and receives just what its fields and strings name. Recognizing
  a JSON object and taking it apart are only tested. No line is read as JSON without `--json`.
- `--line` finds the line with the log's name and the number that were given, if there is one.

These are proved of `--time`, `--year`, `--zone` and `--json`, if they're accepted:
- Each option is recorded for the log that it names, or the longest name if several fit.
- A log gets no setting but those of its own options.

These are proved of the merge, for any lines once they've been read:
- A receipt is placed after the first send of its message, and its time is no earlier.
- Each machine's lines keep their order, and their times never go back.
- Every line has exactly one place, and the places are in order of time.
- No time moves back, and none could be earlier without breaking the rules above.
- A line is marked `before`, `after` or `|` if a chain of messages and log order shows it, and never
  otherwise.
- No line is marked `uncertain` unless some message was sent again.
- The merge refuses an identifier if two machines send it, and never otherwise.
- Logs that contradict each other get no timeline. Each step of a reported loop is a message or the
  order of one log, and the loop has at most two lines of each machine.
- Four kinds of warning are found wherever they apply, and nowhere else: a receipt with no send, a
  later line that sends a message again, a log that names no message, and a log's first nudge of ten
  minutes or more.
- The merge finishes, and neither it nor the marking crashes, unless memory runs out.

Those rules take a receipt to follow the first send. src/history.stet proves that this does no harm,
whichever send each receipt really answered and whatever the clocks said:
- If `before`, `after` or `|` says that one line came before another, it really did.
- No logged messages carried anything between the chosen line and one that's marked `independent`.
- The order of the rows is one that could have happened.
- Logs of something that really happened are never called contradictory.

Those four need the logs to be faithful in three ways. If they aren't, a mark can be wrong, and a real
run can be called contradictory.
- Each log's lines are in the order that they happened. Threads that write to one log late or out of
  turn break this.
- If any send of a message is logged, so is the one that each receipt answered. A log that was
  rotated between a first try and its retry breaks this.
- Each line is one moment. A line that logs both a request and its reply, as `send=q recv=r`, isn't.

These are proved of `--match`, once its texts have been read:
- A line is picked just when its text contains a TEXT or `--line` chose it, and is picked only once.
  Without `--match`, every line is picked.
- The lines that are picked keep the timeline's order.
- A row is marked `|` just when a chain leads to it from the row above, even through hidden lines.

### Only tested

The proofs about lines begin after the time is split from the text, and stop before anything is
printed. They take Stet's library to work as its authors say. These are only tested:
- That each line gets its own time and its whole text, and which logs and options are refused.
- That each log is read in its own format, and that the format changes no time, nudge, order or mark.
- Finding an identifier that may be cut short, and a line that isn't valid JSON.
- Just which lines a retry makes `uncertain`, beyond those that have to be.
- Printing each row with its own time, nudge and marks, and the counts under the timeline.
- Printing just the lines that `--match` picks, and that it changes no time, nudge, `--line` word,
  column, count or warning.
- Printing the warnings in their order, and that they leave the timeline alone.
- The words of the refusals, the reason for each step of a loop, and the exit codes.

The tests use examples, and compare the whole command's output with a slow model's on small random
logs in seven formats. Scripts run a million lines through the built program. To check it all, run
`stet prove --thorough` and `stet test --thorough --scripts`.
