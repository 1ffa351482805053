# Reviews

## 2027-01-07, at e2f1c68

**No bug found.** What was tried, on the built program:
- 10,000 random sets of logs against a separate model: up to four machines, seven formats, zones,
  the turn of a year, retries, loops, CRLF and damaged JSON, each with `--line` and again with
  `--match`. Times, nudges, order, marks and exit codes all agreed. The model doesn't tell
  `uncertain` from `independent`.
- Texts for `--match` that look like options, aren't UTF-8, or are only in a time or a log's name.
  Times at the ends of the years 0 and 9999. Names with `=`, `:` and bytes that aren't UTF-8.
- A log given twice by a link, a copy, a log that's repeated inside itself, logs cut short, pipes,
  JSON inside a JSON string, the program's own output as a log, and a full or closed output.
- A million lines, a loop through 20,000 logs, 500,000 identifiers on a line, JSON two million levels
  deep, and a line of 100 MB. Each took under 3 seconds. The slowest run was 1,000 texts for
  `--match` on a million lines, at 24 seconds.

### Gaps for the owner to decide
These follow the rules as written, but could hurt a user. Each was seen, and gets no warning unless
it says so. The worst come first.

1. **Missed links.** With `call(send=m)` and `got(recv=m)`, in logs that each name some other message,
   the receipt is listed above its send and called `independent` of it. `send=a,recv=b` and
   `send="a recv="b"` lose their receipts too.
2. **False links.** `send=job 1` is linked to `recv=job 2`, `send=null` to `recv=null`, and a byte count
   `send=512` to `recv=512`. So is a `recv=m` that's only quoted in a line, as in `agent "x recv=m y"`,
   which lets whoever writes a user agent move a log's times. A `recv=req-17` that was cut to
   `recv=req-1` in the middle of a log is linked to `req-1`.
3. **Logs that aren't faithful.** If a log was rotated between a send and its retry, the retry and all
   the lines above it are marked `before` a receipt that came first. Real runs are called
   contradictory if a line has `send=q recv=r` for a request and its reply, or if threads wrote
   those two out of order.
4. **A comma after `%s` or `%S` is taken for a fraction,** which spoils a log with commas between its
   fields. With the pattern `%s,`, the line `1799229600,200,GET` is read 0.2 s late and loses its
   `200`, and `1799229605,7 items` has no time, so it takes the one above. No pattern avoids this.
5. **Times that are hours out.** `11:00:01 CET` and `11:00:01 +01` (as Postgres writes some zones) are
   read as UTC, although `11:00:01+01` is read rightly. `01:00:00 PM` is 01:00. A last line that's cut
   just before its `+05:00` is five hours late, and `--zone` is an hour out across daylight saving.
   There's a warning only if some line is nudged by ten minutes.
6. **Times that aren't read.** A later line that starts `[2027-01-06T10:00:09Z]` takes the time above.
   So does an indented JSON line with a `NaN`, which also loses its `recv` field. `*%s` reads
   `web1 1799229600` as one second after 1970. Under `--year`, January after November stays in the
   old year, with a warning that blames the zone.
7. **One odd line refuses a whole log,** with an error that names it: a live log's last line that's cut
   to `2027-01-06T10:0`, or text such as `2027-01-06 09:00-17:00 opening hours`.
8. **`--match 'order 7 '` misses a line that ends with `order 7`,** and without the space it also lists
   `order 77`. So no text picks out just that order.

## 2027-01-07, at 7113eed

**One bug found.** This review looked where the one above didn't. What was tried, on the built program:
- 20,000 random sets of up to seven logs against a separate model that does tell `uncertain` from
  `independent`, as 9,000 of them needed. It also checked the counts, four kinds of warning, each step
  of a loop and its reason, and refusals for two senders. All agreed.
- 20,000 random patterns, with codes in any order and damaged lines, against regular expressions.
  500,000 JSON lines, most of them damaged and some 700 levels deep, against Python's reader. All agreed.
- Input and output that stall for two minutes, pipes that don't block, a named pipe with a late
  writer, signals while reading and writing, and a full or closed standard error. Nothing was lost
  without a failing exit.
- A log of 4.4 GB, a million warnings, 500,000 retries of one message, a loop among a million lines,
  15,000 logs with options of their own, and 100 MB of zero bytes. Each took under 4 seconds.
- Options that are repeated, or have tabs, commas, dashes or bytes that aren't UTF-8.

### Bug: `--recv`, `--send` and `--time` never match a byte that isn't UTF-8
Such a value is accepted, and then isn't found in a log that has it. This affects logs in an older
encoding, such as Latin-1 or GBK, whose prefixes or dates aren't plain ASCII. In bash:

    printf '2027-01-06T10:00:05Z send=m\n' > a.log
    printf '2027-01-06T10:00:01Z re\xe7u=m send=r\n' > b.log
    cause a.log b.log --recv $'re\xe7u=' --line a.log:1

- **Right answer:** b.log:1 receives `m`, so it's listed second, nudged by 4 s and marked `after`.
  That's what's printed if the log and the option have `reçu=` in UTF-8. The word starts with the very
  bytes that were given, and `--match $'re\xe7u='` finds it. Refusing the option would be safe too.
- **What it did:** it listed the receipt above its send and called it `independent`, with no warning
  and exit code 0. That breaks rules 1 and 8 of NOTES.md. `--send $'envoy\xe9='` misses its sends too.

A pattern has the same fault, but there it refuses the log:

    printf '06/01/2027 \xe0 10:00:00 ok\n' > f.log
    cause f.log --time $'f.log=%d/%m/%Y \xe0 %H:%M:%S'

- **Right answer:** one row, at 2027-01-06T10:00:00Z. README.md says that anything in a pattern but
  `%` matches itself.
- **What it did:** it exited with 2, saying `f.log:1: a log has to begin with a timestamp that fits …`.

### More gaps for the owner to decide
Each was seen, and gets no warning unless it says so. The worst come first.

1. **A repeated `--send`, `--recv` or `--line` silently drops the earlier one.** Someone whose logs have
   two styles may well give `--send send= --recv recv= --send tx= --recv rx=`. Then `recv=m tx=j` is
   listed above `send=m tx=k`, and called `independent` of it. The other options add up or are refused.
2. **More missed links, in common formats.** These are missed, silently if the log names another message:
   logfmt's `msg="recv=m ok"`, Docker's wrapping of a JSON line as `"log":"{\"recv\":\"m\"}\n"`, and
   `"recv":{"id":"m"}`.
3. **A list in brackets keeps its `[`.** So an empty list, as Go or Python prints it, is a message:
   `send=[]` is linked to `recv=[]`, and a line with both is called a contradiction. `send=[m]` misses
   `recv=m`, though that gets a warning.
4. **With the pattern `%s`, any line that starts with a number has a time.** A continuation line
   `8589934592 bytes read` loses its number and moves to the year 2242, with all that follows it.
   `3 rows affected` loses its `3`. If anything is nudged, the warning blames the zone.
5. **A relay that passes an identifier on,** with `recv=m send=m`, is called contradictory if the first
   sender's log isn't given. If it is given, the logs are refused for having two senders.
6. **Lines that are joined.** A log whose lines end with a bare CR is one line, so a request and its
   reply are called a contradiction. If a crash leaves half a line and then zero bytes, the next line
   is joined to it and loses its time.
7. **An offset with a mark after it is text.** `2027-01-06 11:00:00 +0100: started` is read as 11:00 UTC.
