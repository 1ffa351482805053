# Reviews

## 2027-01-07, at e2f1c68

**No bug found.** What was tried, on the built program:
- 10,000 random sets of logs against a separate model: up to four machines, seven formats, zones,
  the turn of a year, retries, loops, CRLF and damaged JSON, each with `--line` and again with
  `--match`. Times, nudges, order, marks and exit codes all agreed. The model doesn't tell
  `uncertain` from `independent`.
- Texts for `--match` that look like options, aren't UTF-8, or are only in a time or a log's name.
  Times at the ends of the years 0 and 9999. Names with `=`, `:` and bytes that aren't UTF-8.
- A log given twice by a link, a copy, a log that's repeated inside itself, logs cut short, pipes,
  JSON inside a JSON string, the program's own output as a log, and a full or closed output.
- A million lines, a loop through 20,000 logs, 500,000 identifiers on a line, JSON two million levels
  deep, and a line of 100 MB. Each took under 3 seconds. The slowest run was 1,000 texts for
  `--match` on a million lines, at 24 seconds.

### Gaps for the owner to decide
These follow the rules as written, but could hurt a user. Each was seen, and gets no warning unless
it says so. The worst come first.

1. **Missed links.** With `call(send=m)` and `got(recv=m)`, in logs that each name some other message,
   the receipt is listed above its send and called `independent` of it. `send=a,recv=b` and
   `send="a recv="b"` lose their receipts too.
2. **False links.** `send=job 1` is linked to `recv=job 2`, `send=null` to `recv=null`, and a byte count
   `send=512` to `recv=512`. So is a `recv=m` that's only quoted in a line, as in `agent "x recv=m y"`,
   which lets whoever writes a user agent move a log's times. A `recv=req-17` that was cut to
   `recv=req-1` in the middle of a log is linked to `req-1`.
3. **Logs that aren't faithful.** If a log was rotated between a send and its retry, the retry and all
   the lines above it are marked `before` a receipt that came first. Real runs are called
   contradictory if a line has `send=q recv=r` for a request and its reply, or if threads wrote
   those two out of order.
4. **A comma after `%s` or `%S` is taken for a fraction,** which spoils a log with commas between its
   fields. With the pattern `%s,`, the line `1799229600,200,GET` is read 0.2 s late and loses its
   `200`, and `1799229605,7 items` has no time, so it takes the one above. No pattern avoids this.
5. **Times that are hours out.** `11:00:01 CET` and `11:00:01 +01` (as Postgres writes some zones) are
   read as UTC, although `11:00:01+01` is read rightly. `01:00:00 PM` is 01:00. A last line that's cut
   just before its `+05:00` is five hours late, and `--zone` is an hour out across daylight saving.
   There's a warning only if some line is nudged by ten minutes.
6. **Times that aren't read.** A later line that starts `[2027-01-06T10:00:09Z]` takes the time above.
   So does an indented JSON line with a `NaN`, which also loses its `recv` field. `*%s` reads
   `web1 1799229600` as one second after 1970. Under `--year`, January after November stays in the
   old year, with a warning that blames the zone.
7. **One odd line refuses a whole log,** with an error that names it: a live log's last line that's cut
   to `2027-01-06T10:0`, or text such as `2027-01-06 09:00-17:00 opening hours`.
8. **`--match 'order 7 '` misses a line that ends with `order 7`,** and without the space it also lists
   `order 77`. So no text picks out just that order.
