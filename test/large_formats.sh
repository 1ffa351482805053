#!/bin/sh
# Runs a million lines in four formats through the built program, and the same events in the usual
# one. Each machine's clock is a second behind the one before.
set -eu

mkdir usual
awk 'BEGIN {
  split("syslog access json epoch", files, " ")
  for (hop = 0; hop < 1000000; hop++) {
    file = files[hop % 4 + 1]
    ms = (4 - hop % 4) * 1000 + hop
    past = sprintf("%02d:%02d.%03d", ms / 60000, ms / 1000 % 60, ms % 1000)
    words = sprintf("recv=%d send=%d", hop, hop + 1)
    print "2027-01-06T10:" past "Z " words > ("usual/" file)
    if (file == "syslog") print "Jan  6 11:" past " gw job: " words > file
    if (file == "access") print "10.0.0.1 - - [06/Jan/2027:05:" past " -0500] " words > file
    if (file == "epoch") printf "%d%03d %s\n", 1799229600 + int(ms / 1000), ms % 1000, words > file
    if (file == "json") {
      printf "{\"at\":\"2027-01-06T10:%sZ\",\"recv\":%d,\"msg\":\"send=%d\"}\n",
        past, hop, hop + 1 > file
    }
  }
}'

"$PROGRAM" syslog access json epoch --line json:5000 \
  --time 'syslog=%b %d %H:%M:%S' --year syslog=2027 --zone syslog=+01:00 \
  --time 'access=*[%d/%b/%Y:%H:%M:%S %z]' --json json=at --time epoch=%Q > out 2> err
(cd usual && "$PROGRAM" syslog access json epoch --line json:5000 > out 2> err)
grep -qF '# 1,000,000 lines from 4 logs. 750,000 nudged forward.' out
cmp err usual/err

# A row's text starts after this column.
cut -c 1-61 usual/out > expected
cut -c 1-61 out | cmp expected -

# A message is found a million levels down, and a long name isn't copied for each item of its list.
awk 'BEGIN {
  printf "{\"at\":5,\""
  for (count = 0; count < 500000; count++) printf "n"
  printf "\":["
  for (count = 0; count < 500000; count++) printf "0,"
  for (count = 0; count < 500000; count++) printf "{\"a\":["
  printf "\"send=m\""
  for (count = 0; count <= 500000; count++) printf "]}"
  print ""
}' > sender

# The search for a time doesn't start again at each of a million digits.
awk 'BEGIN {
  for (count = 0; count < 1000000; count++) printf "7"
  print " 0| recv=m"
}' > receiver
"$PROGRAM" sender receiver --json sender=at --time sender=%s --time 'receiver=*%s|' > out 2> err
grep -qF '+5s  receiver:1' out
[ ! -s err ]
