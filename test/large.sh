#!/bin/sh
# Runs a million lines through the built program. One message is relayed around 100 machines, and
# each machine's clock is a second behind the one before, so nearly every line has to be nudged.
set -eu

awk 'BEGIN {
  for (machine = 0; machine < 100; machine++) {
    file = sprintf("m%02d", machine)
    for (lap = 0; lap < 10000; lap++) {
      hop = lap * 100 + machine
      ms = (100 - machine) * 1000 + lap
      printf "2027-01-06T10:%02d:%02d.%03dZ recv=%d send=%d\n",
        ms / 60000, ms / 1000 % 60, ms % 1000, hop, hop + 1 > file
    }
    close(file)
  }
}'

# The last machine is given first, so the order of the arguments is no help.
"$PROGRAM" $(ls -r m??) --line m00:5001 > out 2> err
[ "$(cat err)" = 'cause: warning: m00:1 receives 0, which no log sends' ]
grep -qxF '# 1,000,000 lines from 100 logs. 990,000 nudged forward.' out
grep -qxF '# before: 500,000 lines could have influenced m00:5001.' out
grep -qxF '# after: 499,999 lines could have been influenced by it.' out
head -n 1000000 out | awk '$NF != "send=" NR { print "out of order: " $0; exit 1 }'

# Half a million hidden lines lie between these rows, and the chains through them are still found.
sed -n '1p; 500001p; 1000000,$p' out > expected
echo '# Showing 3 of 1,000,000 lines.' >> expected
"$PROGRAM" $(ls -r m??) --line m00:5001 --match 'recv=0 ' --match send=1000000 > narrowed 2> err
cmp expected narrowed

# Nor does each of many rows cost a search of the whole timeline.
grep -F '0 send=' out > expected
"$PROGRAM" $(ls -r m??) --line m00:5001 --match '0 send=' > narrowed 2> err
head -n 100000 narrowed | cmp expected -
[ "$(tail -n 1 narrowed)" = '# Showing 100,000 of 1,000,000 lines.' ]

# If the first line answers the last, the loop takes in every line, but its report stays short.
echo '2027-01-06T10:00:00Z send=0' >> m99
code=0
"$PROGRAM" m?? > out 2> err || code=$?
[ "$code" = 1 ]
[ ! -s out ]
grep -qF 'sends 0 to' err
[ "$(wc -l < err)" -le 402 ]

# Any of 200,000 receipts may have answered any of 200,000 sends, and the pairs aren't tried in turn.
yes '2027-01-06T10:00:00Z send=ping' | head -n 200000 > sender
yes '2027-01-06T10:00:00Z recv=ping' | head -n 200000 > receiver
"$PROGRAM" sender receiver --line receiver:200000 > out 2> err
grep -qF '# uncertain: 199,999 lines' out

# One line may have 200,000 quoted identifiers, or as many openers in a run or spread through a word,
# and is still read in one pass.
awk 'BEGIN {
  printf "2027-01-06T10:00:05Z "
  for (id = 0; id < 200000; id++) printf "send("
  for (id = 0; id < 200000; id++) printf "("
  for (id = 0; id < 200000; id++) printf "send=\"job %d\", ", id
  print "send=\"open"
}' > sender
echo "2027-01-06T10:00:00Z recv='job 0' recv='job 199999'" > receiver
"$PROGRAM" sender receiver > out 2> err
grep -qF '+5s  receiver:1' out
[ "$(cat err)" = 'cause: warning: sender:1 has an identifier with no closing quote, so it is ignored' ]
