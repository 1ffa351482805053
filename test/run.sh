#!/bin/sh
# Tries the built program on real files and pipes. It runs in an empty folder.
set -eu

echo '2027-01-06T10:00:05Z send=m' > fast
echo '2027-01-06T10:00:00Z recv=m' > slow
"$PROGRAM" slow fast > out
cat > expected <<'END'
  2027-01-06T10:00:05Z      fast:1  send=m
| 2027-01-06T10:00:05Z +5s  slow:1  recv=m
END
head -n 2 out | diff expected -

# A log may come from a pipe, as it does when it has to be unpacked first.
cat slow | "$PROGRAM" fast /dev/stdin > out
grep -qF '+5s  /dev/stdin:1  recv=m' out

# Two pipes are two logs, and so are two copies of a file.
cp slow copy
cat slow | (exec 3<&0; cat slow | "$PROGRAM" fast slow copy /dev/fd/3 /dev/stdin > out)
grep -qF '# 5 lines from 5 logs.' out

# A link leads to the same log.
ln -s slow soft
ln slow hard
for link in soft hard; do
  code=0
  "$PROGRAM" slow fast "$link" > out 2> err || code=$?
  [ "$code" = 2 ]
  [ "$(cat err)" = "cause: $link is the same file as slow" ]
done

# A text that isn't UTF-8 is matched byte for byte, and so is a part of a character.
printf '2027-01-06T10:00:00Z caf\351\ncaf\303\251\ncaf\350\n' > bytes
"$PROGRAM" bytes --match "$(printf '\351')" --match "$(printf 'f\303')" > out
[ "$(grep -o 'bytes:.' out | paste -sd ' ')" = 'bytes:1 bytes:2' ]

# So are a prefix and a pattern.
printf '06/01/2027 \340 10:00:01 re\347u=m\n' > latin
"$PROGRAM" fast latin --recv "$(printf 're\347u=')" \
  --time "latin=%d/%m/%Y $(printf '\340') %H:%M:%S" > out
grep -qF '| 2027-01-06T10:00:05Z +4s  latin:1' out

# Output that was lost is never reported as a success.
if [ -w /dev/full ]; then
  code=0
  "$PROGRAM" slow fast > /dev/full 2> err || code=$?
  [ "$code" = 3 ]
  grep -qF 'the timeline is incomplete' err
fi
