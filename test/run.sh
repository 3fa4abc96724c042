#!/bin/sh
# Tests the output and exit codes of the built program, $PROGRAM. It runs in an empty folder.
set -eu

# Runs a command, saves what it prints in the files out and err, and checks its exit code.
expect_exit() {
  expected_code=$1
  shift
  code=0
  "$@" > out 2> err || code=$?
  if [ "$code" != "$expected_code" ]; then
    echo "$*: expected exit code $expected_code, but got $code: $(cat err)"
    exit 1
  fi
}

expect_text() {
  grep -qF -- "$2" "$1" || { echo "expected '$2' in $1, but got: $(cat "$1")"; exit 1; }
}

printf 'limit 500\ntool t\npocket p\n' > layout
printf 'pick p 10 at 30 40 0\n' > at-limit
printf 'pick p 10 at 30 40 1\n' > past-limit

expect_exit 0 "$PROGRAM" layout at-limit
expect_text out '1  pick p      10  300  400  0     500  ok'

expect_exit 1 "$PROGRAM" layout past-limit
expect_text out 'refused: the moment would be 501, which is over 500'

expect_exit 2 "$PROGRAM" layout missing
expect_text err 'no such file or folder'

# A script that failed to make the sequence mustn't look like a pass.
expect_exit 2 sh -c 'false | "$PROGRAM" layout /dev/stdin'
expect_text err '/dev/stdin:1: expected a step'

# A report that's lost mustn't look like a verdict.
if [ -w /dev/full ]; then
  expect_exit 3 sh -c '"$PROGRAM" layout at-limit > /dev/full'
  expect_text err 'the report is incomplete'
fi

# A huge gripper, with the largest numbers allowed. Its parts balance in pairs, and once they've all
# been released only the tool's mass is left.
awk 'BEGIN {
  print "limit 9223372036854775807\ntool huge"
  for (i = 0; i < 100000; i++) {
    print "component c" i " 4294967295 at 0 0 " (i % 2 ? "-" : "") "2147483647\npocket p" i
  }
}' > layout
awk 'BEGIN {
  for (i = 0; i < 100000; i++) print "pick p" i " 4294967295 at " (i % 2 ? "-" : "") "2147483647 0 0"
  for (i = 0; i < 100000; i++) print "release p" i
}' > sequence

expect_exit 0 "$PROGRAM" layout sequence
tail -n 2 out | tr -s ' ' > last
expect_text last '199999 release p99998 429501024467295 -9223372030412324865 0 0 9223372030412324865 ok'
expect_text last '200000 release p99999 429496729500000 0 0 0 0 ok'

# One refusal after all of those is still reported.
echo 'release p0' >> sequence
expect_exit 1 "$PROGRAM" layout sequence
wc -l < out > count
expect_text count 200004
tail -n 1 out | tr -s ' ' > last
expect_text last '200001 release p0 429496729500000 0 0 0 0 refused: that pocket is empty'

# The same gripper is far too wide for any inertia limit once it picks, and the figure is exact.
{ head -n 1 layout; echo 'inertia 9223372036854775807'; tail -n +2 layout; } > rated
expect_exit 1 "$PROGRAM" rated sequence
expect_text out 'refused: the inertia would be 19807040605507654314838982655, which is over 9223372036854775807'
tail -n 1 out > last
expect_text last 'No own was given for 100000 of 100000 components and 100000 of 100000 picks,'

# The same gripper tries a lower limit after each pick, which is only allowed while its parts balance.
awk '/^pick/ { print "limit 100%\n" $0 "\nlimit 99%" }' sequence > shares
expect_exit 1 "$PROGRAM" layout shares
grep -c 'refused: the moment would be 9223372030412324865, which is over 9131138316486228048$' out > count
expect_text count 50000
tail -n 1 out | tr -s ' ' > last
expect_text last '300000 limit 99% 858993459000000 0 0 0 0 ok'

# After all of those, one fast move is tighter than the peak, by less than a part in a billion.
{ head -n 1 layout; echo 'payload 858993459000000'; tail -n +2 layout; } > rated
printf 'release-all\nlimit 50%%\npick p0 2147483648 at 2147483647 0 0\n' >> shares
expect_exit 1 "$PROGRAM" rated shares
tail -n 2 out > last
diff - last <<'END'
Peak moment: 9223372030412324865 at step 2, 100% of 9223372036854775807.
Tightest moment: 4611686016279904256 at step 300003, 100% of 4611686018427387903.
END

# A huge load that reaches its payload and its inertia limit exactly, and then gives it all back.
awk 'BEGIN {
  print "limit 9223372036854775807\npayload 429496729500000\ninertia 9223372036854700000\ntool huge"
  for (i = 0; i <= 100000; i++) print "pocket p" i
}' > layout
awk 'BEGIN {
  for (i = 0; i < 100000; i++) print "pick p" i " 4294967295 at " (i % 2 ? "-" : "") "100 0 0 own 49284047418547"
  print "pick p100000 1 at 0 0 0 own 1"
  for (i = 0; i < 100000; i++) print "release p" i
}' > sequence

expect_exit 1 "$PROGRAM" layout sequence
grep refused out > refusals
expect_text refusals 'the mass would be 429496729500001, which is over 429496729500000; the inertia would be 9223372036854700001,'
tail -n 4 out | tr -s ' ' > last
diff - last <<'END'
200001 release p99999 0 0 0 0 0 0 ok
Peak mass: 429496729500000 at step 100000, 100% of 429496729500000.
Peak moment: 429496729500 at step 1, 1% of 9223372036854775807.
Peak inertia: 9223372036854700000 at step 100000, 100% of 9223372036854700000.
END
