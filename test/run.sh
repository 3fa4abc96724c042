#!/bin/sh
# Tests the output and exit codes of the built program, $PROGRAM. It runs in an empty folder.
# Each check writes its own files in a folder of its own, so none depends on another.
set -eu

# Runs the function of that name in a new folder.
check() {
  mkdir "$1"
  (cd "$1"; "$1")
}

# Runs a command, saves what it prints in the files out and err, and checks its exit code.
expect_exit() {
  expected_code=$1
  shift
  code=0
  "$@" > out 2> err || code=$?
  if [ "$code" != "$expected_code" ]; then
    echo "$*: expected exit code $expected_code, but got $code: $(cat err)"
    exit 1
  fi
}

expect_text() {
  grep -qF -- "$2" "$1" || { echo "expected '$2' in $PWD/$1, but got: $(cat "$1")"; exit 1; }
}

# Checks that the report ends with these lines, apart from their padding.
expect_ending() {
  tail -n $# out | tr -s ' ' > ending
  printf '%s\n' "$@" | diff - ending
}

small_layout() { printf 'limit 500\ntool t\npocket p\n'; }

# A huge gripper, with the largest numbers allowed. The argument is a rating's line, if it has one.
huge_layout() {
  printf '%s\n' 'limit 9223372036854775807' "$@" 'tool huge'
  awk 'BEGIN {
    for (i = 0; i < 100000; i++) {
      print "component c" i " 4294967295 at 0 0 " (i % 2 ? "-" : "") "2147483647\npocket p" i
    }
  }'
}

# These fill the huge gripper with parts that balance in pairs.
huge_picks() {
  awk 'BEGIN {
    for (i = 0; i < 100000; i++) print "pick p" i " 4294967295 at " (i % 2 ? "-" : "") "2147483647 0 0"
  }'
}

huge_releases() { awk 'BEGIN { for (i = 0; i < 100000; i++) print "release p" i }'; }

# These try a lower limit after each pick, which is only allowed while the parts balance.
huge_picks_and_limits() { huge_picks | awk '{ print "limit 100%\n" $0 "\nlimit 99%" }'; }

a_pick_may_reach_the_limit_but_not_pass_it() {
  small_layout > layout
  echo 'pick p 10 at 30 40 0' > at-limit
  echo 'pick p 10 at 30 40 1' > past-limit

  expect_exit 0 "$PROGRAM" layout at-limit
  expect_text out '1  pick p      10  300  400  0     500  ok'

  expect_exit 1 "$PROGRAM" layout past-limit
  expect_text out 'refused: the moment would be 501, which is over 500'
}
check a_pick_may_reach_the_limit_but_not_pass_it

a_sequence_that_was_never_made_is_no_pass() {
  small_layout > layout

  expect_exit 2 "$PROGRAM" layout missing
  expect_text err 'no such file or folder'

  expect_exit 2 sh -c 'false | "$PROGRAM" layout /dev/stdin'
  expect_text err '/dev/stdin:1: expected a step'
}
check a_sequence_that_was_never_made_is_no_pass

a_lost_report_is_no_verdict() {
  small_layout > layout
  echo 'pick p 10 at 30 40 0' > sequence

  expect_exit 3 sh -c '"$PROGRAM" layout sequence > /dev/full'
  expect_text err 'the report is incomplete'
}
if [ -w /dev/full ]; then check a_lost_report_is_no_verdict; fi

only_the_tool_is_left_after_every_release() {
  huge_layout > layout
  { huge_picks; huge_releases; } > sequence

  expect_exit 0 "$PROGRAM" layout sequence
  expect_ending \
    '199999 release p99998 429501024467295 -9223372030412324865 0 0 9223372030412324865 ok' \
    '200000 release p99999 429496729500000 0 0 0 0 ok'
}
check only_the_tool_is_left_after_every_release

one_refusal_after_many_steps_is_reported() {
  huge_layout > layout
  { huge_picks; huge_releases; echo 'release p0'; } > sequence

  expect_exit 1 "$PROGRAM" layout sequence
  wc -l < out > count
  expect_text count 200004
  expect_ending '200001 release p0 429496729500000 0 0 0 0 refused: that pocket is empty'
}
check one_refusal_after_many_steps_is_reported

# The huge gripper is far too wide for any inertia limit once it picks.
a_huge_inertia_is_exact_and_every_missing_own_is_counted() {
  huge_layout 'inertia 9223372036854775807' > layout
  { huge_picks; huge_releases; echo 'release p0'; } > sequence

  expect_exit 1 "$PROGRAM" layout sequence
  expect_text out 'refused: the inertia would be 19807040605507654314838982655, which is over 9223372036854775807'
  expect_ending 'No own was given for 100000 of 100000 components and 100000 of 100000 picks, so the inertia may be understated.'
}
check a_huge_inertia_is_exact_and_every_missing_own_is_counted

a_lower_limit_is_refused_after_every_other_pick() {
  huge_layout > layout
  huge_picks_and_limits > sequence

  expect_exit 1 "$PROGRAM" layout sequence
  grep -c 'refused: the moment would be 9223372030412324865, which is over 9131138316486228048$' out > count
  expect_text count 50000
  expect_ending '300000 limit 99% 858993459000000 0 0 0 0 ok'
}
check a_lower_limit_is_refused_after_every_other_pick

# The last pick is tighter than the peak by less than a part in a billion.
the_tightest_of_many_rows_is_found() {
  huge_layout 'payload 858993459000000' > layout
  {
    huge_picks_and_limits
    printf '%s\n' 'release-all' 'limit 50%' 'pick p0 2147483648 at 2147483647 0 0'
  } > sequence

  expect_exit 1 "$PROGRAM" layout sequence
  expect_ending \
    'Peak moment: 9223372030412324865 at step 2, 100% of 9223372036854775807.' \
    'Tightest moment: 4611686016279904256 at step 300003, 100% of 4611686018427387903.'
}
check the_tightest_of_many_rows_is_found

a_huge_load_reaches_both_ratings_exactly_and_gives_it_all_back() {
  awk 'BEGIN {
    print "limit 9223372036854775807\npayload 429496729500000\ninertia 9223372036854700000\ntool huge"
    for (i = 0; i <= 100000; i++) print "pocket p" i
  }' > layout
  {
    awk 'BEGIN {
      for (i = 0; i < 100000; i++) print "pick p" i " 4294967295 at " (i % 2 ? "-" : "") "100 0 0 own 49284047418547"
    }'
    echo 'pick p100000 1 at 0 0 0 own 1'
    huge_releases
  } > sequence

  expect_exit 1 "$PROGRAM" layout sequence
  grep refused out > refusals
  expect_text refusals 'the mass would be 429496729500001, which is over 429496729500000; the inertia would be 9223372036854700001,'
  expect_ending \
    '200001 release p99999 0 0 0 0 0 0 ok' \
    'Peak mass: 429496729500000 at step 100000, 100% of 429496729500000.' \
    'Peak moment: 429496729500 at step 1, 1% of 9223372036854775807.' \
    'Peak inertia: 9223372036854700000 at step 100000, 100% of 9223372036854700000.'
}
check a_huge_load_reaches_both_ratings_exactly_and_gives_it_all_back
