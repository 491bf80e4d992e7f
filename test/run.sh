#!/bin/sh
# Tests the built program, $PROGRAM, with real files and signals. It runs in an empty folder.
set -eu

example=$(cd "$(dirname "$0")/../example" && pwd)

# run_case NAME: runs that function in a folder of its own, which has an empty drop/.
run_case() {
  echo "case: $1"
  mkdir -p "$1/drop"
  (cd "$1"; "$1")
}

# start_watcher [SHOP_FILE]
start_watcher() {
  : > log  # So an earlier watcher's lines aren't taken for this one's.
  "$PROGRAM" --shop "${1:-$example/shop.json}" drop 2> log &
  watcher=$!
  trap 'kill $watcher 2> /dev/null || true' EXIT
  wait_for grep -q watching log
}

stop_watcher() {
  kill -TERM $watcher
  status=0
  wait $watcher || status=$?
  trap - EXIT
  test $status = 143  # This is how the shell reports SIGTERM.
}

# wait_for TEST...: waits up to a minute for the test to pass.
wait_for() {
  for _ in $(seq 600); do
    if "$@"; then return; fi
    sleep 0.1
  done
  echo "still not true: $*"
  tail log
  exit 1
}

expect_accepted() {
  wait_for test -e "drop/$1.crowning.json"
  grep -q "$(sha256sum < "drop/$1" | cut -d ' ' -f 1)" "drop/$1.crowning.json"
  test ! -e "drop/$1.reasons.txt"
}

# expect_rejected NAME REASON
expect_rejected() {
  wait_for test -e "drop/rejected/$1"
  grep -qF -- "$2" "drop/rejected/$1.reasons.txt"
  test ! -e "drop/$1"
  test ! -e "drop/$1.crowning.json"
  test ! -e "drop/$1.reasons.txt"
}

# has_files PATTERN COUNT
has_files() { test "$(find drop -path "$1" | wc -l)" = "$2"; }

# has_values NAME MILLIMETRES COUNT
has_values() { test "$(grep -cF "\"crowning_mm\": $2," "drop/$1.crowning.json")" = "$3"; }

# largest DIE: prints a program that's just under 16 MiB.
largest() {
  bend='{"length_mm":900,"offset_mm":0,"punch":"gooseneck","die":"'$1'"}'
  echo '{"material":"S235","thickness_mm":3,"bends":['
  yes "$bend," | head -n 257999
  echo "$bend]}"
}

# largest_by METHOD PUNCH: prints one of that size whose bends state their method.
largest_by() {
  bend='{"length_mm":900,"offset_mm":0,"punch":"'$2'","die":"V24","method":"'$1'"}'
  echo '{"material":"S235","thickness_mm":1,"bends":['
  yes "$bend," | head -n 203999
  echo "$bend]}"
}

help_gives_the_usage() {
  "$PROGRAM" --help | grep -q usage
}

early_and_stranded_programs_are_settled_and_a_second_watcher_is_refused() {
  cp "$example/bracket.bend" drop/early.bend
  mkdir -p drop/.crownwatch-holding/1/job
  cp "$example/bracket.bend" drop/.crownwatch-holding/1/job/stranded.bend
  start_watcher
  expect_accepted early.bend
  expect_accepted job/stranded.bend

  status=0
  "$PROGRAM" --shop "$example/shop.json" drop 2> second || status=$?
  test $status = 2

  cp "$example/chute.bend" drop/early.bend
  expect_rejected early.bend 'Bend 1:'
  stop_watcher
}

an_open_file_waits_while_later_ones_are_settled() {
  start_watcher
  exec 3> drop/slow.bend
  head -c 50 "$example/bracket.bend" >&3

  mkdir -p 'drop/job 7/parts'
  cp "$example/chute.bend" 'drop/job 7/parts/chute.bend'
  expect_rejected 'job 7/parts/chute.bend' 'Bend 3:'

  test -e drop/slow.bend
  tail -c +51 "$example/bracket.bend" >&3
  exec 3>&-
  expect_accepted slow.bend
  stop_watcher
}

odd_names_are_settled_and_a_pipe_is_skipped() {
  start_watcher
  not_utf8=$(printf 'tr\344ger.bend')
  longest=$(printf '%0236d.bend' 0)
  for name in "$not_utf8" "$longest" "0$longest"; do cp "$example/bracket.bend" "drop/$name"; done
  mkfifo drop/pipe.bend

  expect_accepted "$not_utf8"
  expect_accepted "$longest"
  expect_rejected "$(printf '%0225d.bend' 0)" 'name is too long'
  wait_for grep -q 'skipped pipe.bend' log
  stop_watcher
}

old_reasons_go_whether_they_come_with_a_program_or_after_it() {
  start_watcher
  mkdir -p drop/rejected/again
  cp "$example/bracket.bend" drop/rejected/again/good.bend
  cp "$example/chute.bend" drop/rejected/again/bad.bend
  for name in good bad; do echo old > drop/rejected/again/$name.bend.reasons.txt; done
  mv drop/rejected/again drop/again
  expect_accepted again/good.bend
  expect_rejected again/bad.bend 'Bend 3:'

  cp drop/rejected/again/bad.bend.reasons.txt drop/again/good.bend.reasons.txt
  wait_for test ! -e drop/again/good.bend.reasons.txt
  expect_accepted again/good.bend
  stop_watcher
}

four_programmers_drop_programs_at_once() {
  start_watcher
  writers=
  for programmer in 1 2 3 4; do
    mkdir "drop/desk$programmer"
    for part in $(seq 25); do
      cp "$example/bracket.bend" "drop/desk$programmer/good$part.bend"
      cp "$example/chute.bend" "drop/desk$programmer/bad$part.bend"
    done &
    writers="$writers $!"
  done
  wait $writers
  wait_for has_files 'drop/desk*/good*.crowning.json' 100
  wait_for has_files 'drop/rejected/desk*/bad*.bend' 100
  has_files 'drop/rejected/desk*/bad*.reasons.txt' 100
  has_files 'drop/desk*/bad*' 0
  stop_watcher
}

the_largest_programs_are_accepted_and_get_a_step_at_a_restart() {
  start_watcher
  echo old > drop/large.bend.reasons.txt
  largest V24 > drop/large.bend
  largest_by bottom straight > drop/bottomed.bend
  expect_accepted large.bend
  expect_accepted bottomed.bend
  stop_watcher
  test "$(grep -c '"method": "bottom"' drop/bottomed.bend.crowning.json)" = 204000
  has_values large.bend 0.132 258000
  has_values bottomed.bend 0.059 204000

  sed 's/"mm_per_100_t"/"step_mm": 0.05, &/' "$example/shop.json" > stepped.json
  start_watcher stepped.json
  wait_for grep -qx 'accepted large.bend' log
  wait_for grep -qx 'accepted bottomed.bend' log
  has_values large.bend 0.150 258000
  has_values bottomed.bend 0.050 204000
  stop_watcher
}

the_largest_overloads_are_listed_in_full_and_a_larger_file_is_refused() {
  start_watcher
  for name in overload huge; do echo old > drop/$name.bend.reasons.txt; done
  largest V12 > drop/overload.bend
  largest_by coin gooseneck > drop/coined.bend
  truncate -s 17M drop/huge.bend
  expect_rejected overload.bend 'Bend 258000:'
  expect_rejected coined.bend 'Bend 204000:'
  test "$(grep -c 'it would pass as an air bend' drop/rejected/coined.bend.reasons.txt)" = 204000
  expect_rejected huge.bend 'larger than 16 MiB'
  stop_watcher
}

the_largest_mistakes_are_rejected_in_good_time() {
  start_watcher

  # Half of this one is the name of a material, which mustn't be gone through for each bend.
  {
    printf '{"material":"%08000000d","thickness_mm":3,"bends":[' 0
    largest V24 | tail -n 130000
  } > drop/wordy.bend
  expect_rejected wordy.bend 'must be at most 200 bytes'

  # A mistake in the first bend doesn't hide the last, and millions of mistakes aren't listed.
  largest V12 | sed '2s/900/0/' > drop/typo.bend
  {
    printf '{"material":"S235","thickness_mm":3,"bends":['
    yes '{},' | head -n 5592389 | tr -d '\n'
    printf '{}]}'
  } > drop/empty.bend
  expect_rejected typo.bend 'Bend 258000:'
  expect_rejected empty.bend 'Line 1: bend 1: "length_mm": is needed'
  stop_watcher
}

run_case help_gives_the_usage
run_case early_and_stranded_programs_are_settled_and_a_second_watcher_is_refused
run_case an_open_file_waits_while_later_ones_are_settled
run_case odd_names_are_settled_and_a_pipe_is_skipped
run_case old_reasons_go_whether_they_come_with_a_program_or_after_it
run_case four_programmers_drop_programs_at_once
run_case the_largest_programs_are_accepted_and_get_a_step_at_a_restart
run_case the_largest_overloads_are_listed_in_full_and_a_larger_file_is_refused
run_case the_largest_mistakes_are_rejected_in_good_time
