#!/bin/sh
# Tests the built program, $PROGRAM, with real files and signals. It runs in an empty folder.
set -eu

example=$(dirname "$0")/../example

# wait_for TEST...: waits up to a minute for the test to pass.
wait_for() {
  for _ in $(seq 600); do
    if "$@"; then return; fi
    sleep 0.1
  done
  echo "still not true: $*"
  tail log
  exit 1
}

expect_accepted() {
  wait_for test -e "drop/$1.crowning.json"
  grep -q "$(sha256sum < "drop/$1" | cut -d ' ' -f 1)" "drop/$1.crowning.json"
  test ! -e "drop/$1.reasons.txt"
}

# expect_rejected NAME REASON
expect_rejected() {
  wait_for test -e "drop/rejected/$1"
  grep -qF -- "$2" "drop/rejected/$1.reasons.txt"
  test ! -e "drop/$1"
  test ! -e "drop/$1.crowning.json"
  test ! -e "drop/$1.reasons.txt"
}

# has_files PATTERN COUNT
has_files() { test "$(find drop -path "$1" | wc -l)" = "$2"; }

"$PROGRAM" --help | grep -q usage

mkdir drop
cp "$example/bracket.bend" drop/early.bend
mkdir -p drop/.crownwatch-holding/1/job
cp "$example/bracket.bend" drop/.crownwatch-holding/1/job/stranded.bend
"$PROGRAM" --shop "$example/shop.json" drop 2> log &
watcher=$!
trap 'kill $watcher 2> /dev/null || true' EXIT
expect_accepted early.bend
expect_accepted job/stranded.bend

status=0
"$PROGRAM" --shop "$example/shop.json" drop 2> second || status=$?
test $status = 2

# A file that's still open is left alone, while those after it are settled.
exec 3> drop/slow.bend
head -c 50 "$example/bracket.bend" >&3

mkdir -p 'drop/job 7/parts'
cp "$example/chute.bend" 'drop/job 7/parts/chute.bend'
cp "$example/chute.bend" drop/early.bend
not_utf8=$(printf 'tr\344ger.bend')
cp "$example/bracket.bend" "drop/$not_utf8"
longest=$(printf '%0236d.bend' 0)
cp "$example/bracket.bend" "drop/$longest"
cp "$example/bracket.bend" "drop/0$longest"
mkfifo drop/pipe.bend

expect_rejected 'job 7/parts/chute.bend' 'Bend 3:'
expect_rejected early.bend 'Bend 1:'
expect_accepted "$not_utf8"
expect_accepted "$longest"
expect_rejected "$(printf '%0225d.bend' 0)" 'name is too long'
wait_for grep -q 'skipped pipe.bend' log

test -e drop/slow.bend
tail -c +51 "$example/bracket.bend" >&3
exec 3>&-
expect_accepted slow.bend

# Programs that are moved back with their reasons lose them, whether they pass or fail again.
mkdir drop/rejected/again
cp "$example/bracket.bend" drop/rejected/again/good.bend
cp "$example/chute.bend" drop/rejected/again/bad.bend
for name in good bad; do echo old > drop/rejected/again/$name.bend.reasons.txt; done
mv drop/rejected/again drop/again
expect_accepted again/good.bend
expect_rejected again/bad.bend 'Bend 3:'

cp drop/rejected/early.bend.reasons.txt drop/slow.bend.reasons.txt
wait_for test ! -e drop/slow.bend.reasons.txt
expect_accepted slow.bend

# Four programmers drop programs at the same time.
writers=
for programmer in 1 2 3 4; do
  mkdir "drop/desk$programmer"
  for part in $(seq 25); do
    cp "$example/bracket.bend" "drop/desk$programmer/good$part.bend"
    cp "$example/chute.bend" "drop/desk$programmer/bad$part.bend"
  done &
  writers="$writers $!"
done
wait $writers
wait_for has_files 'drop/desk*/good*.crowning.json' 100
wait_for has_files 'drop/rejected/desk*/bad*.bend' 100
has_files 'drop/rejected/desk*/bad*.reasons.txt' 100
has_files 'drop/desk*/bad*' 0

# largest DIE: prints a program that's just under 16 MiB.
largest() {
  bend='{"length_mm":900,"offset_mm":0,"punch":"gooseneck","die":"'$1'"}'
  echo '{"material":"S235","thickness_mm":3,"bends":['
  yes "$bend," | head -n 257999
  echo "$bend]}"
}

for name in large overload huge; do echo old > drop/$name.bend.reasons.txt; done
largest V24 > drop/large.bend
largest V12 > drop/overload.bend
truncate -s 17M drop/huge.bend
expect_accepted large.bend
expect_rejected overload.bend 'Bend 258000:'
expect_rejected huge.bend 'larger than 16 MiB'

# largest_by METHOD PUNCH: prints one of that size whose bends state their method.
largest_by() {
  bend='{"length_mm":900,"offset_mm":0,"punch":"'$2'","die":"V24","method":"'$1'"}'
  echo '{"material":"S235","thickness_mm":1,"bends":['
  yes "$bend," | head -n 203999
  echo "$bend]}"
}

largest_by bottom straight > drop/bottomed.bend
largest_by coin gooseneck > drop/coined.bend
expect_accepted bottomed.bend
test "$(grep -c '"method": "bottom"' drop/bottomed.bend.crowning.json)" = 204000
expect_rejected coined.bend 'Bend 204000:'
test "$(grep -c 'it would pass as an air bend' drop/rejected/coined.bend.reasons.txt)" = 204000

# Half of this one is the name of a material, which mustn't be gone through for each bend.
{
  printf '{"material":"%08000000d","thickness_mm":3,"bends":[' 0
  largest V24 | tail -n 130000
} > drop/wordy.bend
expect_rejected wordy.bend 'must be at most 200 bytes'

# A mistake in the first bend doesn't hide the last, and millions of mistakes aren't listed.
largest V12 | sed '2s/900/0/' > drop/typo.bend
{
  printf '{"material":"S235","thickness_mm":3,"bends":['
  yes '{},' | head -n 5592389 | tr -d '\n'
  printf '{}]}'
} > drop/empty.bend
expect_rejected typo.bend 'Bend 258000:'
expect_rejected empty.bend 'Line 1: bend 1: "length_mm": is needed'

kill -TERM $watcher
status=0
wait $watcher || status=$?
trap - EXIT
test $status = 143  # This is how the shell reports SIGTERM.

# has_values NAME MILLIMETRES COUNT
has_values() { test "$(grep -cF "\"crowning_mm\": $2," "drop/$1.crowning.json")" = "$3"; }

# After a restart with a step, the largest programs get their values in it.
has_values large.bend 0.132 258000
has_values bottomed.bend 0.059 204000
sed 's/"mm_per_100_t"/"step_mm": 0.05, &/' "$example/shop.json" > stepped.json
"$PROGRAM" --shop stepped.json drop 2> log &
watcher=$!
trap 'kill $watcher 2> /dev/null || true' EXIT
wait_for grep -qx 'accepted large.bend' log
wait_for grep -qx 'accepted bottomed.bend' log
has_values large.bend 0.150 258000
has_values bottomed.bend 0.050 204000

kill -TERM $watcher
wait $watcher || test $? = 143
trap - EXIT
