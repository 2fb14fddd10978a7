#!/bin/sh
# Plays the built program, $PROGRAM, in an empty folder.
set -eu

expect_text() {
  grep -qF -- "$1" out || { echo "expected '$1', but the game ended: $(tail out)"; exit 1; }
}

# The happiest ending of each dance.
printf 'wait 11\n1\nwait 2\n2\n5\n3\n' | "$PROGRAM" > out
expect_text 'A perfect figure.'
printf '5\nwait 2\n2\nwait 2\n1\nwait 6\n3\nwait all\n' | "$PROGRAM" --dance aunt > out
expect_text 'A perfect figure.'
printf 'wait 2\n2\nwait\n5\n3\n1\nwait 5\n3\nwait all\n' | "$PROGRAM" --dance magpie > out
expect_text 'A perfect figure.'

# A line of 10 MB and 50,000 other mistakes cost no turn.
{
  head -c 10000000 /dev/zero | tr '\0' x
  yes pirouette | head -n 50000
  echo 'wait 22'
} | "$PROGRAM" > out
expect_text 'So much was left unsaid.'

# Times ten of the slowest hints, which look back over a whole evening. It takes the game's options.
expect_quick_hints() {
  start=$(date +%s)
  { echo 'wait all'; yes hint | head -n 10; } | "$PROGRAM" "$@" > out
  [ $(($(date +%s) - start)) -lt 10 ] || { echo "ten hints with $* took ten seconds"; exit 1; }
  expect_text 'A perfect figure was last within reach'
}

# A hint comes within a second, in each dance in full and at its shortest. A turn fewer than that
# is a wrong option.
for shortest in haste:18 aunt:15 magpie:19; do
  dance=${shortest%:*} turns=${shortest#*:}
  expect_quick_hints --dance "$dance"
  expect_quick_hints --dance "$dance" --turns "$turns"

  status=0
  "$PROGRAM" --dance "$dance" --turns $((turns - 1)) < /dev/null > out 2> err || status=$?
  [ "$status" -eq 2 ] && [ ! -s out ] && grep -qF -- --turns err \
    || { echo "a turn fewer than $shortest ended with $status"; exit 1; }
done

# Going back 5,000 times leaves the happiest ending as it was.
{
  printf 'wait 11\n1\nwait 2\n2\n5\n'
  yes "$(printf 'beg\nback')" | head -n 10000
  echo 3
} | "$PROGRAM" > out
expect_text 'A perfect figure.'

# With no input at all, it says good night.
"$PROGRAM" < /dev/null > out
expect_text 'You plead a headache'

# Silence wins no dance.
for dance in haste aunt magpie; do
  echo 'wait all' | "$PROGRAM" --dance "$dance" > out
  expect_text 'So much was left unsaid.'
done

# Input that can't be read, such as a folder, is an error and not an ending.
status=0
"$PROGRAM" < . > out 2> err || status=$?
[ "$status" -eq 2 ] && [ -s err ] || { echo "unreadable input ended with $status"; exit 1; }
