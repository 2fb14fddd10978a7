#!/bin/sh
# Plays the built program, $PROGRAM, in an empty folder.
set -eu

expect_text() {
  grep -qF -- "$1" out || { echo "expected '$1', but the game ended: $(tail out)"; exit 1; }
}

# The happiest ending of each dance.
printf 'wait 11\n1\nwait 2\n2\n5\n3\n' | "$PROGRAM" > out
expect_text 'A perfect figure.'
printf '5\nwait 2\n2\nwait 2\n1\nwait 6\n3\nwait all\n' | "$PROGRAM" --dance aunt > out
expect_text 'A perfect figure.'
printf 'wait 2\n2\nwait\n5\n3\n1\nwait 5\n3\nwait all\n' | "$PROGRAM" --dance magpie > out
expect_text 'A perfect figure.'

# A line of 10 MB and 50,000 other mistakes cost no turn.
{
  head -c 10000000 /dev/zero | tr '\0' x
  yes pirouette | head -n 50000
  echo 'wait 22'
} | "$PROGRAM" > out
expect_text 'So much was left unsaid.'

# A hint comes within a second. These are the slowest kind, which look back over a whole evening.
for dance in haste aunt magpie; do
  start=$(date +%s)
  { echo 'wait all'; yes hint | head -n 10; } | "$PROGRAM" --dance "$dance" > out
  [ $(($(date +%s) - start)) -lt 10 ] || { echo "ten hints in $dance took ten seconds"; exit 1; }
  expect_text 'A perfect figure was last within reach'
done

# So does one in each dance at its shortest. A turn fewer is a wrong option.
for shortest in haste:18 aunt:15 magpie:19; do
  dance=${shortest%:*} turns=${shortest#*:} start=$(date +%s)
  { echo 'wait all'; yes hint | head -n 10; } | "$PROGRAM" --dance "$dance" --turns "$turns" > out
  [ $(($(date +%s) - start)) -lt 10 ] || { echo "ten hints in $shortest took ten seconds"; exit 1; }
  expect_text 'A perfect figure was last within reach'

  status=0
  "$PROGRAM" --dance "$dance" --turns $((turns - 1)) < /dev/null > out 2> err || status=$?
  [ "$status" -eq 2 ] && [ ! -s out ] && grep -qF -- --turns err \
    || { echo "a turn fewer than $shortest ended with $status"; exit 1; }
done

# Going back 5,000 times leaves the happiest ending as it was.
{
  printf 'wait 11\n1\nwait 2\n2\n5\n'
  yes "$(printf 'beg\nback')" | head -n 10000
  echo 3
} | "$PROGRAM" > out
expect_text 'A perfect figure.'

# With no input at all, it says good night.
"$PROGRAM" < /dev/null > out
expect_text 'You plead a headache'

# Silence wins no dance.
for dance in haste aunt magpie; do
  echo 'wait all' | "$PROGRAM" --dance "$dance" > out
  expect_text 'So much was left unsaid.'
done

# Input that can't be read, such as a folder, is an error and not an ending.
status=0
"$PROGRAM" < . > out 2> err || status=$?
[ "$status" -eq 2 ] && [ -s err ] || { echo "unreadable input ended with $status"; exit 1; }
