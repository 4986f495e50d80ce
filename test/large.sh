#!/bin/sh
# Runs the built program, $PROGRAM, on projects far larger than a child's.
set -eu

# Prints scripts that pass a message along, from m0 to m$1.
relay() {
  awk -v count="$1" 'BEGIN {
    for (i = count - 1; i >= 0; i--) printf "when I receive [m%d v]\nbroadcast [m%d v]\n", i, i + 1
  }'
}

# Checks project.txt, and expects an exit code, a first line and a count of scripts that never start.
# A fourth argument is an option to check it with.
expect_report() {
  code=0
  "$PROGRAM" ${4:-} project.txt > out || code=$?
  got="$code|$(head -n 1 out)|$(grep 'never starts' out | wc -l | tr -d ' ')"
  [ "$got" = "$1|project.txt: $2|$3" ] || { echo "expected $*, but got $got"; exit 1; }
}

relay 50000 > project.txt
expect_report 1 'I found 1 thing to fix.' 50000
grep -qF 'Nobody sends the message "m0".' out

printf 'when flag clicked\nbroadcast [m0 v]\n' >> project.txt
expect_report 0 'Ka pai! I found nothing to fix.' 0

relay 3000 > project.txt
printf 'when I receive [m3000 v]\nbroadcast [m0 v]\n' >> project.txt
expect_report 1 'I found 1 thing to fix.' 3001
grep -qF 'waiting for each other' out

# Prints $1 stacks that have the block $2, and no "when" block.
stacks() {
  awk -v count="$1" -v block="$2" 'BEGIN { for (i = 0; i < count; i++) printf "\n%s\n", block }'
}

# Thousands of stacks wouldn't break into that circle, and thousands would.
{ stacks 10000 'hide'; stacks 10000 'broadcast [m7 v]'; } >> project.txt
expect_report 1 'I found 1 thing to fix.' 3002 --skip-spare
grep -qxF '     line 26004: broadcast [m7 v]' out

# It would take two stacks to break into this circle, and thousands more would start a long relay.
{
  printf 'when flag clicked\nwait until <<(a) = (1)> and <(b) = (1)>>\n'
  printf 'set [a v] to (1)\nset [b v] to (1)\n\nset [a v] to (1)\n\nset [b v] to (1)\n'
  relay 10000
  stacks 10000 'broadcast [m0 v]'
} > project.txt
expect_report 1 'I found 2 things to fix.' 10001 --skip-spare
grep -qF 'waiting for each other' out

# Of all these stacks, only the one that a script is waiting for isn't skipped.
awk 'BEGIN {
  for (i = 0; i < 50000; i++) printf "broadcast [m%d v]\nhide\n\n", i
  printf "when I receive [m7 v]\n"
}' > project.txt
expect_report 1 'I found 50,000 things to fix.' 50001
expect_report 1 'I found 1 thing to fix.' 2 --skip-spare
grep -qxF 'I skipped 49,999 stacks of spare blocks.' out

# A loop that's never entered shuts in its change, at the end of a long relay.
relay 50000 > project.txt
printf 'when I receive [m50000 v]\nchange [a v] by (-1)\nwhen flag clicked\n' >> project.txt
printf 'repeat until <(a) = (0)>\nbroadcast [m0 v]\nend\n' >> project.txt
expect_report 1 'I found 1 thing to fix.' 50001
grep -qF 'Nothing sets "a", so it stays at 0.' out

# Each clone would make one of its own sprite, and one of the next.
awk 'BEGIN {
  for (i = 0; i < 10000; i++) {
    printf "sprite s%d\nwhen I start as a clone\n", i
    printf "create clone of [myself v]\ncreate clone of [S%d v]\n", i + 1
  }
  printf "sprite s10000\nwhen flag clicked\n"
}' > project.txt
expect_report 1 'I found 1 thing to fix.' 10000

# Thousands of calculated broadcasts can each start thousands of scripts, but not the last.
awk 'BEGIN {
  for (i = 0; i < 5000; i++) {
    printf "when stage clicked\nchange [a v] by (1)\nbroadcast (a)\nbroadcast (join [m] (a))\n"
    printf "when I receive [%d v]\nwhen I receive [m%d v]\n", i, i
  }
  printf "when I receive [go v]\n"
}' > project.txt
expect_report 1 'I found 1 thing to fix.' 1

# Prints scripts that begin with $2, and that each give two variables values of their own.
counters() {
  awk -v count="$1" -v top="$2" 'BEGIN {
    for (i = 0; i < count; i++) {
      printf "%s\nset [a v] to (%d)\nset [b v] to (-%d)\n", top, i, i
      printf "change [a v] by (b)\nchange [b v] by (1)\nwait until <(a) = (b)>\n"
    }
  }'
}

counters 160 'when this sprite clicked' > project.txt
expect_report 0 'Ka pai! I found nothing to fix.' 0

counters 160 'when I receive [go v]' > project.txt
printf 'when flag clicked\nwait until <(a) > (b)>\n' >> project.txt
expect_report 1 'I found 1 thing to fix.' 160

counters 80 'when flag clicked\nif <(a) = (b)> then\nend' > project.txt
expect_report 1 'I found 2 things to fix.' 0
grep -qF 'racing to get to "b"' out

# Each of these loops is tried on its own, beside all of the green flag's scripts.
awk 'BEGIN {
  for (i = 0; i < 150; i++) {
    printf "when flag clicked\nforever\nbroadcast [tick%d v]\nend\n", i
    printf "when I receive [tick%d v]\nchange [a v] by (1)\n", i
  }
  printf "when flag clicked\nset [a v] to (0)\n"
}' > project.txt
expect_report 1 'I found 1 thing to fix.' 0
[ "$(grep -c 'change \[a v\]' out)" = 150 ]
