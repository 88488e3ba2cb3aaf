#!/bin/sh
# Runs the built program, $PROGRAM, on sessions with hundreds of thousands of entries. Each case
# takes about a second, and would time out if a logout or a timer scanned unrelated entries.
set -eu

# Runs the script that an awk program writes, and checks how many lines of the report have a text.
expect_lines() {
  awk "BEGIN { $3 }" > script
  timeout 60 "$PROGRAM" script > report
  found=$(grep -cF -- "$2" report || true)
  [ "$found" = "$1" ] || { echo "expected $1 lines with '$2', but got $found"; exit 1; }
}

# Short visits, beside a system and another visitor who own a million entries.
expect_lines 100000 'ready 2s after logout: 1 exited, 1 forced, 1 destroyed, 1 transferred' '
  print "login west neighbor"
  for (i = 0; i < 500000; i++) print "create init shm s" i "\nspawn neighbor p" i
  for (i = 0; i < 100000; i++) {
    print "login east shell\nspawn shell agent\ndetach agent\ntrap agent\ncreate agent shm cache"
    print "create shell job j" i "\napprove j" i "\nlogout east\nwait 2s"
  }'

# One session with a very deep tree of processes, which all save up to the final deadline.
expect_lines 1 'ready 10s after logout: 0 exited, 200001 forced, 200000 destroyed' '
  print "login east p0\ntrap p0"
  for (i = 1; i <= 200000; i++) print "spawn p" i - 1 " p" i "\nsave p" i " 99\ncreate p" i " tmp t" i
  print "logout east"
  for (round = 0; round < 11; round++) {
    print "wait 900ms"
    for (i = 200000; i >= 1; i--) print "write p" i " 1"
  }'

# Many seats that are all closing at once.
expect_lines 200000 'ready 2s after logout: 0 exited, 1 forced' '
  for (i = 0; i < 200000; i++) print "login seat" i " p" i "\ntrap p" i "\nlogout seat" i "\nwait 1us"'

# A million visits to one seat, so that a logout can't afford to look at the earlier sessions.
expect_lines 1000000 'ready 0s after logout: 1 exited' '
  for (i = 0; i < 1000000; i++) print "login east shell\nlogout east"'

# Many processes that each try to cancel an approved job, and then abandon a save.
quitters='
  print "login east shell"
  for (i = 0; i < 200000; i++) {
    print "spawn shell p" i "\nsave p" i " 2000\ncreate p" i " job j" i "\napprove j" i
  }
  print "logout east"
  for (i = 0; i < 200000; i++) print "remove p" i " j" i "\nexit p" i'
expect_lines 200000 'exited with 2,000 bytes unsaved' "$quitters"
expect_lines 200000 'went to the system' "$quitters"

# A long line, in which everyone is served once the script has ended.
expect_lines 200000 'after waiting' '
  for (i = 0; i <= 200000; i++) print "book p" i " 1m east"'

# A long line that empties from the back, so neither a leave nor a show can afford to walk it.
expect_lines 200000 'first is number 1 in line' '
  print "login east staff\nbook first 1m east"
  for (i = 0; i < 200000; i++) print "book p" i " 1m east"
  for (i = 199999; i >= 0; i--) print "leave p" i
  for (i = 2; i < 200000; i++) print "show east"'

# Many booked seats that all end at once, each with a renewal and a line, and one visitor who waits
# for them all.
expect_lines 400001 'time is up' '
  for (i = 0; i < 200000; i++) {
    print "book p" i " 1h seat" i "\nrenew seat" i " 1h\nbook q" i " 1h seat" i
  }
  printf "book anywhere 1h"
  for (i = 0; i < 200000; i++) printf " seat" i'

# Many jobs that are sent from the back of a session's list, so a print can't afford to walk it or
# the system's.
printers='
  print "book ann 1h east"
  for (i = 0; i < 200000; i++) print "create ann job j" i "\napprove j" i
  for (i = 199999; i >= 0; i--) print "print ann j" i
  print "logout east\nshow system"'
expect_lines 200000 'was sent to the system' "$printers"
expect_lines 200000 'system: owns approved print job' "$printers"
expect_lines 1 'ready 0s after logout: 1 exited, 0 forced, 0 destroyed, 0 transferred' "$printers"

# A long line, in which each visitor logs out twice and then renews. Only the first of those reaches
# anyone, so nobody after them is thrown out.
latecomers='
  for (i = 0; i <= 200000; i++) print "book p#" i " 1h pc#1 # visitor " i
  for (i = 0; i < 200000; i++) {
    print "logout pc#1 p#" i "\nlogout pc#1 p#" i "\nrenew pc#1 1h p#" i
  }'
expect_lines 400000 "isn't the visitor at that seat" "$latecomers"
expect_lines 1 'pc#1: time is up' "$latecomers"
