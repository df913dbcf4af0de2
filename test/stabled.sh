#!/bin/sh
# Runs years in which something stands on a side track while 34,000 trains go by. Each takes about
# a second, unless the work for each meeting grows with the length of the stay.
set -eu

awk '
function stamp(t,   day, month) {
  day = int(t / 86400)
  for (month = 1; day >= days[month]; month++) day -= days[month]
  return sprintf("2027-%02d-%02d %02d:%02d:%02d", month, day + 1, t / 3600 % 24, t / 60 % 60, t % 60)
}

function spell(section, from, until) {
  print stamp(from) "," section ",occupied\n" stamp(until) "," section ",clear" > "records.csv"
}

BEGIN {
  split("31 28 31 30 31 30 31 31 30 31 30 31", days, " ")
  print "main,side,place,seconds\nA,,Aby,60\nB1,B2,Bruck,60\nC,,Carr,60" > "layout.csv"
  print "time,section,state" > "records.csv"
  for (trip = 1; trip <= 34000; trip++) {
    t = trip * 900
    spell(trip % 2 ? "A" : "C", t, t + 75)
    spell("B1", t + 60, t + 135)
    spell(trip % 2 ? "C" : "A", t + 120, t + 195)
  }

  spell("B2", 60, t + 915)
}'

spell() { printf '%s\n' "$2,$1,occupied" "$3,$1,clear"; }
comes=$(spell A '2027-01-01 00:00:00' '2027-01-01 00:01:15')
goes=$(spell C '2027-12-21 04:15:00' '2027-12-21 04:16:15')
failures=0

# Takes a title, how many waits to expect, a row for the timetable, and more records.
try() {
  printf '%s\n' train,from,to,departs "$3" > timetable.csv
  printf '%s\n' "$4" "${5-}" | cat records.csv - > all.csv
  if timeout 20 "$PROGRAM" layout.csv timetable.csv all.csv > report; then
    count=$(grep -c 'waited .* on the side track B2' report || true)
    [ "$count" = "$2" ] && return
    echo "$1: expected $2 waits, but got $count"
  else
    echo "$1: it failed, or took more than 20 seconds"
  fi
  failures=$((failures + 1))
}

try 'an unlisted train on its way' 34000 '' "$comes" "$goes"
try 'a named train on its way' 34000 '1,Aby,Carr,2027-01-01 00:01' "$comes" "$goes"
try 'a named train at its origin' 2 '1,Bruck,Carr,2027-12-21 03:40' "$goes"
try 'a stuck section' 0 '' ''

# A named train on its way collects a share from each of the unlisted trains that it waits for.
printf '%s\n' train,from,to,departs '1,Aby,Carr,2027-01-01 00:01' > timetable.csv
printf '%s\n' "$comes" "$goes" | cat records.csv - > all.csv
timeout 20 "$PROGRAM" --causes --max-delay 1m layout.csv timetable.csv all.csv > report
count=$(grep -c 'from 1 at Bruck, waiting for unlisted' report || true)
[ "$count" = 34000 ] || { echo "expected 34000 causes, but got $count"; exit 1; }

timeout 20 "$PROGRAM" --causes --minutes --max-delay 1m layout.csv timetable.csv all.csv > report
count=$(grep -c '^[0-9]*m from 1 at Bruck, waiting for unlisted' report || true)
[ "$count" = 34000 ] || { echo "expected 34000 causes in minutes, but got $count"; exit 1; }

# Without its clear, a named train is still there when the records end. The short --max-delay keeps
# its name from the trains that reach Carr.
printf '%s\n' train,from,to,departs '1,Aby,Carr,2027-01-01 00:01' > timetable.csv
{ sed '$d' records.csv; echo "$comes"; } > all.csv
timeout 20 "$PROGRAM" --max-delay 1m layout.csv timetable.csv all.csv > report
count=$(grep -c 'B2 .*, and is still there when the records end' report || true)
[ "$count" = 34000 ] || { echo "expected 34000 unfinished meetings, but got $count"; exit 1; }

[ "$failures" = 0 ]
