#!/bin/sh
# Runs a year in which one train stands on a side track while 34,000 others go by. That takes about
# a second, unless the work for each meeting grows with the length of the stay.
set -eu

awk '
function stamp(t,   day, month) {
  day = int(t / 86400)
  for (month = 1; day >= days[month]; month++) day -= days[month]
  return sprintf("2027-%02d-%02d %02d:%02d:%02d", month, day + 1, t / 3600 % 24, t / 60 % 60, t % 60)
}

function spell(section, from, until) {
  print stamp(from) "," section ",occupied\n" stamp(until) "," section ",clear" > "records.csv"
}

BEGIN {
  split("31 28 31 30 31 30 31 31 30 31 30 31", days, " ")
  print "main,side,place,seconds\nA,,Aby,60\nB1,B2,Bruck,60\nC,,Carr,60" > "layout.csv"
  print "time,section,state" > "records.csv"
  spell("A", 0, 75)
  for (trip = 1; trip <= 34000; trip++) {
    t = trip * 900
    spell(trip % 2 ? "A" : "C", t, t + 75)
    spell("B1", t + 60, t + 135)
    spell(trip % 2 ? "C" : "A", t + 120, t + 195)
  }

  spell("B2", 60, t + 915)
  spell("C", t + 900, t + 975)
}'

echo train,from,to,departs > timetable.csv
timeout 20 "$PROGRAM" layout.csv timetable.csv records.csv > report ||
  { echo "it failed, or took more than 20 seconds"; exit 1; }

count=$(grep -c 'waited .* on the side track B2' report || true)
[ "$count" = 34000 ] || { echo "expected 34000 waits, but got $count"; exit 1; }
