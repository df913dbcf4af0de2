#!/bin/sh
# Runs a whole year of a line that never recovers: about 1.4 million records, in which each late
# train is formed from the last, and so every trace leads back to the first day.
set -eu

awk '
function stamp(t,   day, month) {
  day = int(t / 86400)
  for (month = 1; day >= days[month]; month++) day -= days[month]
  return sprintf("2027-%02d-%02d %02d:%02d:%02d", month, day + 1, t / 3600 % 24, t / 60 % 60, t % 60)
}

function record(t, section, state) { print stamp(t) "," section "," state > "records.csv" }

# The two trains cross in block 10, where the one going down takes the side track.
function section(block, is_down) { return (block == 10 && is_down ? "S" : "M") block }

BEGIN {
  split("31 28 31 30 31 30 31 31 30 31 30 31", days, " ")
  print "main,side,place,seconds" > "layout.csv"
  for (b = 0; b <= 20; b++) print "M" b "," (b % 10 ? "," : "S" b ",P" b) ",60" > "layout.csv"

  print "train,from,to,departs" > "timetable.csv"
  print "time,section,state" > "records.csv"
  for (trip = 0; trip < 17000; trip++) {
    due = 1000 + trip * 1800
    for (is_down = 0; is_down <= 1; is_down++) {
      route = is_down ? "P0,P20" : "P20,P0"
      print (2 * trip + is_down) "," route "," stamp(due) > "timetable.csv"
      t = due + (is_down ? 600 : 700)
      for (k = 1; k <= 20; k++) {
        block = is_down ? k : 20 - k
        record(t + 10, section(is_down ? block - 1 : block + 1, is_down), "clear")
        record(t, section(block, is_down), "occupied")
        t += block == 10 ? (is_down ? 300 : 200) : 110 - 50 * (k > 10) - 20 * (k < 10)
      }
    }
  }
}'

"$PROGRAM" layout.csv timetable.csv records.csv > report

expect_count() {
  count=$(grep -c -- "$2" report || true)
  [ "$count" = "$1" ] || { echo "expected $1 lines with '$2', but got $count"; exit 1; }
}

expect_count 34000 ', arrived .* late'
expect_count 17000 'P10 .* on the side track S10 for .* to cross'
expect_count 34000 '^[0-9]* reached '
expect_count 3 '^none$'
expect_count 1 'traced farther above, under 33996 at 2027-12-21 03:54:10'

# The first day's late starts are handed on all year. Ranking them takes about as long as the
# report, unless the work for each arrival grows with the chain behind it.
timeout 60 "$PROGRAM" layout.csv timetable.csv records.csv --causes > report
expect_count 1 '^34000 of 34000 arrivals late, by 10483h20m in all'
expect_count 1 '^2243h07m30s from 0 at P20, leaving late, at 2027-01-01 00:28:20$'

# Each arrival's shares add up to its lateness, and each part to the first line's total. It takes
# that total in seconds, and the least and the most that an arrival may show.
expect_sums() {
  awk -v expected="$1" -v least="$2" -v most="$3" '
  function seconds(text,   total, unit) {
    while (match(text, /[hms]/)) {
      unit = substr(text, RSTART, 1)
      total += substr(text, 1, RSTART - 1) * (unit == "h" ? 3600 : unit == "m" ? 60 : 1)
      text = substr(text, RSTART + 1)
    }
    return total
  }

  /^(BY|CAUSES)/ { part = $0; next }
  part ~ /^BY/ && NF == 4 && $3 != "total" { totals[part] += seconds($3) }
  part == "CAUSES" && $2 == "from" { totals[part] += seconds($1) }
  part == "CAUSES" && $3 == "reached" { shares[$2] += seconds($1); late[$2] = seconds($5) }

  END {
    for (train in shares) {
      if (shares[train] == late[train] && least <= late[train] && late[train] <= most) arrivals++
    }
    for (part in totals) if (totals[part] == expected) parts++
    if (arrivals != 34000 || parts != 3) {
      print "only " arrivals + 0 " arrivals and " parts + 0 " parts add up"
      exit 1
    }
  }' report
}

# Every arrival is 18m30s late.
expect_sums $((34000 * 1110)) 1110 1110

# So to the nearest minute they'd come to 17,000 minutes too many, and half have to go down.
timeout 60 "$PROGRAM" layout.csv timetable.csv records.csv --causes --minutes > report
expect_count 1 '^34000 of 34000 arrivals late, by 629000m in all'
expect_sums $((34000 * 1110)) 1080 1140
