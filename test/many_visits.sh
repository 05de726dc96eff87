#!/bin/sh
# Runs the built program on 30,000 visits, which take turns at three outcomes. Each has ten minutes
# at 45 dB, ten more at 45 dB, and ten at a third level.
set -e

cat > rules.json <<'END'
{ "time_zone": "UTC", "min_margin": 3,
  "day": { "starts": "07:00", "limit": 55 }, "night": { "starts": "22:00", "limit": 45 } }
END

awk 'function reading(minute, level) {
  return sprintf("{ \"start\": \"2026-06-12T12:%02d:00Z\", \"seconds\": 600, \"level\": %d }", minute, level)
}
BEGIN {
  split("70 45 45", third)
  split("30 30 44", background)
  split("within exceeds yes time-weighted energy,within within no -,within inconclusive no allowing for background", outcome, ",")
  print "["
  for (n = 0; n < 30000; n++) {
    kind = n % 3 + 1
    printf "%s{ \"id\": \"V%d\", \"background\": { \"day\": %d },", (n ? "," : ""), n, background[kind]
    print "\"meter\": { \"calibrator\": 94, \"check_before\": 94, \"check_after\": 94 },"
    print "\"readings\": [" reading(0, 45) "," reading(10, 45) "," reading(20, third[kind]) "] }"
    print "V" n, outcome[kind] > "expected_rows"
    print "V" n > "expected_headings"
  }
  print "]"
}' > visits.json

"$PROGRAM" --rules rules.json visits.json > report

# Every visit has its row and its working, in the order of the file.
grep '^V[0-9]* ' report | tr -s ' ' | cmp - expected_rows
grep '^V[0-9]*$' report | cmp - expected_headings
grep -qxF 'Of 30,000 earlier findings, 20,000 changed, and 10,000 relied on averaging decibels directly.' report ||
  { grep '^Of ' report; exit 1; }
