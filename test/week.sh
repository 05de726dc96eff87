#!/bin/sh
# Runs the built program on a week of one-second readings, in which the clocks go back. The last
# minute of each hour is at 80 dB, the rest is at 40 dB, and the first minute is interrupted.
set -e

cat > rules.json <<'END'
{ "time_zone": "Europe/London", "min_margin": 3,
  "day": { "starts": "07:00", "limit": 65 }, "night": { "starts": "22:00", "limit": 45 } }
END

awk 'function stamp(t) {
  return sprintf("\"2026-10-%02dT%02d:%02d:%02dZ\"", 21 + int(t / 86400), int(t / 3600) % 24, int(t / 60) % 60, t % 60)
}
BEGIN {
  week = 7 * 86400
  print "[{ \"id\": \"W\", \"background\": { \"day\": 30, \"night\": 30 },"
  print "\"meter\": { \"calibrator\": 94, \"check_before\": 94, \"check_after\": 94 },"
  print "\"interruptions\": ["
  for (t = 0; t < week; t += 3600)
    printf "%s{ \"start\": %s, \"end\": %s, \"reason\": \"bells\" }\n", (t ? "," : ""), stamp(t), stamp(t + 60)
  print "], \"readings\": ["
  for (t = 0; t < week; t++)
    printf "%s{ \"start\": %s, \"seconds\": 1, \"level\": %d }\n", (t ? "," : ""), stamp(t), (t % 3600 >= 3540 ? 80 : 40)
  print "]}]"
}' > visits.json

"$PROGRAM" --rules rules.json visits.json > report
tr -s ' ' < report > squeezed

has() { grep -qF "$1" squeezed || { echo "the report lacks: $1"; cat report; exit 1; }; }

has 'W within exceeds yes time-weighted energy'
has 'Measured 604,800 s: 594,720 s rated and 10,080 s excluded. Unmeasured gaps: 0 s.'

# Each hour has 3,540 rated seconds. A night has nine hours, but the one that the clocks go back has ten.
has 'day of 2026-10-24 53,100 s 8.9% 62.3 30.0 62.3 65.0 within'
has 'night of 2026-10-23 31,860 s 5.4% 62.3 30.0 62.3 45.0 exceeds'
has 'night of 2026-10-24 35,400 s 6.0% 62.3 30.0 62.3 45.0 exceeds'
has '2026-10-24 22:59:00 BST 60 s 80.0 9.9% night of 2026-10-24'

# With hour-long windows, every one has a loud minute and an interrupted one. So they all tie, and the
# earliest is the worst.
cat > rules.json <<'END'
{ "time_zone": "Europe/London", "min_margin": 3,
  "day": { "starts": "07:00", "limit": 65, "window": { "seconds": 3600, "min_rated": 3540 } },
  "night": { "starts": "22:00", "limit": 45, "window": { "seconds": 3600, "min_rated": 1800 } } }
END

"$PROGRAM" --rules rules.json visits.json > report
tr -s ' ' < report > squeezed

has 'rating the worst window 62.3 45.0 exceeds'
has '2026-10-24 07:01:00 BST 3,540 s 0 s 62.3 62.3 62.3 day of 2026-10-24'
has '2026-10-24 22:01:00 BST 3,540 s 0 s 62.3 62.3 62.3 night of 2026-10-24'

# With a penalty, every window is rated again, and the days are now over their limit too.
sed '1s/"id"/"penalty": 2.8, "id"/' visits.json > penalized.json
"$PROGRAM" --rules rules.json penalized.json > report
tr -s ' ' < report > squeezed

has 'rating the worst window 62.3 45.0 exceeds'
has 'adding the penalty 65.1 45.0 exceeds'
has 'day of 2026-10-24 53,100 s 8.9% 62.3 30.0 65.1 65.0 exceeds'
has '2026-10-24 07:01:00 BST 3,540 s 0 s 62.3 62.3 65.1 day of 2026-10-24'
