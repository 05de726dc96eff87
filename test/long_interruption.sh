#!/bin/sh
# Runs the built program on one reading of 400 years, which is interrupted after its first hour.
set -e

cat > rules.json <<'END'
{ "time_zone": "Europe/London", "min_margin": 3,
  "day": { "starts": "07:00", "limit": 55 }, "night": { "starts": "22:00", "limit": 45 } }
END

days=146097
cat > visits.json <<END
[{ "id": "L", "background": { "day": 30, "night": 30 },
   "meter": { "calibrator": 94, "check_before": 94, "check_after": 94 },
   "readings": [{ "start": "2026-01-01T07:00:00Z", "seconds": $((days * 86400)), "level": 40 }],
   "interruptions": [{ "start": "2026-01-01T08:00:00Z", "end": "2500-01-01T00:00:00Z", "reason": "works" }] }]
END

"$PROGRAM" --rules rules.json visits.json > report
grep -F 'every measured second was excluded' report > named

is() { [ "$1" = "$2" ] || { echo "expected $2, but got $1"; exit 1; }; }

is "$(sed -n 2p report | tr -s ' ')" 'L within inconclusive no separating day and night'
is "$(grep -c . named)" $((2 * days - 1))
is "$(head -n 1 named)" '  In the night of 2026-01-01, every measured second was excluded.'
is "$(tail -n 1 named)" '  In the night of 2425-12-31, every measured second was excluded.'
