[
  {
    "id": "party",
    "meter": { "calibrator": 94, "check_before": 94, "check_after": 94 },
    "background": { "night": 30 },
    "readings": [
      { "start": "2026-06-12T22:00:00+01:00", "seconds": 4037, "level": 36 },
      { "start": "2026-06-12T23:07:17+01:00", "seconds": 3600, "level": 52 },
      { "start": "2026-06-13T00:07:17+01:00", "seconds": 24763, "level": 36 }
    ]
  }
]
