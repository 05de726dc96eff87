[
  {
    "id": "V1",
    "complaint": "Bottles tipped behind a pub",
    "meter": { "calibrator": 94, "check_before": 94, "check_after": 94 },
    "background": { "night": 33 },
    "readings": [
      { "start": "2026-06-12T23:00:00+01:00", "seconds": 420, "level": 36 },
      { "start": "2026-06-12T23:07:00+01:00", "seconds": 60, "level": 60 },
      { "start": "2026-06-12T23:08:00+01:00", "seconds": 420, "level": 37 }
    ]
  }
]
