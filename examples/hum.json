[
  {
    "id": "hum",
    "complaint": "A heat pump",
    "meter": { "calibrator": 94, "check_before": 94, "check_after": 94 },
    "background": { "night": 33 },
    "readings": [{ "start": "2026-06-12T23:00:00+01:00", "seconds": 900, "level": 43 }],
    "penalty": 5
  }
]
