[
  {
    "id": "V1",
    "complaint": "Bottles tipped behind a pub",
    "meter": { "calibrator": 94, "check_before": 94.0, "check_after": 94.2, "has_windscreen": true, "position": "near_facade" },
    "background": { "night": 38.0 },
    "interruptions": [
      { "start": "2026-06-12T23:19:00+01:00", "end": "2026-06-12T23:19:30+01:00", "reason": "passing car" }
    ],
    "readings": [
      { "start": "2026-06-12T23:00:00+01:00", "seconds": 120, "level": 41.2 },
      { "start": "2026-06-12T23:02:00+01:00", "seconds": 120, "level": 40.8 },
      { "start": "2026-06-12T23:04:00+01:00", "seconds": 120, "level": 63.5 },
      { "start": "2026-06-12T23:06:00+01:00", "seconds": 120, "level": 61.0 },
      { "start": "2026-06-12T23:08:00+01:00", "seconds": 120, "level": 41.5 },
      { "start": "2026-06-12T23:10:00+01:00", "seconds": 120, "level": 40.9 },
      { "start": "2026-06-12T23:14:00+01:00", "seconds": 120, "level": 41.1 },
      { "start": "2026-06-12T23:16:00+01:00", "seconds": 120, "level": 57.4 },
      { "start": "2026-06-12T23:18:00+01:00", "seconds": 120, "level": 41.0 },
      { "start": "2026-06-12T23:20:00+01:00", "seconds": 120, "level": 40.7 }
    ]
  },
  {
    "id": "V2",
    "complaint": "A workshop's extractor fan",
    "meter": { "calibrator": 94, "check_before": 94.0, "check_after": 94.0 },
    "background": { "day": 47.5 },
    "readings": [
      { "start": "2026-06-15T10:00:00+01:00", "seconds": 300, "level": 61.0 },
      { "start": "2026-06-15T10:05:00+01:00", "seconds": 300, "level": 61.4 },
      { "start": "2026-06-15T10:10:00+01:00", "seconds": 300, "level": 60.8 },
      { "start": "2026-06-15T10:15:00+01:00", "seconds": 300, "level": 61.1 }
    ]
  },
  {
    "id": "V3",
    "complaint": "A nursery's playground",
    "meter": { "calibrator": 94, "check_before": 93.9, "check_after": 93.9 },
    "background": { "day": 45.0 },
    "interruptions": [
      { "start": "2026-06-16T11:10:00+01:00", "end": "2026-06-16T11:15:00+01:00", "reason": "street sweeper" }
    ],
    "readings": [
      { "start": "2026-06-16T11:00:00+01:00", "seconds": 300, "level": 52.0 },
      { "start": "2026-06-16T11:05:00+01:00", "seconds": 300, "level": 53.1 },
      { "start": "2026-06-16T11:10:00+01:00", "seconds": 300, "level": 78.5 },
      { "start": "2026-06-16T11:15:00+01:00", "seconds": 300, "level": 52.6 }
    ]
  },
  {
    "id": "V4",
    "complaint": "Music on a roof terrace",
    "meter": { "calibrator": 94, "check_before": 94.1, "check_after": 94.1, "has_windscreen": true },
    "background": { "day": 44.0, "night": 39.5 },
    "readings": [
      { "start": "2026-06-19T21:30:00+01:00", "seconds": 900, "level": 53.0 },
      { "start": "2026-06-19T21:45:00+01:00", "seconds": 900, "level": 53.8 },
      { "start": "2026-06-19T22:00:00+01:00", "seconds": 900, "level": 52.4 },
      { "start": "2026-06-19T22:15:00+01:00", "seconds": 900, "level": 51.9 }
    ]
  },
  {
    "id": "V5",
    "complaint": "A heat pump by a main road",
    "meter": { "calibrator": 94, "check_before": 94.0, "check_after": 94.0 },
    "background": { "night": 45.2 },
    "readings": [
      { "start": "2026-11-03T22:30:00+00:00", "seconds": 300, "level": 47.1 },
      { "start": "2026-11-03T22:35:00+00:00", "seconds": 300, "level": 46.8 },
      { "start": "2026-11-03T22:40:00+00:00", "seconds": 300, "level": 47.4 }
    ]
  },
  {
    "id": "V6",
    "complaint": "Deliveries to a bakery",
    "meter": { "calibrator": 94, "check_before": 94.0, "check_after": 93.8, "position": "on_facade" },
    "background": { "night": 37.0 },
    "readings": [
      { "start": "2026-11-09T05:00:00+00:00", "seconds": 600, "level": 44.0 },
      { "start": "2026-11-09T05:10:00+00:00", "seconds": 600, "level": 46.5 },
      { "start": "2026-11-09T05:20:00+00:00", "seconds": 600, "level": 43.8 }
    ]
  }
]
