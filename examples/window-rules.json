{
  "time_zone": "Europe/London",
  "day": { "starts": "07:00", "limit": 55 },
  "night": { "starts": "22:00", "limit": 45, "window": { "seconds": 900, "min_rated": 600 } },
  "min_margin": 3
}
