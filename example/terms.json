{
  "starts_at": "2035-06-04T00:00:00Z",
  "line": [
    {"from": "Ash", "to": "Birch", "tracks": ["AB1", "AB2"]},
    {"from": "Birch", "to": "Cedar", "tracks": ["BC1", "BC2"]}
  ],
  "timetable": [
    {"name": "X1", "class": "express", "from": "Ash", "to": "Cedar",
      "legs": [{"departs": 480, "arrives": 490}, {"departs": 491, "arrives": 500}]},
    {"name": "L2", "class": "local", "from": "Cedar", "to": "Ash",
      "legs": [{"departs": 470, "arrives": 483}, {"departs": 485, "arrives": 500}]}
  ],
  "headway": 2,
  "longest_wait": 30,
  "charges": {
    "express": {"per_minute": 100, "cancellation": 5000},
    "local": {"per_minute": 20.50, "cancellation": 1000}
  },
  "overrun_fee": 10,
  "work": [{"track": "AB1", "minutes": 120, "shortest_closure": 60}],
  "window": {"from": 0, "until": 1440}
}
