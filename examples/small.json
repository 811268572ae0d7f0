{
  "compounds": [
    {"name": "soft", "lap_limit": 20, "wear_per_lap": 4},
    {"name": "hard", "lap_limit": 40, "wear_per_lap": 1.5}
  ],
  "sets": [
    {"name": "S1", "compound": "soft"},
    {"name": "S2", "compound": "soft"},
    {"name": "H1", "compound": "hard"},
    {"name": "H2", "compound": "hard", "laps_done": 4}
  ],
  "sessions": [
    {"name": "FP1", "hand_backs": [{"count": 1}], "runs": [
      {"name": "baseline", "rank": 2, "compound": "hard", "laps": 12},
      {"name": "quali sim", "rank": 3, "compound": "soft", "laps": 3, "new": true},
      {"name": "long run", "rank": 4, "compound": "soft", "laps": 10}
    ]},
    {"name": "Qualifying", "runs": [
      {"name": "Q1", "rank": 1, "required": true, "compound": "soft", "laps": 3, "new": true}
    ]}
  ],
  "race_plans": [
    {"name": "one-stop", "protected": true, "stints": [
      {"compound": "soft", "laps": 15}, {"compound": "hard", "laps": 38, "new": true}
    ]},
    {"name": "two-stop", "protected": true, "stints": [
      {"compound": "soft", "laps": 12}, {"compound": "hard", "laps": 29},
      {"compound": "soft", "laps": 12}
    ]}
  ]
}
