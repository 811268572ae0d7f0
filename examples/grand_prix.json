{
  "compounds": [
    {"name": "soft", "lap_limit": 22, "wear_per_lap": 3.5},
    {"name": "medium", "lap_limit": 32, "wear_per_lap": 2.4},
    {"name": "hard", "lap_limit": 42, "wear_per_lap": 1.8},
    {"name": "intermediate", "lap_limit": 35, "wear_per_lap": 2.5}
  ],
  "sets": [
    {"name": "S1", "compound": "soft"},
    {"name": "S2", "compound": "soft"},
    {"name": "S3", "compound": "soft"},
    {"name": "S4", "compound": "soft"},
    {"name": "S5", "compound": "soft"},
    {"name": "S6", "compound": "soft"},
    {"name": "S7", "compound": "soft"},
    {"name": "S8", "compound": "soft"},
    {"name": "M1", "compound": "medium"},
    {"name": "M2", "compound": "medium"},
    {"name": "M3", "compound": "medium"},
    {"name": "H1", "compound": "hard"},
    {"name": "H2", "compound": "hard"},
    {"name": "I1", "compound": "intermediate"},
    {"name": "I2", "compound": "intermediate"}
  ],
  "sessions": [
    {"name": "FP1", "hand_backs": [{"count": 2, "compounds": ["soft", "medium", "hard"]}], "runs": [
      {"name": "installation", "rank": 9, "compound": "medium", "laps": 2},
      {"name": "aero rake", "rank": 14, "compound": "medium", "laps": 6},
      {"name": "baseline", "rank": 8, "compound": "medium", "laps": 10, "max_start_wear": 25},
      {"name": "soft push", "rank": 12, "compound": "soft", "laps": 4, "new": true, "wear_per_lap": 5},
      {"name": "hard long run", "rank": 15, "compound": "hard", "laps": 22}
    ]},
    {"name": "FP2", "hand_backs": [{"count": 2, "compounds": ["soft", "medium", "hard"]}], "runs": [
      {"name": "setup check", "rank": 11, "compound": "medium", "laps": 6},
      {"name": "quali sim", "rank": 6, "compound": "soft", "laps": 4, "new": true, "wear_per_lap": 5},
      {"name": "second quali sim", "rank": 16, "compound": "soft", "laps": 4, "new": true, "wear_per_lap": 5},
      {"name": "soft long run", "rank": 7, "compound": "soft", "laps": 14, "max_start_wear": 25},
      {"name": "medium long run", "rank": 10, "compound": "medium", "laps": 16}
    ]},
    {"name": "FP3", "hand_backs": [{"count": 2, "compounds": ["soft", "medium", "hard"]}], "runs": [
      {"name": "warm-up", "rank": 13, "compound": "soft", "laps": 6},
      {"name": "quali sim", "rank": 5, "compound": "soft", "laps": 4, "new": true, "wear_per_lap": 5},
      {"name": "practice starts", "rank": 17, "compound": "soft", "laps": 3}
    ]},
    {"name": "Qualifying", "runs": [
      {"name": "Q1", "rank": 1, "compound": "soft", "laps": 3, "required": true, "new": true, "wear_per_lap": 5},
      {"name": "Q2 banker", "rank": 4, "compound": "soft", "laps": 3, "new": true, "wear_per_lap": 5},
      {"name": "Q2", "rank": 2, "compound": "soft", "laps": 3, "new": true, "wear_per_lap": 5},
      {"name": "Q3 banker", "rank": 4, "compound": "soft", "laps": 3, "new": true, "wear_per_lap": 5},
      {"name": "Q3", "rank": 3, "compound": "soft", "laps": 3, "new": true, "wear_per_lap": 5}
    ]}
  ],
  "race_plans": [
    {"name": "one-stop", "protected": true, "stints": [
      {"compound": "medium", "laps": 22, "new": true},
      {"compound": "hard", "laps": 35, "new": true}
    ]},
    {"name": "two-stop", "protected": true, "stints": [
      {"compound": "medium", "laps": 18},
      {"compound": "hard", "laps": 22},
      {"compound": "hard", "laps": 17, "max_start_wear": 10}
    ]},
    {"name": "late safety car", "protected": false, "stints": [
      {"compound": "medium", "laps": 22},
      {"compound": "hard", "laps": 25},
      {"compound": "soft", "laps": 10, "max_start_wear": 30}
    ]}
  ]
}
