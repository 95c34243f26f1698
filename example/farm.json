{
  "stages": {"white bud": 20, "bud break": 25, "bloom": 29.5},
  "beds": [
    {"name": "north", "stage": "bloom", "pump_minutes": 5},
    {"name": "east", "stage": "bloom", "pump_minutes": 8},
    {"name": "pond", "stage": "white bud", "pump_minutes": 5}
  ],
  "roads": [
    {"from": "home", "to": "north", "minutes": 10},
    {"from": "north", "to": "east", "minutes": 4},
    {"from": "home", "to": "pond", "minutes": 3}
  ],
  "caution": {
    "stale_minutes": 20,
    "min_fall_per_hour": 1,
    "look_ahead_minutes": 480,
    "trust_minutes": 60,
    "settle_minutes": 15
  }
}
