{
  "garages": [
    { "name": "north", "planner": "python3 planner.py" },
    { "name": "south", "planner": "python3 planner.py" },
    { "name": "east", "planner": "python3 planner.py" }
  ],
  "travel": [
    { "from": "central", "to": "airport", "minutes": 35 },
    { "from": "central", "to": "harbor", "minutes": 15 }
  ],
  "unlisted_travel_minutes": 45
}
