{
  "rules": {
    "best_results": 3,
    "invitations": 4,
    "tables": {
      "major": [200, 140, 100, 70, 50, 35, 20, 10],
      "local": [100, 70, 50, 35, 20, 10]
    },
    "fading": [
      {"after_days": 365, "percent": 50},
      {"after_days": 730, "percent": 0}
    ],
    "field": {
      "base_percent": 50,
      "bands": [
        {"from_points": 0, "percent": 2},
        {"from_points": 50, "percent": 5},
        {"from_points": 150, "percent": 10}
      ]
    },
    "protection": {"entries": 2, "within_days": 180},
    "divisions": [
      {"name": "A", "from_rank": 1},
      {"name": "B", "from_rank": 6}
    ]
  },
  "events": [
    {
      "name": "Frostbite 2025", "table": "major", "first_day": "2025-01-25", "last_day": "2025-01-26",
      "finish": [["Dara"], ["Ana"], ["Ben"], ["Cleo", "Eli", "Finn"], ["Gus"]]
    },
    {
      "name": "Spring Tilt", "table": "local", "first_day": "2025-04-12", "last_day": "2025-04-12",
      "finish": [["Dara"], ["Ben", "Cleo"], ["Ana"], ["Gus"]]
    },
    {
      "name": "Frostbite 2026", "table": "major", "first_day": "2026-01-24", "last_day": "2026-01-25",
      "finish": [["Ana"], ["Cleo"], ["Eli"], ["Ben"], ["Finn", "Gus", "Hana"]]
    },
    {
      "name": "Multiball May", "table": "local", "first_day": "2026-05-16", "last_day": "2026-05-16",
      "finish": [["Ben"], ["Hana"], ["Eli"], ["Finn"], ["Ana"]]
    },
    {
      "name": "Harvest Flip", "table": "local", "first_day": "2026-09-19", "last_day": "2026-09-19",
      "finish": [["Finn"], ["Cleo", "Eli", "Hana"], ["Ben"], ["Gus"]]
    },
    {
      "name": "Last Ball", "table": "local", "first_day": "2026-12-12", "last_day": "2026-12-12",
      "finish": [["Ana"], ["Eli"], ["Gus"], ["Dara"]],
      "protected": ["Dara"]
    },
    {
      "name": "Frostbite 2027", "table": "major", "first_day": "2027-01-30", "last_day": "2027-01-31",
      "entrants": ["Ana", "Ben", "Cleo", "Dara", "Finn", "Gus", "Hana", "Ivo"]
    },
    {
      "name": "Finals", "table": "major", "first_day": "2027-02-20", "last_day": "2027-02-21",
      "protected": ["Dara"],
      "qualifying": {
        "cutoff": "2027-01-09", "seats": 3, "min_events": 2, "since": "2026-02-01",
        "declined": ["Eli"]
      }
    }
  ],
  "absences": [
    {"player": "Dara", "first_day": "2025-06-01", "last_day": "2026-11-30"},
    {"player": "Ben", "first_day": "2027-02-21", "last_day": "2027-03-31"}
  ]
}
