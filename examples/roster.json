{
  "agreement": {
    "changing": {"before_minutes": 10, "after_minutes": 10},
    "paid_gap_minutes": 30,
    "minimum_call_minutes": 120,
    "required_notice_minutes": 1440,
    "split_day": {"break_over_minutes": 180, "premium": 12.50, "max_per_day": 1},
    "water": {"max_stretch_minutes": 120, "rest_minutes": 15, "max_daily_minutes": 240}
  },
  "pools": ["Lido", "School"],
  "travel": [{"from": "Lido", "to": "School", "minutes": 20}],
  "instructors": [
    {"name": "Ana", "hourly_rate": 24.00},
    {"name": "Ben", "hourly_rate": 21.50},
    {"name": "Cleo", "hourly_rate": 22.00}
  ],
  "lessons": [
    {"instructor": "Ana", "date": "2027-01-11", "start": "07:00", "minutes": 30, "pool": "Lido"},
    {"instructor": "Ana", "date": "2027-01-11", "start": "07:30", "minutes": 30, "pool": "Lido"},
    {"instructor": "Ana", "date": "2027-01-11", "start": "08:00", "minutes": 30, "pool": "Lido"},
    {"instructor": "Ana", "date": "2027-01-11", "start": "16:00", "minutes": 30, "pool": "School"},
    {"instructor": "Ana", "date": "2027-01-11", "start": "17:15", "minutes": 45, "pool": "School",
     "canceled": {"notice_minutes": 90}},
    {"instructor": "Ben", "date": "2027-01-11", "start": "14:00", "minutes": 60, "pool": "School"},
    {"instructor": "Ben", "date": "2027-01-11", "start": "15:05", "minutes": 75, "pool": "School"},
    {"instructor": "Cleo", "date": "2027-01-11", "start": "09:00", "minutes": 45, "pool": "Lido",
     "canceled": {"notice_minutes": 2880}}
  ]
}
