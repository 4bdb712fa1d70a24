{
  "utc_offset_minutes": 345,
  "days_ahead": 2,
  "battery": { "capacity": 120000, "reserve": 24000, "awake_cost": 400, "asleep_cost": 10 },
  "needs": [
    {
      "name": "clinic calls",
      "times": [{ "from": "09:00", "to": "11:00" }, { "from": "17:00", "to": "18:00" }]
    },
    {
      "name": "school lessons",
      "times": [{ "from": "12:00", "to": "15:00", "days": ["sun", "mon", "tue", "wed", "thu", "fri"] }]
    },
    { "name": "family calls", "times": [{ "from": "19:00", "to": "21:00" }] },
    { "name": "anything else", "times": [{ "from": "00:00", "to": "24:00" }] }
  ]
}
