[
  { "need": "clinic calls", "date": "2027-01-09", "from": "14:00", "to": "16:00" },
  { "need": "school lessons", "date": "2027-01-20", "until": "2027-01-31", "off": true }
]
