{
  "first_day": "2027-08-23",
  "beds": 36,
  "weather": {
    "rain_percent_by_week": [12, 14, 16, 18, 20, 22, 25, 28, 30, 34],
    "spell_percent": 35,
    "shift_days": 6
  },
  "terms": {
    "days_per_week": 6,
    "hours_per_day": 8,
    "guaranteed_hours": 24,
    "hourly_wage": 19.50,
    "cost_per_hire": 600
  },
  "pickers": {
    "starting_bins_per_hour": 0.45,
    "full_bins_per_hour": 0.9,
    "days_to_full_speed": 10,
    "weekly_quit_percent": 4,
    "weeks_to_replace": 1
  },
  "blocks": [
    { "name": "Gala", "bins": 800, "bin_value": 210, "ripe_from": "2027-08-28", "ripe_until": "2027-09-10", "shift_days": 2 },
    { "name": "Honeycrisp", "bins": 950, "bin_value": 480, "ripe_from": "2027-09-08", "ripe_until": "2027-09-20", "shift_days": 3 },
    { "name": "McIntosh", "bins": 600, "bin_value": 150, "ripe_from": "2027-09-13", "ripe_until": "2027-09-25", "shift_days": 2 },
    { "name": "Empire", "bins": 1100, "bin_value": 170, "ripe_from": "2027-09-22", "ripe_until": "2027-10-05", "shift_days": 2 },
    { "name": "Jonagold", "bins": 900, "bin_value": 190, "ripe_from": "2027-09-28", "ripe_until": "2027-10-12", "shift_days": 3 },
    { "name": "Fuji", "bins": 850, "bin_value": 240, "ripe_from": "2027-10-08", "ripe_until": "2027-10-24", "shift_days": 3 },
    { "name": "Pink Lady", "bins": 400, "bin_value": 310, "ripe_from": "2027-10-20", "ripe_until": "2027-11-04", "shift_days": 3 }
  ],
  "plans": [
    { "name": "last year", "crew": [10, 20, 20, 20, 20, 20, 20, 20, 12, 12] },
    { "name": "extra cabin", "crew": [10, 24, 40, 40, 40, 40, 40, 24, 24, 16] }
  ]
}
