{
  "first_day": "2027-09-06",
  "beds": 5,
  "weather": { "rain_percent_by_week": [0] },
  "terms": { "days_per_week": 5, "hours_per_day": 8, "guaranteed_hours": 20, "hourly_wage": 10, "cost_per_hire": 0 },
  "pickers": { "starting_bins_per_hour": 1, "full_bins_per_hour": 1, "days_to_full_speed": 1, "weekly_quit_percent": 0, "weeks_to_replace": 0 },
  "blocks": [
    { "name": "Gala", "bins": 120, "bin_value": 100, "ripe_from": "2027-09-06", "ripe_until": "2027-09-12" }
  ],
  "plans": [
    { "name": "five", "crew": [5] },
    { "name": "three", "crew": [3] },
    { "name": "same", "crew": [3] }
  ]
}
