{
  "first_day": "2027-09-06",
  "beds": 1,
  "weather": { "rain_percent_by_week": [20, 20] },
  "terms": { "days_per_week": 1, "hours_per_day": 8, "guaranteed_hours": 3, "hourly_wage": 12.5, "cost_per_hire": 0 },
  "pickers": { "starting_bins_per_hour": 1, "full_bins_per_hour": 1, "days_to_full_speed": 1, "weekly_quit_percent": 0, "weeks_to_replace": 0 },
  "blocks": [
    { "name": "Gala", "bins": 16, "bin_value": 100, "ripe_from": "2027-09-06", "ripe_until": "2027-09-19" }
  ],
  "plans": [
    { "name": "solo", "crew": [1, 1] }
  ]
}
