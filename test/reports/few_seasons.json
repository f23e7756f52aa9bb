{
  "first_day": "2027-09-06",
  "beds": 5,
  "weather": { "rain_percent_by_week": [0, 0, 0, 0] },
  "terms": { "days_per_week": 5, "hours_per_day": 8, "guaranteed_hours": 20, "hourly_wage": 15, "cost_per_hire": 100 },
  "pickers": { "starting_bins_per_hour": 1, "full_bins_per_hour": 1, "days_to_full_speed": 1, "weekly_quit_percent": 0, "weeks_to_replace": 0 },
  "blocks": [
    { "name": "Gala", "bins": 120, "bin_value": 100, "ripe_from": "2027-09-13", "ripe_until": "2027-09-19" },
    { "name": "Fuji", "bins": 40, "bin_value": 100, "ripe_from": "2027-09-20", "ripe_until": "2027-09-26" }
  ]
}
