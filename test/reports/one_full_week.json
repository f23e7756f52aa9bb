{
  "first_day": "2027-09-06",
  "beds": 60,
  "weather": { "rain_percent_by_week": [0, 0, 0] },
  "terms": { "days_per_week": 5, "hours_per_day": 8, "guaranteed_hours": 40, "hourly_wage": 25 },
  "pickers": { "starting_bins_per_hour": 1.5, "full_bins_per_hour": 1.5, "days_to_full_speed": 1, "weekly_quit_percent": 0, "weeks_to_replace": 0 },
  "blocks": [
    { "name": "Gala", "bins": 825, "bin_value": 480, "ripe_from": "2027-09-10", "ripe_until": "2027-09-20" }
  ]
}
