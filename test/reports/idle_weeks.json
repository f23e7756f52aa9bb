{
  "first_day": "2027-09-06",
  "beds": 45,
  "weather": { "rain_percent_by_week": [0, 0, 0, 0, 0, 0, 0, 0] },
  "terms": { "days_per_week": 5, "hours_per_day": 8, "guaranteed_hours": 40, "hourly_wage": 15 },
  "pickers": { "starting_bins_per_hour": 0.375, "full_bins_per_hour": 1.5, "days_to_full_speed": 3, "weekly_quit_percent": 0, "weeks_to_replace": 0 },
  "blocks": [
    { "name": "Gala", "bins": 202, "bin_value": 100, "ripe_from": "2027-09-13", "ripe_until": "2027-09-17" },
    { "name": "Fuji", "bins": 1579, "bin_value": 480, "ripe_from": "2027-10-18", "ripe_until": "2027-10-25" }
  ]
}
