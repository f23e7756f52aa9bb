{
  "first_day": "2027-09-09",
  "beds": 3,
  "weather": { "rain_percent_by_week": [0, 0, 0] },
  "terms": { "days_per_week": 3, "hours_per_day": 7, "guaranteed_hours": 10, "hourly_wage": 10, "cost_per_hire": 50 },
  "pickers": { "starting_bins_per_hour": 0.35, "full_bins_per_hour": 0.9, "days_to_full_speed": 4, "weekly_quit_percent": 0, "weeks_to_replace": 0 },
  "blocks": [
    { "name": "Gala", "bins": 83, "bin_value": 100, "ripe_from": "2027-09-09", "ripe_until": "2027-09-29" },
    { "name": "Fuji", "bins": 9, "bin_value": 100, "ripe_from": "2027-09-12", "ripe_until": "2027-09-15" }
  ],
  "plans": [
    { "name": "dip", "crew": [3, 1, 3] }
  ]
}
