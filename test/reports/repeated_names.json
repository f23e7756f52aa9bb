{
  "first_day": "2027-09-06",
  "beds": 4,
  "weather": { "rain_percent_by_week": [0, 0, 0] },
  "terms": { "days_per_week": 5, "hours_per_day": 8, "guaranteed_hours": 20, "hourly_wage": 10, "cost_per_hire": 50 },
  "pickers": { "starting_bins_per_hour": 1, "full_bins_per_hour": 1, "days_to_full_speed": 1, "weekly_quit_percent": 0, "weeks_to_replace": 0 },
  "blocks": [
    { "name": "Gala", "bins": 120, "bin_value": 100, "ripe_from": "2027-09-06", "ripe_until": "2027-09-12" },
    { "name": "Empire", "bins": 40, "bin_value": 16, "ripe_from": "2027-09-13", "ripe_until": "2027-09-19" },
    { "name": "Fuji", "bins": 40, "bin_value": 7, "ripe_from": "2027-09-20", "ripe_until": "2027-09-26" }
  ],
  "plans": [
    { "name": "Mine", "crew": [1, 1, 1] },
    { "name": "mine", "crew": [2, 2, 0] },
    { "name": "Balanced", "crew": [4, 4, 4] }
  ]
}
