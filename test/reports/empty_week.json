{
  "first_day": "2027-09-06",
  "beds": 2,
  "weather": { "rain_percent_by_week": [0, 0, 0] },
  "terms": { "days_per_week": 5, "hours_per_day": 8, "guaranteed_hours": 20, "hourly_wage": 10, "cost_per_hire": 50, "shortest_contract_weeks": 3 },
  "pickers": { "starting_bins_per_hour": 1, "full_bins_per_hour": 1, "days_to_full_speed": 1, "weekly_quit_percent": 100, "weeks_to_replace": 1 },
  "blocks": [
    { "name": "Gala", "bins": 160, "bin_value": 100, "ripe_from": "2027-09-06", "ripe_until": "2027-09-26" }
  ],
  "plans": [
    { "name": "pair", "crew": [2, 2, 2] }
  ]
}
