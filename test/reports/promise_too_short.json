{
  "first_day": "2027-09-06",
  "beds": 4,
  "weather": { "rain_percent_by_week": [0, 0, 0, 0] },
  "terms": { "days_per_week": 5, "hours_per_day": 8, "guaranteed_hours": 20, "hourly_wage": 10, "cost_per_hire": 50, "shortest_contract_weeks": 2, "most_offers": 1 },
  "pickers": { "starting_bins_per_hour": 1, "full_bins_per_hour": 1, "days_to_full_speed": 1, "weekly_quit_percent": 0, "weeks_to_replace": 0 },
  "blocks": [
    { "name": "Gala", "bins": 50, "bin_value": 100, "ripe_from": "2027-09-13", "ripe_until": "2027-09-19" }
  ],
  "promised_jobs": [0, 0, 3, 0],
  "plans": [
    { "name": "as promised", "crew": [0, 0, 3, 0] }
  ]
}
