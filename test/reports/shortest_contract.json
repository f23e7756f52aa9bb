{
  "first_day": "2027-09-06",
  "beds": 5,
  "weather": { "rain_percent_by_week": [0, 0, 0, 0] },
  "terms": { "days_per_week": 5, "hours_per_day": 8, "guaranteed_hours": 20, "hourly_wage": 10, "cost_per_hire": 50, "shortest_contract_weeks": 3 },
  "pickers": { "starting_bins_per_hour": 1, "full_bins_per_hour": 1, "days_to_full_speed": 1, "weekly_quit_percent": 0, "weeks_to_replace": 0 },
  "blocks": [
    { "name": "Gala", "bins": 117, "bin_value": 100, "ripe_from": "2027-09-06", "ripe_until": "2027-09-12" },
    { "name": "Empire", "bins": 190, "bin_value": 100, "ripe_from": "2027-09-13", "ripe_until": "2027-09-19" },
    { "name": "Jonagold", "bins": 62, "bin_value": 100, "ripe_from": "2027-09-20", "ripe_until": "2027-09-26" },
    { "name": "Fuji", "bins": 150, "bin_value": 100, "ripe_from": "2027-09-27", "ripe_until": "2027-10-03" }
  ],
  "plans": [
    { "name": "tight", "crew": [3, 5, 2, 4] },
    { "name": "crowd", "crew": [6, 6, 2, 2] }
  ]
}
