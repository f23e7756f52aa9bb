{
  "first_day": "2027-08-05",
  "beds": 12,
  "weather": { "rain_percent_by_week": [15, 15, 15, 15, 15, 15, 15, 15, 15, 15], "shift_days": 2 },
  "terms": { "days_per_week": 5, "hours_per_day": 8, "guaranteed_hours": 12, "hourly_wage": 25, "shortest_contract_weeks": 2, "cost_per_hire": 20 },
  "pickers": { "starting_bins_per_hour": 0.24, "full_bins_per_hour": 0.6, "days_to_full_speed": 5, "weekly_quit_percent": 4, "weeks_to_replace": 1 },
  "blocks": [
    { "name": "A", "bins": 92, "bin_value": 150, "ripe_from": "2027-09-09", "ripe_until": "2027-09-21" },
    { "name": "B", "bins": 116, "bin_value": 80, "ripe_from": "2027-08-13", "ripe_until": "2027-08-27", "shift_days": 3 },
    { "name": "C", "bins": 244, "bin_value": 210, "ripe_from": "2027-09-16", "ripe_until": "2027-10-14" },
    { "name": "D", "bins": 47, "bin_value": 300, "ripe_from": "2027-08-28", "ripe_until": "2027-09-21", "shift_days": 3 },
    { "name": "E", "bins": 142, "bin_value": 15, "ripe_from": "2027-09-30", "ripe_until": "2027-10-11", "shift_days": 3 }
  ],
  "promised_jobs": [0, 2, 2, 0, 0, 0, 0, 0, 0, 0]
}
