{
  "first_day": "2027-08-09",
  "beds": 350,
  "weather": {"rain_percent_by_week": [12, 14, 15, 17, 19, 20, 22, 24, 26, 27, 29, 31, 32, 34], "spell_percent": 35, "shift_days": 6},
  "terms": {"days_per_week": 6, "hours_per_day": 8, "guaranteed_hours": 24, "hourly_wage": 19.5, "cost_per_hire": 600},
  "pickers": {"starting_bins_per_hour": 0.45, "full_bins_per_hour": 0.9, "days_to_full_speed": 10, "weekly_quit_percent": 4, "weeks_to_replace": 1},
  "blocks": [
    {"name": "Block 1", "bins": 1061, "bin_value": 161, "ripe_from": "2027-08-10", "ripe_until": "2027-08-19", "shift_days": 3},
    {"name": "Block 2", "bins": 658, "bin_value": 312, "ripe_from": "2027-08-13", "ripe_until": "2027-08-27", "shift_days": 3},
    {"name": "Block 3", "bins": 233, "bin_value": 176, "ripe_from": "2027-08-13", "ripe_until": "2027-08-27", "shift_days": 2},
    {"name": "Block 4", "bins": 612, "bin_value": 170, "ripe_from": "2027-08-15", "ripe_until": "2027-08-28", "shift_days": 3},
    {"name": "Block 5", "bins": 705, "bin_value": 163, "ripe_from": "2027-08-16", "ripe_until": "2027-08-28", "shift_days": 2},
    {"name": "Block 6", "bins": 447, "bin_value": 198, "ripe_from": "2027-08-21", "ripe_until": "2027-09-04", "shift_days": 3},
    {"name": "Block 7", "bins": 685, "bin_value": 247, "ripe_from": "2027-08-22", "ripe_until": "2027-09-05", "shift_days": 2},
    {"name": "Block 8", "bins": 540, "bin_value": 468, "ripe_from": "2027-08-24", "ripe_until": "2027-09-06", "shift_days": 2},
    {"name": "Block 9", "bins": 554, "bin_value": 213, "ripe_from": "2027-08-25", "ripe_until": "2027-09-07", "shift_days": 2},
    {"name": "Block 10", "bins": 1026, "bin_value": 298, "ripe_from": "2027-08-26", "ripe_until": "2027-09-05", "shift_days": 3},
    {"name": "Block 11", "bins": 1006, "bin_value": 388, "ripe_from": "2027-08-28", "ripe_until": "2027-09-10", "shift_days": 3},
    {"name": "Block 12", "bins": 700, "bin_value": 277, "ripe_from": "2027-08-29", "ripe_until": "2027-09-09", "shift_days": 3},
    {"name": "Block 13", "bins": 230, "bin_value": 322, "ripe_from": "2027-08-29", "ripe_until": "2027-09-14", "shift_days": 3},
    {"name": "Block 14", "bins": 524, "bin_value": 197, "ripe_from": "2027-08-30", "ripe_until": "2027-09-12", "shift_days": 2},
    {"name": "Block 15", "bins": 898, "bin_value": 372, "ripe_from": "2027-08-30", "ripe_until": "2027-09-15", "shift_days": 2},
    {"name": "Block 16", "bins": 806, "bin_value": 466, "ripe_from": "2027-08-31", "ripe_until": "2027-09-09", "shift_days": 2},
    {"name": "Block 17", "bins": 307, "bin_value": 165, "ripe_from": "2027-08-31", "ripe_until": "2027-09-13", "shift_days": 2},
    {"name": "Block 18", "bins": 219, "bin_value": 237, "ripe_from": "2027-08-31", "ripe_until": "2027-09-14", "shift_days": 2},
    {"name": "Block 19", "bins": 693, "bin_value": 177, "ripe_from": "2027-08-31", "ripe_until": "2027-09-16", "shift_days": 2},
    {"name": "Block 20", "bins": 870, "bin_value": 410, "ripe_from": "2027-09-01", "ripe_until": "2027-09-10", "shift_days": 3},
    {"name": "Block 21", "bins": 405, "bin_value": 394, "ripe_from": "2027-09-02", "ripe_until": "2027-09-15", "shift_days": 3},
    {"name": "Block 22", "bins": 1022, "bin_value": 395, "ripe_from": "2027-09-03", "ripe_until": "2027-09-15", "shift_days": 3},
    {"name": "Block 23", "bins": 1162, "bin_value": 167, "ripe_from": "2027-09-03", "ripe_until": "2027-09-15", "shift_days": 3},
    {"name": "Block 24", "bins": 512, "bin_value": 460, "ripe_from": "2027-09-03", "ripe_until": "2027-09-15", "shift_days": 3},
    {"name": "Block 25", "bins": 289, "bin_value": 300, "ripe_from": "2027-09-05", "ripe_until": "2027-09-18", "shift_days": 2},
    {"name": "Block 26", "bins": 1070, "bin_value": 361, "ripe_from": "2027-09-06", "ripe_until": "2027-09-22", "shift_days": 2},
    {"name": "Block 27", "bins": 719, "bin_value": 349, "ripe_from": "2027-09-07", "ripe_until": "2027-09-16", "shift_days": 3},
    {"name": "Block 28", "bins": 749, "bin_value": 356, "ripe_from": "2027-09-07", "ripe_until": "2027-09-17", "shift_days": 2},
    {"name": "Block 29", "bins": 1057, "bin_value": 347, "ripe_from": "2027-09-08", "ripe_until": "2027-09-23", "shift_days": 3},
    {"name": "Block 30", "bins": 1145, "bin_value": 244, "ripe_from": "2027-09-11", "ripe_until": "2027-09-25", "shift_days": 3},
    {"name": "Block 31", "bins": 1020, "bin_value": 362, "ripe_from": "2027-09-12", "ripe_until": "2027-09-21", "shift_days": 3},
    {"name": "Block 32", "bins": 434, "bin_value": 377, "ripe_from": "2027-09-12", "ripe_until": "2027-09-23", "shift_days": 3},
    {"name": "Block 33", "bins": 553, "bin_value": 287, "ripe_from": "2027-09-12", "ripe_until": "2027-09-25", "shift_days": 2},
    {"name": "Block 34", "bins": 719, "bin_value": 460, "ripe_from": "2027-09-13", "ripe_until": "2027-09-28", "shift_days": 3},
    {"name": "Block 35", "bins": 1172, "bin_value": 399, "ripe_from": "2027-09-15", "ripe_until": "2027-09-27", "shift_days": 2},
    {"name": "Block 36", "bins": 357, "bin_value": 237, "ripe_from": "2027-09-15", "ripe_until": "2027-09-29", "shift_days": 2},
    {"name": "Block 37", "bins": 1042, "bin_value": 389, "ripe_from": "2027-09-15", "ripe_until": "2027-09-29", "shift_days": 2},
    {"name": "Block 38", "bins": 976, "bin_value": 199, "ripe_from": "2027-09-16", "ripe_until": "2027-10-02", "shift_days": 3},
    {"name": "Block 39", "bins": 442, "bin_value": 457, "ripe_from": "2027-09-17", "ripe_until": "2027-10-01", "shift_days": 2},
    {"name": "Block 40", "bins": 1099, "bin_value": 463, "ripe_from": "2027-09-17", "ripe_until": "2027-10-01", "shift_days": 2},
    {"name": "Block 41", "bins": 660, "bin_value": 388, "ripe_from": "2027-09-17", "ripe_until": "2027-10-03", "shift_days": 3},
    {"name": "Block 42", "bins": 578, "bin_value": 150, "ripe_from": "2027-09-18", "ripe_until": "2027-10-01", "shift_days": 2},
    {"name": "Block 43", "bins": 399, "bin_value": 354, "ripe_from": "2027-09-19", "ripe_until": "2027-10-02", "shift_days": 2},
    {"name": "Block 44", "bins": 546, "bin_value": 441, "ripe_from": "2027-09-20", "ripe_until": "2027-09-30", "shift_days": 3},
    {"name": "Block 45", "bins": 312, "bin_value": 380, "ripe_from": "2027-09-20", "ripe_until": "2027-10-05", "shift_days": 2},
    {"name": "Block 46", "bins": 1041, "bin_value": 257, "ripe_from": "2027-09-21", "ripe_until": "2027-10-01", "shift_days": 2},
    {"name": "Block 47", "bins": 904, "bin_value": 174, "ripe_from": "2027-09-21", "ripe_until": "2027-10-03", "shift_days": 2},
    {"name": "Block 48", "bins": 1157, "bin_value": 480, "ripe_from": "2027-09-22", "ripe_until": "2027-10-01", "shift_days": 2},
    {"name": "Block 49", "bins": 799, "bin_value": 155, "ripe_from": "2027-09-22", "ripe_until": "2027-10-04", "shift_days": 2},
    {"name": "Block 50", "bins": 435, "bin_value": 297, "ripe_from": "2027-09-22", "ripe_until": "2027-10-05", "shift_days": 2},
    {"name": "Block 51", "bins": 425, "bin_value": 437, "ripe_from": "2027-09-22", "ripe_until": "2027-10-06", "shift_days": 3},
    {"name": "Block 52", "bins": 717, "bin_value": 459, "ripe_from": "2027-09-22", "ripe_until": "2027-10-07", "shift_days": 3},
    {"name": "Block 53", "bins": 1007, "bin_value": 424, "ripe_from": "2027-09-24", "ripe_until": "2027-10-07", "shift_days": 2},
    {"name": "Block 54", "bins": 678, "bin_value": 240, "ripe_from": "2027-09-24", "ripe_until": "2027-10-09", "shift_days": 2},
    {"name": "Block 55", "bins": 242, "bin_value": 207, "ripe_from": "2027-09-24", "ripe_until": "2027-10-09", "shift_days": 2},
    {"name": "Block 56", "bins": 1079, "bin_value": 201, "ripe_from": "2027-09-25", "ripe_until": "2027-10-08", "shift_days": 2},
    {"name": "Block 57", "bins": 1165, "bin_value": 280, "ripe_from": "2027-09-25", "ripe_until": "2027-10-10", "shift_days": 2},
    {"name": "Block 58", "bins": 311, "bin_value": 388, "ripe_from": "2027-09-25", "ripe_until": "2027-10-11", "shift_days": 3},
    {"name": "Block 59", "bins": 428, "bin_value": 465, "ripe_from": "2027-09-26", "ripe_until": "2027-10-05", "shift_days": 2},
    {"name": "Block 60", "bins": 857, "bin_value": 398, "ripe_from": "2027-09-26", "ripe_until": "2027-10-10", "shift_days": 3},
    {"name": "Block 61", "bins": 612, "bin_value": 458, "ripe_from": "2027-09-26", "ripe_until": "2027-10-10", "shift_days": 3},
    {"name": "Block 62", "bins": 996, "bin_value": 206, "ripe_from": "2027-09-27", "ripe_until": "2027-10-06", "shift_days": 3},
    {"name": "Block 63", "bins": 1055, "bin_value": 454, "ripe_from": "2027-09-28", "ripe_until": "2027-10-08", "shift_days": 3},
    {"name": "Block 64", "bins": 1034, "bin_value": 344, "ripe_from": "2027-09-29", "ripe_until": "2027-10-09", "shift_days": 2},
    {"name": "Block 65", "bins": 319, "bin_value": 426, "ripe_from": "2027-09-29", "ripe_until": "2027-10-11", "shift_days": 2},
    {"name": "Block 66", "bins": 675, "bin_value": 303, "ripe_from": "2027-09-30", "ripe_until": "2027-10-13", "shift_days": 2},
    {"name": "Block 67", "bins": 549, "bin_value": 327, "ripe_from": "2027-10-01", "ripe_until": "2027-10-13", "shift_days": 2},
    {"name": "Block 68", "bins": 696, "bin_value": 186, "ripe_from": "2027-10-01", "ripe_until": "2027-10-14", "shift_days": 3},
    {"name": "Block 69", "bins": 633, "bin_value": 184, "ripe_from": "2027-10-02", "ripe_until": "2027-10-13", "shift_days": 2},
    {"name": "Block 70", "bins": 455, "bin_value": 329, "ripe_from": "2027-10-03", "ripe_until": "2027-10-16", "shift_days": 2},
    {"name": "Block 71", "bins": 543, "bin_value": 270, "ripe_from": "2027-10-03", "ripe_until": "2027-10-18", "shift_days": 3},
    {"name": "Block 72", "bins": 649, "bin_value": 193, "ripe_from": "2027-10-04", "ripe_until": "2027-10-16", "shift_days": 3},
    {"name": "Block 73", "bins": 423, "bin_value": 315, "ripe_from": "2027-10-06", "ripe_until": "2027-10-15", "shift_days": 2},
    {"name": "Block 74", "bins": 967, "bin_value": 255, "ripe_from": "2027-10-07", "ripe_until": "2027-10-20", "shift_days": 2},
    {"name": "Block 75", "bins": 1095, "bin_value": 463, "ripe_from": "2027-10-08", "ripe_until": "2027-10-20", "shift_days": 3},
    {"name": "Block 76", "bins": 1153, "bin_value": 424, "ripe_from": "2027-10-08", "ripe_until": "2027-10-23", "shift_days": 3},
    {"name": "Block 77", "bins": 576, "bin_value": 247, "ripe_from": "2027-10-10", "ripe_until": "2027-10-22", "shift_days": 3},
    {"name": "Block 78", "bins": 695, "bin_value": 358, "ripe_from": "2027-10-10", "ripe_until": "2027-10-25", "shift_days": 3},
    {"name": "Block 79", "bins": 801, "bin_value": 167, "ripe_from": "2027-10-10", "ripe_until": "2027-10-26", "shift_days": 3},
    {"name": "Block 80", "bins": 1180, "bin_value": 159, "ripe_from": "2027-10-11", "ripe_until": "2027-10-21", "shift_days": 2},
    {"name": "Block 81", "bins": 1113, "bin_value": 199, "ripe_from": "2027-10-11", "ripe_until": "2027-10-22", "shift_days": 2},
    {"name": "Block 82", "bins": 939, "bin_value": 227, "ripe_from": "2027-10-13", "ripe_until": "2027-10-22", "shift_days": 3},
    {"name": "Block 83", "bins": 715, "bin_value": 415, "ripe_from": "2027-10-13", "ripe_until": "2027-10-25", "shift_days": 2},
    {"name": "Block 84", "bins": 854, "bin_value": 391, "ripe_from": "2027-10-13", "ripe_until": "2027-10-29", "shift_days": 2},
    {"name": "Block 85", "bins": 399, "bin_value": 256, "ripe_from": "2027-10-14", "ripe_until": "2027-10-28", "shift_days": 3},
    {"name": "Block 86", "bins": 703, "bin_value": 371, "ripe_from": "2027-10-16", "ripe_until": "2027-10-25", "shift_days": 2},
    {"name": "Block 87", "bins": 553, "bin_value": 389, "ripe_from": "2027-10-17", "ripe_until": "2027-10-28", "shift_days": 2},
    {"name": "Block 88", "bins": 964, "bin_value": 297, "ripe_from": "2027-10-18", "ripe_until": "2027-10-29", "shift_days": 2},
    {"name": "Block 89", "bins": 305, "bin_value": 377, "ripe_from": "2027-10-19", "ripe_until": "2027-11-03", "shift_days": 3},
    {"name": "Block 90", "bins": 1130, "bin_value": 360, "ripe_from": "2027-10-20", "ripe_until": "2027-11-04", "shift_days": 3},
    {"name": "Block 91", "bins": 279, "bin_value": 255, "ripe_from": "2027-10-20", "ripe_until": "2027-11-05", "shift_days": 2},
    {"name": "Block 92", "bins": 699, "bin_value": 295, "ripe_from": "2027-10-22", "ripe_until": "2027-11-01", "shift_days": 3},
    {"name": "Block 93", "bins": 1025, "bin_value": 474, "ripe_from": "2027-10-24", "ripe_until": "2027-11-06", "shift_days": 3},
    {"name": "Block 94", "bins": 1165, "bin_value": 232, "ripe_from": "2027-10-24", "ripe_until": "2027-11-09", "shift_days": 3},
    {"name": "Block 95", "bins": 519, "bin_value": 387, "ripe_from": "2027-10-25", "ripe_until": "2027-11-07", "shift_days": 3},
    {"name": "Block 96", "bins": 738, "bin_value": 427, "ripe_from": "2027-10-26", "ripe_until": "2027-11-06", "shift_days": 2},
    {"name": "Block 97", "bins": 568, "bin_value": 297, "ripe_from": "2027-10-27", "ripe_until": "2027-11-05", "shift_days": 3},
    {"name": "Block 98", "bins": 230, "bin_value": 387, "ripe_from": "2027-10-27", "ripe_until": "2027-11-06", "shift_days": 3},
    {"name": "Block 99", "bins": 1108, "bin_value": 333, "ripe_from": "2027-10-27", "ripe_until": "2027-11-06", "shift_days": 3},
    {"name": "Block 100", "bins": 965, "bin_value": 274, "ripe_from": "2027-10-27", "ripe_until": "2027-11-07", "shift_days": 2}
  ],
  "plans": [
    {"name": "last year", "crew": [20, 60, 120, 180, 240, 240, 240, 240, 240, 240, 180, 120, 60, 20]},
    {"name": "full house", "crew": [30, 80, 150, 220, 300, 350, 350, 350, 350, 300, 220, 150, 80, 30]}
  ]
}
