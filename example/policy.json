{
  "schedule": {"parking": 0, "speeding": 3, "red-light": 4, "phone": 6},
  "windows": [{"months": 36, "limit": 12, "new_driver_limit": 6}],
  "new_driver_months": 24,
  "ban_months": [6, 12, 24],
  "repeat_months": 36,
  "course_points": 2
}
