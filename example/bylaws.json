{
  "voting_days": 7,
  "quorum": {"at_least": "1/2"},
  "majority": {"more_than": "1/2"},
  "employer_cap": "1/3",
  "misses_to_retire": 2,
  "warning_misses": 1,
  "nominee_needs": {"contributions": 2, "within_days": 90},
  "inactivity": {"idle_days": 90, "warning_days": 21}
}
