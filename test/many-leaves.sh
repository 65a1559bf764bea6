#!/bin/sh
# Runs the built program on 100 members at 100 listed employers, who each have 1,008 leaves. All are
# approved on the first day, latest first, which is the most work to put in order.
set -eu

awk 'BEGIN {
  printf "{\"voting_days\": 1, \"quorum\": {\"at_least\": \"1/2\"}, \"misses_to_retire\": 1,"
  printf "\"majority\": {\"more_than\": \"1/2\"}, \"employer_cap\": \"10%%\","
  printf "\"inactivity\": {\"idle_days\": 6662, \"warning_days\": 7}, \"employers\": [\"e0\""
  for (m = 1; m < 100; m++) printf ",\"e%d\"", m
  print "]}"
}' > bylaws.json

# Each leave is the one day of a motion. The last member has none for the last motion.
awk 'function event(date, fields) { printf "{\"date\":\"%s\",%s}\n", date, fields }
function day(n) {
  return sprintf("%d-%02d-%02d", 2000 + int(n / 48), 1 + int(n / 4) % 12, 2 + n % 4 * 7)
}
BEGIN {
  for (m = 0; m < 100; m++) {
    member = "\"member\":\"p" m "\""
    event("2000-01-01", "\"type\":\"founder\"," member ",\"employer\":\"e" m "\"")
    for (n = m < 99 ? 1007 : 1006; n >= 0; n--) {
      days = "\"from\":\"" day(n) "\",\"through\":\"" day(n) "\""
      event("2000-01-01", "\"type\":\"leave\"," member "," days)
    }
  }
  for (n = 0; n < 1008; n++) event(day(n), "\"type\":\"motion\",\"motion\":\"m" n "\"")
}' > events.jsonl

# Of the 7,670 days after the first, 1,008 are leave and 6,662 are idle.
"$PROGRAM" bylaws.json events.jsonl --today 2020-12-31 > report.txt
grep -qx '  Retired: p99' report.txt
test "$(grep -c 'has to contribute today$' report.txt)" = 99
