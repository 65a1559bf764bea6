#!/bin/sh
# Runs the built program under one_miss_per_day, on 20 members and 30,000 motions that open on
# three days. Searching a day's motions again for each of them would take far too long.
set -eu

cat > bylaws.json <<'END'
{"voting_days": 7, "quorum": {"at_least": "1/2"}, "majority": {"more_than": "1/2"},
 "employer_cap": "100%", "misses_to_retire": 3, "one_miss_per_day": true}
END

# Each day, members vote on only its last motion. The last member never votes.
awk 'function event(fields) { printf "{\"date\":\"%s\",%s}\n", date, fields }
BEGIN {
  date = "2000-01-01"
  for (m = 0; m < 20; m++) event("\"type\":\"founder\",\"member\":\"p" m "\"")
  for (n = 1; n <= 30000; n++) {
    date = sprintf("2000-01-%02d", 1 + int((n - 1) / 10000))
    event("\"type\":\"motion\",\"motion\":\"m" n "\"")
    for (m = 0; m < 19 && n % 10000 == 0; m++) {
      event("\"type\":\"ballot\",\"motion\":\"m" n "\",\"member\":\"p" m "\",\"vote\":\"yes\"")
    }
  }
}' > events.jsonl

"$PROGRAM" bylaws.json events.jsonl --today 2000-01-03 > report.txt
test "$(grep 'will retire' report.txt)" = '  p19 will retire unless they vote on m30000 by 2000-01-09'

"$PROGRAM" bylaws.json events.jsonl --today 2000-01-10 > report.txt
grep -qx '  Retired: p19' report.txt
