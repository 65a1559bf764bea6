#!/bin/sh
# Runs the built program on a history several times as large as the largest foundations': 1,000
# members, 1,008 motions and a million ballots.
set -eu

cat > bylaws.json <<'END'
{"voting_days": 7, "quorum": {"at_least": "1/2"}, "majority": {"more_than": "1/2"},
 "employer_cap": "10%", "misses_to_retire": 3, "inactivity": {"idle_days": 90, "warning_days": 7}}
END

# Half of the members work for one employer, which is capped. They vote no, and lose every time to
# the rest, who vote yes. The last member never votes.
awk 'function event(fields) { printf "{\"date\":\"%s\",%s}\n", date, fields }
BEGIN {
  date = "2000-01-01"
  for (m = 0; m < 1000; m++) {
    employer = m < 500 ? "big" : "small" m % 50
    event("\"type\":\"founder\",\"member\":\"p" m "\",\"employer\":\"" employer "\"")
  }
  for (n = 0; n < 1008; n++) {
    date = sprintf("%d-%02d-%02d", 2000 + int(n / 48), 1 + int(n / 4) % 12, 1 + n % 4 * 7)
    event("\"type\":\"motion\",\"motion\":\"m" n "\"")
    for (m = 0; m < 999; m++) {
      member = "\"member\":\"p" m "\""
      if (n % 4 == 0) event("\"type\":\"contribution\"," member)
      vote = m < 500 ? "no" : "yes"
      event("\"type\":\"ballot\",\"motion\":\"m" n "\"," member ",\"vote\":\"" vote "\"")
    }
  }
}' > events.jsonl

"$PROGRAM" bylaws.json events.jsonl --today 2021-01-01 > report.txt
test "$(grep -c ': passed$' report.txt)" = 1008
test "$(grep -c 'the 500 members at big share 55 votes' report.txt)" = 1009
grep -qx '  Retired: p999' report.txt

"$PROGRAM" bylaws.json --today 2021-01-01 --json < events.jsonl > report.json
test "$(grep -o '"outcome":"passed"' report.json | wc -l)" -eq 1008
