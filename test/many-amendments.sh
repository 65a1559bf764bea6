#!/bin/sh
# Runs the built program on 1,000 members and 1,008 amendments that all pass. Each changes
# idle_days, which is the most work to put into force.
set -eu

cat > bylaws.json <<'END'
{"voting_days": 7, "quorum": {"at_least": "1/2"}, "majority": {"more_than": "1/2"},
 "employer_cap": "100%", "misses_to_retire": 3, "inactivity": {"idle_days": 6, "warning_days": 0}}
END

# Members contribute once, so only the restarts keep them active. The last member never does, and is
# inactive by the time that the first amendment opens.
awk 'function event(fields) { printf "{\"date\":\"%s\",%s}\n", date, fields }
BEGIN {
  date = "1999-12-01"
  for (m = 0; m < 1000; m++) event("\"type\":\"founder\",\"member\":\"p" m "\"")
  date = "2000-01-01"
  for (m = 0; m < 999; m++) event("\"type\":\"contribution\",\"member\":\"p" m "\"")
  for (n = 0; n < 1008; n++) {
    date = sprintf("%d-%02d-%02d", 2000 + int(n / 48), 1 + int(n / 4) % 12, 1 + n % 4 * 7)
    changes = "{\"inactivity\":{\"idle_days\":" (40 + n % 2) ",\"warning_days\":0}}"
    event("\"type\":\"amendment\",\"motion\":\"a" n "\",\"changes\":" changes)
    for (m = 0; m < 999; m++) {
      event("\"type\":\"ballot\",\"motion\":\"a" n "\",\"member\":\"p" m "\",\"vote\":\"yes\"")
    }
  }
}' > events.jsonl

"$PROGRAM" bylaws.json events.jsonl --today 2021-01-01 > report.txt
test "$(grep -c '(amend the bylaws), .*: passed$' report.txt)" = 1008
grep -qx '  inactivity is idle_days 41 and warning_days 0, by a1007 from 2020-12-29' report.txt
grep -qx '  Inactive: p999' report.txt
