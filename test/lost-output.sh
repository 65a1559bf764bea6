#!/bin/sh
# A report that couldn't be written ends with exit code 3, and says so.
set -eu

if [ ! -w /dev/full ]; then
  echo "there's no /dev/full to write to" > "$SKIP_FILE"
  exit 0
fi

cat > bylaws.json <<'END'
{"voting_days": 7, "quorum": {"at_least": "1/2"}, "majority": {"more_than": "1/2"},
 "employer_cap": "1/3", "misses_to_retire": 3}
END

code=0
"$PROGRAM" bylaws.json < /dev/null > /dev/full 2> errors.txt || code=$?
test "$code" = 3
grep -q '^voter-roll: the output is incomplete' errors.txt
