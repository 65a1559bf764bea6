# Reviews

## 2027-01-07, at 945ae8b

### Bug: an approved leave can get a member retired
It's rare: `one_miss_per_day` has to be turned off and on again while one motion is open. With these
bylaws and events, run with `--today 2026-03-14`:

    {"voting_days": 7, "quorum": {"at_least": "0%"}, "majority": {"more_than": "1/2"}, "employer_cap": "100%", "misses_to_retire": 3, "one_miss_per_day": false}
    {"date":"2026-03-01","type":"founder","member":"ann"}
    {"date":"2026-03-01","type":"founder","member":"bo"}
    {"date":"2026-03-01","type":"amendment","motion":"off","changes":{"one_miss_per_day":false,"voting_days":3}}
    {"date":"2026-03-01","type":"ballot","motion":"off","member":"ann","vote":"yes"}
    {"date":"2026-03-03","type":"amendment","motion":"on","changes":{"one_miss_per_day":true}}
    {"date":"2026-03-03","type":"ballot","motion":"on","member":"ann","vote":"yes"}
    {"date":"2026-03-07","type":"motion","motion":"m1"}
    {"date":"2026-03-08","type":"leave","member":"bo","through":"2026-03-08"}
    {"date":"2026-03-09","type":"motion","motion":"m2"}
    {"date":"2026-03-09","type":"motion","motion":"m3"}
    {"date":"2026-03-10","type":"motion","motion":"m4"}
    {"date":"2026-03-10","type":"ballot","motion":"m4","member":"bo","vote":"yes"}

- **The right answer:** bo does no worse with the `leave` line than without it. SPEC.md has leave
  there to protect a member, and here it changes no roll: it only excuses bo from `on` and `m1`.
- **What it did:** with the line, bo is warned to vote on `m3`, and is then retired. Without it, bo
  misses those two motions as well, gets no warning on the 13th, and stays on the roll.

### For the owner to decide
Each was run. They look deliberate, but could hurt someone.
1. **An amendment can change whom an earlier motion retires,** against rule 10. This is the open
   question in NOTES.md. Take `one_miss_per_day`, 7 voting days and retirement at 2. bo misses an
   amendment of 1 March and a motion of 7 March, and votes on one of 8 March. bo stays if the
   amendment sets `voting_days` to 3, and is retired if it sets only `warning_misses`.
2. **Just after `one_miss_per_day` is turned on, a ballot doesn't cover the whole day.** Take that
   log with the bylaw false, and an amendment that sets it to true and `voting_days` to 3. Both
   motions close on 13 March, with the bylaw in force, and bo is retired despite voting on one.
3. **One week away can still retire someone** under `one_miss_per_day`, if motions open on different
   days. With retirement at 2, missing those of 2 and 3 March does, even with a ballot already cast
   on that of 4 March.
4. **Some spellings of one name count as two.** With no `employers` list and a cap of 1/3, three
   members at "O'Reilly" and three at "O’Reilly" hold 6 votes of 10, with no notice. And though names
   ignore case, a ballot by "IŞIK" is set aside, and counts as a miss for the member "Işık".
5. **Not every invisible character is ignored,** as NOTES.md has it. A name with a direction mark
   (U+200E), as pasted text can have, stops the replay with a message about control characters.
6. **A mistyped year on the log's last line drops that event.** A ballot dated 2062 left its member
   retired, and the only sign was "Left out 1 event".
7. **Leave can cost a motion its quorum.** With two of three members on leave and a quorum of 1/2, it
   fails though the third votes.
8. **An employer within the cap can carry a motion alone.** With a cap of 1/3 and a quorum of 1/2,
   its two members on a roll of six beat the one other member who votes.

### What else was tried, and held
- 20,000 random logs with every kind of event, against a model written for this review, comparing
  rolls, weights, results, bylaws, warnings and lines set aside. Five differed. Each had a closing
  day like the bug's, where the model didn't group motions across one that opened without the bylaw.
- Bad and extreme values in bylaws and amendments, repeated and unknown fields, a byte order mark,
  CR LF, bad UTF-8, a line cut short, a 20 MB name, and the years 0 and 9999.
- The same log twice, a log through a link, the report piped back in, and a full disk.
- A leave granted after a member has followed their warnings, which the proof leaves out. Nobody
  was retired in 216 cases.
- The library from another project: going on after a bad line, and reading its JSON back.
- 1,000 members with 1,000 open motions, 63 employers of different sizes under a cap of 1%, 20,000
  listed employers, and a million contributions with 50,000 leaves. Each took under 2 s.
