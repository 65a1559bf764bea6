# Reviews

The bug below and points 1, 5, 11 and 12 have since been fixed. The owner has decided that the other
points keep their answers.

## 2027-01-07, at 945ae8b

### Bug: an approved leave can get a member retired
It's rare: `one_miss_per_day` has to be turned off and on again while one motion is open. With these
bylaws and events, run with `--today 2026-03-14`:

    {"voting_days": 7, "quorum": {"at_least": "0%"}, "majority": {"more_than": "1/2"}, "employer_cap": "100%", "misses_to_retire": 3, "one_miss_per_day": true}
    {"date":"2026-03-01","type":"founder","member":"ann"}
    {"date":"2026-03-01","type":"founder","member":"bo"}
    {"date":"2026-03-01","type":"amendment","motion":"off","changes":{"one_miss_per_day":false,"voting_days":3}}
    {"date":"2026-03-01","type":"ballot","motion":"off","member":"ann","vote":"yes"}
    {"date":"2026-03-03","type":"amendment","motion":"on","changes":{"one_miss_per_day":true}}
    {"date":"2026-03-03","type":"ballot","motion":"on","member":"ann","vote":"yes"}
    {"date":"2026-03-07","type":"motion","motion":"m1"}
    {"date":"2026-03-08","type":"leave","member":"bo","through":"2026-03-08"}
    {"date":"2026-03-09","type":"motion","motion":"m2"}
    {"date":"2026-03-09","type":"motion","motion":"m3"}
    {"date":"2026-03-10","type":"motion","motion":"m4"}
    {"date":"2026-03-10","type":"ballot","motion":"m4","member":"bo","vote":"yes"}

- **The right answer:** bo does no worse with the `leave` line than without it. SPEC.md has leave
  there to protect a member, and here it changes no roll: it only excuses bo from `on` and `m1`.
- **What it did:** with the line, bo is warned to vote on `m3`, and is then retired. Without it, bo
  misses those two motions as well, gets no warning on the 13th, and stays on the roll.

### For the owner to decide
Each was run. They look deliberate, but could hurt someone.
1. **An amendment can change whom an earlier motion retires,** against rule 10. This is the open
   question in NOTES.md. Take `one_miss_per_day`, 7 voting days and retirement at 2. bo misses an
   amendment of 1 March and a motion of 7 March, and votes on one of 8 March. bo stays if the
   amendment sets `voting_days` to 3, and is retired if it sets only `warning_misses`.
2. **Just after `one_miss_per_day` is turned on, a ballot doesn't cover the whole day.** Take that
   log with the bylaw false, and an amendment that sets it to true and `voting_days` to 3. Both
   motions close on 13 March, with the bylaw in force, and bo is retired despite voting on one.
3. **One week away can still retire someone** under `one_miss_per_day`, if motions open on different
   days. With retirement at 2, missing those of 2 and 3 March does, even with a ballot already cast
   on that of 4 March.
4. **Some spellings of one name count as two.** With no `employers` list and a cap of 1/3, three
   members at "O'Reilly" and three at "O’Reilly" hold 6 votes of 10, with no notice. And though names
   ignore case, a ballot by "IŞIK" is set aside, and counts as a miss for the member "Işık".
5. **Not every invisible character is ignored,** as NOTES.md has it. A name with a direction mark
   (U+200E), as pasted text can have, stops the replay with a message about control characters.
6. **A mistyped year on the log's last line drops that event.** A ballot dated 2062 left its member
   retired, and the only sign was "Left out 1 event".
7. **Leave can cost a motion its quorum.** With two of three members on leave and a quorum of 1/2, it
   fails though the third votes.
8. **An employer within the cap can carry a motion alone.** With a cap of 1/3 and a quorum of 1/2,
   its two members on a roll of six beat the one other member who votes.

### What else was tried, and held
- 20,000 random logs with every kind of event, against a model written for this review, comparing
  rolls, weights, results, bylaws, warnings and lines set aside. Five differed. Each had a closing
  day like the bug's, where the model didn't group motions across one that opened without the bylaw.
- Bad and extreme values in bylaws and amendments, repeated and unknown fields, a byte order mark,
  CR LF, bad UTF-8, a line cut short, a 20 MB name, and the years 0 and 9999.
- The same log twice, a log through a link, the report piped back in, and a full disk.
- A leave granted after a member has followed their warnings, which the proof leaves out. Nobody
  was retired in 216 cases.
- The library from another project: going on after a bad line, and reading its JSON back.
- 1,000 members with 1,000 open motions, 63 employers of different sizes under a cap of 1%, 20,000
  listed employers, and a million contributions with 50,000 leaves. Each took under 2 s.

## 2027-01-07, a second review, at 2a7369d

No new bug was found. The code hasn't changed since the review above, so its bug is still open.

### For the owner to decide
Each was run, and none is against NOTES.md. They're numbered on from the list above.

9. **A foundation can lock itself for good.** If everyone misses three motions that open together,
   all are retired. Nominations are then set aside, amendments have no voters, and a new founder is
   refused. An amendment that sets `quorum` to more than 100% is accepted too, and nothing passes
   after it. With `voting_days` mistyped as 700, the amendment to correct it runs for 700 days.
10. **A cap that can't be met gives one person half of the votes.** With a cap of 1/3, nine members
    at Acme and bo at Bolt, bo goes from a tenth to a half. bo blocks a motion that all nine vote
    for, and passes one that eight vote against. The report does say that the cap isn't met.
11. **A member who's admitted again loses their employer,** if the nomination leaves it out. bo
    retires from Acme, comes back with no employer and a whole vote, and is outside Acme's cap.
    There's no notice, even with an `employers` list.
12. **A leave can hide the warning to contribute until the member is away.** With `idle_days` 20 and
    `warning_days` 5, bo joins on 1 March with leave approved from 22 March to 29 April. bo is
    warned only from 25 to 29 April, and is off the roll on the first day back. Without the leave,
    the warnings run from 17 to 21 March.
13. **A leave or a contribution can lead to retirement, where doing nothing wouldn't.** With
    `idle_days` 10 and retirement at 3, bo joins on 1 March, ignores motions of 14, 15 and 16 March,
    and contributes on 1 April. bo is then active, having been off those rolls. With leave from 2 to
    11 March, or a contribution on the 10th, bo is on them, and is retired.
14. **A simple majority can undo a supermajority rule that's already in force.** a1 sets
    `amendment_needs` to 3/4 from 9 March. a2 opens on the 8th to remove it, and passes on the 14th
    by two votes to one.
15. **Two amendments to different parts of one rule undo each other.** a1 raises `idle_days` from 90
    to 180. a2 opens the same day to change `warning_days`, so it has to repeat the 90. Both pass,
    and `idle_days` is 90.
16. **A line that's logged twice can admit someone.** With two contributions needed, one line given
    twice makes the nominee eligible, with no notice. Contributions have no id to tell them apart.
17. **A ballot on a second nomination of the same person leaves a miss.** ann and bo both nominate
    gus on one day, and bo votes on bo's own. That's set aside as "no such motion was opened", and
    bo has missed ann's. With retirement at 1, bo is retired.
18. **Two things are ambiguous in the text report.** Two voters named "Doe, Jane" and "Roe, Jo" read
    "doe, jane, roe, jo". An employer written as "-" looks just like none on the roll, but its
    members are capped together.

### What else was tried, and held
- 10,000 random logs with `one_miss_per_day` left out, against the program as built at d079d16,
  before that bylaw. Text and JSON were the same, but for the new field in `bylaws`.
- Those logs with the bylaw on or off, and 10,000 more whose amendments switch it, each against
  altered copies of itself:
  - The members who are told to vote are just those who retire if nothing more happens. Voting as
    told saves them, no warning is repeated, and the days left to contribute are exact.
  - One more ballot or leave on the report's day never let the open motions retire its owner.
  - A closed motion reads the same in a later report, and the JSON `bylaws` are accepted as a file.
  - Nothing changes if fields are reordered or escaped, names are in capitals, or the lines that
    were set aside are struck out.
- The 24 given cases, and the ticket's five-year trial. Of 60 members, with motions in threes, 59 or
  60 retired without the bylaw and 2 to 6 with it. With single motions, 1 to 6 did.
- Mistakes nested in `changes`, other forms of date, two events on a line, UTF-16, names in other
  scripts, and wrong, swapped, closed or slowly piped inputs.
- The library with no JSON: looking ahead on a copy of a `Foundation`, and going on after a fault.
- 10,000 members who join and retire, 300,000 leaves, and a million warnings. Each took under 4 s.
  1,000 members on 5,000 motions took 2 s and 1.4 GB.
