# Active Voter Roll

Many open-source foundations give a vote only to their active members, and have those members vote
on who joins. Keeping that roll by hand is hard: people stop voting or contributing, take leave and
change employers, and each motion has to be judged by the roll of the day that it opened.

This program works it out from the foundation's own records. You give it the bylaws, and a log of
nominations, ballots, contributions, leaves and changes of employer. It retires the members who miss
too many votes in a row, and limits how many votes any one employer holds. It then reports who can
vote today, who could vote on each motion and whether it passed, and who is close to losing their
vote. It's a library, with a small command that drives it.

## Running it
The folder [example](example) has a small foundation's bylaws and log. From the top of this project,
run:

    stet build
    tmp/main example/bylaws.json example/events.jsonl --today 2026-03-20

The second command prints this report:

```text
Roll on 2026-03-20
  ann  acme  1 vote
  bo   bolt  1 vote
  cy   acme  1 vote
  di   bolt  1 vote
  flo  -     1 vote
  gus  -     1 vote
  hal  -     1 vote
  Retired: ed

Motion m1 (admit gus), 2026-03-02 to 2026-03-08: passed
  yes, 3 votes: ann, bo, cy, di
  abstain, 1 vote: hal
  no ballot, 2 votes: ed, flo
  Capped: the 3 members at acme share 2 votes.

Motion m2, 2026-03-06 to 2026-03-12: rejected
  yes, 4/3 votes: ann, bo
  no, 2 votes: di, hal
  no ballot, 8/3 votes: cy, ed, flo
  Capped: the 3 members at acme share 2 votes.

Motion m3, 2026-03-18 to 2026-03-24: still open
  yes, 1 vote: gus
  no, 1 vote: ann
  no ballot, 5 votes: bo, cy, di, flo, hal

Close to losing active status
  cy will retire unless they vote on m3 by 2026-03-24
  cy has 12 days left to contribute

Events set aside
  line 24: they weren't on the motion's roll
```

Here gus was admitted by m1, but had no vote on m2, which was already open. ed missed both motions
and was retired. flo missed them too, but was on leave.

Add `--json` to get the same report as JSON, in the shape of src/report.stet. With no events file
the command reads standard input, and with no `--today` it uses today's date in UTC. A million
ballots take about 2 s and 400 MB.

It exits with 0 once it has printed the report, 1 for a mistake in the bylaws or the events, 2 for a
wrong option or a file that can't be read, and 3 if output was lost (141 if its reader closed the
pipe).

**A foundation can lock itself for good.** If everyone retires, nobody is left to nominate or to
vote, and no founder can be added. If an amendment sets a threshold that can't be met, such as a
quorum of more than 100%, no later amendment can pass to undo it. The program prevents neither.

The sections below give the formats, and [NOTES.md](NOTES.md) has the finer rules.

## The bylaws
The file holds the founding bylaws, which members change by [amendments](#amendments). It's one JSON
object, as in [example/bylaws.json](example/bylaws.json). A share is written as `"2/3"` or `"75%"`,
and a threshold as `{"at_least": SHARE}` or `{"more_than": SHARE}`.

| Field | Meaning |
|-|-|
| `voting_days` | How many days a motion is open, counting the day that it opens. |
| `quorum` | The threshold of the roll's votes that have to be cast, abstentions included. |
| `majority` | The threshold of the yes and no votes that have to be yes. |
| `employer_cap` | The largest share of a roll's votes that one employer may hold. `"100%"` is no cap. |
| `misses_to_retire` | How many missed votes in a row retire a member. |
| `warning_misses` | Optional, 1 by default. Warns a member whose streak is this close to that. |
| `one_miss_per_day` | Optional, `true` or `false` (the default), and never null. If it's true, the motions that open on one day count as a single vote in a member's streak. |
| `nominee_needs` | Optional. A nominee needs `contributions` in the last `within_days` days. |
| `inactivity` | Optional. A member stays active for `idle_days` after joining or contributing, and is warned once fewer than `warning_days` of those are left after today. Days on leave count toward neither. Then they're off the roll until they contribute. |
| `amendment_needs` | Optional. A `quorum` and a `majority`, which judge amendments in place of the ordinary ones. |
| `employers` | Optional. A list of names, such as `["Acme", "Bolt"]`. An event that names any other employer is a mistake in the records. Having no employer is always allowed. |

If the bylaws have neither `nominee_needs` nor `inactivity`, contributions have no effect.

Each active member has one vote, unless their employer is capped. The most that an employer holds is
the largest whole number of votes that's within the cap, and its members share those equally. So
under a cap of 1/3, three colleagues on a roll with four other people have 2/3 of a vote each.

Under `one_miss_per_day`, a ballot on any of the motions that open on one day ends a member's
streak. Otherwise, missing one or more of them adds one miss, and missing none leaves the streak
alone. A warning to vote comes once for the day, and names the last of its motions that they'd miss.
Each motion keeps its own roll, ballots and result. Motions that open on different days, or while
this is false, count separately, even if they close together.

If `employers` is left out or null, any name is taken. Two names for one company, such as "Acme" and
"Acme Inc", then get a cap each. To stop that, list each company under one name.

## The events
One JSON object on each line, in order of date, as in [example/events.jsonl](example/events.jsonl).
Each has a `date` and a `type`. An `employer` that's null means none. So does one that's left out,
except in a nomination, where a former member then keeps the one that they had when they last
retired. An `employer` event replaces a nominee's, and a nomination that fails or is set aside
changes nothing for the next.

| `type` | Other fields | Meaning |
|-|-|-|
| `founder` | `member`, `employer` | Joins with no vote taken. Founders come before the first motion. |
| `contribution` | `member` | A contribution by anyone, member or not. |
| `employer` | `member`, `employer` | A member or a nominee changes employer. |
| `leave` | `member`, `from`, `through` | A member's or a nominee's leave, approved on `date`. Its first day is `from`, which can't be earlier, and its last is `through`. If `from` is null or left out, it begins on `date`. |
| `nomination` | `motion`, `nominee`, `employer`, `by` | An active member opens a motion to admit someone. |
| `amendment` | `motion`, `changes` | Opens a motion to amend the bylaws. |
| `motion` | `motion` | Opens a motion on anything else. |
| `ballot` | `motion`, `member`, `vote` | `yes`, `no` or `abstain`. |

An event that the bylaws give no effect, such as a late ballot, is set aside and listed in the
report. A mistake in the records, such as a date out of order, stops the replay with its line
number.

Names of people, employers and motions ignore case, extra spaces and invisible characters, including
the direction marks U+200E, U+200F and U+061C. A name with nothing else is blank, and is refused. So
is one with any of U+202A to U+202E or U+2066 to U+2069, since those can reorder what's shown.
Look-alikes make different names, as the straight and curly apostrophes do in O'Reilly and O’Reilly.

## Amendments
    {"date":"2026-03-02","type":"amendment","motion":"a1","changes":{"majority":{"at_least":"2/3"},"inactivity":null}}

`changes` has one or more fields of the bylaws, each replaced whole. Null removes `nominee_needs`,
`inactivity` or `amendment_needs`. Any other null, an unknown field, a value that the bylaws would
refuse or `employers` makes the line malformed. That list is still kept by editing the file.

An amendment that passes takes effect the day after it closes, and every motion, even an amendment,
keeps the bylaws of its opening day.

The report lists what each amendment sets. Once one has passed, "Bylaws amended" gives each amended
field's value, and the amendment that last set it. With `--json`, an amendment has its `changes`,
and once one has passed the report has today's `bylaws`. Both are in the form that the program
reads, and `bylaws` always includes `one_miss_per_day`.

## Using the library
In your own project, run `stet add DIR foundation/voter_roll`, where DIR is this folder. The library
reads and prints nothing, so it needs no grants. voter_roll.stet lists what it offers. This is a
whole program:

```stet
import io
import time { Date }
import foundation/voter_roll { Replay, Report }

fn main() {
  rules = voter_roll.parse_bylaws(io.read("example/bylaws.json"))
  var log = Replay.new(rules, Date { year: 2026, month: 3, day: 20 })
  io.reader("example/events.jsonl").each_line(line => log.add_line(line))
  for motion in Report.of(log.finish()).motions {
    Console.print("{motion.motion}: {motion.outcome?.name else "open"}")
  }
}
```

If your events aren't JSON, give them to `Foundation.apply` (src/foundation.stet), and end with
`Foundation.advance_to(today)`. A Foundation's `bylaws` are those in force on its `today`, and
`log.finish().foundation` is the one that a log leads to. In a `Nomination`, leaving `employer` out
or giving `none` keeps a former member's employer, `some(none)` says that they have none, and a name
replaces it.

## What's proved
The compiler proves these rules for every history that's given to a `Foundation`. The proofs are
about calls that return, and don't rule out a panic. Their exact terms are in src/rules/ and
src/proofs/, and in the claims beside the code.

- **Rolls.** A motion's roll is exactly the members who are active when it opens, each with the
  employer that the events give them then. Its roll, dates and bylaws never change afterward.
- **Results.** A motion stays open for its bylaws' days, or through the last day of the one before
  it, and closes once. Only a member's last ballot counts, and only if it's in time and they're on
  the roll. The motion passes exactly when it has its quorum, its majority and at least one yes,
  with nothing rounded.
- **Joining.** A nomination opens only if it's by an active member, for someone who isn't a member
  and has the contributions that the bylaws ask for. After the founders, someone joins exactly when
  their motion passes, with no misses and no vote on motions that were already open.
- **Amendments.** The bylaws change only by an amendment that passed, and only in the fields that
  it names. Its taking effect changes nobody's streak, retires nobody, and makes nobody inactive on
  its first day. As it closes, it moves idle days only as NOTES.md says.
- **Misses.** Streaks follow the rules as each motion closes, and a member is retired exactly when a
  miss leaves their streak at that motion's number or past it. Motions that count as one vote add at
  most one miss, and none after a ballot on any of them. No motion that opens on a later day changes
  whom an earlier one retires.
- **Idle days.** A member is active exactly while their days without leave, since their count last
  started, are within `idle_days`, unless they were inactive when that was amended. Each
  contribution starts the count again.
- **Leave.** An approved leave stays on record with all of its days, and spares its member any miss
  on a motion that's open during it. It changes neither their status before it begins, nor what the
  motions that close before then do to their streak. On the same motions, rolls and ballots, one
  more leave never gets them retired sooner.
- **Warnings.** Every warning that the bylaws call for is found, and no other. A member is warned
  before a motion retires them. If they vote as the warnings say, and no later leave is granted,
  the motions that were open don't retire them.
- **Employers.** No employer's share of a roll is over the cap, unless the roll says that the cap
  can't be met. A capped employer's members share its votes equally, and lose no more than the cap
  needs. If the bylaws list employers, no roll has any other.
- **Mistakes.** `Foundation.apply` fails exactly when an event is a mistake in the records, and then
  changes nothing.
- **The report.** Each roll in it has all of its voters, with their employers, votes and last
  ballots. Each motion in it has its own dates, roll, totals and outcome.

That a capped employer's votes divide evenly among its members is checked on every roll, as the
program runs.

## What's only tested
- Reading the bylaws and the events is only tested, and so are which spellings make one name,
  stopping at today, and the reason that's given for a mistake or an event set aside.
- So is putting the report together: that it has today's roll, every motion, the inactive and
  retired members, the amended bylaws, and each warning once and in order. The same goes for writing
  votes as fractions, and for printing text and JSON.
- Only tests check that someone is a nominee just while their motion is open, that a newcomer's idle
  days start as they join, and that an amendment's change to idle days lasts once it has closed.
- Where motions from several opening days close together, each is proved to follow its rule in turn.
  That each day's then add at most one miss is only tested.
- Only tests compare two whole logs. They check that striking out a leave changes no motion before
  its first day, and that adding one retires nobody sooner on the same rolls. They also check that
  swapping amendments' changes leaves the earlier motions as they were, and whom those retire.

The tests in src/model/ compare whole reports with a slow, independent model, on 1,250 random
histories of 20 days or of over two years. Those in src/scenes/ run the command, and the scripts in
test/ run the two examples on this page and the largest logs. To check everything, run
`stet prove --thorough` and `stet test --thorough --scripts`.
