# Active Voter Roll

A library, with a small command, that replays an open-source foundation's nominations, ballots and
inactivity. It reports today's roll, who could vote on each motion and whether it passed, and the
members who are close to losing active status.

## Running it
    stet build
    tmp/main example/bylaws.json example/events.jsonl --today 2026-03-20

That prints [example/report.txt](example/report.txt). Add `--json` for the same report as JSON, in
the shape of src/report.stet. With no events file it reads standard input, and with no `--today` it
uses today's date in UTC. It exits with 1 for a mistake in the bylaws or the events, 2 for a wrong
option or a file that can't be read, and 3 if output was lost (141 if its reader closed the pipe). A
million ballots take about 2 s and 400 MB.

## The bylaws
The file holds the founding bylaws, which members change by [amendments](#amendments). It's one JSON
object, as in [example/bylaws.json](example/bylaws.json). A share is written as `"2/3"` or `"75%"`,
and a threshold as `{"at_least": SHARE}` or `{"more_than": SHARE}`.

| Field | Meaning |
|-|-|
| `voting_days` | How many days a motion is open, counting the day that it opens. |
| `quorum` | The threshold of the roll's votes that have to be cast, abstentions included. |
| `majority` | The threshold of the yes and no votes that have to be yes. |
| `employer_cap` | The largest share of a roll's votes that one employer may hold. `"100%"` is no cap. |
| `misses_to_retire` | How many missed votes in a row retire a member. |
| `warning_misses` | Optional, 1 by default. Warns a member whose streak is this close to that. |
| `one_miss_per_day` | Optional, `true` or `false` (the default), and never null. If it's true, the motions that open on one day count as a single vote in a member's streak. |
| `nominee_needs` | Optional. A nominee needs `contributions` in the last `within_days` days. |
| `inactivity` | Optional. A member stays active for `idle_days` after joining or contributing, and is warned once fewer than `warning_days` of those are left after today. Days on leave count toward neither. Then they're off the roll until they contribute. |
| `amendment_needs` | Optional. A `quorum` and a `majority`, which judge amendments in place of the ordinary ones. |
| `employers` | Optional. A list of names, such as `["Acme", "Bolt"]`. An event that names any other employer is a mistake in the records. Having no employer is always allowed. |

Each active member has one vote, unless their employer is capped. The most that an employer holds is
the largest whole number of votes that's within the cap, and its members share those equally. So
under a cap of 1/3, three colleagues on a roll with four other people have 2/3 of a vote each.

Under `one_miss_per_day`, a ballot on any of the motions that open on one day ends a member's
streak. Otherwise, missing one or more of them adds one miss, and missing none leaves the streak
alone. A warning to vote comes once for the day, and names the last of its motions that they'd miss.
Each motion keeps its own roll, ballots and result. Motions that open on different days, or while
this is false, count separately, even if they close together.

If `employers` is left out or null, any name is taken. Two names for one company, such as "Acme" and
"Acme Inc", then get a cap each. To stop that, list each company under one name.

## The events
One JSON object on each line, in order of date, as in [example/events.jsonl](example/events.jsonl).
Each has a `date` and a `type`. An `employer` that's null means none. So does one that's left out,
except in a nomination, where a former member then keeps the one that they had when they last
retired. An `employer` event replaces a nominee's, and a nomination that fails or is set aside
changes nothing for the next.

| `type` | Other fields | Meaning |
|-|-|-|
| `founder` | `member`, `employer` | Joins with no vote taken. Founders come before the first motion. |
| `contribution` | `member` | A contribution by anyone, member or not. |
| `employer` | `member`, `employer` | A member or a nominee changes employer. |
| `leave` | `member`, `from`, `through` | A member's or a nominee's leave, approved on `date`. Its first day is `from`, which can't be earlier, and its last is `through`. If `from` is null or left out, it begins on `date`. |
| `nomination` | `motion`, `nominee`, `employer`, `by` | An active member opens a motion to admit someone. |
| `amendment` | `motion`, `changes` | Opens a motion to amend the bylaws. |
| `motion` | `motion` | Opens a motion on anything else. |
| `ballot` | `motion`, `member`, `vote` | `yes`, `no` or `abstain`. |

An event that the bylaws give no effect, such as a late ballot, is set aside and listed in the
report. A mistake in the records, such as a date out of order, stops the replay with its line number.

Names of people, employers and motions ignore case, extra spaces and invisible characters, including
the direction marks U+200E, U+200F and U+061C. A name with nothing else is blank, and is refused. So
is one with any of U+202A to U+202E or U+2066 to U+2069, since those can reorder what's shown.
Look-alikes make different names, as the straight and curly apostrophes do in O'Reilly and O’Reilly.

## Amendments
    {"date":"2026-03-02","type":"amendment","motion":"a1","changes":{"majority":{"at_least":"2/3"},"inactivity":null}}

`changes` has one or more fields of the bylaws, each replaced whole. Null removes `nominee_needs`,
`inactivity` or `amendment_needs`. Any other null, an unknown field, a value that the bylaws would
refuse or `employers` makes the line malformed. That list is still kept by editing the file.

An amendment that passes takes effect the day after it closes, and every motion keeps the bylaws of
its opening day. NOTES.md says what becomes of streaks, idle days and motions of different lengths.

The report lists what each amendment sets. Once one has passed, "Bylaws amended" gives each amended
field's value, and the amendment that last set it. With `--json`, an amendment has its `changes`,
and once one has passed the report has today's `bylaws`. Both are in the form that the program
reads, and `bylaws` always includes `one_miss_per_day`.

## Using the library
In your own project, run `stet add DIR foundation/voter_roll`, where DIR is this folder. The library
reads and prints nothing, so it needs no grants. voter_roll.stet lists what it offers. This is a
whole program:

```stet
import io
import time { Date }
import foundation/voter_roll { Replay, Report }

fn main() {
  rules = voter_roll.parse_bylaws(io.read("example/bylaws.json"))
  var log = Replay.new(rules, Date { year: 2026, month: 3, day: 20 })
  io.reader("example/events.jsonl").each_line(line => log.add_line(line))
  for motion in Report.of(log.finish()).motions {
    Console.print("{motion.motion}: {motion.outcome?.name else "open"}")
  }
}
```

If your events aren't JSON, give them to `Foundation.apply` (src/foundation.stet), and end with
`Foundation.advance_to(today)`. A Foundation's `bylaws` are those in force on its `today`, and
`log.finish().foundation` is the one that a log leads to. In a `Nomination`, leaving `employer` out
or giving `none` keeps a former member's employer, `some(none)` says that they have none, and a name
replaces it.

## What's proved
These hold for every history that's given to a `Foundation`. Reading the files and printing the
report are [only tested](#whats-only-tested). The rules themselves are in src/rules/,
src/members/, src/motions.stet, src/rolls.stet and src/warnings.stet.

**Motions and ballots**
- A motion runs from the day of its event for the number of days in that day's bylaws, or through
  the last day of the motion before it if that's later. It closes once, on time.
- Its roll is exactly the members who are active when it opens, and never changes. Nobody who has
  retired by then is on it.
- A member stays active until they've had more than `idle_days` idle days, and no longer. Days on
  leave don't count, however the leaves overlap. Each contribution starts the count again, and only
  an amendment to `inactivity` can otherwise change it, as below. That a newcomer's count starts as
  they join is only tested.
- A ballot that's in time and from the roll replaces that member's earlier one. Any other is set
  aside, and nothing else changes a ballot.
- A motion passes exactly when the weights of the last ballots meet the quorum and the majority of
  its opening day, and some of them are yes. An amendment's are that day's `amendment_needs`, if
  there are any. Nothing is rounded.
- After the first motion, someone joins exactly when a motion on their nomination closes and has
  passed. They start with no misses, and are on the roll of no motion that was already open.
- A nomination opens only if it's by an active member, for someone who isn't a member and has the
  contributions that the bylaws ask for. Then it does open, unless they're already a nominee. That
  someone is a nominee only while their motion is open is only tested.
- `Foundation.apply` fails exactly when an event is a mistake in the records, and then changes
  nothing.

**Amendments**
- The bylaws change only as an amendment closes and has passed, in the order that they opened. Each
  field that it names gets the value that it gives, and every other stays as it was.
- A motion's dates, roll and bylaws never change once it has opened, and those bylaws decide its
  result and whom it retires. No motion that opens on a later day changes whom it retires, whatever
  that one's bylaws, dates and ballots. That an amendment has no other effect on it is only tested.
- An amendment's taking effect changes nobody's streak, and retires nobody. On its first day, it
  leaves nobody inactive who would have been active under the bylaws of the day before.
- When one changes `idle_days` or adds `inactivity`, the members who were active on its closing day
  start their idle days on the next, and the others are kept inactive. Removing `inactivity` ends
  that. If it leaves `idle_days` as it is, nobody's idle days move. This is proved as the amendment
  closes. That it still holds at the next event, or on the report's day, is only tested.

**Leave, misses and warnings**
- A member's or a nominee's `leave` event goes on record with all of its days, and stays there.
  Nothing else adds a leave. A member has every leave that's on record for them, even from before
  they joined or were admitted again. They collect no miss and aren't retired while one lasts, or by
  a motion that's open during one, however far ahead it was approved.
- A leave doesn't change whether a member is active on any day before it begins, or what the motions
  that close before then do to their streak. That it changes nothing else before then is only
  tested.
- On the same motions, rolls and ballots, one more leave never gets a member retired sooner.
- A member's streak of misses changes only as motions close, in order. A motion that they voted on
  ends it. One leaves it alone if they weren't on its roll, or had leave on any of its days. Any
  other that opened without `one_miss_per_day` adds a miss. They're retired exactly when they miss a
  motion and their streak is then at its number, or past it.
- The motions that open on one day have the same bylaws and last day. Under `one_miss_per_day`, they
  count as one vote. A ballot on any of them ends the streak, and none of them then retires the
  member. With no ballot, missing any of them adds exactly one miss, and missing none changes
  nothing. Where motions from several opening days close together, it's only proved that each
  follows its rule in NOTES.md, in turn.
- Every warning that the bylaws call for is found, and no other. Their order, and that none is
  repeated, are only tested.
- Before a motion retires a member, they have a warning to vote by its closing day. Of motions that
  count as one vote, it names the last that they'd miss.
- An active member is warned to contribute exactly when fewer than `warning_days` of the days after
  today, through their last active day, are outside every leave approved so far. That goes by
  today's bylaws, and holds during a leave too. The warning gives the calendar days up to that day.
- A member who votes on each motion that their warnings name isn't retired by the motions that were
  open then. That's proved whatever other ballots come in, but not for a leave that's granted later.

**The employer cap**
- Each seat has the employer that was last given for that member when the roll was made, whether as
  a founder, as a nominee or by an `employer` event. A nomination that leaves it out gives the one
  that they last retired with, whatever any failed nomination said, or none if they're new.
- If the bylaws list employers, nobody on any roll has one that isn't listed.
- No employer's share of a roll's votes is over the cap of the day that the roll was made. The one
  exception is a roll that says that it can't meet the cap, where every employer holds exactly one
  vote and even that is too much. An employer's share of the votes that are cast isn't capped.
- Everyone has one vote, except that a capped employer's members share its votes equally. If each
  capped employer held one more vote, they'd be over the cap.

**The report**
- Each roll in the report lists all of its voters, with their employers and last ballots. The votes
  that it says a capped employer's members share are what they hold together.
- Each motion in the report has its dates, its nominee or its changes, its own roll, the total of
  each kind of ballot and, once it has closed, its outcome.
- That the report has today's roll, every motion and every warning is only tested, and so is writing
  each number of votes as a fraction.

The proofs are about calls that return, and don't rule out a panic.

## What's checked at run time
That a capped employer's votes divide evenly among its members is checked on every roll.

## What's only tested
- When a newcomer's idle days start, and that an amendment's change to a member's idle days lasts.
- That striking a leave out of the log leaves every motion before its first day as it was, and
  that adding one to the log retires nobody sooner, on the same rolls.
- That swapping the changes of one amendment or several for others leaves every motion from before
  they took effect as it was, and whom it retires, with or without the motions that open later.
- Who's listed as a nominee, and the reason that's given for a mistake or an event set aside.
- Reading the bylaws and the events, which spellings count as one name, and stopping at today.
- Putting the report together, its lists of inactive and retired members, its amended bylaws,
  writing votes as fractions, and printing it as text or JSON.

src/model/ compares whole reports, warnings included, with a slow, independent model, on 300
random histories of 20 days and 100 of over two years, on as many again with amendments, and on 450
more with `one_miss_per_day`. src/render.tests and src/scenes/ check every kind of line in the
printed report. test/library.sh runs the program above from another project.
