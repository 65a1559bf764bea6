# Notes

## Open questions about the spec
None.

## Rules that must always hold
1. A motion is judged against the roll as it stood when voting opened, whatever happens later.
2. Only people on that roll have a say. Someone admitted by a motion has no vote on motions that
   were already open.
3. Only my last ballot counts, and it counts once.
4. I never collect a missed vote while I'm on approved leave, or on a motion that's open during it,
   however far ahead it was approved.
5. I'm retired only by missing a motion, when I've then missed at least as many votes in a row as
   the bylaws of its opening day say, and the report warns me first. If I vote on the motions that
   it names, no motion that's open then retires me.
6. No employer holds more of a roll's strength than the cap allows, if there are enough other
   voters for that to be possible.
7. A motion passes exactly when it has its quorum, its majority and at least one yes, with no
   rounding, and nobody joins after the founders except by a motion that passed.
8. A leave never changes a motion that closed before its first day, or anyone's misses on it.
9. If the bylaws list employers, nobody on any roll has an employer that isn't listed.
10. An amendment never changes a motion that opened before it took effect: not its dates, its roll,
    its result or whom it retires, whatever opens later.
11. The bylaws change only by an amendment that passed, and only in the fields that it names.
12. An amendment's taking effect never itself retires me or takes me off the roll.
13. Motions that count as one vote add at most one miss to my streak, and none if I voted on any of
    them.
14. On the same rolls, a leave never gets me retired sooner than I would be without it.
15. Returning to the roll never changes my employer, unless an event gives another or says that I
    have none.

## Other rules

### The log
- Events on one day happen in the order of their lines. Those after today are counted and left out,
  but have to be well formed and in order. Any other mistake in one is reported once its `date` has
  come.
- The mistakes in the records include an unknown field, a motion's name that's used twice, a
  repeated or late founder, a leave that ends before it begins, and a motion that would close after
  the year 9999. There's then no report. A bad leave or an unlisted employer is a mistake even in an
  event that would otherwise be set aside.
- `employers` may list a name twice. If it's empty, nobody may have an employer.
- A nomination is set aside if the nominee is a member, even an inactive one, or is already being
  voted on. Its motion's name stays free, and ballots on it are set aside.
- A leave or a change of employer is set aside unless it's for someone who's a member or a nominee
  on its `date`. A leave that was set aside doesn't spare them if they join while it lasts.

### Motions and the cap
- A motion closes at the end of its last day, and motions that close together do so in the order
  that they opened. Admissions and retirements take effect the next day.
- A motion that would close before an earlier one stays open through that one's last day. The extra
  days count like any others, for ballots and for leave.
- A member who retires or becomes inactive keeps their vote on motions that are already open.
- A motion with nobody on its roll meets an `at_least` quorum, and is shown as rejected.
- The employer cap is a share of the roll's strength *after* capping. It isn't a share of the votes
  that are cast, so an employer with a third of the roll can carry a motion alone when only half of
  the roll votes.
- A member with no employer counts as an employer of one. If the cap can't be met, as with a cap of
  a third and only two employers, each employer gets one vote, and the report says so.

### Misses
- Any ballot ends a streak when its motion closes, even an abstention. One day of leave while a
  motion is open excuses the whole motion, which then neither adds to a streak nor ends it.
- Motions that count as one vote add their miss, and retire the member, at the first of them that
  the member missed. One whose roll they weren't on neither spares nor retires them.
- A retired member comes back only by a new nomination, and starts with no misses.

### Leave and idle days
- A member on leave may vote, and counts toward the quorum. So many leaves at once can cost a motion
  its quorum.
- Until an approved leave begins, its member can still miss votes, go idle or be retired. Whoever is
  admitted has what remains of every leave that was approved for them, even before a retirement or
  during a nomination that failed.
- Leaves may overlap, and may be approved in any order of their first days. One never shortens
  another. To end a leave early, correct its line. To approve one after the fact, put it in the log
  at the day that it began.
- A leave that begins after a member has become inactive doesn't make them active again, unless it
  begins on their first inactive day. A ballot isn't a contribution.

### Amendments
- Editing the file of founding bylaws can change past results.
- Amendments that close together take effect in the order that they opened. Today's roll and
  warnings ignore an amendment until it's in force.
- Streaks carry over an amendment. Lowering `misses_to_retire` retires nobody until they miss a
  motion that opened under it, and raising it brings nobody back.
- When an amendment changes `idle_days` or adds `inactivity`, members who were active on its closing
  day start their idle days again on the day that it takes effect. That isn't a contribution for
  `nominee_needs`. An amendment that leaves `idle_days` as it is by then restarts nothing.
- Inactive members stay so until they contribute or `inactivity` is removed, even if `idle_days`
  grew. If another amendment adds it back on the same day, they still become active, and their idle
  days start again.

### Warnings and the report
- Whatever `warning_misses` is, a member is warned if the open motions would retire them, once for
  each vote that they have to take part in. Each is the latest that will do, so a ballot on an
  earlier one may serve too.
- The warning about a streak uses today's `warning_misses`. It takes the member to retire at today's
  `misses_to_retire`, or at their streak plus one if that's more.
- Inactive members get warnings about missed votes as well, since they can still be retired.
- Warnings allow for a leave from the day that it's approved. Nobody is told to vote on a motion
  that it will excuse. The warning to contribute is given during a leave too, and its days left are
  calendar days up to the member's last active day.
- A name is shown with its case folded, one plain space between words and no invisible characters,
  so Strauß is strauss.
- "Bylaws amended" counts an amendment as setting a field even to the value that it had.
- A share out of 100 is written as a percentage, in JSON too, and any other as its fraction,
  unreduced.
