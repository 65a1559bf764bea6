# Notes

## Open questions about the spec
None.

## Rules that must always hold
1. A motion is judged against the roll as it stood when voting opened, whatever happens later.
2. Only people on that roll have a say. Someone admitted by a motion has no vote on motions that
   were already open.
3. Only my last ballot counts, and it counts once.
4. I never collect a missed vote while I'm on approved leave, or on a motion that's open during it,
   however far ahead it was approved.
5. I'm retired only by missing a motion, when I've then missed at least as many votes in a row as
   the bylaws of its opening day say, and the report warns me first. If I vote on the motions that
   it names, no motion that's open then retires me.
6. No employer holds more of a roll's strength than the cap allows, if there are enough other
   voters for that to be possible.
7. A motion passes exactly when it has its quorum, its majority and at least one yes, with no
   rounding, and nobody joins after the founders except by a motion that passed.
8. A leave never changes a motion that closed before its first day, or anyone's misses on it.
9. If the bylaws list employers, nobody on any roll has an employer that isn't listed.
10. An amendment never changes a motion that opened before it took effect: not its dates, its roll,
    its result or whom it retires, whatever opens later.
11. The bylaws change only by an amendment that passed, and only in the fields that it names.
12. An amendment's taking effect never itself retires me or takes me off the roll.
13. Motions that count as one vote add at most one miss to my streak, and none if I voted on any of
    them.
14. Where `one_miss_per_day` is never true, every motion counts separately in streaks and warnings.
15. On the same rolls, a leave never gets me retired sooner than I would be without it.
16. Returning to the roll never changes my employer, unless an event gives another or says that I
    have none.

## Other rules
- The file holds the founding bylaws, so editing it can change past results. `employers` is still
  kept that way, and no amendment may name it.
- An amendment that passes takes effect the day after it closes, and several do so in the order that
  they opened. Until then, warnings ignore it.
- Every motion, even an amendment, keeps the bylaws of its opening day: its length, cap and
  thresholds, what its nominee needs, and the number of misses at which missing it retires someone.
  Today's roll follows today's bylaws.
- A motion that would close before an earlier one stays open through that one's last day. The extra
  days count like any others, for ballots and for leave.
- Motions count as one vote exactly when they open on the same day, with `one_miss_per_day` true
  that day. Any others count separately, in their turn, even if they close together.
- Such a vote adds its miss, and retires the member, at the first of its motions that they missed.
  One whose roll they weren't on neither spares nor retires them.
- Streaks carry over an amendment. Lowering `misses_to_retire` retires nobody until they miss a
  motion that opened under it, and raising it brings nobody back.
- The warning about a streak uses today's `warning_misses`. It takes the member to retire at today's
  `misses_to_retire`, or at their streak plus one if that's more.
- When an amendment changes `idle_days` or adds `inactivity`, members who were active on its closing
  day start their idle days again on the day that it takes effect. That isn't a contribution for
  `nominee_needs`. Inactive members stay so until they contribute or `inactivity` is removed, even
  if `idle_days` grew. An amendment that leaves `idle_days` as it is by then restarts nothing.
- If one amendment removes `inactivity` and another adds it back on the same day, the inactive
  members become active, and their idle days start again.
- "Bylaws amended" names the latest amendment to set each field, even to the value that it had.
- A share out of 100 is written as a percentage, in JSON too, and any other as its fraction,
  unreduced.
- The bylaws may ask a nominee for recent contributions, and may suspend the vote of a member who
  stops contributing until they contribute again. If they set neither, contributions have no effect.
- The employer cap is a share of the roll's strength *after* capping, and a capped employer's
  members share its votes equally. It isn't a share of the votes that are cast, so an employer with
  a third of the roll can carry a motion alone when only half of the roll votes.
- If the cap can't be met, as with a cap of a third and only two employers, each employer gets one
  vote, and the report says so.
- If the bylaws list employers, a `founder`, `employer` or `nomination` event that names any other
  is a mistake in the records, even if it would otherwise be set aside. A name may be listed twice.
  Having no employer is always allowed, and is all that an empty list allows. With no list, any name
  is taken, and two names for one company get a cap each.
- "Too many" missed votes is a streak, and not a total.
- Names of people, employers and motions ignore case, outer spaces, invisible characters, and which
  or how many spaces are between words. They're shown that way, with case folded: Strauß is strauss.
  The invisible characters that can reorder what's shown are refused, as README.md lists them.
- Events on one day happen in the order of their lines. Those after today are counted and left out,
  but have to be well formed and in order. Any other mistake in one is reported once its `date` has
  come.
- A motion closes at the end of its last day, and motions that close together do so in the order
  that they opened. Admissions and retirements take effect the next day.
- A motion with nobody on its roll meets an `at_least` quorum, and is shown as rejected.
- An open motion shows its ballots so far, and no result.
- A member who retires or becomes inactive keeps their vote on motions that are already open.
- One day of leave while a motion is open excuses the whole motion, which then neither adds to a
  streak of misses nor ends it. Any ballot ends a streak when its motion closes, even an abstention.
- A member on leave may vote, and counts toward the quorum. So many leaves at once can cost a motion
  its quorum.
- A leave's `date` is the day that it was approved. It begins on `from`, or on `date` if there's
  none. The days before that are ordinary days, in which the member can miss votes, go idle or be
  retired.
- Leaves may overlap, and may be approved in any order of their first days. One never shortens
  another. To end a leave early, correct its line. To approve one after the fact, put it in the log
  at the day that it began.
- Warnings allow for a leave from the day that it's approved. Nobody is told to vote on a motion
  that it will excuse. The days left to contribute are calendar days up to the member's last active
  day, with every leave approved so far taken into account.
- A leave that begins after a member has become inactive doesn't make them active again, unless it
  begins on their first inactive day. A ballot isn't a contribution.
- A retired member comes back only by a new nomination, and starts with no misses. They still have
  whatever days remain of a leave that was approved before they retired.
- A nomination is set aside if the nominee is a member, even an inactive one, or is already being
  voted on. Its motion's name stays free, and ballots on it are set aside.
- A leave or a change of employer is set aside unless it's for someone who's a member or a nominee
  on its `date`. A leave that was set aside doesn't spare them if they join while it lasts. A
  nominee's leave holds once they've joined, even if that takes a second nomination.
- A member with no employer counts as an employer of one, for the cap.
- Whatever `warning_misses` is, a member is warned if the open motions would retire them, once for
  each vote that they have to take part in. Each is the latest that will do, so a ballot on an
  earlier one may serve too. Of motions that count as one vote, it names the last that they'd miss.
  Inactive members get warnings about missed votes as well, since they can still be retired.
- An unknown field, a motion's name that's used twice, a repeated or late founder, a leave that begins
  before its `date` or ends before it begins, an unlisted employer, or a motion that would close
  after the year 9999 stops the replay, and there's no report.
