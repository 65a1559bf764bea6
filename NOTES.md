# Notes

## Open questions about the spec
SPEC.md is a brief, so each of these was decided here. The owner may want another answer.

1. **What do contributions decide?** The spec lists them and gives no rule. Here the bylaws may ask
   a nominee for recent contributions, and may suspend the vote of a member who stops contributing
   until they contribute again. Bylaws that set neither leave contributions without effect.
2. **What is the employer cap a share of?** Here, of the roll's strength *after* capping. As a share
   of the headcount, a cap of a third would leave an employer of 8 members in 10 with 62% of the
   votes. A capped employer's members share its votes equally, so that none of them is silenced.
   It isn't a share of the votes that are cast, so an employer with a third of the roll can carry a
   motion alone when only half of the roll votes.
3. **What if the cap can't be met,** as with a cap of a third and only two employers? Here each
   employer gets one vote, which is as near as it can get, and the report says so.
4. **Is "too many" missed votes a streak or a total?** Here a streak, so that old lapses don't
   retire someone who has voted ever since.
5. **Does a member on leave count toward the quorum?** Here they do, and they may vote, since the
   spec only spares them missed votes. So many leaves at once can cost a motion its quorum.
6. **Can the bylaws change partway through?** Not here. One set judges the whole history, so
   editing them can change past results.
7. **Should a leave be recorded when it's approved, ahead of its first day?** Here it's dated by its
   first day, so earlier events have to go in above it, and until that day the report leaves it out
   and may warn of a vote that it will excuse. A `from` field would allow both.
8. **Can someone who's neither a member nor a nominee be granted leave?** Here it's set aside and
   listed, which shows up a misspelled name. So it doesn't spare them if they join while it lasts.
9. **Should events after today be checked for every mistake?** Here only for form and order, since
   they can't change today's report. A motion's name that's used again, a late founder or a leave
   that ends before it begins is reported once its day comes.
10. **Is there a list of employers?** Here any name is taken, so "Acme" and "Acme Inc", or a name
    with a look-alike letter from another alphabet, each get a cap of their own. With a list in the
    bylaws, any other name could be refused.

## Rules that must always hold
1. A motion is judged against the roll as it stood when voting opened, whatever happens later.
2. Only people on that roll have a say. Someone admitted by a motion has no vote on motions that
   were already open.
3. Only my last ballot counts, and it counts once.
4. I never collect a missed vote while I'm on approved leave.
5. I'm retired only when I've missed as many votes in a row as the bylaws say, and the report warns
   me first. If I vote on the motions that it names, no motion that's open then retires me.
6. No employer holds more of a roll's strength than the cap allows, if there are enough other
   voters for that to be possible.
7. A motion passes exactly when it has its quorum, its majority and at least one yes, with no
   rounding, and nobody joins after the founders except by a motion that passed.

## Other rules
- Names of people, employers and motions ignore case, outer spaces, invisible characters, and which
  or how many spaces are between words. They're shown that way, with case folded: Strauß is strauss.
- Events on one day happen in the order of their lines. Those after today are counted and left out,
  but have to be well formed and in order.
- A motion closes at the end of its last day, and motions that close together do so in the order
  that they opened. Admissions and retirements take effect the next day.
- A motion with nobody on its roll meets an `at_least` quorum, and is shown as rejected.
- An open motion shows its ballots so far, and no result.
- A member who retires or becomes inactive keeps their vote on motions that are already open.
- One day of leave while a motion is open excuses the whole motion, which then neither adds to a
  streak of misses nor ends it. Any ballot ends a streak when its motion closes, even an abstention.
- A later leave never shortens an earlier one. To end a leave early, or to approve one after the
  fact, correct the log at the day that it began.
- A leave that begins after a member has become inactive doesn't make them active again, unless it
  begins on their first inactive day. A ballot isn't a contribution.
- A retired member comes back only by a new nomination, and starts with no misses.
- A nomination is set aside if the nominee is a member, even an inactive one, or is already being
  voted on. Its motion's name stays free, and ballots on it are set aside.
- A leave or a change of employer is set aside unless it's for a member or a nominee. A nominee's
  leave holds once they've joined, even if that takes a second nomination.
- A member with no employer counts as an employer of one, for the cap.
- Whatever `warning_misses` is, a member is warned if the open motions would retire them, once for
  each motion that they have to vote on. Each is the latest that will do, so a ballot on an earlier
  one may serve too. Inactive members get warnings about missed votes as well, since they can still
  be retired.
- An unknown field, a motion's name that's used twice, a repeated or late founder, a leave that ends
  before it begins, or a motion that would close after the year 9999 stops the replay, and there's
  no report.
