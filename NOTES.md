# Notes

## Open questions about the spec
SPEC.md is a brief, so each of these was decided here. The owner may want another answer.

1. **What do contributions decide?** The spec lists them and gives no rule. Here the bylaws may ask
   a nominee for recent contributions, and may suspend the vote of a member who stops contributing
   until they contribute again. Bylaws that set neither leave contributions without effect.
2. **What is the employer cap a share of?** Here, of the roll's strength *after* capping. As a share
   of the headcount, a cap of a third would leave an employer of 8 members in 10 with 62% of the
   votes. A capped employer's members share its votes equally, so that none of them is silenced.
3. **What if the cap can't be met,** as with a cap of a third and only two employers? Here each
   employer gets one vote, which is as near as it can get, and the report says so.
4. **Is "too many" missed votes a streak or a total?** Here a streak, so that old lapses don't
   retire someone who has voted ever since.
5. **Does a member on leave count toward the quorum?** Here they do, and they may vote, since the
   spec only spares them missed votes. So many leaves at once can cost a motion its quorum.
6. **Can the bylaws change partway through?** Not here. One set judges the whole history, so
   editing them can change past results.

## Rules that must always hold
1. A motion is judged against the roll as it stood when voting opened, whatever happens later.
2. Only people on that roll have a say. Someone admitted by a motion has no vote on motions that
   were already open.
3. Only my last ballot counts, and it counts once.
4. I never collect a missed vote while I'm on approved leave.
5. I'm retired only when I've missed as many votes in a row as the bylaws say, and the report warns
   me first.
6. No employer holds more of a roll's strength than the cap allows, if there are enough other
   voters for that to be possible.
7. A motion passes exactly when it has its quorum and its majority, with no rounding, and nobody
   joins after the founders except by a motion that passed.
