# Active Voter Roll

Replays an open-source foundation's nominations, ballots and inactivity to determine who could vote
on each motion and whether it passed. SPEC.md has the brief, and NOTES.md has the rules.
