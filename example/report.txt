Roll on 2026-03-20
  ann  acme  1 vote
  bo   bolt  1 vote
  cy   acme  1 vote
  di   bolt  1 vote
  flo  -     1 vote
  gus  -     1 vote
  hal  -     1 vote
  Retired: ed

Motion m1 (admit gus), 2026-03-02 to 2026-03-08: passed
  yes, 3 votes: ann, bo, cy, di
  abstain, 1 vote: hal
  no ballot, 2 votes: ed, flo
  Capped: the 3 members at acme share 2 votes.

Motion m2, 2026-03-06 to 2026-03-12: rejected
  yes, 4/3 votes: ann, bo
  no, 2 votes: di, hal
  no ballot, 8/3 votes: cy, ed, flo
  Capped: the 3 members at acme share 2 votes.

Motion m3, 2026-03-18 to 2026-03-24: still open
  yes, 1 vote: gus
  no, 1 vote: ann
  no ballot, 5 votes: bo, cy, di, flo, hal

Close to losing active status
  cy will retire unless they vote on m3 by 2026-03-24
  cy has 12 days left to contribute

Events set aside
  line 24: they weren't on the motion's roll
