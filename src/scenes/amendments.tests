// Amendments, as the command reports them.
import server/scenarios
import ./helpers {
  amendment_line, ballot_lines, contribution_line, failure, founders, leave_line, motion_line,
  nomination_line, printed, run_on,
}

with scenarios

test "a new majority judges only the motions that open once it's in force" {
  bylaws = `
    {"voting_days": 7, "quorum": {"at_least": "1/2"}, "majority": {"more_than": "1/2"},
     "employer_cap": "100%", "misses_to_retire": 5}
    `
  lines = founders("ann bo cy di ed") + [
    amendment_line("03-02", "a1", `{"majority":{"at_least":"2/3"}}`),
    ballot_lines("03-02", "a1", yes: "ann bo cy", no: "di ed"),
    motion_line("03-08", "m1"),
    motion_line("03-09", "m2"),
    ballot_lines("03-10", "m1", yes: "ann bo cy", no: "di ed"),
    ballot_lines("03-10", "m2", yes: "ann bo cy", no: "di ed"),
  ]

  report = """
    Roll on 2026-03-16
      ann  -  1 vote
      bo   -  1 vote
      cy   -  1 vote
      di   -  1 vote
      ed   -  1 vote

    Bylaws amended
      majority is at least 2/3, by a1 from 2026-03-09

    Motion a1 (amend the bylaws), 2026-03-02 to 2026-03-08: passed
      sets majority to at least 2/3
      yes, 3 votes: ann, bo, cy
      no, 2 votes: di, ed

    Motion m1, 2026-03-08 to 2026-03-14: passed
      yes, 3 votes: ann, bo, cy
      no, 2 votes: di, ed

    Motion m2, 2026-03-09 to 2026-03-15: rejected
      yes, 3 votes: ann, bo, cy
      no, 2 votes: di, ed

    Close to losing active status
      nobody

    """
  expect run_on(bylaws, lines, today: "2026-03-16") == printed(report)
}

test "amendments are judged by amendment_needs, and other motions aren't" {
  bylaws = `
    {"voting_days": 7, "quorum": {"at_least": "1/2"}, "majority": {"more_than": "1/2"},
     "employer_cap": "100%", "misses_to_retire": 5,
     "amendment_needs": {"quorum": {"at_least": "4/5"}, "majority": {"at_least": "2/3"}}}
    `
  lines = founders("ann bo cy di ed") + [
    amendment_line("03-02", "a1", `{"warning_misses":2}`),
    ballot_lines("03-02", "a1", yes: "ann bo cy", no: "di ed"),
    amendment_line("03-02", "a2", `{"quorum":{"more_than":"1/3"}}`),
    ballot_lines("03-02", "a2", yes: "ann bo cy"),
    motion_line("03-02", "m1"),
    ballot_lines("03-02", "m1", yes: "ann bo", no: "cy"),
    amendment_line(
      "03-09",
      "a3",
      `{"nominee_needs":null,"amendment_needs":{"quorum":{"more_than":"1/2"},`
        + `"majority":{"at_least":"75%"}}}`,
    ),
    ballot_lines("03-09", "a3", yes: "ann bo cy di"),
  ]

  report = """
    Roll on 2026-03-15
      ann  -  1 vote
      bo   -  1 vote
      cy   -  1 vote
      di   -  1 vote
      ed   -  1 vote

    Motion a1 (amend the bylaws), 2026-03-02 to 2026-03-08: rejected
      sets warning_misses to 2
      yes, 3 votes: ann, bo, cy
      no, 2 votes: di, ed

    Motion a2 (amend the bylaws), 2026-03-02 to 2026-03-08: failed for lack of a quorum
      sets quorum to more than 1/3
      yes, 3 votes: ann, bo, cy
      no ballot, 2 votes: di, ed

    Motion m1, 2026-03-02 to 2026-03-08: passed
      yes, 2 votes: ann, bo
      no, 1 vote: cy
      no ballot, 2 votes: di, ed

    Motion a3 (amend the bylaws), 2026-03-09 to 2026-03-15: still open
      sets amendment_needs to quorum more than 1/2 and majority at least 75%
      sets nominee_needs to none
      yes, 4 votes: ann, bo, cy, di
      no ballot, 1 vote: ed

    Close to losing active status
      nobody

    """
  expect run_on(bylaws, lines, today: "2026-03-15") == printed(report)
}

test "a new cap and new needs of a nominee apply from the day that they take effect" {
  bylaws = `
    {"voting_days": 7, "quorum": {"at_least": "1/2"}, "majority": {"more_than": "1/2"},
     "employer_cap": "100%", "misses_to_retire": 5}
    `
  lines = founders("ann@Acme bo@Acme cy@Acme di ed") + [
    amendment_line(
      "03-02",
      "a1",
      `{"nominee_needs":{"contributions":1,"within_days":30},"employer_cap":"1/2"}`,
    ),
    amendment_line("03-02", "a2", `{"employer_cap":"40%"}`),
    ballot_lines("03-03", "a2", yes: "ann di ed"),
    ballot_lines("03-03", "a1", yes: "bo cy di"),
    nomination_line("03-08", "m1", "gus"),
    nomination_line("03-09", "m2", "hal"),
    motion_line("03-09", "m3"),
    ballot_lines("03-10", "m1", yes: "ann bo cy", no: "di ed"),
    ballot_lines("03-10", "m3", yes: "ann bo cy", no: "di ed"),
  ]

  report = """
    Roll on 2026-03-16
      ann  acme  2/3 votes
      bo   acme  2/3 votes
      cy   acme  2/3 votes
      di   -     1 vote
      ed   -     1 vote
      gus  -     1 vote
      Capped: the 3 members at acme share 2 votes.

    Bylaws amended
      employer_cap is 40%, by a2 from 2026-03-09
      nominee_needs is contributions 1 and within_days 30, by a1 from 2026-03-09

    Motion a1 (amend the bylaws), 2026-03-02 to 2026-03-08: passed
      sets employer_cap to 1/2
      sets nominee_needs to contributions 1 and within_days 30
      yes, 3 votes: bo, cy, di
      no ballot, 2 votes: ann, ed

    Motion a2 (amend the bylaws), 2026-03-02 to 2026-03-08: passed
      sets employer_cap to 40%
      yes, 3 votes: ann, di, ed
      no ballot, 2 votes: bo, cy

    Motion m1 (admit gus), 2026-03-08 to 2026-03-14: passed
      yes, 3 votes: ann, bo, cy
      no, 2 votes: di, ed

    Motion m3, 2026-03-09 to 2026-03-15: rejected
      yes, 1 vote: ann, bo, cy
      no, 2 votes: di, ed
      Capped: the 3 members at acme share 1 vote.

    Close to losing active status
      nobody

    Events set aside
      line 15: the nominee had too few recent contributions

    """
  expect run_on(bylaws, lines, today: "2026-03-16") == printed(report)
}

test "a shorter motion stays open through an earlier one's last day" {
  bylaws = `
    {"voting_days": 7, "quorum": {"at_least": "1/2"}, "majority": {"more_than": "1/2"},
     "employer_cap": "100%", "misses_to_retire": 5}
    `
  lines = founders("ann bo cy") + [
    amendment_line("03-02", "a1", `{"voting_days":3}`),
    ballot_lines("03-02", "a1", yes: "ann bo cy"),
    motion_line("03-08", "m1"),
    motion_line("03-09", "m2"),
    motion_line("03-13", "m3"),
    ballot_lines("03-14", "m1", yes: "ann bo cy"),
    ballot_lines("03-14", "m2", yes: "ann bo cy"),
    ballot_lines("03-15", "m3", yes: "ann"),
    ballot_lines("03-16", "m3", yes: "bo"),
  ]

  report = """
    Roll on 2026-03-16
      ann  -  1 vote
      bo   -  1 vote
      cy   -  1 vote

    Bylaws amended
      voting_days is 3, by a1 from 2026-03-09

    Motion a1 (amend the bylaws), 2026-03-02 to 2026-03-08: passed
      sets voting_days to 3
      yes, 3 votes: ann, bo, cy

    Motion m1, 2026-03-08 to 2026-03-14: passed
      yes, 3 votes: ann, bo, cy

    Motion m2, 2026-03-09 to 2026-03-14: passed
      yes, 3 votes: ann, bo, cy

    Motion m3, 2026-03-13 to 2026-03-15: failed for lack of a quorum
      yes, 1 vote: ann
      no ballot, 2 votes: bo, cy

    Close to losing active status
      nobody

    Events set aside
      line 18: voting had closed

    """
  expect run_on(bylaws, lines, today: "2026-03-16") == printed(report)
}

test "a lower misses_to_retire retires nobody by itself, and the warnings allow for it" {
  bylaws = `
    {"voting_days": 7, "quorum": {"at_least": "1/2"}, "majority": {"more_than": "1/2"},
     "employer_cap": "100%", "misses_to_retire": 5}
    `
  lines = founders("ann bo cy di") + [
    motion_line("02-02", "m1"),
    ballot_lines("02-02", "m1", yes: "ann bo"),
    amendment_line("03-02", "a1", `{"misses_to_retire":1}`),
    ballot_lines("03-02", "a1", yes: "ann bo"),
    motion_line("03-08", "m2"),
    ballot_lines("03-08", "m2", yes: "ann bo"),
    leave_line("03-15", "di", through: "03-31"),
    motion_line("03-16", "m3"),
    ballot_lines("03-16", "m3", yes: "ann"),
  ]

  report = """
    Roll on 2026-03-16
      ann  -  1 vote
      bo   -  1 vote
      cy   -  1 vote
      di   -  1 vote

    Bylaws amended
      misses_to_retire is 1, by a1 from 2026-03-09

    Motion m1, 2026-02-02 to 2026-02-08: passed
      yes, 2 votes: ann, bo
      no ballot, 2 votes: cy, di

    Motion a1 (amend the bylaws), 2026-03-02 to 2026-03-08: passed
      sets misses_to_retire to 1
      yes, 2 votes: ann, bo
      no ballot, 2 votes: cy, di

    Motion m2, 2026-03-08 to 2026-03-14: passed
      yes, 2 votes: ann, bo
      no ballot, 2 votes: cy, di

    Motion m3, 2026-03-16 to 2026-03-22: still open
      yes, 1 vote: ann
      no ballot, 3 votes: bo, cy, di

    Close to losing active status
      bo will retire unless they vote on m3 by 2026-03-22
      cy will retire unless they vote on m3 by 2026-03-22
      di has missed 3 in a row, and retires at 4

    """
  expect run_on(bylaws, lines, today: "2026-03-16") == printed(report)
}

test "a higher misses_to_retire brings nobody back, and spares nobody an earlier motion" {
  bylaws = `
    {"voting_days": 7, "quorum": {"at_least": "1/2"}, "majority": {"more_than": "1/2"},
     "employer_cap": "100%", "misses_to_retire": 1}
    `
  lines = founders("ann bo cy di") + [
    amendment_line("03-02", "a1", `{"misses_to_retire":3,"warning_misses":2}`),
    ballot_lines("03-02", "a1", yes: "ann bo cy"),
    motion_line("03-08", "m1"),
    ballot_lines("03-08", "m1", yes: "ann bo"),
    motion_line("03-09", "m2"),
    ballot_lines("03-09", "m2", yes: "ann"),
  ]

  report = """
    Roll on 2026-03-16
      ann  -  1 vote
      bo   -  1 vote
      Retired: cy, di

    Bylaws amended
      misses_to_retire is 3, by a1 from 2026-03-09
      warning_misses is 2, by a1 from 2026-03-09

    Motion a1 (amend the bylaws), 2026-03-02 to 2026-03-08: passed
      sets misses_to_retire to 3
      sets warning_misses to 2
      yes, 3 votes: ann, bo, cy
      no ballot, 1 vote: di

    Motion m1, 2026-03-08 to 2026-03-14: passed
      yes, 2 votes: ann, bo
      no ballot, 2 votes: cy, di

    Motion m2, 2026-03-09 to 2026-03-15: failed for lack of a quorum
      yes, 1 vote: ann
      no ballot, 2 votes: bo, cy

    Close to losing active status
      bo has missed 1 in a row, and retires at 3

    """
  expect run_on(bylaws, lines, today: "2026-03-16") == printed(report)
}

test "new idle_days start again for the members who were active" {
  bylaws = `
    {"voting_days": 7, "quorum": {"at_least": "1/2"}, "majority": {"more_than": "1/2"},
     "employer_cap": "100%", "misses_to_retire": 5,
     "inactivity": {"idle_days": 60, "warning_days": 7}}
    `
  lines = founders("ann bo cy di") + [
    contribution_line("01-06", "cy"),
    contribution_line("01-07", "bo"),
    contribution_line("02-20", "ann"),
    amendment_line("03-02", "a1", `{"inactivity":{"idle_days":20,"warning_days":30}}`),
    ballot_lines("03-02", "a1", yes: "ann bo cy di"),
    leave_line("03-10", "ann", from: "03-20", through: "03-24"),
    contribution_line("03-11", "di"),
  ]

  report = """
    Roll on 2026-03-12
      ann  -  1 vote
      bo   -  1 vote
      di   -  1 vote
      Inactive: cy

    Bylaws amended
      inactivity is idle_days 20 and warning_days 30, by a1 from 2026-03-09

    Motion a1 (amend the bylaws), 2026-03-02 to 2026-03-08: passed
      sets inactivity to idle_days 20 and warning_days 30
      yes, 4 votes: ann, bo, cy, di

    Close to losing active status
      ann has 22 days left to contribute
      bo has 17 days left to contribute
      di has 19 days left to contribute

    """
  expect run_on(bylaws, lines, today: "2026-03-12") == printed(report)
}

test "an amendment to employers is malformed, even after today" {
  bylaws = `
    {"voting_days": 7, "quorum": {"at_least": "1/2"}, "majority": {"more_than": "1/2"},
     "employer_cap": "100%", "misses_to_retire": 5}
    `
  lines = founders("ann bo cy") + [
    amendment_line("03-02", "a1", `{"voting_days":14}`),
    amendment_line("04-01", "a2", `{"employers":["Acme"]}`),
  ]

  expect run_on(bylaws, lines, today: "2026-03-03")
    == failure(1, `line 5: "changes": the name at column 66 isn't allowed here`)
}

test "removing inactivity and adding it back on one day starts everyone's idle days again" {
  bylaws = `
    {"voting_days": 3, "quorum": {"at_least": "1/2"}, "majority": {"more_than": "1/2"},
     "employer_cap": "100%", "misses_to_retire": 9,
     "inactivity": {"idle_days": 5, "warning_days": 1}}
    `
  lines = founders("ann bo", on: "03-01") + [
    contribution_line("03-05", "ann"),
    amendment_line("03-08", "a1", `{"inactivity":null}`),
    amendment_line("03-08", "a2", `{"inactivity":{"idle_days":5,"warning_days":1}}`),
    ballot_lines("03-09", "a1", yes: "ann"),
    ballot_lines("03-09", "a2", yes: "ann"),
  ]

  report = """
    Roll on 2026-03-16
      ann  -  1 vote
      bo   -  1 vote

    Bylaws amended
      inactivity is idle_days 5 and warning_days 1, by a2 from 2026-03-11

    Motion a1 (amend the bylaws), 2026-03-08 to 2026-03-10: passed
      sets inactivity to none
      yes, 1 vote: ann

    Motion a2 (amend the bylaws), 2026-03-08 to 2026-03-10: passed
      sets inactivity to idle_days 5 and warning_days 1
      yes, 1 vote: ann

    Close to losing active status
      ann has to contribute today
      bo has to contribute today

    """
  expect run_on(bylaws, lines, today: "2026-03-16") == printed(report)
}
