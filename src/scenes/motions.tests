// Ballots and nominations, as the command reports them.
import server/scenarios
import ./helpers {
  ballot_lines, contribution_line, event_line, founders, motion_line, nomination_line, printed,
  run_on,
}

with scenarios

test "only a last ballot that's in time counts, and a newcomer votes only on later motions" {
  bylaws = `
    {"voting_days": 7, "quorum": {"at_least": "1/2"}, "majority": {"more_than": "1/2"},
     "employer_cap": "100%", "misses_to_retire": 3}
    `
  lines = founders("ann bo cy", on: "03-01") + [
    nomination_line("03-02", "m1", "di"),
    ballot_lines("03-03", "m1", yes: "ann"),
    ballot_lines("03-03", "m1", no: "bo cy"),
    motion_line("03-08", "m2"),
    ballot_lines("03-08", "m1", yes: "bo"),
    ballot_lines("03-09", "m1", yes: "cy"),
    ballot_lines("03-09", "m2", yes: "di"),
    ballot_lines("03-09", "m2", abstain: "ann bo"),
    motion_line("03-09", "m3"),
    ballot_lines("03-10", "m3", yes: "di ann"),
    ballot_lines("03-10", "m3", no: "ann"),
  ]

  report = """
    Roll on 2026-03-16
      ann  -  1 vote
      bo   -  1 vote
      cy   -  1 vote
      di   -  1 vote

    Motion m1 (admit di), 2026-03-02 to 2026-03-08: passed
      yes, 2 votes: ann, bo
      no, 1 vote: cy

    Motion m2, 2026-03-08 to 2026-03-14: rejected
      abstain, 2 votes: ann, bo
      no ballot, 1 vote: cy

    Motion m3, 2026-03-09 to 2026-03-15: rejected
      yes, 1 vote: di
      no, 1 vote: ann
      no ballot, 2 votes: bo, cy

    Close to losing active status
      cy has missed 2 in a row, and retires at 3

    Events set aside
      line 10: voting had closed
      line 11: they weren't on the motion's roll

    """
  expect run_on(bylaws, lines, today: "2026-03-16") == printed(report)
}

test "a nomination that's set aside says why, and leaves its motion's name free" {
  bylaws = `
    {"voting_days": 7, "quorum": {"at_least": "1/2"}, "majority": {"more_than": "1/2"},
     "employer_cap": "100%", "misses_to_retire": 3,
     "inactivity": {"idle_days": 10, "warning_days": 0}}
    `
  lines = founders("ann bo cy", on: "03-01") + [
    contribution_line("03-10", "ann"),
    contribution_line("03-10", "bo"),
    nomination_line("03-12", "n1", "di", by: "cy"),
    nomination_line("03-12", "n1", "cy"),
    ballot_lines("03-12", "n1", yes: "bo"),
    nomination_line("03-13", "n1", "di"),
    nomination_line("03-13", "n2", "di", by: "bo"),
    ballot_lines("03-14", "n1", yes: "ann bo"),
    event_line("03-14", "employer", `"member":"zed","employer":"Acme"`),
  ]

  report = """
    Roll on 2026-03-20
      ann  -  1 vote
      bo   -  1 vote
      di   -  1 vote
      Inactive: cy

    Motion n1 (admit di), 2026-03-13 to 2026-03-19: passed
      yes, 2 votes: ann, bo

    Close to losing active status
      nobody

    Events set aside
      line 6: the nominator wasn't an active member
      line 7: the nominee was already a member
      line 8: no such motion was opened
      line 10: a vote on the nominee was already open
      line 13: they weren't a member

    """
  expect run_on(bylaws, lines, today: "2026-03-20") == printed(report)
}
