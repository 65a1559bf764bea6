// Leave, as the command reports it.
import server/scenarios
import ./helpers {
  ballot_lines, contribution_line, event_line, failure, founders, leave_line, motion_line,
  nomination_line, printed, run_on,
}

with scenarios

test "nobody is told to vote on a motion that an approved leave will excuse" {
  bylaws = `
    {"voting_days": 7, "quorum": {"at_least": "1/2"}, "majority": {"more_than": "1/2"},
     "employer_cap": "100%", "misses_to_retire": 1}
    `
  lines = founders("ann bo cy di ed") + [
    leave_line("02-20", "ann", from: "03-08", through: "03-31"),
    leave_line("02-20", "cy", from: "03-09", through: "03-31"),
    event_line("02-20", "leave", `"member":"ed","from":null,"through":"2026-03-02"`),
    leave_line("02-21", "zed", from: "03-08", through: "03-31"),
    motion_line("03-02", "m1"),
    ballot_lines("03-03", "m1", yes: "bo"),
  ]

  report = """
    Roll on 2026-03-03
      ann  -  1 vote
      bo   -  1 vote
      cy   -  1 vote
      di   -  1 vote
      ed   -  1 vote

    Motion m1, 2026-03-02 to 2026-03-08: still open
      yes, 1 vote: bo
      no ballot, 4 votes: ann, cy, di, ed

    Close to losing active status
      cy will retire unless they vote on m1 by 2026-03-08
      di will retire unless they vote on m1 by 2026-03-08

    Events set aside
      line 9: they weren't a member

    """
  expect run_on(bylaws, lines, today: "2026-03-03") == printed(report)
}

test "someone who's retired before their leave, and returns, has what remains of it" {
  bylaws = `
    {"voting_days": 7, "quorum": {"at_least": "1/2"}, "majority": {"more_than": "1/2"},
     "employer_cap": "100%", "misses_to_retire": 1}
    `
  lines = founders("ann bo cy") + [
    leave_line("02-20", "ann", from: "03-08", through: "03-08"),
    leave_line("02-20", "cy", from: "03-09", through: "04-30"),
    motion_line("03-02", "m1"),
    ballot_lines("03-03", "m1", yes: "bo"),
    nomination_line("03-10", "m2", "cy", by: "bo"),
    ballot_lines("03-11", "m2", yes: "ann bo"),
    motion_line("03-20", "m3"),
    ballot_lines("03-21", "m3", yes: "bo"),
  ]

  report = """
    Roll on 2026-03-27
      bo  -  1 vote
      cy  -  1 vote
      Retired: ann

    Motion m1, 2026-03-02 to 2026-03-08: failed for lack of a quorum
      yes, 1 vote: bo
      no ballot, 2 votes: ann, cy

    Motion m2 (admit cy), 2026-03-10 to 2026-03-16: passed
      yes, 2 votes: ann, bo

    Motion m3, 2026-03-20 to 2026-03-26: failed for lack of a quorum
      yes, 1 vote: bo
      no ballot, 2 votes: ann, cy

    Close to losing active status
      nobody

    """
  expect run_on(bylaws, lines, today: "2026-03-27") == printed(report)
}

test "the days left allow for leaves in any order, unless they begin too late" {
  bylaws = `
    {"voting_days": 7, "quorum": {"at_least": "1/2"}, "majority": {"more_than": "1/2"},
     "employer_cap": "100%", "misses_to_retire": 1,
     "inactivity": {"idle_days": 10, "warning_days": 30}}
    `
  lines = founders("ann bo cy") + [
    leave_line("01-02", "ann", from: "01-15", through: "01-19"),
    leave_line("01-03", "ann", from: "01-08", through: "01-12"),
    leave_line("01-03", "bo", from: "01-12", through: "01-20"),
    leave_line("01-03", "cy", from: "01-13", through: "01-20"),
  ]

  earlier = """
    Roll on 2026-01-05
      ann  -  1 vote
      bo   -  1 vote
      cy   -  1 vote

    Close to losing active status
      ann has 16 days left to contribute
      bo has 15 days left to contribute
      cy has 6 days left to contribute

    """
  later = """
    Roll on 2026-01-14
      ann  -  1 vote
      bo   -  1 vote
      Inactive: cy

    Motion m1, 2026-01-14 to 2026-01-20: still open
      no ballot, 2 votes: ann, bo

    Close to losing active status
      ann has 7 days left to contribute
      bo has 6 days left to contribute

    """
  opening = motion_line("01-14", "m1")
  expect run_on(bylaws, lines, today: "2026-01-05") == printed(earlier)
  expect run_on(bylaws, lines + [opening], today: "2026-01-14") == printed(later)
}

test "the warning to contribute comes before a leave, and shows calendar days" {
  bylaws = `
    {"voting_days": 7, "quorum": {"at_least": "0%"}, "majority": {"more_than": "1/2"},
     "employer_cap": "100%", "misses_to_retire": 3,
     "inactivity": {"idle_days": 20, "warning_days": 5}}
    `
  lines = founders("ed", on: "02-24") + founders("ann bo cy di fay", on: "03-01") + [
    leave_line("03-01", "bo", from: "03-22", through: "04-29"),
    leave_line("03-01", "cy", from: "03-22", through: "04-29"),
    leave_line("03-01", "di", from: "03-19", through: "03-25"),
    leave_line("03-01", "di", from: "03-23", through: "03-28"),
    leave_line("03-01", "ed", from: "03-15", through: "03-31"),
    leave_line("03-01", "fay", from: "03-23", through: "04-29"),
    contribution_line("03-02", "cy"),
  ]

  report = """
    Roll on 2026-03-17
      ann  -  1 vote
      bo   -  1 vote
      cy   -  1 vote
      di   -  1 vote
      ed   -  1 vote
      fay  -  1 vote

    Close to losing active status
      ann has 4 days left to contribute
      bo has 43 days left to contribute
      di has 14 days left to contribute
      ed has 16 days left to contribute
      fay has 4 days left to contribute

    """
  expect run_on(bylaws, lines, today: "2026-03-17") == printed(report)
}

test "a leave's days out of order stop the replay, from the day that it's approved" {
  bylaws = `
    {"voting_days": 7, "quorum": {"at_least": "1/2"}, "majority": {"more_than": "1/2"},
     "employer_cap": "100%", "misses_to_retire": 1}
    `
  (one_day, from, through, message) = each(
    ("03-02", "03-01", "03-31", "the leave begins before the day that it was approved"),
    ("03-10", "03-10", "03-09", "the leave ends before it begins"),
  )

  lines = founders("ann bo") + [
    leave_line("03-02", "ann", from: one_day, through: one_day),
    leave_line("03-02", "bo", from: from, through: through),
  ]

  expect run_on(bylaws, lines, today: "2026-03-01").exit_code == 0
  expect run_on(bylaws, lines, today: "2026-03-02") == failure(1, "line 4: {message}")
}

test "a nominee's leave outlasts a failed nomination, but one between nominations is set aside" {
  bylaws = `
    {"voting_days": 3, "quorum": {"at_least": "1/2"}, "majority": {"more_than": "1/2"},
     "employer_cap": "100%", "misses_to_retire": 1}
    `
  lines = founders("ann", on: "03-01") + [
    nomination_line("03-02", "n1", "bo@Acme"),
    leave_line("03-03", "bo", from: "03-12", through: "03-14"),
    ballot_lines("03-03", "n1", no: "ann"),
    leave_line("03-05", "bo", from: "03-15", through: "03-31"),
    nomination_line("03-06", "n2", "bo"),
    ballot_lines("03-06", "n2", yes: "ann"),
    motion_line("03-14", "m1"),
    ballot_lines("03-14", "m1", yes: "ann"),
    motion_line("03-15", "m2"),
    ballot_lines("03-15", "m2", yes: "ann"),
  ]

  report = """
    Roll on 2026-03-17
      ann  -  1 vote
      bo   -  1 vote

    Motion n1 (admit bo), 2026-03-02 to 2026-03-04: rejected
      no, 1 vote: ann

    Motion n2 (admit bo), 2026-03-06 to 2026-03-08: passed
      yes, 1 vote: ann

    Motion m1, 2026-03-14 to 2026-03-16: passed
      yes, 1 vote: ann
      no ballot, 1 vote: bo

    Motion m2, 2026-03-15 to 2026-03-17: still open
      yes, 1 vote: ann
      no ballot, 1 vote: bo

    Close to losing active status
      bo will retire unless they vote on m2 by 2026-03-17

    Events set aside
      line 5: they weren't a member

    """
  expect run_on(bylaws, lines, today: "2026-03-17") == printed(report)
}
