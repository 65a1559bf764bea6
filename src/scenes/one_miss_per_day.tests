// The bylaw `one_miss_per_day`, as the command reports it.
import server/scenarios
import ./helpers {
  amendment_line, ballot_lines, contribution_line, failure, founders, leave_line, motion_line,
  nomination_line, printed, run_on,
}

with scenarios

// Motions that open from 8 March have 2 days, but m1 keeps them open through the 12th.
fn shortened_during_m1() -> List<Text> {
  founders("ann bo", on: "03-01") + [
    amendment_line("03-01", "a1", `{"voting_days":2}`),
    ballot_lines("03-01", "a1", yes: "ann bo"),
    motion_line("03-06", "m1"),
    ballot_lines("03-06", "m1", yes: "ann"),
  ]
}

test "three motions on one day are one miss under one_miss_per_day, and three without" {
  bylaws = `
    {"voting_days": 3, "quorum": {"at_least": "1/2"}, "majority": {"more_than": "1/2"},
     "employer_cap": "100%", "misses_to_retire": 3, "warning_misses": 2,
     "one_miss_per_day": true}
    `
  lines = founders("ann bob cat", on: "03-01") + [
    motion_line("03-02", "m1"),
    motion_line("03-02", "m2"),
    nomination_line("03-02", "m3", "dan"),
    ballot_lines("03-03", "m1", yes: "ann bob"),
    ballot_lines("03-03", "m2", yes: "ann bob"),
    ballot_lines("03-03", "m3", yes: "ann bob"),
  ]

  motions = """
    Motion m1, 2026-03-02 to 2026-03-04: passed
      yes, 2 votes: ann, bob
      no ballot, 1 vote: cat

    Motion m2, 2026-03-02 to 2026-03-04: passed
      yes, 2 votes: ann, bob
      no ballot, 1 vote: cat

    Motion m3 (admit dan), 2026-03-02 to 2026-03-04: passed
      yes, 2 votes: ann, bob
      no ballot, 1 vote: cat
    """
  as_one = """
    Roll on 2026-03-05
      ann  -  1 vote
      bob  -  1 vote
      cat  -  1 vote
      dan  -  1 vote

    {motions}

    Close to losing active status
      cat has missed 1 in a row, and retires at 3

    """
  as_three = """
    Roll on 2026-03-05
      ann  -  1 vote
      bob  -  1 vote
      dan  -  1 vote
      Retired: cat

    {motions}

    Close to losing active status
      nobody

    """
  expect run_on(bylaws, lines, today: "2026-03-05") == printed(as_one)
  expect run_on(bylaws.replace("true", "false"), lines, today: "2026-03-05") == printed(as_three)
}

test "a ballot on any of a day's motions ends the streak" {
  bylaws = `
    {"voting_days": 3, "quorum": {"at_least": "1/2"}, "majority": {"more_than": "1/2"},
     "employer_cap": "100%", "misses_to_retire": 2, "one_miss_per_day": true}
    `
  lines = founders("ann bob cat dan eve", on: "03-01") + [
    motion_line("03-02", "m1"),
    ballot_lines("03-02", "m1", yes: "eve"),
    motion_line("03-09", "m2"),
    motion_line("03-09", "m3"),
    motion_line("03-09", "m4"),
    ballot_lines("03-09", "m2", yes: "eve"),
    ballot_lines("03-09", "m3", yes: "eve"),
    ballot_lines("03-09", "m4", yes: "eve"),
    ballot_lines("03-10", "m2", yes: "ann"),
    ballot_lines("03-10", "m3", no: "bob"),
    ballot_lines("03-11", "m4", abstain: "cat"),
  ]

  report = """
    Roll on 2026-03-12
      ann  -  1 vote
      bob  -  1 vote
      cat  -  1 vote
      eve  -  1 vote
      Retired: dan

    Motion m1, 2026-03-02 to 2026-03-04: failed for lack of a quorum
      yes, 1 vote: eve
      no ballot, 4 votes: ann, bob, cat, dan

    Motion m2, 2026-03-09 to 2026-03-11: failed for lack of a quorum
      yes, 2 votes: ann, eve
      no ballot, 3 votes: bob, cat, dan

    Motion m3, 2026-03-09 to 2026-03-11: failed for lack of a quorum
      yes, 1 vote: eve
      no, 1 vote: bob
      no ballot, 3 votes: ann, cat, dan

    Motion m4, 2026-03-09 to 2026-03-11: failed for lack of a quorum
      yes, 1 vote: eve
      abstain, 1 vote: cat
      no ballot, 3 votes: ann, bob, dan

    Close to losing active status
      nobody

    """
  expect run_on(bylaws, lines, today: "2026-03-12") == printed(report)
}

test "a ballot that's set aside doesn't count for the day's other motions" {
  bylaws = `
    {"voting_days": 3, "quorum": {"at_least": "1/2"}, "majority": {"more_than": "1/2"},
     "employer_cap": "100%", "misses_to_retire": 1, "one_miss_per_day": true,
     "inactivity": {"idle_days": 5, "warning_days": 0}}
    `
  lines = founders("ann bob cat dan", on: "03-01") + [
    contribution_line("03-06", "ann"),
    contribution_line("03-06", "bob"),
    motion_line("03-08", "m1"),
    contribution_line("03-08", "cat"),
    motion_line("03-08", "m2"),
    ballot_lines("03-09", "m1", yes: "ann"),
    ballot_lines("03-09", "m2", yes: "ann"),
    ballot_lines("03-09", "m1", yes: "bob cat"),
  ]

  report = """
    Roll on 2026-03-11
      ann  -  1 vote
      bob  -  1 vote
      Inactive: dan
      Retired: cat

    Motion m1, 2026-03-08 to 2026-03-10: passed
      yes, 2 votes: ann, bob

    Motion m2, 2026-03-08 to 2026-03-10: failed for lack of a quorum
      yes, 1 vote: ann
      no ballot, 2 votes: bob, cat

    Close to losing active status
      nobody

    Events set aside
      line 13: they weren't on the motion's roll

    """
  expect run_on(bylaws, lines, today: "2026-03-11") == printed(report)
}

test "each opening day adds its own miss, unless a leave excuses it" {
  bylaws = `
    {"voting_days": 3, "quorum": {"at_least": "1/2"}, "majority": {"more_than": "1/2"},
     "employer_cap": "100%", "misses_to_retire": 3, "warning_misses": 2, "one_miss_per_day": true}
    `
  lines = founders("ann bob cat dan", on: "03-01") + [
    motion_line("03-02", "m1"),
    motion_line("03-02", "m2"),
    ballot_lines("03-02", "m1", yes: "ann dan"),
    ballot_lines("03-02", "m2", yes: "ann dan"),
    motion_line("03-03", "m3"),
    motion_line("03-03", "m4"),
    ballot_lines("03-03", "m3", yes: "ann dan"),
    ballot_lines("03-03", "m4", yes: "ann dan"),
    leave_line("03-03", "cat", from: "03-05", through: "03-06"),
  ]

  report = """
    Roll on 2026-03-06
      ann  -  1 vote
      bob  -  1 vote
      cat  -  1 vote
      dan  -  1 vote

    Motion m1, 2026-03-02 to 2026-03-04: passed
      yes, 2 votes: ann, dan
      no ballot, 2 votes: bob, cat

    Motion m2, 2026-03-02 to 2026-03-04: passed
      yes, 2 votes: ann, dan
      no ballot, 2 votes: bob, cat

    Motion m3, 2026-03-03 to 2026-03-05: passed
      yes, 2 votes: ann, dan
      no ballot, 2 votes: bob, cat

    Motion m4, 2026-03-03 to 2026-03-05: passed
      yes, 2 votes: ann, dan
      no ballot, 2 votes: bob, cat

    Close to losing active status
      bob has missed 2 in a row, and retires at 3
      cat has missed 1 in a row, and retires at 3

    """
  expect run_on(bylaws, lines, today: "2026-03-06") == printed(report)
}

test "a day's warning comes once, and names its last motion" {
  bylaws = `
    {"voting_days": 3, "quorum": {"at_least": "1/2"}, "majority": {"more_than": "1/2"},
     "employer_cap": "100%", "misses_to_retire": 1, "one_miss_per_day": true}
    `
  lines = founders("ann bob cat", on: "03-01") + [
    motion_line("03-02", "m1"),
    motion_line("03-02", "m2"),
    ballot_lines("03-02", "m1", yes: "ann bob"),
    motion_line("03-03", "m3"),
    motion_line("03-03", "m4"),
    ballot_lines("03-03", "m3", yes: "ann"),
  ]

  report = """
    Roll on 2026-03-03
      ann  -  1 vote
      bob  -  1 vote
      cat  -  1 vote

    Motion m1, 2026-03-02 to 2026-03-04: still open
      yes, 2 votes: ann, bob
      no ballot, 1 vote: cat

    Motion m2, 2026-03-02 to 2026-03-04: still open
      no ballot, 3 votes: ann, bob, cat

    Motion m3, 2026-03-03 to 2026-03-05: still open
      yes, 1 vote: ann
      no ballot, 2 votes: bob, cat

    Motion m4, 2026-03-03 to 2026-03-05: still open
      no ballot, 3 votes: ann, bob, cat

    Close to losing active status
      bob will retire unless they vote on m4 by 2026-03-05
      cat will retire unless they vote on m2 by 2026-03-04
      cat will retire unless they vote on m4 by 2026-03-05

    """
  expect run_on(bylaws, lines, today: "2026-03-03") == printed(report)
}

test "an amendment sets one_miss_per_day for the motions that open later" {
  bylaws = `
    {"voting_days": 3, "quorum": {"at_least": "1/2"}, "majority": {"more_than": "1/2"},
     "employer_cap": "100%", "misses_to_retire": 4}
    `
  lines = founders("ann bob cat", on: "03-01") + [
    amendment_line(
      "03-02",
      "a1",
      `{"quorum":{"at_least":"2/3"},"one_miss_per_day":true,"nominee_needs":null}`,
    ),
    ballot_lines("03-02", "a1", yes: "ann bob"),
    motion_line("03-02", "m1"),
    ballot_lines("03-03", "m1", yes: "ann bob"),
    motion_line("03-09", "m2"),
    motion_line("03-09", "m3"),
    motion_line("03-09", "m4"),
    ballot_lines("03-10", "m2", yes: "ann bob"),
    ballot_lines("03-10", "m3", yes: "ann bob"),
    ballot_lines("03-10", "m4", yes: "ann bob"),
  ]

  report = """
    Roll on 2026-03-12
      ann  -  1 vote
      bob  -  1 vote
      cat  -  1 vote

    Bylaws amended
      nominee_needs is none, by a1 from 2026-03-05
      one_miss_per_day is true, by a1 from 2026-03-05
      quorum is at least 2/3, by a1 from 2026-03-05

    Motion a1 (amend the bylaws), 2026-03-02 to 2026-03-04: passed
      sets nominee_needs to none
      sets one_miss_per_day to true
      sets quorum to at least 2/3
      yes, 2 votes: ann, bob
      no ballot, 1 vote: cat

    Motion m1, 2026-03-02 to 2026-03-04: passed
      yes, 2 votes: ann, bob
      no ballot, 1 vote: cat

    Motion m2, 2026-03-09 to 2026-03-11: passed
      yes, 2 votes: ann, bob
      no ballot, 1 vote: cat

    Motion m3, 2026-03-09 to 2026-03-11: passed
      yes, 2 votes: ann, bob
      no ballot, 1 vote: cat

    Motion m4, 2026-03-09 to 2026-03-11: passed
      yes, 2 votes: ann, bob
      no ballot, 1 vote: cat

    Close to losing active status
      cat has missed 3 in a row, and retires at 4

    """
  expect run_on(bylaws, lines, today: "2026-03-12") == printed(report)
}

test "an amendment can't set one_miss_per_day to null" {
  bylaws = `
    {"voting_days": 3, "quorum": {"at_least": "1/2"}, "majority": {"more_than": "1/2"},
     "employer_cap": "100%", "misses_to_retire": 3, "one_miss_per_day": true}
    `
  lines =
    founders("ann bob", on: "03-01") + [amendment_line("03-02", "a1", `{"one_miss_per_day":null}`)]

  expect run_on(bylaws, lines, today: "2026-03-05")
    == failure(1, `line 3: "changes.one_miss_per_day": is null`)
}

test "an amendment that makes two motions close together spares nobody the first" {
  bylaws = `
    {"voting_days": 7, "quorum": {"at_least": "0%"}, "majority": {"more_than": "1/2"},
     "employer_cap": "100%", "misses_to_retire": 1, "one_miss_per_day": true}
    `
  lines =
    shortened_during_m1() + [motion_line("03-09", "m2"), ballot_lines("03-09", "m2", yes: "ann bo")]

  report = """
    Roll on 2026-03-13
      ann  -  1 vote
      Retired: bo

    Bylaws amended
      voting_days is 2, by a1 from 2026-03-08

    Motion a1 (amend the bylaws), 2026-03-01 to 2026-03-07: passed
      sets voting_days to 2
      yes, 2 votes: ann, bo

    Motion m1, 2026-03-06 to 2026-03-12: passed
      yes, 1 vote: ann
      no ballot, 1 vote: bo

    Motion m2, 2026-03-09 to 2026-03-12: passed
      yes, 2 votes: ann, bo

    Close to losing active status
      nobody

    """
  expect run_on(bylaws, lines, today: "2026-03-13") == printed(report)
}

test "each opening day gets its own warning, though the motions close together" {
  bylaws = `
    {"voting_days": 7, "quorum": {"at_least": "0%"}, "majority": {"more_than": "1/2"},
     "employer_cap": "100%", "misses_to_retire": 1, "one_miss_per_day": true}
    `
  lines = shortened_during_m1() + [
    motion_line("03-08", "m2"),
    motion_line("03-09", "m3"),
    motion_line("03-09", "m4"),
    ballot_lines("03-09", "m3", yes: "ann"),
  ]

  report = """
    Roll on 2026-03-10
      ann  -  1 vote
      bo   -  1 vote

    Bylaws amended
      voting_days is 2, by a1 from 2026-03-08

    Motion a1 (amend the bylaws), 2026-03-01 to 2026-03-07: passed
      sets voting_days to 2
      yes, 2 votes: ann, bo

    Motion m1, 2026-03-06 to 2026-03-12: still open
      yes, 1 vote: ann
      no ballot, 1 vote: bo

    Motion m2, 2026-03-08 to 2026-03-12: still open
      no ballot, 2 votes: ann, bo

    Motion m3, 2026-03-09 to 2026-03-12: still open
      yes, 1 vote: ann
      no ballot, 1 vote: bo

    Motion m4, 2026-03-09 to 2026-03-12: still open
      no ballot, 2 votes: ann, bo

    Close to losing active status
      ann will retire unless they vote on m2 by 2026-03-12
      bo will retire unless they vote on m1 by 2026-03-12
      bo will retire unless they vote on m2 by 2026-03-12
      bo will retire unless they vote on m4 by 2026-03-12

    """
  expect run_on(bylaws, lines, today: "2026-03-10") == printed(report)
}

test "a member does no worse with a leave, as one_miss_per_day goes off and on" {
  bylaws = `
    {"voting_days": 7, "quorum": {"at_least": "0%"}, "majority": {"more_than": "1/2"},
     "employer_cap": "100%", "misses_to_retire": 3, "one_miss_per_day": true}
    `
  before = founders("ann bo", on: "03-01") + [
    amendment_line("03-01", "off", `{"one_miss_per_day":false,"voting_days":3}`),
    ballot_lines("03-01", "off", yes: "ann"),
    amendment_line("03-03", "on", `{"one_miss_per_day":true}`),
    ballot_lines("03-03", "on", yes: "ann"),
    motion_line("03-07", "m1"),
  ]

  leave = leave_line("03-08", "bo", through: "03-08")
  after = [
    motion_line("03-09", "m2"),
    motion_line("03-09", "m3"),
    motion_line("03-10", "m4"),
    ballot_lines("03-10", "m4", yes: "bo"),
  ]

  report = """
    Roll on 2026-03-14
      nobody
      Retired: ann, bo

    Bylaws amended
      one_miss_per_day is true, by on from 2026-03-10
      voting_days is 3, by off from 2026-03-08

    Motion off (amend the bylaws), 2026-03-01 to 2026-03-07: passed
      sets one_miss_per_day to false
      sets voting_days to 3
      yes, 1 vote: ann
      no ballot, 1 vote: bo

    Motion on (amend the bylaws), 2026-03-03 to 2026-03-09: passed
      sets one_miss_per_day to true
      yes, 1 vote: ann
      no ballot, 1 vote: bo

    Motion m1, 2026-03-07 to 2026-03-13: rejected
      no ballot, 2 votes: ann, bo

    Motion m2, 2026-03-09 to 2026-03-13: rejected
      no ballot, 2 votes: ann, bo

    Motion m3, 2026-03-09 to 2026-03-13: rejected
      no ballot, 2 votes: ann, bo

    Motion m4, 2026-03-10 to 2026-03-13: passed
      yes, 1 vote: bo
      no ballot, 1 vote: ann

    Close to losing active status
      nobody

    """
  for lines in [before + [leave] + after, before + after] {
    expect run_on(bylaws, lines, today: "2026-03-14") == printed(report)
  }
}

test "a member who's on only some of a day's rolls has to vote on one of those" {
  bylaws = `
    {"voting_days": 3, "quorum": {"at_least": "1/2"}, "majority": {"more_than": "1/2"},
     "employer_cap": "100%", "misses_to_retire": 1, "one_miss_per_day": true,
     "inactivity": {"idle_days": 5, "warning_days": 0}}
    `
  lines = founders("ann bo cy", on: "03-01") + [
    contribution_line("03-06", "ann"),
    motion_line("03-10", "m1"),
    contribution_line("03-10", "ann"),
    contribution_line("03-10", "bo"),
    contribution_line("03-10", "cy"),
    motion_line("03-10", "m2"),
    motion_line("03-10", "m3"),
    ballot_lines("03-11", "m1", yes: "ann bo"),
    ballot_lines("03-11", "m3", yes: "cy"),
    motion_line("03-12", "m4"),
    ballot_lines("03-13", "m4", yes: "bo ann"),
  ]

  report = """
    Roll on 2026-03-13
      ann  -  1 vote
      cy   -  1 vote
      Retired: bo

    Motion m1, 2026-03-10 to 2026-03-12: passed
      yes, 1 vote: ann

    Motion m2, 2026-03-10 to 2026-03-12: failed for lack of a quorum
      no ballot, 3 votes: ann, bo, cy

    Motion m3, 2026-03-10 to 2026-03-12: failed for lack of a quorum
      yes, 1 vote: cy
      no ballot, 2 votes: ann, bo

    Motion m4, 2026-03-12 to 2026-03-14: still open
      yes, 2 votes: ann, bo
      no ballot, 1 vote: cy

    Close to losing active status
      cy will retire unless they vote on m4 by 2026-03-14

    Events set aside
      line 12: they weren't on the motion's roll

    """
  expect run_on(bylaws, lines, today: "2026-03-13") == printed(report)
}
