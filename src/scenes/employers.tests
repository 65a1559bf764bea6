// Employers and their cap, as the command reports them.
import server/scenarios
import ./helpers {
  ballot_lines, event_line, failure, founders, motion_line, nomination_line, printed, run_on,
}

with scenarios

test "an unlisted employer stops the replay, once its event's day has come" {
  bylaws = `
    {"voting_days": 7, "quorum": {"at_least": "1/2"}, "majority": {"more_than": "1/2"},
     "employer_cap": "1/3", "misses_to_retire": 1, "employers": ["Acme Corp", "Bolt"]}
    `
  lines = [
    event_line("01-01", "founder", `"member":"ann","employer":"Acme Corp"`),
    event_line("01-01", "founder", `"member":"bo","employer":"ACME CORP"`),
    event_line("01-01", "founder", `"member":"cy","employer":" acme  corp"`),
    event_line("01-01", "founder", `"member":"di","employer":"Bolt"`),
    event_line("01-01", "founder", `"member":"ed"`),
    event_line("02-01", "employer", `"member":"ed","employer":null`),
    event_line(
      "03-02",
      "nomination",
      `"motion":"m1","nominee":"gus","employer":"Acme Inc","by":"zed"`,
    ),
  ]

  report = """
    Roll on 2026-03-01
      ann  acme corp  1/3 votes
      bo   acme corp  1/3 votes
      cy   acme corp  1/3 votes
      di   bolt       1 vote
      ed   -          1 vote
      Capped: the 3 members at acme corp share 1 vote.

    Close to losing active status
      nobody

    Left out 1 event after 2026-03-01.

    """
  expect run_on(bylaws, lines, today: "2026-03-01") == printed(report)
  expect run_on(bylaws, lines, today: "2026-03-02")
    == failure(1, "line 7: the bylaws don't list that employer")
}

test "a member who returns keeps their employer, unless an event says otherwise" {
  bylaws = `
    {"voting_days": 2, "quorum": {"at_least": "0%"}, "majority": {"more_than": "1/2"},
     "employer_cap": "1/3", "misses_to_retire": 1}
    `
  at_acme = founders("ann@Acme bo@Acme cy@Acme di@Acme ed@Acme fay@Acme gil@Acme", on: "03-01")
  nominations = [
    motion_line("03-01", "m1"),
    ballot_lines("03-01", "m1", yes: "ann fay gil"),
    nomination_line("03-03", "n1", "bo@Bolt"),
    ballot_lines("03-03", "n1", no: "ann fay gil"),
    nomination_line("03-05", "n2", "bo"),
    event_line("03-05", "nomination", `"motion":"n3","nominee":"cy","by":"ann","employer":null`),
    nomination_line("03-05", "n4", "di@Bolt"),
    nomination_line("03-05", "n5", "ed"),
    nomination_line("03-05", "n6", "hal"),
    event_line("03-05", "employer", `"member":"ed","employer":"Cog"`),
  ]

  ballots = "n2 n3 n4 n5 n6".words().map(id => ballot_lines("03-06", id, yes: "ann fay gil"))
  report = """
    Roll on 2026-03-07
      ann  acme  1/2 votes
      bo   acme  1/2 votes
      cy   -     1 vote
      di   bolt  1 vote
      ed   cog   1 vote
      fay  acme  1/2 votes
      gil  acme  1/2 votes
      hal  -     1 vote
      Capped: the 4 members at acme share 2 votes.

    Motion m1, 2026-03-01 to 2026-03-02: passed
      yes, 3/7 votes: ann, fay, gil
      no ballot, 4/7 votes: bo, cy, di, ed
      Capped: the 7 members at acme share 1 vote.
      Too few employers to meet the cap, so each has 1 vote.

    Motion n1 (admit bo), 2026-03-03 to 2026-03-04: rejected
      no, 1 vote: ann, fay, gil
      Capped: the 3 members at acme share 1 vote.
      Too few employers to meet the cap, so each has 1 vote.

    Motion n2 (admit bo), 2026-03-05 to 2026-03-06: passed
      yes, 1 vote: ann, fay, gil
      Capped: the 3 members at acme share 1 vote.
      Too few employers to meet the cap, so each has 1 vote.

    Motion n3 (admit cy), 2026-03-05 to 2026-03-06: passed
      yes, 1 vote: ann, fay, gil
      Capped: the 3 members at acme share 1 vote.
      Too few employers to meet the cap, so each has 1 vote.

    Motion n4 (admit di), 2026-03-05 to 2026-03-06: passed
      yes, 1 vote: ann, fay, gil
      Capped: the 3 members at acme share 1 vote.
      Too few employers to meet the cap, so each has 1 vote.

    Motion n5 (admit ed), 2026-03-05 to 2026-03-06: passed
      yes, 1 vote: ann, fay, gil
      Capped: the 3 members at acme share 1 vote.
      Too few employers to meet the cap, so each has 1 vote.

    Motion n6 (admit hal), 2026-03-05 to 2026-03-06: passed
      yes, 1 vote: ann, fay, gil
      Capped: the 3 members at acme share 1 vote.
      Too few employers to meet the cap, so each has 1 vote.

    Close to losing active status
      nobody

    """
  expect run_on(bylaws, at_acme + nominations + ballots, today: "2026-03-07") == printed(report)
}

test "two employers can be capped at once, and a change of employer only affects later rolls" {
  bylaws = `
    {"voting_days": 7, "quorum": {"at_least": "1/2"}, "majority": {"more_than": "1/2"},
     "employer_cap": "1/3", "misses_to_retire": 3}
    `
  employed = founders("ann@Acme bo@Acme cy@Acme di@Acme ed@Bolt flo@Bolt gus@Bolt", on: "03-01")
  lines = employed + founders("hal ida", on: "03-01") + [
    motion_line("03-02", "m1"),
    event_line("03-03", "employer", `"member":"di","employer":null`),
    motion_line("03-03", "m2"),
    ballot_lines("03-04", "m1", yes: "ann bo cy di"),
    ballot_lines("03-04", "m1", no: "ed flo gus"),
    ballot_lines("03-04", "m2", yes: "ann bo cy di"),
    ballot_lines("03-04", "m2", no: "ed flo gus"),
  ]

  report = """
    Roll on 2026-03-10
      ann  acme  1 vote
      bo   acme  1 vote
      cy   acme  1 vote
      di   -     1 vote
      ed   bolt  1 vote
      flo  bolt  1 vote
      gus  bolt  1 vote
      hal  -     1 vote
      ida  -     1 vote

    Motion m1, 2026-03-02 to 2026-03-08: rejected
      yes, 2 votes: ann, bo, cy, di
      no, 2 votes: ed, flo, gus
      no ballot, 2 votes: hal, ida
      Capped: the 4 members at acme share 2 votes.
      Capped: the 3 members at bolt share 2 votes.

    Motion m2, 2026-03-03 to 2026-03-09: passed
      yes, 4 votes: ann, bo, cy, di
      no, 3 votes: ed, flo, gus
      no ballot, 2 votes: hal, ida

    Close to losing active status
      hal has missed 2 in a row, and retires at 3
      ida has missed 2 in a row, and retires at 3

    """
  expect run_on(bylaws, lines, today: "2026-03-10") == printed(report)
}
