// How the command reads names.
import server/scenarios
import ./helpers { ballot_lines, event_line, failure, founders, motion_line, printed, run_on }

with scenarios

test "direction marks in pasted names are ignored" {
  bylaws = `
    {"voting_days": 7, "quorum": {"at_least": "0%"}, "majority": {"more_than": "1/2"},
     "employer_cap": "100%", "misses_to_retire": 1, "employers": ["Acme\u200f"]}
    `
  lines = [
    event_line("03-01", "founder", `"member":"ann","employer":"\u200eAcme"`),
    event_line("03-01", "founder", `"member":"bo","employer":"Acme"`),
    motion_line("03-01", "m1"),
    ballot_lines("03-02", `m\u061c1`, yes: "ann"),
    event_line("03-02", "ballot", `"motion":"m1","member":"bo \u200e","vote":"yes"`),
  ]

  report = """
    Roll on 2026-03-08
      ann  acme  1 vote
      bo   acme  1 vote

    Motion m1, 2026-03-01 to 2026-03-07: passed
      yes, 2 votes: ann, bo

    Close to losing active status
      nobody

    """
  expect run_on(bylaws, lines, today: "2026-03-08") == printed(report)
}

test "a name that could reorder what's shown stops the replay" {
  bylaws = `
    {"voting_days": 7, "quorum": {"at_least": "0%"}, "majority": {"more_than": "1/2"},
     "employer_cap": "100%", "misses_to_retire": 3}
    `
  lines = founders("ann bo", on: "03-01")
    + [motion_line("03-01", "m1"), ballot_lines("03-02", "m1", yes: `\u200eann \u202eob`)]

  expect run_on(bylaws, lines, today: "2026-03-08")
    == failure(1, `line 5: "member": must be a name that isn't blank and has no control characters`)
}
