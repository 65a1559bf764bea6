import server/scenarios { CommandResult, run_command }

const rules = `{"voting_days": 3, "quorum": {"at_least": "1/2"}, "majority": {"more_than": "1/2"},`
  + `"employer_cap": "1/1", "misses_to_retire": 2}`

const log = [
  `{"date":"2026-01-01","type":"founder","member":"bo"}`,
  `{"date":"2026-01-01","type":"founder","member":"Ann","employer":"Acme"}`,
  `{"date":"2026-01-02","type":"motion","motion":"m"}`,
  `{"date":"2026-01-02","type":"ballot","motion":"m","member":"ann","vote":"yes"}`,
  `{"date":"2026-01-02","type":"ballot","motion":"m","member":"cy","vote":"no"}`,
].join("\n")

fn with_tool(scene: fn()) {
  scenarios.run(main, autostart: false, files: [("bylaws", rules), ("log", log)], scene)
}

fn failure(exit_code: u8, message: Str) -> CommandResult {
  CommandResult { exit_code, stderr: "voter-roll: {message}\n" }
}

test "the report as JSON" with scenarios {
  expected = `{"today":"2026-01-05","roll":{"voters":[`
    + `{"member":"ann","employer":"acme","votes":"1"},{"member":"bo","votes":"1"}],`
    + `"capped":[],"meets_cap":true},"inactive":[],"retired":[],`
    + `"motions":[{"motion":"m","opened":"2026-01-02","closes":"2026-01-04","outcome":"passed",`
    + `"yes":"1","no":"0","abstain":"0","absent":"1","roll":{"voters":[`
    + `{"member":"ann","employer":"acme","votes":"1","ballot":"yes"},{"member":"bo","votes":"1"}],`
    + `"capped":[],"meets_cap":true}}],`
    + `"at_risk":[{"member":"bo","risk":{"type":"missing_votes","misses":1,"misses_to_retire":2}}],`
    + `"set_aside":[{"line":5,"reason":"not_on_roll"}],"later_events":0}`
    + "\n"
  with_tool(() => {
    expect run_command("bylaws log --json --today 2026-01-05") == CommandResult { stdout: expected }
    expect run_command("bylaws --json --today 2026-01-05", input: log)
      == CommandResult { stdout: expected }
  })
}

test "today is the clock's date unless one is given" with scenarios {
  with_tool(() => {
    expect run_command("bylaws log").stdout.contains("{time.date(Clock.now())}")
  })
}

test "bad input is explained, and gives no report" with scenarios {
  with_tool(() => {
    expect run_command("missing log") == failure(2, `"missing": no such file or folder`)
    expect run_command("bylaws missing") == failure(2, `"missing": no such file or folder`)
    expect run_command("bylaws log --today 2026-02-30").exit_code == 2
    expect run_command("bylaws --today 2026-01-05", input: log + "\n" + log)
      == failure(1, "line 6: its date is earlier than that of the event before it")
    expect run_command("bylaws", input: `{"date":"2026-01-01","type":"founder"}`)
      == failure(1, `line 1: "member": is needed`)
    scenarios.write_file("bylaws", rules.replace("3", "0"))
    expect run_command("bylaws log") == failure(1, `bylaws: "voting_days": must be at least 1`)
  })
}

test "each mistake in the records is named" with scenarios {
  (fields, message) = each(
    (`"type":"founder","member":"cy"`, "founders have to come before the first motion"),
    (`"type":"motion","motion":"M"`, "another motion has that name"),
    (`"type":"nomination","motion":"m","nominee":"cy","by":"bo"`, "another motion has that name"),
    (`"type":"leave","member":"bo","through":"2026-01-02"`, "the leave ends before it begins"),
  )

  with_tool(() => {
    expect run_command("bylaws", input: log + "\n" + `{"date":"2026-01-03",` + fields + "}")
      == failure(1, "line 6: {message}")
  })
}

test "a repeated founder, and a motion that would never close, are named too" with scenarios {
  last_motion = `{"date":"9999-12-30","type":"motion","motion":"last"}`
  with_tool(() => {
    expect run_command("bylaws", input: log.lines()[0] + "\n" + log)
      == failure(1, "line 2: that founder is already listed")
    expect run_command("bylaws --today 9999-12-31", input: last_motion)
      == failure(1, "line 1: voting would close after the year 9999")
  })
}

const example_bylaws: [u8] = embed "../example/bylaws.json"
const example_events: [u8] = embed "../example/events.jsonl"
const example_report: [u8] = embed "../example/report.txt"

test "the example's report" with scenarios {
  with_tool(() => {
    scenarios.write_file("bylaws", example_bylaws)
    scenarios.write_file("log", example_events)
    expect run_command("bylaws log --today 2026-03-20")
      == CommandResult { stdout: example_report.utf8_lossy() }
  })
}

test "the JSON report has the capped employers and the other kinds of warning" with scenarios {
  with_tool(() => {
    scenarios.write_file("bylaws", example_bylaws)
    scenarios.write_file("log", example_events)
    printed = run_command("bylaws log --json --today 2026-03-20").stdout
    expect printed.contains(`"capped":[{"employer":"acme","members":3,"votes":2}]`)
    expect printed.contains(
      `"at_risk":[{"member":"cy","risk":{"type":"must_vote","motion":"m3","closes":"2026-03-24"}},`
        + `{"member":"cy","risk":{"type":"going_idle","days_left":12}}]`
    )
  })
}

test "the report shows an empty roll, a cap that can't be met and a missed quorum" with scenarios {
  with_tool(() => {
    scenarios.write_file("bylaws", example_bylaws)
    expect run_command("bylaws log --today 2026-04-02").stdout == """
      Roll on 2026-04-02
        nobody
        Inactive: ann, bo

      Motion m, 2026-01-02 to 2026-01-08: passed
        yes, 1 vote: ann
        no ballot, 1 vote: bo
        Too few employers to meet the cap, so each has 1 vote.

      Close to losing active status
        bo has missed 1 in a row, and retires at 2

      Events set aside
        line 5: they weren't on the motion's roll

      """
    unvoted = log.lines()[..3].join("\n")
    expect run_command("bylaws --today 2026-01-09", input: unvoted).stdout
      .contains("2026-01-08: failed for lack of a quorum\n")
  })
}

test "the report says what it left out, and when time is nearly up" with scenarios {
  with_tool(() => {
    scenarios.write_file("bylaws", example_bylaws)
    early = run_command("bylaws log --today 2026-01-01").stdout
    expect early.ends_with("\nLeft out 3 events after 2026-01-01.\n")
    expect run_command("bylaws log --today 2026-04-01").stdout
      .contains("ann has to contribute today")
  })
}

test "a misspelled field is reported at its own line, and no other" with scenarios {
  misspelled = `{"date":"2026-01-03","type":"employer","member":"bo","employeer":"Acme"}`
  with_tool(() => {
    expect run_command("bylaws", input: log + "\n" + misspelled)
      == failure(1, "line 6: employeer isn't allowed here. Did you mean employer?")
  })
}

// Runs the command on a log, under weekly votes that retire a member at their first miss.
fn run_strictly(more_rules: Str, lines: [Str], today: Str) -> CommandResult {
  weekly = `{"voting_days": 7, "quorum": {"at_least": "1/2"}, "majority": {"more_than": "1/2"},`
  scenarios.write_file("bylaws", weekly + `"misses_to_retire": 1, ` + more_rules + "}")
  run_command("bylaws --today {today}", input: lines.join("\n"))
}

test "an unlisted employer stops the replay, once its event's day has come" with scenarios {
  listing = `"employer_cap": "1/3", "employers": ["Acme Corp", "Bolt"]`
  lines = [
    `{"date":"2026-01-01","type":"founder","member":"ann","employer":"Acme Corp"}`,
    `{"date":"2026-01-01","type":"founder","member":"bo","employer":"ACME CORP"}`,
    `{"date":"2026-01-01","type":"founder","member":"cy","employer":" acme  corp"}`,
    `{"date":"2026-01-01","type":"founder","member":"di","employer":"Bolt"}`,
    `{"date":"2026-01-01","type":"founder","member":"ed"}`,
    `{"date":"2026-02-01","type":"employer","member":"ed","employer":null}`,
    `{"date":"2026-03-02","type":"nomination","motion":"m1","nominee":"gus",`
      + `"employer":"Acme Inc","by":"zed"}`,
  ]

  report = """
    Roll on 2026-03-01
      ann  acme corp  1/3 votes
      bo   acme corp  1/3 votes
      cy   acme corp  1/3 votes
      di   bolt       1 vote
      ed   -          1 vote
      Capped: the 3 members at acme corp share 1 vote.

    Close to losing active status
      nobody

    Left out 1 event after 2026-03-01.

    """
  with_tool(() => {
    expect run_strictly(listing, lines, today: "2026-03-01") == CommandResult { stdout: report }
    expect run_strictly(listing, lines, today: "2026-03-02")
      == failure(1, "line 7: the bylaws don't list that employer")
  })
}

const uncapped = `"employer_cap": "100%"`

fn founders(members: Str) -> List<Text> {
  members.words().map(member => `{"date":"2026-01-01","type":"founder","member":"` + member + `"}`)
}

// The dates are in 2026.
fn leave_line(member: Str, approved: Str, from: Str, through: Str) -> Text {
  "\{\"date\":\"2026-{approved}\",\"type\":\"leave\",\"member\":\"{member}\","
    + "\"from\":\"2026-{from}\",\"through\":\"2026-{through}\"}"
}

test "nobody is told to vote on a motion that an approved leave will excuse" with scenarios {
  lines = founders("ann bo cy di ed") + [
    leave_line("ann", approved: "02-20", from: "03-08", through: "03-31"),
    leave_line("cy", approved: "02-20", from: "03-09", through: "03-31"),
    `{"date":"2026-02-20","type":"leave","member":"ed","from":null,"through":"2026-03-02"}`,
    leave_line("zed", approved: "02-21", from: "03-08", through: "03-31"),
    `{"date":"2026-03-02","type":"motion","motion":"m1"}`,
    `{"date":"2026-03-03","type":"ballot","motion":"m1","member":"bo","vote":"yes"}`,
  ]

  report = """
    Roll on 2026-03-03
      ann  -  1 vote
      bo   -  1 vote
      cy   -  1 vote
      di   -  1 vote
      ed   -  1 vote

    Motion m1, 2026-03-02 to 2026-03-08: still open
      yes, 1 vote: bo
      no ballot, 4 votes: ann, cy, di, ed

    Close to losing active status
      cy will retire unless they vote on m1 by 2026-03-08
      di will retire unless they vote on m1 by 2026-03-08

    Events set aside
      line 9: they weren't a member

    """
  with_tool(() => {
    expect run_strictly(uncapped, lines, today: "2026-03-03") == CommandResult { stdout: report }
  })
}

test "the days left allow for leaves in any order, unless they begin too late" with scenarios {
  idling = uncapped + `, "inactivity": {"idle_days": 10, "warning_days": 30}`
  lines = founders("ann bo cy") + [
    leave_line("ann", approved: "01-02", from: "01-15", through: "01-19"),
    leave_line("ann", approved: "01-03", from: "01-08", through: "01-12"),
    leave_line("bo", approved: "01-03", from: "01-12", through: "01-20"),
    leave_line("cy", approved: "01-03", from: "01-13", through: "01-20"),
  ]

  earlier = """
    Roll on 2026-01-05
      ann  -  1 vote
      bo   -  1 vote
      cy   -  1 vote

    Close to losing active status
      ann has 16 days left to contribute
      bo has 15 days left to contribute
      cy has 6 days left to contribute

    """
  later = """
    Roll on 2026-01-14
      ann  -  1 vote
      bo   -  1 vote
      Inactive: cy

    Motion m1, 2026-01-14 to 2026-01-20: still open
      no ballot, 2 votes: ann, bo

    Close to losing active status
      ann has 7 days left to contribute
      bo has 6 days left to contribute

    """
  opening = `{"date":"2026-01-14","type":"motion","motion":"m1"}`
  with_tool(() => {
    expect run_strictly(idling, lines, today: "2026-01-05") == CommandResult { stdout: earlier }
    expect run_strictly(idling, lines + [opening], today: "2026-01-14")
      == CommandResult { stdout: later }
  })
}

test "a leave's days out of order stop the replay, from the day that it's approved" with scenarios {
  (one_day, from, through, message) = each(
    ("03-02", "03-01", "03-31", "the leave begins before the day that it was approved"),
    ("03-10", "03-10", "03-09", "the leave ends before it begins"),
  )

  lines = founders("ann bo") + [
    leave_line("ann", approved: "03-02", from: one_day, through: one_day),
    leave_line("bo", approved: "03-02", from: from, through: through),
  ]

  with_tool(() => {
    expect run_strictly(uncapped, lines, today: "2026-03-01").exit_code == 0
    expect run_strictly(uncapped, lines, today: "2026-03-02") == failure(1, "line 4: {message}")
  })
}

test "someone who's retired before their leave, and returns, has what remains of it"
    with scenarios {
  lines = founders("ann bo cy") + [
    leave_line("ann", approved: "02-20", from: "03-08", through: "03-08"),
    leave_line("cy", approved: "02-20", from: "03-09", through: "04-30"),
    `{"date":"2026-03-02","type":"motion","motion":"m1"}`,
    `{"date":"2026-03-03","type":"ballot","motion":"m1","member":"bo","vote":"yes"}`,
    `{"date":"2026-03-10","type":"nomination","motion":"m2","nominee":"cy","by":"bo"}`,
    `{"date":"2026-03-11","type":"ballot","motion":"m2","member":"ann","vote":"yes"}`,
    `{"date":"2026-03-11","type":"ballot","motion":"m2","member":"bo","vote":"yes"}`,
    `{"date":"2026-03-20","type":"motion","motion":"m3"}`,
    `{"date":"2026-03-21","type":"ballot","motion":"m3","member":"bo","vote":"yes"}`,
  ]

  report = """
    Roll on 2026-03-27
      bo  -  1 vote
      cy  -  1 vote
      Retired: ann

    Motion m1, 2026-03-02 to 2026-03-08: failed for lack of a quorum
      yes, 1 vote: bo
      no ballot, 2 votes: ann, cy

    Motion m2 (admit cy), 2026-03-10 to 2026-03-16: passed
      yes, 2 votes: ann, bo

    Motion m3, 2026-03-20 to 2026-03-26: failed for lack of a quorum
      yes, 1 vote: bo
      no ballot, 2 votes: ann, cy

    Close to losing active status
      nobody

    """
  with_tool(() => {
    expect run_strictly(uncapped, lines, today: "2026-03-27") == CommandResult { stdout: report }
  })
}

test "the JSON report has an amendment's changes, and today's bylaws once it has passed"
    with scenarios {
  changes = `{"employer_cap":"40%","inactivity":null,"majority":{"at_least":"2/3"}}`
  amending = log.replace(`"type":"motion"`, `"type":"amendment","changes":` + changes)
  in_force = `{"voting_days":3,"quorum":{"at_least":"1/2"},"majority":{"at_least":"2/3"},`
    + `"employer_cap":"40%","misses_to_retire":2,"warning_misses":1}`
  with_tool(() => {
    open = run_command("bylaws --json --today 2026-01-04", input: amending).stdout
    expect open.contains(`"retired":[],"motions":[{"motion":"m","changes":` + changes + `,"opened"`)
    expect not open.contains(`"bylaws"`)
    passed = run_command("bylaws --json --today 2026-01-05", input: amending).stdout
    expect passed.contains(
      `"bylaws":` + in_force + `,"motions":[{"motion":"m","changes":` + changes
    )
    scenarios.write_file("bylaws", in_force)
    expect run_command("bylaws log").exit_code == 0
  })
}
