// The command's options, output and exit codes. The tests in scenes/ run it on each of the bylaws'
// subjects.
import server/scenarios { run_command }
import ./scenes/helpers {
  amendment_line, ballot_lines, contribution_line, failure, founders, motion_line, printed, run_on,
}

const rules = `{"voting_days": 3, "quorum": {"at_least": "1/2"}, "majority": {"more_than": "1/2"},`
  + `"employer_cap": "1/1", "misses_to_retire": 2}`

const log = [
  `{"date":"2026-01-01","type":"founder","member":"bo"}`,
  `{"date":"2026-01-01","type":"founder","member":"Ann","employer":"Acme"}`,
  `{"date":"2026-01-02","type":"motion","motion":"m"}`,
  `{"date":"2026-01-02","type":"ballot","motion":"m","member":"ann","vote":"yes"}`,
  `{"date":"2026-01-02","type":"ballot","motion":"m","member":"cy","vote":"no"}`,
].join("\n")

const example_bylaws: [u8] = embed "../example/bylaws.json"
const example_events: [u8] = embed "../example/events.jsonl"
const example_report: [u8] = embed "../example/report.txt"

fn with_tool(scene: fn()) {
  scenarios.run(main, autostart: false, files: [("bylaws", rules), ("log", log)], scene)
}

// The report as text.

test "the example's report" with scenarios {
  with_tool(() => {
    scenarios.write_file("bylaws", example_bylaws)
    scenarios.write_file("log", example_events)
    expect run_command("bylaws log --today 2026-03-20") == printed(example_report.utf8_lossy())
  })
}

test "the report shows an empty roll, a cap that can't be met and a missed quorum" with scenarios {
  with_tool(() => {
    scenarios.write_file("bylaws", example_bylaws)
    expect run_command("bylaws log --today 2026-04-02").stdout == """
      Roll on 2026-04-02
        nobody
        Inactive: ann, bo

      Motion m, 2026-01-02 to 2026-01-08: passed
        yes, 1 vote: ann
        no ballot, 1 vote: bo
        Too few employers to meet the cap, so each has 1 vote.

      Close to losing active status
        bo has missed 1 in a row, and retires at 2

      Events set aside
        line 5: they weren't on the motion's roll

      """
    unvoted = log.lines()[..3].join("\n")
    expect run_command("bylaws --today 2026-01-09", input: unvoted).stdout
      .contains("2026-01-08: failed for lack of a quorum\n")
  })
}

test "the report says what it left out, and when time is nearly up" with scenarios {
  with_tool(() => {
    scenarios.write_file("bylaws", example_bylaws)
    early = run_command("bylaws log --today 2026-01-01").stdout
    expect early.ends_with("\nLeft out 3 events after 2026-01-01.\n")
    expect run_command("bylaws log --today 2026-04-01").stdout
      .contains("ann has to contribute today")
  })
}

test "today is the clock's date unless one is given" with scenarios {
  with_tool(() => {
    expect run_command("bylaws log").stdout.contains("{time.date(Clock.now())}")
  })
}

// The report as JSON.

test "the report as JSON" with scenarios {
  expected = `{"today":"2026-01-05","roll":{"voters":[`
    + `{"member":"ann","employer":"acme","votes":"1"},{"member":"bo","votes":"1"}],`
    + `"capped":[],"meets_cap":true},"inactive":[],"retired":[],`
    + `"motions":[{"motion":"m","opened":"2026-01-02","closes":"2026-01-04","outcome":"passed",`
    + `"yes":"1","no":"0","abstain":"0","absent":"1","roll":{"voters":[`
    + `{"member":"ann","employer":"acme","votes":"1","ballot":"yes"},{"member":"bo","votes":"1"}],`
    + `"capped":[],"meets_cap":true}}],`
    + `"at_risk":[{"member":"bo","risk":{"type":"missing_votes","misses":1,"misses_to_retire":2}}],`
    + `"set_aside":[{"line":5,"reason":"not_on_roll"}],"later_events":0}`
    + "\n"
  with_tool(() => {
    expect run_command("bylaws log --json --today 2026-01-05") == printed(expected)
    expect run_command("bylaws --json --today 2026-01-05", input: log) == printed(expected)
  })
}

test "the JSON report has the capped employers and the other kinds of warning" with scenarios {
  with_tool(() => {
    scenarios.write_file("bylaws", example_bylaws)
    scenarios.write_file("log", example_events)
    printed = run_command("bylaws log --json --today 2026-03-20").stdout
    expect printed.contains(`"capped":[{"employer":"acme","members":3,"votes":2}]`)
    expect printed.contains(
      `"at_risk":[{"member":"cy","risk":{"type":"must_vote","motion":"m3","closes":"2026-03-24"}},`
        + `{"member":"cy","risk":{"type":"going_idle","days_left":12}}]`
    )
  })
}

test "the JSON report has an amendment's changes, and today's bylaws once it has passed"
    with scenarios {
  changes = `{"employer_cap":"40%","inactivity":null,"majority":{"at_least":"2/3"}}`
  amending = log.replace(`"type":"motion"`, `"type":"amendment","changes":` + changes)
  in_force = `{"voting_days":3,"quorum":{"at_least":"1/2"},"majority":{"at_least":"2/3"},`
    + `"employer_cap":"40%","misses_to_retire":2,"warning_misses":1,"one_miss_per_day":false}`
  with_tool(() => {
    open = run_command("bylaws --json --today 2026-01-04", input: amending).stdout
    expect open.contains(`"retired":[],"motions":[{"motion":"m","changes":` + changes + `,"opened"`)
    expect not open.contains(`"bylaws"`)
    passed = run_command("bylaws --json --today 2026-01-05", input: amending).stdout
    expect passed.contains(
      `"bylaws":` + in_force + `,"motions":[{"motion":"m","changes":` + changes
    )
    scenarios.write_file("bylaws", in_force)
    expect run_command("bylaws log").exit_code == 0
  })
}

test "the JSON report of a whole history, with a cap, an amendment and warnings" with scenarios {
  bylaws = `
    {"voting_days": 3, "quorum": {"at_least": "1/2"}, "majority": {"more_than": "1/2"},
     "employer_cap": "1/3", "misses_to_retire": 2,
     "inactivity": {"idle_days": 10, "warning_days": 5}}
    `
  lines = founders("ann@Acme bo@Acme cy di", on: "03-01") + [
    amendment_line("03-02", "a1", `{"majority":{"at_least":"2/3"}}`),
    ballot_lines("03-03", "a1", yes: "ann cy"),
    contribution_line("03-05", "ann"),
    contribution_line("03-05", "bo"),
    contribution_line("03-05", "cy"),
    motion_line("03-06", "m1"),
    ballot_lines("03-06", "m1", no: "bo"),
    ballot_lines("03-06", "m1", yes: "cy zed"),
    contribution_line("03-20", "di"),
  ]

  report = `
    {"today":"2026-03-07","roll":{"voters":[{"member":"ann","employer":"acme","votes":"1/2"},
    {"member":"bo","employer":"acme","votes":"1/2"},{"member":"cy","votes":"1"},
    {"member":"di","votes":"1"}],"capped":[{"employer":"acme","members":2,"votes":1}],
    "meets_cap":true},
    "inactive":[],"retired":[],
    "bylaws":{"voting_days":3,"quorum":{"at_least":"1/2"},"majority":{"at_least":"2/3"},
    "employer_cap":"1/3","misses_to_retire":2,
    "warning_misses":1,"one_miss_per_day":false,"inactivity":{"idle_days":10,"warning_days":5}},
    "motions":[
    {"motion":"a1","changes":{"majority":{"at_least":"2/3"}},
    "opened":"2026-03-02","closes":"2026-03-04","outcome":"passed",
    "yes":"3/2","no":"0","abstain":"0","absent":"3/2","roll":{"voters":[
    {"member":"ann","employer":"acme","votes":"1/2","ballot":"yes"},
    {"member":"bo","employer":"acme","votes":"1/2"},{"member":"cy","votes":"1","ballot":"yes"},
    {"member":"di","votes":"1"}],"capped":[{"employer":"acme","members":2,"votes":1}],
    "meets_cap":true}},
    {"motion":"m1","opened":"2026-03-06","closes":"2026-03-08",
    "yes":"1","no":"1/2","abstain":"0","absent":"3/2","roll":{"voters":[
    {"member":"ann","employer":"acme","votes":"1/2"},
    {"member":"bo","employer":"acme","votes":"1/2","ballot":"no"},
    {"member":"cy","votes":"1","ballot":"yes"},{"member":"di","votes":"1"}],"capped":[
    {"employer":"acme","members":2,"votes":1}],"meets_cap":true}}],
    "at_risk":[{"member":"di","risk":{"type":"must_vote","motion":"m1","closes":"2026-03-08"}},
    {"member":"di","risk":{"type":"going_idle","days_left":4}}],
    "set_aside":[{"line":14,"reason":"not_on_roll"}],"later_events":1}
    `
  expect run_on(bylaws, lines, today: "2026-03-07", options: "--json")
    == printed(report.replace("\n", "") + "\n")
}

// Mistakes in the input.

test "bad input is explained, and gives no report" with scenarios {
  with_tool(() => {
    expect run_command("missing log") == failure(2, `"missing": no such file or folder`)
    expect run_command("bylaws missing") == failure(2, `"missing": no such file or folder`)
    expect run_command("bylaws log --today 2026-02-30").exit_code == 2
    expect run_command("bylaws --today 2026-01-05", input: log + "\n" + log)
      == failure(1, "line 6: its date is earlier than that of the event before it")
    expect run_command("bylaws", input: `{"date":"2026-01-01","type":"founder"}`)
      == failure(1, `line 1: "member": is needed`)
    scenarios.write_file("bylaws", rules.replace("3", "0"))
    expect run_command("bylaws log") == failure(1, `bylaws: "voting_days": must be at least 1`)
  })
}

test "each mistake in the records is named" with scenarios {
  (fields, message) = each(
    (`"type":"founder","member":"cy"`, "founders have to come before the first motion"),
    (`"type":"motion","motion":"M"`, "another motion has that name"),
    (`"type":"nomination","motion":"m","nominee":"cy","by":"bo"`, "another motion has that name"),
    (`"type":"leave","member":"bo","through":"2026-01-02"`, "the leave ends before it begins"),
  )

  with_tool(() => {
    expect run_command("bylaws", input: log + "\n" + `{"date":"2026-01-03",` + fields + "}")
      == failure(1, "line 6: {message}")
  })
}

test "a repeated founder, and a motion that would never close, are named too" with scenarios {
  last_motion = `{"date":"9999-12-30","type":"motion","motion":"last"}`
  with_tool(() => {
    expect run_command("bylaws", input: log.lines()[0] + "\n" + log)
      == failure(1, "line 2: that founder is already listed")
    expect run_command("bylaws --today 9999-12-31", input: last_motion)
      == failure(1, "line 1: voting would close after the year 9999")
  })
}

test "a misspelled field is reported at its own line, and no other" with scenarios {
  misspelled = `{"date":"2026-01-03","type":"employer","member":"bo","employeer":"Acme"}`
  with_tool(() => {
    expect run_command("bylaws", input: log + "\n" + misspelled)
      == failure(1, "line 6: employeer isn't allowed here. Did you mean employer?")
  })
}

test "events after today still have to be in order" with scenarios {
  bylaws = `
    {"voting_days": 7, "quorum": {"at_least": "1/2"}, "majority": {"more_than": "1/2"},
     "employer_cap": "100%", "misses_to_retire": 3}
    `
  lines = founders("ann bo", on: "03-01")
    + [contribution_line("04-02", "ann"), contribution_line("04-01", "bo")]

  expect run_on(bylaws, lines, today: "2026-03-05")
    == failure(1, "line 4: its date is earlier than that of the event before it")
}
