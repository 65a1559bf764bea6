import server/scenarios { CommandResult, run_command }

const rules = `{"voting_days": 3, "quorum": {"at_least": "1/2"}, "majority": {"more_than": "1/2"},`
  + `"employer_cap": "1/1", "misses_to_retire": 2}`

const log = [
  `{"date":"2026-01-01","type":"founder","member":"bo"}`,
  `{"date":"2026-01-01","type":"founder","member":"Ann","employer":"Acme"}`,
  `{"date":"2026-01-02","type":"motion","motion":"m"}`,
  `{"date":"2026-01-02","type":"ballot","motion":"m","member":"ann","vote":"yes"}`,
  `{"date":"2026-01-02","type":"ballot","motion":"m","member":"cy","vote":"no"}`,
].join("\n")

fn with_tool(scene: fn()) {
  scenarios.run(main, autostart: false, files: [("bylaws", rules), ("log", log)], scene)
}

fn failure(exit_code: u8, message: Str) -> CommandResult {
  CommandResult { exit_code, stderr: "voter-roll: {message}\n" }
}

test "the report as JSON" with scenarios {
  expected = `{"today":"2026-01-05","roll":{"voters":[`
    + `{"member":"ann","employer":"acme","votes":"1"},{"member":"bo","votes":"1"}],`
    + `"capped":[],"meets_cap":true},"inactive":[],"retired":[],`
    + `"motions":[{"motion":"m","opened":"2026-01-02","closes":"2026-01-04","outcome":"passed",`
    + `"yes":"1","no":"0","abstain":"0","absent":"1","roll":{"voters":[`
    + `{"member":"ann","employer":"acme","votes":"1","ballot":"yes"},{"member":"bo","votes":"1"}],`
    + `"capped":[],"meets_cap":true}}],`
    + `"at_risk":[{"member":"bo","risk":{"type":"missing_votes","misses":1,"misses_to_retire":2}}],`
    + `"set_aside":[{"line":5,"reason":"not_on_roll"}],"later_events":0}`
    + "\n"
  with_tool(() => {
    expect run_command("bylaws log --today 2026-01-05") == CommandResult { stdout: expected }
    expect run_command("bylaws --today 2026-01-05", input: log)
      == CommandResult { stdout: expected }
  })
}

test "today is the clock's date unless one is given" with scenarios {
  with_tool(() => {
    expect run_command("bylaws log").stdout.contains("{time.date(Clock.now())}")
  })
}

test "bad input is explained, and gives no report" with scenarios {
  with_tool(() => {
    expect run_command("missing log") == failure(2, `"missing": no such file or folder`)
    expect run_command("bylaws missing") == failure(2, `"missing": no such file or folder`)
    expect run_command("bylaws log --today 2026-02-30").exit_code == 2
    expect run_command("bylaws --today 2026-01-05", input: log + "\n" + log)
      == failure(1, "line 6: its date is earlier than that of the event before it")
    expect run_command("bylaws", input: `{"date":"2026-01-01","type":"founder"}`)
      == failure(1, `line 1: "member": is needed`)
    scenarios.write_file("bylaws", rules.replace("3", "0"))
    expect run_command("bylaws log") == failure(1, `bylaws: "voting_days": must be at least 1`)
  })
}
