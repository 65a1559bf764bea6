// Helpers for the tests that run the command, and write their own logs. An event's dates are in
// 2026, and are given as "03-01".
import server/scenarios { CommandResult, run_command }
import /src/fixtures { field }
import /src/main

// Runs the command on this bylaws file and this log.
pub fn run_on(bylaws: Str, lines: [Text], today: Str, options: Str = "") -> CommandResult {
  var outcome: CommandResult? = none
  scenarios.run(main.main, autostart: false, files: [("bylaws", bylaws)], () => {
    outcome = run_command("bylaws --today {today} {options}", input: lines.join("\n"))
  })

  outcome else panic("the scene ran")
}

pub fn printed(report: Str) -> CommandResult { CommandResult { stdout: report } }

pub fn failure(exit_code: u8, message: Str) -> CommandResult {
  CommandResult { exit_code, stderr: "voter-roll: {message}\n" }
}

pub fn event_line(date: Str, kind: Str, fields: Str) -> Text {
  "\{\"date\":\"2026-{date}\",\"type\":\"{kind}\",{fields}}"
}

// Reads words such as "ann@Acme", or "bo" to leave the employer out.
pub fn founders(members: Str, on: Str = "01-01") -> List<Text> {
  members.words().map(word => event_line(on, "founder", person_fields("member", word)))
}

// The nominee is written as a founder is.
pub fn nomination_line(date: Str, id: Str, nominee: Str, by: Str = "ann") -> Text {
  fields = [field("motion", id), person_fields("nominee", nominee), field("by", by)]
  event_line(date, "nomination", fields.join(","))
}

pub fn contribution_line(date: Str, member: Str) -> Text {
  event_line(date, "contribution", field("member", member))
}

pub fn leave_line(date: Str, member: Str, from: Str? = none, through: Str) -> Text {
  var fields: List<Text> = [field("member", member)]
  if from is some(first_day) { fields.push(field("from", "2026-{first_day}")) }
  fields.push(field("through", "2026-{through}"))
  event_line(date, "leave", fields.join(","))
}

pub fn motion_line(date: Str, id: Str) -> Text { event_line(date, "motion", field("motion", id)) }

pub fn amendment_line(date: Str, id: Str, changes: Str) -> Text {
  event_line(date, "amendment", "{field("motion", id)},\"changes\":{changes}")
}

// Writes a line for each member who's named.
pub fn ballot_lines(date: Str, id: Str, yes: Str = "", no: Str = "", abstain: Str = "") -> Text {
  var lines = List<Text>()
  for (vote, members) in [("yes", yes), ("no", no), ("abstain", abstain)] {
    for member in members.words() {
      fields = [field("motion", id), field("member", member), field("vote", vote)]
      lines.push(event_line(date, "ballot", fields.join(",")))
    }
  }

  lines.join("\n")
}

fn person_fields(key: Str, word: Str) -> Text {
  (person, employer) = word.cut('@')
  given = employer else return field(key, person)
  "{field(key, person)},{field("employer", given)}"
}
