// Lays a report out for people to read.
import unicode
import ./bylaws { Inactivity, Thresholds, TrackRecord }
import ./motions { Outcome, Vote }
import ./names { Name }
import ./report { MotionReport, Report, RollReport, Voter }
import ./shares { Threshold }
import ./warnings { Risk }

pub fn render(report: Report) -> Text {
  var out = "Roll on {report.today}\n"
  rows = report.roll.voters.map(voter_row)
  out.add(indented(unicode.format_table(rows, []).lines().map(line => "{line}")))
  out.add(cap_notes(report.roll))
  if not report.inactive.is_empty() { out.add("  Inactive: {joined(report.inactive)}\n") }
  if not report.retired.is_empty() { out.add("  Retired: {joined(report.retired)}\n") }

  amended = amended_lines(report.motions)
  if not amended.is_empty() { out.add("\nBylaws amended\n" + indented(amended)) }

  for motion in report.motions { out.add("\n" + motion_text(motion)) }

  out.add("\nClose to losing active status\n")
  out.add(indented(report.at_risk.map(warning => "{warning.member} {risk_text(warning.risk)}")))

  if not report.set_aside.is_empty() {
    out.add("\nEvents set aside\n")
    out.add(indented(report.set_aside.map(event => "line {event.line}: {event.reason.message}")))
  }

  if report.later_events > 0 {
    out.add("\nLeft out {report.later_events.with_noun("event", "events")} after {report.today}.\n")
  }

  out
}

fn voter_row(voter: Voter) -> List<Text> {
  employer = if voter.employer is some(name) { "{name}" } else { "-" }
  ["{voter.member}", employer, votes_text(voter.votes)]
}

// Has a line for each field that an amendment has set, which names the latest to do so.
fn amended_lines(motions: [MotionReport]) -> List<Text> {
  var latest = Map<Text, Text>()
  for motion in motions {
    if not motion.has_amended() { continue }
    from = motion.closes.plus_days(1) else panic("today is later than the closing day")
    for setting in settings_in(motion) {
      latest[setting.field] = "{setting.field} is {setting.value}, by {motion.motion} from {from}"
    }
  }

  latest.keys().sorted().map(field => latest[field])
}

data Setting { field: Text, value: Text }

// Returns what an amendment sets, in alphabetical order. Any other motion sets nothing.
fn settings_in(motion: MotionReport) -> List<Setting> {
  changes = motion.changes else return []
  values: List<(Text, Text?)> = [
    ("amendment_needs", changes.amendment_needs.map(rule => rule.map(thresholds_text) else "none")),
    ("employer_cap", changes.employer_cap.map(share => "{share}")),
    ("inactivity", changes.inactivity.map(rule => rule.map(inactivity_text) else "none")),
    ("majority", changes.majority.map(threshold_text)),
    ("misses_to_retire", changes.misses_to_retire.map(misses => "{misses}")),
    ("nominee_needs", changes.nominee_needs.map(rule => rule.map(track_record_text) else "none")),
    ("one_miss_per_day", changes.one_miss_per_day.map(is_on => "{is_on}")),
    ("quorum", changes.quorum.map(threshold_text)),
    ("voting_days", changes.voting_days.map(days => "{days}")),
    ("warning_misses", changes.warning_misses.map(misses => "{misses}")),
  ]

  values.filter_map(((field, value)) => Setting { field, value: try value })
}

fn threshold_text(threshold: Threshold) -> Text {
  match threshold {
    :at_least(share) => "at least {share}"
    :more_than(share) => "more than {share}"
  }
}

fn thresholds_text(needs: Thresholds) -> Text {
  "quorum {threshold_text(needs.quorum)} and majority {threshold_text(needs.majority)}"
}

fn inactivity_text(rule: Inactivity) -> Text {
  "idle_days {rule.idle_days} and warning_days {rule.warning_days}"
}

fn track_record_text(needs: TrackRecord) -> Text {
  "contributions {needs.contributions} and within_days {needs.within_days}"
}

fn subject_text(motion: MotionReport) -> Text {
  if motion.nominee is some(nominee) { return " (admit {nominee})" }
  if motion.changes is none { "" } else { " (amend the bylaws)" }
}

fn motion_text(motion: MotionReport) -> Text {
  "Motion {motion.motion}{subject_text(motion)}, {motion.opened} to {motion.closes}: "
    + "{outcome_text(motion.outcome)}\n"
    + settings_in(motion).map(setting => "  sets {setting.field} to {setting.value}\n").join("")
    + ballot_line("yes", motion.yes, motion.roll, :yes)
    + ballot_line("no", motion.no, motion.roll, :no)
    + ballot_line("abstain", motion.abstain, motion.roll, :abstain)
    + ballot_line("no ballot", motion.absent, motion.roll, none)
    + cap_notes(motion.roll)
}

fn outcome_text(outcome: Outcome?) -> Str {
  match outcome {
    none => "still open"
    some(:passed) => "passed"
    some(:rejected) => "rejected"
    some(:no_quorum) => "failed for lack of a quorum"
  }
}

fn ballot_line(label: Str, votes: Str, roll: RollReport, ballot: Vote?) -> Text {
  members = roll.voters.filter(voter => voter.ballot == ballot).map(voter => voter.member)
  if members.is_empty() { "" } else { "  {label}, {votes_text(votes)}: {joined(members)}\n" }
}

fn cap_notes(roll: RollReport) -> Text {
  var notes = ""
  for capped in roll.capped {
    votes = capped.votes.with_noun("vote", "votes")
    notes.add("  Capped: the {capped.members} members at {capped.employer} share {votes}.\n")
  }

  if not roll.meets_cap {
    notes.add("  Too few employers to meet the cap, so each has 1 vote.\n")
  }

  notes
}

fn risk_text(risk: Risk) -> Text {
  match risk {
    :must_vote(deadline) => "will retire unless they vote on {deadline.motion} by {deadline.closes}"
    :missing_votes(streak) => {
      "has missed {streak.misses} in a row, and retires at {streak.misses_to_retire}"
    }
    :going_idle(countdown) if countdown.days_left == 0 => "has to contribute today"
    :going_idle(countdown) =>
      "has {countdown.days_left.with_noun("day", "days")} left to contribute"
  }
}

fn votes_text(votes: Str) -> Text {
  if votes == "1" { "1 vote" } else { "{votes} votes" }
}

fn joined(names: [Name]) -> Text { names.map(name => "{name}").join(", ") }

fn indented(lines: [Text]) -> Text {
  if lines.is_empty() { "  nobody\n" } else { lines.map(line => "  {line}\n").join("") }
}
