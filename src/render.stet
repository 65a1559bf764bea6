// Lays a report out for people to read.
import unicode
import ./motions { Outcome, Vote }
import ./names { Name }
import ./report { MotionReport, Report, RollReport, Voter }
import ./warnings { Risk }

pub fn render(report: Report) -> Text {
  var out = "Roll on {report.today}\n"
  rows = report.roll.voters.map(voter_row)
  out.add(indented(unicode.format_table(rows, []).lines().map(line => "{line}")))
  out.add(cap_notes(report.roll))
  if not report.inactive.is_empty() { out.add("  Inactive: {joined(report.inactive)}\n") }
  if not report.retired.is_empty() { out.add("  Retired: {joined(report.retired)}\n") }

  for motion in report.motions { out.add("\n" + motion_text(motion)) }

  out.add("\nClose to losing active status\n")
  out.add(indented(report.at_risk.map(warning => "{warning.member} {risk_text(warning.risk)}")))

  if not report.set_aside.is_empty() {
    out.add("\nEvents set aside\n")
    out.add(indented(report.set_aside.map(event => "line {event.line}: {event.reason.message}")))
  }

  if report.later_events > 0 {
    out.add("\nLeft out {report.later_events.with_noun("event", "events")} after {report.today}.\n")
  }

  out
}

fn voter_row(voter: Voter) -> List<Text> {
  employer = if voter.employer is some(name) { "{name}" } else { "-" }
  ["{voter.member}", employer, votes_text(voter.votes)]
}

fn motion_text(motion: MotionReport) -> Text {
  subject = if motion.nominee is some(nominee) { " (admit {nominee})" } else { "" }
  "Motion {motion.motion}{subject}, {motion.opened} to {motion.closes}: "
    + "{outcome_text(motion.outcome)}\n"
    + ballot_line("yes", motion.yes, motion.roll, :yes)
    + ballot_line("no", motion.no, motion.roll, :no)
    + ballot_line("abstain", motion.abstain, motion.roll, :abstain)
    + ballot_line("no ballot", motion.absent, motion.roll, none)
    + cap_notes(motion.roll)
}

fn outcome_text(outcome: Outcome?) -> Str {
  match outcome {
    none => "still open"
    some(:passed) => "passed"
    some(:rejected) => "rejected"
    some(:no_quorum) => "failed for lack of a quorum"
  }
}

fn ballot_line(label: Str, votes: Str, roll: RollReport, ballot: Vote?) -> Text {
  members = roll.voters.filter(voter => voter.ballot == ballot).map(voter => voter.member)
  if members.is_empty() { "" } else { "  {label}, {votes_text(votes)}: {joined(members)}\n" }
}

fn cap_notes(roll: RollReport) -> Text {
  var notes = ""
  for capped in roll.capped {
    votes = capped.votes.with_noun("vote", "votes")
    notes.add("  Capped: the {capped.members} members at {capped.employer} share {votes}.\n")
  }

  if not roll.meets_cap {
    notes.add("  Too few employers to meet the cap, so each has 1 vote.\n")
  }

  notes
}

fn risk_text(risk: Risk) -> Text {
  match risk {
    :must_vote(deadline) => "will retire unless they vote on {deadline.motion} by {deadline.closes}"
    :missing_votes(streak) => {
      "has missed {streak.misses} in a row, and retires at {streak.misses_to_retire}"
    }
    :going_idle(countdown) if countdown.days_left == 0 => "has to contribute today"
    :going_idle(countdown) =>
      "has {countdown.days_left.with_noun("day", "days")} left to contribute"
  }
}

fn votes_text(votes: Str) -> Text {
  if votes == "1" { "1 vote" } else { "{votes} votes" }
}

fn joined(names: [Name]) -> Text { names.map(name => "{name}").join(", ") }

fn indented(lines: [Text]) -> Text {
  if lines.is_empty() { "  nobody\n" } else { lines.map(line => "  {line}\n").join("") }
}
