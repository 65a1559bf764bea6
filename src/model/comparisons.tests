// Compares the library's whole reports with the model's, on random histories.
import /src/bylaws { Bylaws }
import /src/fixtures { day }
import /src/report { Report }
import /src/warnings { Countdown }
import ./altered_logs {
  expect_no_amendment_reaches_back, expect_no_leave_reaches_back, replay_until,
}
import ./histories { Drawing, Settings }
import ./model { Model, people }

fn report_on(history: Drawing, today: Int) -> Report {
  Report.of(replay_until(history.founding_bylaws, day(today), history.lines))
}

// Checks what an evening's warnings said, under that day's `rules`, against the model once it has
// ended that day.
fn expect_warned(model: Model, evening: Report, rules: Bylaws) {
  // Nobody leaves the roll overnight without having been warned, unless they go idle under bylaws
  // that give no days of warning.
  for voter in evening.roll.voters {
    who = "{voter.member}"
    risks = evening.at_risk.filter(warning => warning.member == voter.member)
    if model.is_retired(who) {
      expect risks.any(warning => warning.risk is :must_vote(_))
    } else if model.is_idle(who) and rules.inactivity?.warning_days != 0 {
      expect risks.any(warning => warning.risk == :going_idle(Countdown { days_left: 0 }))
    }
  }

  // Anyone who's told that a motion will retire them tonight is retired by it.
  for warning in evening.at_risk {
    if warning.risk is :must_vote(deadline) and deadline.closes == evening.today {
      expect model.is_retired("{warning.member}")
    }
  }
}

// A history has about 20 busy days.
fn check_history(seed: u64, settings: Settings) {
  pace = settings.pace
  var history = Drawing.new(seed, settings)
  var halfway = history.model.report([]), lines_by_halfway = 0
  for today in 1..=20 * pace {
    is_busy = history.rng.below(pace) == 0
    if is_busy { history.add_busy_day() }
    if today == 10 * pace {
      halfway = history.model.report(history.set_aside)
      lines_by_halfway = history.lines.size
    }

    // A quiet day is compared if the roll or the bylaws are about to change, and now and then.
    before = history.model
    history.model.end_day()
    is_turning = history.model.rules != before.rules
      or people.any(who => history.model.is_active(who) != before.is_active(who))
    if not is_busy and not is_turning and history.rng.below(pace) > 0 { continue }

    evening = report_on(history, today)
    expect evening == before.report(history.set_aside)
    expect_warned(history.model, evening, before.rules)
  }

  // Later events make no difference to a report on an earlier day.
  expect report_on(history, 10 * pace)
    == Report { ..halfway, later_events: history.lines.size - lines_by_halfway }
  expect_no_leave_reaches_back(history.founding_bylaws, history.lines)
  expect_no_amendment_reaches_back(history.founding_bylaws, 20 * pace, history.lines)
}

test "each day's report matches the model's" {
  set_time_limit(120s)
  check_history(u64(each(0..300)), Settings { pace: 1 })
}

test "reports match the model's over years, with long leaves and quiet spells" {
  set_time_limit(120s)
  check_history(u64(each(0..100)), Settings { pace: 40 })
}

test "each day's report matches the model's as the bylaws are amended" {
  set_time_limit(120s)
  check_history(u64(each(0..300)), Settings { pace: 1, is_amendable: true })
}

test "reports match the model's over years of amendments" {
  set_time_limit(120s)
  check_history(u64(each(0..100)), Settings { pace: 40, is_amendable: true })
}

test "each day's report matches the model's under one_miss_per_day" {
  set_time_limit(120s)
  check_history(u64(each(0..100)), Settings { pace: 1, is_by_day: true })
}

test "each day's report matches the model's as one_miss_per_day is turned on and off" {
  set_time_limit(120s)
  check_history(u64(each(0..300)), Settings { pace: 1, is_amendable: true, is_by_day: true })
}

test "reports match the model's over years in which one_miss_per_day is turned on and off" {
  set_time_limit(120s)
  check_history(u64(each(0..50)), Settings { pace: 40, is_amendable: true, is_by_day: true })
}
