// Checks that replay a log, and then an altered copy of it, and expect the two to agree on what
// came before the alteration. They compare the library with itself, and don't use the model.
import time { Date }
import /src/bylaws { Bylaws, Changes }
import /src/events { Event }
import /src/fixtures { day }
import /src/foundation { Foundation }
import /src/names { Name }
import /src/replay { History, Replay }
import /src/report { MotionReport, Report }

// Strikes each leave that was approved ahead out of the log. On the morning of its first day, the
// motions and everyone's misses have to be the same without it.
pub fn expect_no_leave_reaches_back(rules: Bylaws, lines: [Text]) {
  log = lines.map(line => events.parse(line))
  for at, event in log {
    :leave(grant) = event.action else continue
    from = grant.from else continue
    if from == event.date { continue }
    earlier = lines[..log.count(other => other.date < from)]
    granted = replay_until(rules, from, earlier)
    struck = replay_until(rules, from, earlier[..at] + earlier[at + 1..])
    expect Report.of(granted).motions == Report.of(struck).motions
    expect standings(granted) == standings(struck)
  }
}

// Takes each day on which an amendment passed. The motions that had opened by then have to end the
// same way, and retire the same people, whatever the amendments that weren't yet in force say and
// whatever opens later.
pub fn expect_no_amendment_reaches_back(rules: Bylaws, today: Int, lines: [Text]) {
  log = lines.map(line => events.parse(line))
  motions = Report.of(replay_until(rules, day(today), lines)).motions
  for passed in motions.filter(motion => motion.has_amended()) {
    earlier = motions.count(motion => motion.opened <= passed.closes)
    last_day = motions[earlier - 1].closes
    nothing_later = log.filter(event => {
      event.date <= passed.closes or event.action is not :motion(_) | :nomination(_) | :amendment(_)
    })

    (expected, retired) = live_through(rules, nothing_later, last_day)
    not_in_force = motions.filter(motion => motion.closes >= passed.closes)
    for swapped in [not_in_force, [passed], []] {
      (alone, _) = live_through(rules, with_changes_swapped(nothing_later, swapped), last_day)
      expect alone.foundation.open.is_empty() and results(alone) == results(expected)
      expect standings(alone) == standings(expected)

      (whole, all_retired) = live_through(rules, with_changes_swapped(log, swapped), last_day)
      expect results(whole)[..earlier] == results(expected)
      expect retired.difference(all_retired).keys() == []

      // Anyone else has to have been retired by a later motion.
      later = whole.foundation.motions.values()[earlier..]
      for (who, on) in all_retired.difference(retired) {
        expect later.any(motion => {
          motion.closes == on and motion.roll.seats.has(who) and not motion.ballots.has(who)
        })
      }
    }
  }
}

// Has the amendments among these motions set only `warning_misses`, which no motion reads.
fn with_changes_swapped(log: [Event], motions: [MotionReport]) -> List<Event> {
  var swapped = copy log
  for edit event in swapped {
    if edit event.action is :amendment(amendment)
        and motions.any(motion => motion.motion == amendment.motion) {
      amendment.changes = Changes { warning_misses: 9 }
    }
  }

  swapped
}

// Returns how things stand on the morning after `last_day`, and who retired after which day, even
// if they've since come back.
fn live_through(rules: Bylaws, log: [Event], last_day: Date) -> (History, Set<(Name, Date)>) {
  var foundation = Foundation.new(rules), retired = Set<(Name, Date)>()
  for event in log {
    if event.date > last_day { break }
    _ = foundation.apply(event)
    if event.action is :nomination(_) { retired.extend(retirements(foundation)) }
  }

  foundation.advance_to(last_day.plus_days(1) else panic("a test's day is in range"))
  retired.extend(retirements(foundation))
  (History { foundation }, retired)
}

fn retirements(foundation: Foundation) -> List<(Name, Date)> {
  foundation.members.filter_map((who, member) => member.retired_after.map(on => (who, on)))
}

fn results(history: History) -> List<MotionReport> {
  Report.of(history).motions.map(motion => MotionReport { ..motion, changes: none })
}

fn standings(history: History) -> List<(Name, Size, Date?)> {
  history.foundation.members.map((who, member) => (who, member.misses, member.retired_after))
}

pub fn replay_until(rules: Bylaws, today: Date, lines: [Text]) -> History {
  var replay = Replay.new(rules, today)
  for line in lines { replay.add_line(line) }
  replay.finish()
}
