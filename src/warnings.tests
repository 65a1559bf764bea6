import ./bylaws { Bylaws, Changes, Inactivity }
import ./events { Action, Event }
import ./fixtures {
  amendment, ballot, by_the_day, contribution, day, job, leave, motion, name, plain_bylaws,
  straddling,
}

// Returns the risks to ann, who founds the foundation on day 1.
fn risks(history: [(Int, Action)], today: Int, bylaws: Bylaws = plain_bylaws) -> List<Risk> {
  var foundation = Foundation.new(bylaws)
  expect foundation.apply(Event { date: day(1), action: :founder(job("ann")) }) is none
  for (number, action) in history {
    expect foundation.apply(Event { date: day(number), action }) is none
  }

  foundation.advance_to(day(today))
  warnings(foundation).map(warning => warning.risk)
}

fn must_vote(id: Str, closes: Int) -> Risk {
  :must_vote(Deadline { motion: name(id), closes: day(closes) })
}

test "a member is warned when one more miss would retire them" {
  expect risks([(1, motion("a"))], today: 9) == []
  expect risks([(1, motion("a")), (1, motion("b"))], today: 9)
    == [:missing_votes(Streak { misses: 2, misses_to_retire: 3 })]
  expect risks([(1, motion("a"))], today: 9, bylaws: Bylaws { ..plain_bylaws, warning_misses: 2 })
    == [:missing_votes(Streak { misses: 1, misses_to_retire: 3 })]
}

test "a member with no misses is warned if the open motions would retire them" {
  history = [(1, motion("a")), (1, motion("b")), (2, motion("c"))]
  expect risks(history, today: 2) == [must_vote("c", closes: 4)]
  expect risks(history + [(2, leave("ann", through: 2))], today: 2) == []
  expect risks(history, today: 5) == []  // She has retired.
}

test "a ballot lifts the warning, unless an earlier motion would retire the member first" {
  history = [(1, motion("a")), (1, motion("b")), (5, motion("c")), (5, motion("d"))]
  expect risks(history + [(5, ballot("c", "ann"))], today: 5) == []
  expect risks(history + [(5, ballot("d", "ann"))], today: 5) == [must_vote("c", closes: 7)]
}

test "a member is warned in their last active days" {
  bylaws = Bylaws { ..plain_bylaws, inactivity: Inactivity { idle_days: 10, warning_days: 3 } }
  expect risks([], today: 8, bylaws: bylaws) == []
  expect risks([], today: 9, bylaws: bylaws) == [:going_idle(Countdown { days_left: 2 })]
  expect risks([], today: 11, bylaws: bylaws) == [:going_idle(Countdown { days_left: 0 })]
  expect risks([], today: 12, bylaws: bylaws) == []
  expect risks([(11, contribution("ann"))], today: 11, bylaws: bylaws) == []
}

test "a member who has had a leave is warned like any other" {
  away = (1, leave("ann", through: 4))
  expect risks([away, (5, motion("a")), (5, motion("b"))], today: 9)
    == [:missing_votes(Streak { misses: 2, misses_to_retire: 3 })]
  bylaws = Bylaws { ..plain_bylaws, inactivity: Inactivity { idle_days: 10, warning_days: 3 } }
  expect risks([away], today: 11, bylaws: bylaws) == []
  expect risks([away], today: 12, bylaws: bylaws) == [:going_idle(Countdown { days_left: 2 })]
}

test "a member who has to vote on several open motions is told of each" {
  history = ["a", "b", "c", "d", "e", "f"].map(id => (1, motion(id)))
  expect risks(history, today: 3) == [must_vote("c", closes: 3), must_vote("f", closes: 3)]
}

test "a streak that an amendment left at or above the number is one miss from retiring" {
  warning_misses: u32 = each(0, 1)
  history = [
    (1, amendment("lower", Changes { misses_to_retire: 1, warning_misses })),
    (1, ballot("lower", "ann")),
    (1, motion("a")),
    (1, motion("b")),
  ]

  streak = Risk.missing_votes(Streak { misses: 2, misses_to_retire: 3 })
  expect risks(history, today: 3) == []
  expect risks(history, today: 4) == if warning_misses == 0 { [] } else { [streak] }
  expect risks(history + [(4, motion("c"))], today: 4) == [must_vote("c", closes: 6)]
}

test "under one_miss_per_day, a day's motions get one warning, which names the last" {
  history = [1, 2, 3].flat_map(on => ["a", "b", "c"].map(id => (on, motion("{id}{on}"))))
  expect risks(history[..6], today: 3, bylaws: by_the_day) == []
  expect risks(history, today: 3, bylaws: by_the_day) == [must_vote("c3", closes: 5)]
  expect risks(history, today: 3, bylaws: Bylaws { ..by_the_day, misses_to_retire: 1 })
    == [must_vote("c1", closes: 3), must_vote("c2", closes: 4), must_vote("c3", closes: 5)]

  vote = (3, ballot(each("a3", "b3", "c3"), "ann"))
  expect risks(history + [vote], today: 3, bylaws: by_the_day) == []
}

test "motions that open on different days are warned of separately, each at its own number" {
  (was, now, named): (u32, u32, Str) = each((1, 2, "old"), (2, 1, "new"), (1, 1, "old new"))
  history = straddling(Changes { misses_to_retire: now })
  expect risks(history, today: 4, bylaws: Bylaws { ..by_the_day, misses_to_retire: was })
    == named.words().map(id => must_vote(id, closes: 5))
}

test "a day's warning doesn't name a motion whose roll they aren't on" {
  inactivity = Inactivity { idle_days: 2, warning_days: 0 }
  bylaws = Bylaws { ..by_the_day, misses_to_retire: 1, inactivity }
  expect risks(straddling(Changes {}), today: 4, bylaws: bylaws) == [must_vote("old", closes: 5)]
}

test "a motion that opened without one_miss_per_day gets its own warning" {
  was_on = each(false, true)
  bylaws = Bylaws { ..plain_bylaws, one_miss_per_day: was_on, misses_to_retire: 1 }
  expect risks(straddling(Changes { one_miss_per_day: not was_on }), today: 4, bylaws: bylaws)
    == [must_vote("old", closes: 5), must_vote("new", closes: 5)]
}

type Step = open | vote | leave | next_day

test "voting on the motions that the warnings name keeps a member from retiring" (
  steps: List<Step>,
  limit: u8,
  one_miss_per_day: Bool,
) {
  bylaws = Bylaws { ..plain_bylaws, misses_to_retire: 1 + limit % 3, one_miss_per_day }
  var foundation = Foundation.new(bylaws), today = 1, newest = 0
  _ = foundation.apply(Event { date: day(today), action: :founder(job("ann")) })
  for step in steps {
    if step == :open { newest += 1 }
    if step == :next_day { today += 1 }
    action = match step {
      :open => motion("{newest}")
      :vote => ballot("{newest}", "ann")
      :leave => leave("ann", through: today)
      :next_day => contribution("ann")
    }

    _ = foundation.apply(Event { date: day(today), action })
    if not foundation.is_member(name("ann")) { return }

    var heeded = copy foundation
    for warning in warnings(foundation) {
      :must_vote(deadline) = warning.risk else continue
      vote = Event { date: day(today), action: ballot("{deadline.motion}", "ann") }
      expect heeded.apply(vote) is none
    }

    heeded.advance_to(day(today + bylaws.voting_days))
    expect heeded.is_member(name("ann"))
  }
}
