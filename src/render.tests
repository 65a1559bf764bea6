import ./bylaws { Changes }
import ./events { Refusal }
import ./fixtures { day, job, name, share }
import ./replay { SetAside }
import ./report { CappedEmployer }
import ./warnings { Countdown, Deadline, Streak, Warning }

fn voter(word: Str, votes: Str, ballot: Vote? = none) -> Voter {
  Voter { member: job(word).member, employer: job(word).employer, votes, ballot }
}

fn motion_with(roll: RollReport) -> MotionReport {
  MotionReport {
    motion: name("m"),
    nominee: none,
    opened: day(2),
    closes: day(4),
    outcome: :rejected,
    yes: "5/2",
    no: "7",
    abstain: "4/3",
    absent: "11",
    roll,
  }
}

const one_of_each = RollReport {
  voters: [voter("a", "1", :yes), voter("b", "1", :no), voter("c", "1", :abstain), voter("d", "1")],
  capped: [],
  meets_cap: true,
}

// The numbers needn't add up. Each differs from the others, so that none can stand in for another.
test "every part of a report is printed as it was found" {
  roll = RollReport {
    voters: [voter("ann@acme", "2/3"), voter("bo@bolt", "1/2"), voter("cyrus", "1")],
    capped: [
      CappedEmployer { employer: name("acme"), members: 3, votes: 2 },
      CappedEmployer { employer: name("bolt"), members: 12, votes: 6 },
    ],
    meets_cap: true,
  }

  unmet = RollReport {
    voters: [voter("di", "1", :no), voter("ed", "1", :abstain), voter("flo", "1", :no)],
    capped: [CappedEmployer { employer: name("core"), members: 8, votes: 1 }],
    meets_cap: false,
  }

  findings = Report {
    today: day(31),
    roll,
    inactive: [name("gus"), name("hal")],
    retired: [name("ida"), name("jo")],
    motions: [
      MotionReport { ..motion_with(one_of_each), motion: name("z"), nominee: name("kim") },
      MotionReport { ..motion_with(unmet), opened: day(30), closes: day(32), outcome: none },
    ],
    at_risk: [
      Warning {
        member: name("ann"),
        risk: :must_vote(Deadline { motion: name("m"), closes: day(32) }),
      },
      Warning { member: name("ann"), risk: :going_idle(Countdown { days_left: 0 }) },
      Warning {
        member: name("bo"),
        risk: :missing_votes(Streak { misses: 9, misses_to_retire: 13 }),
      },
      Warning { member: name("bo"), risk: :going_idle(Countdown { days_left: 1 }) },
      Warning { member: name("cyrus"), risk: :going_idle(Countdown { days_left: 45 }) },
    ],
    set_aside: List.filled_by(Refusal.all.size, at => SetAside {
      line: 20 + at,
      reason: Refusal.all[at],
    }),
    later_events: 1,
  }

  expect render(findings) == """
    Roll on 2026-01-31
      ann    acme  2/3 votes
      bo     bolt  1/2 votes
      cyrus  -     1 vote
      Capped: the 3 members at acme share 2 votes.
      Capped: the 12 members at bolt share 6 votes.
      Inactive: gus, hal
      Retired: ida, jo

    Motion z (admit kim), 2026-01-02 to 2026-01-04: rejected
      yes, 5/2 votes: a
      no, 7 votes: b
      abstain, 4/3 votes: c
      no ballot, 11 votes: d

    Motion m, 2026-01-30 to 2026-02-01: still open
      no, 7 votes: di, flo
      abstain, 4/3 votes: ed
      Capped: the 8 members at core share 1 vote.
      Too few employers to meet the cap, so each has 1 vote.

    Close to losing active status
      ann will retire unless they vote on m by 2026-02-01
      ann has to contribute today
      bo has missed 9 in a row, and retires at 13
      bo has 1 day left to contribute
      cyrus has 45 days left to contribute

    Events set aside
      line 20: no such motion was opened
      line 21: voting had closed
      line 22: they weren't on the motion's roll
      line 23: they weren't a member
      line 24: the nominator wasn't an active member
      line 25: the nominee was already a member
      line 26: a vote on the nominee was already open
      line 27: the nominee had too few recent contributions

    Left out 1 event after 2026-01-31.

    """
}

test "a motion's totals are printed as they are, whatever its outcome" {
  (outcome, verdict) = each(
    (some(Outcome.passed), "passed"),
    (some(Outcome.rejected), "rejected"),
    (some(Outcome.no_quorum), "failed for lack of a quorum"),
    (none, "still open"),
  )

  amounts = [("1", "1 vote"), ("1/2", "1/2 votes"), ("2", "2 votes"), ("11", "11 votes")]
  first = each(0..4)
  (yes, no, abstain, absent) =
    (amounts[first], amounts[(first + 1) % 4], amounts[(first + 2) % 4], amounts[(first + 3) % 4])

  motion = MotionReport {
    ..motion_with(one_of_each),
    outcome,
    yes: yes.0,
    no: no.0,
    abstain: abstain.0,
    absent: absent.0,
  }

  expect motion_text(motion) == """
    Motion m, 2026-01-02 to 2026-01-04: {verdict}
      yes, {yes.1}: a
      no, {no.1}: b
      abstain, {abstain.1}: c
      no ballot, {absent.1}: d

    """
}

fn amending(id: Str, closes: Int, outcome: Outcome?, changes: Changes) -> MotionReport {
  nobody = RollReport { voters: [], capped: [], meets_cap: true }
  MotionReport { ..motion_with(nobody), motion: name(id), closes: day(closes), outcome, changes }
}

test "an amendment lists every field that it sets, whatever its outcome" {
  changes = Changes {
    amendment_needs: Thresholds {
      quorum: :at_least(share("2/4")),
      majority: :more_than(share("60/100")),
    },
    employer_cap: share("1/1"),
    inactivity: Inactivity { idle_days: 5, warning_days: 6 },
    majority: :more_than(share("100%")),
    misses_to_retire: 7,
    nominee_needs: TrackRecord { contributions: 8, within_days: 9 },
    one_miss_per_day: false,
    quorum: :at_least(share("0%")),
    voting_days: 1_000,
    warning_misses: 0,
  }

  outcome: Outcome? = each(none, :passed, :rejected, :no_quorum)
  expect motion_text(amending("a", closes: 4, outcome, changes)) == """
    Motion a (amend the bylaws), 2026-01-02 to 2026-01-04: {outcome_text(outcome)}
      sets amendment_needs to quorum at least 2/4 and majority more than 60%
      sets employer_cap to 1/1
      sets inactivity to idle_days 5 and warning_days 6
      sets majority to more than 100%
      sets misses_to_retire to 7
      sets nominee_needs to contributions 8 and within_days 9
      sets one_miss_per_day to false
      sets quorum to at least 0%
      sets voting_days to 1000
      sets warning_misses to 0

    """
}

test "each amended field names the latest amendment that passed and set it" {
  removals = Changes { amendment_needs: some(none), inactivity: some(none), voting_days: 5 }
  expect amended_lines([
    amending("a", closes: 4, :passed, Changes { voting_days: 5, warning_misses: 2 }),
    amending("b", closes: 6, :passed, removals),
    amending("c", closes: 7, each(none, :rejected, :no_quorum), Changes { voting_days: 9 }),
  ])
    == [
      "amendment_needs is none, by b from 2026-01-07",
      "inactivity is none, by b from 2026-01-07",
      "voting_days is 5, by b from 2026-01-07",
      "warning_misses is 2, by a from 2026-01-05",
    ]
}
