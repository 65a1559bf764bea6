import ./fixtures { day, name, plain_bylaws, roll_of, share }

// Opens a motion for days 1 to 3, and casts ballots that are written as "ann:yes".
fn voted_on(
  take roll: Roll,
  ballots: Str,
  bylaws: Bylaws = plain_bylaws,
  changes: Changes? = none,
) -> Motion {
  var motion = Motion.new(none, changes, day(1), day(3), bylaws, roll)
  for word in ballots.words() {
    (member, some(choice)) = word.cut(':') else panic("a ballot has a colon")
    vote = Vote.from_name(choice) else panic("a ballot has a vote")
    expect motion.cast(name(member), vote, day(1)) == :counted
  }

  motion
}

test "only a member's last ballot counts" {
  motion = voted_on(roll_of("a b c"), "a:yes a:yes b:yes a:no c:no")
  expect motion.tally().yes == Nat.from_u64(1) and motion.tally().no == Nat.from_u64(2)
  expect motion.outcome() == :rejected
}

test "a ballot counts on the last day, but not after it or from outside the roll" {
  var motion = voted_on(roll_of("a b"), "")
  expect motion.cast(name("a"), :yes, day(3)) == :counted
  expect motion.cast(name("a"), :no, day(4)) == :too_late
  expect motion.cast(name("z"), :no, day(3)) == :not_on_roll
  expect motion.ballots == Map.of_pairs([(name("a"), Vote.yes)])
}

test "an abstention counts toward the quorum, and not against the majority" {
  expect voted_on(roll_of("a b c d"), "a:yes").outcome() == :no_quorum
  expect voted_on(roll_of("a b c d"), "a:yes b:abstain").outcome() == :passed
}

test "nothing passes without a yes" {
  lax = Bylaws { ..plain_bylaws, quorum: :at_least(share("0%")), majority: :at_least(share("0%")) }
  expect voted_on(roll_of("a b"), "a:abstain b:abstain", lax).outcome() == :rejected
  expect voted_on(roll_of(""), "", lax).outcome() == :rejected
}

test "three thirds of a vote tie with a whole one" {
  roll = roll_of("a@acme b@acme c@acme d e", cap: "1/3")
  motion = voted_on(roll, "a:yes b:yes c:yes d:no")
  expect motion.outcome() == :rejected
  ties_pass = Bylaws { ..plain_bylaws, majority: :at_least(share("1/2")) }
  expect voted_on(roll, "a:yes b:yes c:yes d:no", ties_pass).outcome() == :passed
}

test "a capped employer can't make a quorum alone" {
  roll = roll_of("a@acme b@acme c@acme d e", cap: "1/3")
  expect voted_on(roll, "a:yes b:yes c:yes").outcome() == :no_quorum
}

test "only an amendment is judged by amendment_needs, and by the ordinary ones without that" {
  (ballots, outcome) = each(
    ("a:yes b:yes c:yes", Outcome.no_quorum),
    ("a:yes b:yes c:yes d:no e:no", Outcome.rejected),
    ("a:yes b:yes c:no d:abstain", Outcome.passed),
  )

  needs = Thresholds { quorum: :at_least(share("4/5")), majority: :at_least(share("2/3")) }
  strict = Bylaws { ..plain_bylaws, amendment_needs: needs }
  (roll, changes) = (roll_of("a b c d e"), Changes { voting_days: 9 })
  expect voted_on(roll, ballots, strict, changes).outcome() == outcome
  expect voted_on(roll, ballots, strict).outcome() == :passed
  expect voted_on(roll, ballots, plain_bylaws, changes).outcome() == :passed
}
