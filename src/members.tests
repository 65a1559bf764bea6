import ./fixtures { day, name, plain_bylaws, roll_of }

fn ann(leaves: [(Int, Int)]) -> Member {
  var member = Member.new(name("ann"), none, day(1))
  member.leaves = leaves.map(((first, last)) => Leave { from: day(first), through: day(last) })
  member
}

// The motion is open on days 10 to 12.
fn Member.sit_through(edit self, roll: Str, votes: Bool = false) {
  var motion = Motion.new(none, none, day(10), day(12), plain_bylaws, roll_of(roll))
  if votes { expect motion.cast(@name, :abstain, day(10)) == :counted }
  @record_close(motion)
}

test "the third miss in a row retires a member, and any ballot ends a streak" {
  var member = ann([])
  for votes in [false, false, true, false, false] { member.sit_through("ann", votes) }
  expect member.misses == 2 and member.status(plain_bylaws, day(13)) == :active
  member.sit_through("ann")
  expect member.retired_after == day(12) and member.status(plain_bylaws, day(13)) == :retired
}

test "a motion that a member couldn't vote on neither adds to a streak nor ends it" {
  var member = ann([])
  member.sit_through("ann")
  member.sit_through("bo")
  expect member.misses == 1
}

test "a leave excuses a miss if it touches any day of the vote" {
  (leave, misses) = each(((1, 9), 1), ((1, 10), 0), ((11, 11), 0), ((12, 20), 0), ((13, 20), 1))
  var member = ann([leave])
  member.sit_through("ann")
  expect member.misses == misses
}

const ten_days = Inactivity { idle_days: 10, warning_days: 3 }

test "a member is active through their last idle day" {
  bylaws = Bylaws { ..plain_bylaws, inactivity: ten_days }
  expect ann([]).status(bylaws, day(11)) == :active
  expect ann([]).status(bylaws, day(12)) == :inactive
  expect ann([]).status(plain_bylaws, day(9999)) == :active
}

test "days on leave aren't idle, and a day in two leaves is only spared once" {
  expect ann([(3, 7)]).days_left(ten_days, day(8)) == 8
  expect ann([(3, 7), (4, 5), (6, 8)]).days_left(ten_days, day(8)) == 9
}

test "a leave that begins too late doesn't make a member active again" {
  expect ann([(12, 20)]).days_left(ten_days, day(20)) == 0
  expect ann([(13, 20)]).days_left(ten_days, day(20)) is none
}
