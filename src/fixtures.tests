// Helpers that several modules' tests share.
import time { Date }
import ./bylaws { Bylaws, Changes, SomeChanges }
import ./events { Action, Amendment, Ballot, Contribution, Job, LeaveGrant, Nomination, Proposal }
import ./motions { Vote }
import ./names { Name }
import ./rolls { Roll }
import ./shares { Share }

pub fn name(text: Str) -> Name { Name.read(text) else panic("a test's name is valid") }

pub fn share(text: Str) -> Share { Share.read(text) else panic("a test's share is valid") }

// Makes a roll from words such as "ann@acme", or "bo" for a member with no employer.
pub fn roll_of(members: Str, cap: Str = "1/1") -> Roll {
  var employers = Map<Name, Name?>()
  for word in members.words() {
    (member, employer) = word.cut('@')
    employers[name(member)] = employer.map(text => name(text))
  }

  Roll.new(employers, share(cap))
}

// Day 1 is 2026-01-01.
pub fn day(number: Int) -> Date {
  Date { year: 2025, month: 12, day: 31 }.plus_days(number) else panic("a test's day is in range")
}

pub const plain_bylaws = Bylaws {
  voting_days: 3,
  quorum: :at_least(Share { part: 1, whole: 2 }),
  majority: :more_than(Share { part: 1, whole: 2 }),
  employer_cap: Share { part: 1, whole: 1 },
  misses_to_retire: 3,
}

pub const by_the_day = Bylaws { ..plain_bylaws, one_miss_per_day: true }

// Reads "ann@acme", or "ann" for someone with no employer.
pub fn job(word: Str) -> Job {
  (member, employer) = word.cut('@')
  Job { member: name(member), employer: employer.map(text => name(text)) }
}

pub fn motion(id: Str) -> Action { :motion(Proposal { motion: name(id) }) }
pub fn contribution(member: Str) -> Action { :contribution(Contribution { member: name(member) }) }

pub fn ballot(id: Str, member: Str, vote: Vote = :yes) -> Action {
  :ballot(Ballot { motion: name(id), member: name(member), vote })
}

// A nominee such as "bo", with no "@acme", has their employer left out.
pub fn nomination(id: Str, nominee: Str, by: Str = "ann") -> Action {
  Job { member, employer } = job(nominee)
  given: Name?? = if employer is none { none } else { some(employer) }
  :nomination(Nomination { motion: name(id), nominee: member, employer: given, by: name(by) })
}

pub fn amendment(id: Str, changes: SomeChanges) -> Action {
  :amendment(Amendment { motion: name(id), changes })
}

pub fn leave(member: Str, through: Int) -> Action {
  :leave(LeaveGrant { member: name(member), through: day(through) })
}

pub fn leave_ahead(member: Str, from: Int, through: Int) -> Action {
  :leave(LeaveGrant { member: name(member), from: day(from), through: day(through) })
}

// A history, as days and events, in which motions from two opening days close together on day 5.
// The members in `yes` pass an amendment that makes these changes and shortens votes to a day. The
// motions in `before` open on day 3, and those in `after` on day 4, once it's in force.
pub fn straddling(
  changes: Changes,
  yes: Str = "ann",
  before: Str = "old",
  after: Str = "new",
) -> List<(Int, Action)> {
  [(1, amendment("shorten", Changes { ..changes, voting_days: 1 }))]
    + yes.words().map(member => (1, ballot("shorten", member)))
    + before.words().map(id => (3, motion(id)))
    + after.words().map(id => (4, motion(id)))
}

// Writes one field of a log's line. The value isn't escaped, so a test can write its own escapes.
pub fn field(key: Str, value: Str) -> Text { "\"{key}\":\"{value}\"" }
