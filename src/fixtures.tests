// Helpers that several modules' tests share.
import time { Date }
import ./bylaws { Bylaws }
import ./names { Name }
import ./rolls { Roll }
import ./shares { Share }

pub fn name(text: Str) -> Name { Name.read(text) else panic("a test's name is valid") }

pub fn share(text: Str) -> Share { Share.read(text) else panic("a test's share is valid") }

// Makes a roll from words such as "ann@acme", or "bo" for a member with no employer.
pub fn roll_of(members: Str, cap: Str = "1/1") -> Roll {
  var employers = Map<Name, Name?>()
  for word in members.words() {
    (member, employer) = word.cut('@')
    employers[name(member)] = employer.map(text => name(text))
  }

  Roll.new(employers, share(cap))
}

// Day 1 is 2026-01-01.
pub fn day(number: Int) -> Date {
  Date { year: 2025, month: 12, day: 31 }.plus_days(number) else panic("a test's day is in range")
}

pub const plain_bylaws = Bylaws {
  voting_days: 3,
  quorum: :at_least(Share { part: 1, whole: 2 }),
  majority: :more_than(Share { part: 1, whole: 2 }),
  employer_cap: Share { part: 1, whole: 1 },
  misses_to_retire: 3,
}
