// Helpers that several modules' tests share.
import ./names { Name }
import ./rolls { Roll }
import ./shares { Share }

pub fn name(text: Str) -> Name { Name.read(text) else panic("a test's name is valid") }

pub fn share(text: Str) -> Share { Share.read(text) else panic("a test's share is valid") }

// Makes a roll from words such as "ann@acme", or "bo" for a member with no employer.
pub fn roll_of(members: Str, cap: Str = "1/1") -> Roll {
  var employers = Map<Name, Name?>()
  for word in members.words() {
    (member, employer) = word.cut('@')
    employers[name(member)] = employer.map(text => name(text))
  }

  Roll.new(employers, share(cap))
}
