// A roll: who may vote, and what each of their ballots weighs.
part proofs/rolls

import big { Nat }
import ./cap
import ./names { Name }
import ./shares { Share }

pub data Seat { employer: Name?, weight: Nat }

// A capped employer's members hold fractions of a vote. To add those up with no rounding, weights
// are counted in parts, and `one_vote` is a number of parts that each of them divides evenly.
pub type Roll {
  pub readonly seats: Map<Name, Seat>,
  pub readonly one_vote: Nat,
  // The most votes that one employer holds.
  pub readonly vote_limit: Size,
  // How many members each employer has, for those who have more than that.
  pub readonly capped: Map<Name, Size>,
  // False if there are so few employers that they're over the cap even with one vote each.
  pub readonly meets_cap: Bool,
}

pub spec fn Roll.headcount(self, employer: Name) -> Int {
  @seats.entry_list().count(seat => seat.value.employer == employer)
}

pub spec fn Roll.held_by(self, employer: Name) -> Int {
  @seats.entry_list().sum(seat => {
    if seat.value.employer == employer { seat.value.weight.value() } else { 0 }
  })
}

pub spec fn Roll.strength(self) -> Int {
  @seats.entry_list().sum(seat => seat.value.weight.value())
}

// The weight of a seat and its colleagues' seats together.
pub spec fn Roll.held_with(self, seat: Seat) -> Int {
  if seat.employer is some(name) { @held_by(name) } else { seat.weight.value() }
}

// Everyone has one vote, except that the members of a capped employer share the limit equally.
pub spec fn Roll.is_shared_out(self) -> Bool {
  opaque
  @one_vote.value() > 0
    and @vote_limit > 0
    and (every name, headcount in @capped {
      headcount == @headcount(name) and headcount > @vote_limit
    })
    and every _, seat in @seats {
      if seat.employer is some(name) and @headcount(name) > @vote_limit {
        @capped.has(name)
          and seat.weight.value() * @headcount(name) == @vote_limit * @one_vote.value()
      } else {
        seat.weight.value() == @one_vote.value()
      }
    }
}

// No employer's seats add up to more than the cap's share of all the seats. The one exception is a
// roll that says so, on which every employer holds one vote and even that is over the cap.
pub spec fn Roll.keeps_cap(self, share: Share) -> Bool {
  opaque
  every _, seat in @seats {
    (@held_with(seat) * share.whole <= @strength() * share.part) == @meets_cap
      and (@meets_cap or @held_with(seat) == @one_vote.value())
  }
}

// Nobody loses a vote needlessly: with one more each, the capped employers would be over the cap.
pub spec fn Roll.needs_its_limit(self, share: Share) -> Bool {
  opaque
  vote = @one_vote.value()
  @capped.is_empty()
    or (@vote_limit + 1) * vote * share.whole > (@strength() + @capped.size * vote) * share.part
}

pub spec fn Roll.follows_cap(self, share: Share) -> Bool {
  opaque
  @is_shared_out() and @keeps_cap(share) and @needs_its_limit(share)
}

// `employers` has an entry for each voter.
pub fn Roll.new(employers: Map<Name, Name?>, employer_cap: Share) -> Roll {
  claim every member: Name { result.seats.has(member) == employers.has(member) }
  claim every member, seat in result.seats { employers.get(member) == some(seat.employer) }
  claim result.follows_cap(employer_cap)

  headcounts = count_by_employer(employers)
  independents = employers.count((_, employer) => employer is none)
  blocs = List.filled(independents, Size(1)) + headcounts.values()
  vote_limit = cap.vote_limit(blocs, employer_cap)
  meets_cap = blocs.is_empty() or blocs.size * employer_cap.part >= employer_cap.whole
  capped = headcounts.filter((_, headcount) => headcount > vote_limit)
  one_vote = common_multiple(capped.values())
  seats = share_out(employers, capped, vote_limit, one_vote)
  roll = Roll { seats, one_vote, vote_limit, capped, meets_cap }

  prove every name: Name { roll.headcount(name) == headcount_in(employers, name) }
  prove independents == roll.seats.entry_list().count(seat => seat.value.employer is none)
  prove roll.is_shared_out()
  proof strength_by_blocs(roll, headcounts, blocs)
  proof cap_by_blocs(roll, headcounts, blocs, employer_cap)
  proof limit_by_blocs(roll, headcounts, blocs, employer_cap)
  roll
}

spec fn headcount_in(employers: Map<Name, Name?>, employer: Name) -> Int {
  employers.entry_list().count(voter => voter.value == employer)
}

fn count_by_employer(employers: Map<Name, Name?>) -> Map<Name, Size> {
  claim every name: Name { (result.get(name) else 0) == headcount_in(employers, name) }
  claim every _, headcount in result { headcount > 0 }

  var headcounts = Map<Name, Size>()
  for _, employer in employers {
    if employer is some(name) { headcounts.get_or_insert(name, 0) += 1 }
  }

  headcounts
}

fn share_out(
  employers: Map<Name, Name?>,
  capped: Map<Name, Size>,
  vote_limit: Size,
  one_vote: Nat,
) -> Map<Name, Seat> {
  claim result.keys() == employers.keys()
  claim result.entry_list().map(seat => seat.value.employer) == employers.values()
  claim every member: Name { result.has(member) == employers.has(member) }
  claim every member, seat in result { employers.get(member) == some(seat.employer) }
  claim every _, seat in result {
    if seat.employer is some(name) and capped.get(name) is some(headcount) {
      seat.weight.value() * headcount == vote_limit * one_vote.value()
    } else {
      seat.weight.value() == one_vote.value()
    }
  }

  var seats = Map<Name, Seat>()
  for member, employer in employers {
    weight = if employer is some(name) and capped.get(name) is some(headcount) {
      divide_evenly(one_vote.mul(Nat.from_u64(u64(vote_limit))), headcount)
    } else {
      one_vote
    }

    seats[member] = Seat { employer, weight }
  }

  seats
}

fn common_multiple(numbers: [Size]) -> Nat {
  claim if every number in numbers { number > 0 } { result.value() > 0 }

  var product = Nat.from_u64(1)
  for number in Set.of(numbers) { product = product.mul(Nat.from_u64(u64(number))) }
  product
}

fn divide_evenly(parts: Nat, headcount: Size) -> Nat {
  claim result.value() * headcount == parts.value()

  division = parts.div_rem(Nat.from_u64(u64(headcount))) else panic("a capped employer has members")
  if not division.remainder.is_zero() { panic("one vote is a multiple of each capped headcount") }
  division.quotient
}

// Writes a weight as a number of votes in lowest terms, such as "3" or "7/2".
pub fn Roll.as_votes(self, weight: Nat) -> Text {
  divisor = weight.gcd(@one_vote)
  numerator = weight.div_rem(divisor)?.quotient else panic("one vote is at least one part")
  denominator = @one_vote.div_rem(divisor)?.quotient else panic("one vote is at least one part")
  if denominator == Nat.from_u64(1) { "{numerator}" } else { "{numerator}/{denominator}" }
}
