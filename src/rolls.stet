// A roll: who may vote, and what each of their ballots weighs.
import big { Nat }
import ./cap
import ./names { Name }
import ./shares { Share }

pub data Seat { employer: Name?, weight: Nat }

// A capped employer's members hold fractions of a vote. To add those up with no rounding, weights
// are counted in parts, and `one_vote` is a number of parts that each of them divides evenly.
pub type Roll {
  pub readonly seats: Map<Name, Seat>,
  pub readonly one_vote: Nat,
  // The most votes that one employer holds.
  pub readonly vote_limit: Size,
  // How many members each employer has, for those who have more than that.
  pub readonly capped: Map<Name, Size>,
  // False if there are so few employers that they're over the cap even with one vote each.
  pub readonly meets_cap: Bool,
}

// `employers` has an entry for each voter.
pub fn Roll.new(employers: Map<Name, Name?>, employer_cap: Share) -> Roll {
  claim every member: Name { result.seats.has(member) == employers.has(member) }

  var headcounts = Map<Name, Size>(), blocs = List<Size>()
  for _, employer in employers {
    if employer is some(name) { headcounts.get_or_insert(name, 0) += 1 } else { blocs.push(1) }
  }

  blocs.append(headcounts.values())
  vote_limit = cap.vote_limit(blocs, employer_cap)
  meets_cap = blocs.is_empty() or blocs.size * employer_cap.part >= employer_cap.whole
  headcounts.retain((_, headcount) => headcount > vote_limit)
  one_vote = common_multiple(headcounts.values())

  var seats = Map<Name, Seat>()
  for member, employer in employers {
    weight = if employer is some(name) and headcounts.get(name) is some(headcount) {
      divide_evenly(one_vote.mul(Nat.from_u64(u64(vote_limit))), headcount)
    } else {
      one_vote
    }

    seats[member] = Seat { employer, weight }
  }

  Roll { seats, one_vote, vote_limit, capped: headcounts, meets_cap }
}

fn common_multiple(numbers: [Size]) -> Nat {
  var product = Nat.from_u64(1)
  for number in Set.of(numbers) { product = product.mul(Nat.from_u64(u64(number))) }
  product
}

fn divide_evenly(parts: Nat, headcount: Size) -> Nat {
  division = parts.div_rem(Nat.from_u64(u64(headcount))) else panic("a capped employer has members")
  if not division.remainder.is_zero() { panic("one vote is a multiple of each capped headcount") }
  division.quotient
}

// Writes a weight as a number of votes in lowest terms, such as "3" or "7/2".
pub fn Roll.as_votes(self, weight: Nat) -> Text {
  divisor = weight.gcd(@one_vote)
  numerator = weight.div_rem(divisor)?.quotient else panic("one vote is at least one part")
  denominator = @one_vote.div_rem(divisor)?.quotient else panic("one vote is at least one part")
  if denominator == Nat.from_u64(1) { "{numerator}" } else { "{numerator}/{denominator}" }
}
