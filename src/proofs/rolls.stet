// Carries what cap.stet proves about the blocs' sizes over to the seats of a roll.
part of rolls

// `headcounts` has every employer on the roll, and `blocs` has a 1 for each member with no employer
// and then those headcounts.
spec fn are_blocs_of(roll: Roll, headcounts: Map<Name, Size>, blocs: [Size]) -> Bool {
  independents = roll.seats.entry_list().count(seat => seat.value.employer is none)
  (every name: Name { (headcounts.get(name) else 0) == roll.headcount(name) })
    and (every _, headcount in headcounts { headcount > 0 })
    and blocs.size == independents + headcounts.size
    and blocs[independents..] == headcounts.values()
    and every size in blocs[..independents] { size == 1 }
}

spec fn votes_of(blocs: [Size], limit: Int) -> Int { blocs.sum(size => min(size, limit)) }

proof fn employer_holds_its_votes(roll: Roll, employer: Name) {
  require roll.is_shared_out()
  claim roll.held_by(employer)
    == min(roll.headcount(employer), roll.vote_limit) * roll.one_vote.value()

  spec seats = roll.seats.entry_list()
  if seats.first_where(seat => seat.value.employer == employer) is some(first) {
    spec weight = first.value.weight.value()
    prove every seat in seats {
      if seat.value.employer == employer { seat.value.weight.value() == weight }
    }

    sum_scaled(
      seats,
      weight,
      seat => if seat.value.employer == employer { 1 } else { 0 },
      seat => if seat.value.employer == employer { seat.value.weight.value() } else { 0 },
    )
  }
}

pub proof fn capped_employers_hold_the_limit(roll: Roll) {
  require roll.is_shared_out()
  claim every name, headcount in roll.capped {
    headcount == roll.headcount(name)
      and headcount > roll.vote_limit
      and roll.held_by(name) == roll.vote_limit * roll.one_vote.value()
  } by {
    employer_holds_its_votes(roll, name)
  }
}

proof fn strength_by_employers(roll: Roll, headcounts: Map<Name, Size>) {
  require every _, seat in roll.seats {
    if seat.employer is some(name) { headcounts.has(name) }
  }

  claim roll.seats.entry_list()
      .sum(seat => if seat.value.employer is none { 0 } else { seat.value.weight.value() })
    == headcounts.entry_list().sum(entry => roll.held_by(entry.key))

  sum_by_rows_or_columns(
    roll.seats.entry_list(),
    headcounts.entry_list(),
    (seat, entry) => if seat.value.employer == entry.key { seat.value.weight.value() } else { 0 },
    seat => if seat.value.employer is none { 0 } else { seat.value.weight.value() },
    entry => roll.held_by(entry.key),
  )
}

proof fn strength_by_blocs(roll: Roll, headcounts: Map<Name, Size>, blocs: [Size]) {
  require roll.is_shared_out(), are_blocs_of(roll, headcounts, blocs)
  claim roll.strength() == votes_of(blocs, roll.vote_limit) * roll.one_vote.value()

  spec seats = roll.seats.entry_list()
  spec vote = roll.one_vote.value()
  spec independents = seats.count(seat => seat.value.employer is none)
  prove every _, seat in roll.seats {
    if seat.employer is some(name) { roll.headcount(name) > 0 and headcounts.has(name) }
  }

  strength_by_employers(roll, headcounts)
  prove every entry in headcounts.entry_list() {
    roll.held_by(entry.key) == vote * min(entry.value, roll.vote_limit)
  } by {
    employer_holds_its_votes(roll, entry.key)
  }

  sum_scaled(
    headcounts.entry_list(),
    vote,
    entry => min(entry.value, roll.vote_limit),
    entry => roll.held_by(entry.key),
  )
  sum_scaled(
    seats,
    vote,
    seat => if seat.value.employer is none { 1 } else { 0 },
    seat => if seat.value.employer is none { seat.value.weight.value() } else { 0 },
  )
  prove votes_of(blocs[..independents], roll.vote_limit) == independents
  prove votes_of(blocs[independents..], roll.vote_limit)
    == headcounts.entry_list().sum(entry => min(entry.value, roll.vote_limit))
  prove votes_of(blocs, roll.vote_limit)
    == independents + headcounts.entry_list().sum(entry => min(entry.value, roll.vote_limit))
  prove roll.strength()
    == independents * vote + headcounts.entry_list().sum(entry => roll.held_by(entry.key))
}

proof fn seat_is_in_a_bloc(roll: Roll, headcounts: Map<Name, Size>, blocs: [Size], member: Name) {
  require roll.is_shared_out(), are_blocs_of(roll, headcounts, blocs), roll.seats.has(member)
  claim any size in blocs {
    roll.held_with(roll.seats[member]) == min(size, roll.vote_limit) * roll.one_vote.value()
  }

  if roll.seats[member].employer is some(name) {
    employer_holds_its_votes(roll, name)
  } else {
    prove blocs[0] == 1
  }
}

proof fn cap_by_blocs(roll: Roll, headcounts: Map<Name, Size>, blocs: [Size], share: Share) {
  require roll.is_shared_out(), are_blocs_of(roll, headcounts, blocs)
  require roll.strength() == votes_of(blocs, roll.vote_limit) * roll.one_vote.value()
  require every size in blocs {
    cap.is_within(share, min(size, roll.vote_limit), blocs, roll.vote_limit) == roll.meets_cap
      and (roll.meets_cap or min(size, roll.vote_limit) == 1)
  }

  claim roll.keeps_cap(share)

  prove every member, seat in roll.seats {
    (roll.held_with(seat) * share.whole <= roll.strength() * share.part) == roll.meets_cap
      and (roll.meets_cap or roll.held_with(seat) == roll.one_vote.value())
  } by {
    seat_is_in_a_bloc(roll, headcounts, blocs, member)
  }
}

proof fn limit_by_blocs(roll: Roll, headcounts: Map<Name, Size>, blocs: [Size], share: Share) {
  require roll.one_vote.value() > 0
  require roll.strength() == votes_of(blocs, roll.vote_limit) * roll.one_vote.value()
  require roll.capped.size == blocs.count(size => size > roll.vote_limit)
  require roll.capped.is_empty()
    or not cap.is_within(share, roll.vote_limit + 1, blocs, roll.vote_limit + 1)
  claim roll.needs_its_limit(share)

  prove votes_of(blocs, roll.vote_limit + 1) == votes_of(blocs, roll.vote_limit) + roll.capped.size
}
