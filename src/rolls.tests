import ./fixtures { name, roll_of, share }

fn Roll.weights(self) -> Text { @seats.map((_, seat) => @as_votes(seat.weight)).join(" ") }

test "a capped employer's members share its votes" {
  roll = roll_of("a@acme b@acme c@ACME d e f g", cap: "1/3")
  expect roll.weights() == "2/3 2/3 2/3 1 1 1 1"
  expect roll.vote_limit == 2 and roll.capped == Map.of_pairs([(name("acme"), 3)])
  expect roll.meets_cap
}

test "members with no employer aren't one bloc" {
  expect roll_of("a b c d e@acme", cap: "1/3").weights() == "1 1 1 1 1"
}

test "a roll says when the cap can't be met" {
  roll = roll_of("a@acme b@acme c@acme d@bolt e@bolt", cap: "1/3")
  expect roll.weights() == "1/3 1/3 1/3 1/2 1/2" and not roll.meets_cap
}

test "weights stay exact when one vote has more parts than an Int can count" {
  var members = ""
  for size in 2..=40 {
    for at in 0..size { members += " m{size}-{at}@e{size}" }
  }

  roll = roll_of(members, cap: "1/100")
  expect roll.one_vote.to_u64() is none
  expect roll.as_votes(roll.seats[name("m37-0")].weight) == "1/37"
}

test "a weight is written as votes in lowest terms" (parts: u16) {
  roll = roll_of("a@acme b@acme c@acme d@acme e@bolt f@bolt g@bolt h", cap: "1/3")
  expect roll.one_vote == Nat.from_u64(12)
  (above, below) = (Int(parts) / Int(parts).gcd(12), 12 / Int(parts).gcd(12))
  expect roll.as_votes(Nat.from_u64(parts))
    == if below == 1 { "{above}" } else { "{above}/{below}" }
}

type Employer = acme | bolt | core | dyne

test "no employer's seats add up to more than the cap" (employers: List<Employer?>) {
  whole = each(2, 3, 4)
  var members = ""
  for at, employer in employers {
    members += if employer is some(known) { " m{at}@{known.name}" } else { " m{at}" }
  }

  roll = roll_of(members, cap: "1/{whole}")
  var held = Map<Name, Int>()
  for member, seat in roll.seats {
    parts = Int(seat.weight.to_u64() else panic("a small roll has small weights"))
    expect parts > 0
    held.get_or_insert(seat.employer else member, 0) += parts
  }

  expect roll.meets_cap == held.all((_, parts) => parts * whole <= held.values().sum())
  expect roll.meets_cap or held.size < whole
}

test "an employer can't leave the cap by a space or a character that nobody can see" {
  spelling = each("Acme  Corp", "Acme\u{a0}Corp", "Acme Corp\u{200b}", "\u{feff}Ac\u{ad}me Corp")
  employers = Map<Name, Name?>.of_pairs([
    (name("ann"), name("Acme Corp")),
    (name("bo"), name(spelling)),
    (name("cy"), none),
    (name("di"), none),
  ])

  expect Roll.new(employers, share("1/3")).capped.keys() == [name("acme corp")]
}
