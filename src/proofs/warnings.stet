// Lemmas for the claims in warnings.stet.
part of warnings

// With no more ballots, the open motions retire a member if and only if one is a last chance.
proof fn retires_at_a_last_chance(member: Member, open: [Motion]) {
  require member.retired_after is none
  claim is_retired_at_a_last_chance(member, open, open.size)

  // This follows the open motions one at a time.
  retires_so_far(member, open, open.size)
}

spec fn is_retired_at_a_last_chance(member: Member, open: [Motion], count: Int) -> Bool {
  standing = member.standing_after(open[..count], open)
  if standing.retired_after is some(closes) {
    any at in 0..count {
      is_last_chance(member, open, at) and open[at].closes == closes
    }
  } else {
    standing.misses == streak_if_heeded(member, open[..count])
      and every at in 0..count { not is_last_chance(member, open, at) }
  }
}

// By induction: up to the first last chance, the real streak and the heeded one are the same.
proof fn retires_so_far(member: Member, open: [Motion], count: Int) {
  require member.retired_after is none, 0 <= count <= open.size
  claim is_retired_at_a_last_chance(member, open, count)

  if count > 0 { retires_so_far(member, open, count - 1) }
}

// More ballots than were asked for can only shorten the streak.
proof fn stays_if_heeded(member: Member, open: [Motion], closing: [Motion], count: Int) {
  require member.retired_after is none, 0 <= count <= open.size, closing.size == open.size
  require every at in 0..open.size {
    is_continued(open[at], closing[at])
      and if is_last_chance(member, open, at) { closing[at].ballots.has(member.name) }
  }

  spec standing = member.standing_after(closing[..count], closing)
  claim standing.retired_after is none
  claim 0 <= standing.misses <= streak_if_heeded(member, open[..count])

  if count > 0 { stays_if_heeded(member, open, closing, count - 1) }
}
