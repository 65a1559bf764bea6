// Lemmas for the claims in warnings.stet.
part of warnings

// With no more ballots, the open motions retire a member if and only if one is a last chance.
proof fn retires_at_a_last_chance(member: Member, open: [Motion], all: [Motion]) {
  require member.retired_after is none
  claim is_retired_at_a_last_chance(member, open, all, open.size)

  // This follows the open motions one at a time.
  retires_so_far(member, open, all, open.size)
}

spec fn is_retired_at_a_last_chance(
  member: Member,
  open: [Motion],
  all: [Motion],
  count: Int,
) -> Bool {
  standing = member.standing_after(open[..count], all)
  if standing.retired_after is some(closes) {
    any at in 0..count {
      is_last_chance(member, open, all, at) and open[at].closes == closes
    }
  } else {
    outlook_if_heeded(member, open[..count], all) == Outlook {
      misses: standing.misses,
      missed_opening_day: standing.missed_opening_day,
      warned_opening_day: none,
    } and every at in 0..count { not is_last_chance(member, open, all, at) }
  }
}

// By induction: up to the first last chance, the real streak and the heeded one are the same.
proof fn retires_so_far(member: Member, open: [Motion], all: [Motion], count: Int) {
  require member.retired_after is none, 0 <= count <= open.size
  claim is_retired_at_a_last_chance(member, open, all, count)

  if count > 0 { retires_so_far(member, open, all, count - 1) }
}

spec fn is_heeded(name: Name, motion: Motion, all: [Motion]) -> Bool {
  if motion.bylaws.one_miss_per_day {
    has_ballot_for(motion.opened, name, all)
  } else {
    motion.ballots.has(name)
  }
}

// More ballots than were asked for can only shorten the streak.
proof fn stays_if_heeded(
  member: Member,
  open: [Motion],
  all_now: [Motion],
  closing: [Motion],
  all: [Motion],
  count: Int,
) {
  require member.retired_after is none, 0 <= count <= open.size, closing.size == open.size
  require every motion in closing {
    if motion.ballots.has(member.name) { is_heeded(member.name, motion, all) }
  }

  require every day: Date {
    if has_ballot_for(day, member.name, all_now) { has_ballot_for(day, member.name, all) }
  }

  require every at in 0..open.size {
    is_continued(open[at], closing[at])
      and if is_last_chance(member, open, all_now, at) { is_heeded(member.name, closing[at], all) }
  }

  spec standing = member.standing_after(closing[..count], all)
  spec outlook = outlook_if_heeded(member, open[..count], all_now)
  claim standing.retired_after is none
  claim 0 <= standing.misses <= outlook.misses
  claim if outlook.warned_opening_day is some(day) { has_ballot_for(day, member.name, all) }
  claim if outlook.missed_opening_day is some(day) {
    standing.missed_opening_day == day or has_ballot_for(day, member.name, all)
  }

  if count > 0 {
    stays_if_heeded(member, open, all_now, closing, all, count - 1)
  }
}
