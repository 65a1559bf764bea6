// Lemmas for the claims in members.stet.
part of members

// The first `count` leaves are over by `counted_to`, and there were this many idle days up to then.
spec fn Member.has_counted(self, count: Int, counted_to: Date, idle_days: Int) -> Bool {
  0 <= count <= @leaves.size
    and @idle_since <= counted_to
    and (every at in 0..count { @leaves[at].through <= counted_to })
    and @idle_days_in(time.days_between(@idle_since, counted_to)) == idle_days
}

proof fn counts_one_more_leave(member: Member, at: Int, counted_to: Date, idle_days: Int) {
  require 0 <= at < member.leaves.size, counted_to < member.leaves[at].through

  spec leave = member.leaves[at]
  spec gap = max(time.days_between(counted_to, leave.from) - 1, 0)
  claim if are_in_order(member.leaves) and member.has_counted(at, counted_to, idle_days) {
    member.has_counted(at + 1, leave.through, idle_days + gap)
  }

  counted = time.days_between(member.idle_since, counted_to)
  counts_days_at_work(member, counted, counted + gap)
  skips_days_away(member, counted + gap, time.days_between(member.idle_since, leave.through))
}

proof fn counts_days_at_work(member: Member, after: Int, through: Int) {
  decreases max(through - after, 0)
  claim if 0 <= after <= through
      and every day in after + 1..through + 1 { not member.is_away_after(day) } {
    member.idle_days_in(through) == member.idle_days_in(after) + through - after
  }

  if after < through { counts_days_at_work(member, after, through - 1) }
}

proof fn skips_days_away(member: Member, after: Int, through: Int) {
  decreases max(through - after, 0)
  claim if after <= through and every day in after + 1..through + 1 { member.is_away_after(day) } {
    member.idle_days_in(through) == member.idle_days_in(after)
  }

  if after < through { skips_days_away(member, after, through - 1) }
}

proof fn idles_alike(was: Member, granted: Member, leave: Leave, days: Int) {
  require has_one_more_leave(was, granted, leave)
  require days < time.days_between(was.idle_since, leave.from)
  claim granted.idle_days_in(days) == was.idle_days_in(days)

  if days > 0 { idles_alike(was, granted, leave, days - 1) }
}
