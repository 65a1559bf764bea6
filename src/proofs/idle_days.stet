// What follows from the rules in members/idle_days.stet, and then the lemmas for both files'
// claims.
part of members

// A member is active exactly until their days without leave outnumber the bylaws', and their days
// left run up to then.
pub proof fn idles_only_without_leave(member: Member, rule: Inactivity, today: Date, ahead: Int) {
  require are_in_order(member.leaves), not member.has_lapsed, ahead >= 0

  spec days = time.days_between(member.idle_since, today) + ahead
  claim (member.days_left(rule, today) is some(days_left) and ahead <= days_left)
    == (member.idle_days_in(days) <= rule.idle_days)
}

// The day after their last active one isn't in a leave.
pub proof fn goes_idle_without_leave(
  member: Member,
  rule: Inactivity,
  today: Date,
  days_left: Size,
  ahead: Int,
) {
  require are_in_order(member.leaves), member.days_left(rule, today) == days_left, days_left < ahead
  claim member.days_without_leave(today, days_left) < member.days_without_leave(today, ahead)

  if ahead > days_left + 1 {
    goes_idle_without_leave(member, rule, today, days_left, ahead - 1)
  }
}

// The harm to rule out: the new rule leaves a member inactive on its first day, and the old one
// wouldn't have.
pub proof fn new_rule_keeps_voter(
  was: Member,
  now: Member,
  before: Bylaws,
  after: Bylaws,
  closed: Date,
  today: Date,
) {
  require are_in_order(was.leaves), now.leaves == was.leaves
  require follows_new_rule(was, now, before.inactivity, after.inactivity, closed)
  require before == after or time.days_between(closed, today) == 1
  claim if was.status(before, today) == :active { now.status(after, today) != :inactive }
}

// The harm to rule out: a leave that's still to come puts someone on a roll, or takes them off it.
pub proof fn leave_changes_no_earlier_status(
  was: Member,
  granted: Member,
  leave: Leave,
  bylaws: Bylaws,
  today: Date,
) {
  require has_one_more_leave(was, granted, leave), today < leave.from
  require are_in_order(was.leaves), are_in_order(granted.leaves)
  claim granted.status(bylaws, today) == was.status(bylaws, today)

  if bylaws.inactivity is some(rule) and not was.has_lapsed {
    idles_only_without_leave(was, rule, today, 0)
    idles_only_without_leave(granted, rule, today, 0)
    idles_alike(was, granted, leave, time.days_between(was.idle_since, today))
  }
}

// The first `count` leaves are over by `counted_to`, and there were this many idle days up to then.
spec fn Member.has_counted(self, count: Int, counted_to: Date, idle_days: Int) -> Bool {
  0 <= count <= @leaves.size
    and @idle_since <= counted_to
    and (every at in 0..count { @leaves[at].through <= counted_to })
    and @idle_days_in(time.days_between(@idle_since, counted_to)) == idle_days
}

proof fn still_has_counted(member: Member, at: Int, counted_to: Date, idle_days: Int) {
  require 0 <= at < member.leaves.size, counted_to < member.leaves[at].through

  spec leave = member.leaves[at]
  spec gap = max(time.days_between(counted_to, leave.from) - 1, 0)
  claim if are_in_order(member.leaves) and member.has_counted(at, counted_to, idle_days) {
    member.has_counted(at + 1, leave.through, idle_days + gap)
  }

  counted = time.days_between(member.idle_since, counted_to)
  counts_days_at_work(member, counted, counted + gap)
  skips_days_away(member, counted + gap, time.days_between(member.idle_since, leave.through))
}

proof fn counts_days_at_work(member: Member, after: Int, through: Int) {
  decreases max(through - after, 0)
  claim if 0 <= after <= through
      and every day in after + 1..through + 1 { not member.is_away_after(day) } {
    member.idle_days_in(through) == member.idle_days_in(after) + through - after
  }

  if after < through { counts_days_at_work(member, after, through - 1) }
}

proof fn skips_days_away(member: Member, after: Int, through: Int) {
  decreases max(through - after, 0)
  claim if after <= through and every day in after + 1..through + 1 { member.is_away_after(day) } {
    member.idle_days_in(through) == member.idle_days_in(after)
  }

  if after < through { skips_days_away(member, after, through - 1) }
}

proof fn idles_on_days_without_leave(member: Member, today: Date, days: Int) {
  spec so_far = time.days_between(member.idle_since, today)
  claim if so_far >= 0 and days >= 0 {
    member.idle_days_in(so_far + days)
      == member.idle_days_in(so_far) + member.days_without_leave(today, days)
  }

  if days > 0 { idles_on_days_without_leave(member, today, days - 1) }
}

proof fn idles_alike(was: Member, granted: Member, leave: Leave, days: Int) {
  require has_one_more_leave(was, granted, leave)
  require days < time.days_between(was.idle_since, leave.from)
  claim granted.idle_days_in(days) == was.idle_days_in(days)

  if days > 0 { idles_alike(was, granted, leave, days - 1) }
}
