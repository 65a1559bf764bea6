// Lemmas for the claims in members.stet.
part of members

// The first `count` leaves are over by `counted_to`, and there were this many idle days up to then.
spec fn Member.has_counted(self, count: Int, counted_to: Date, idle_days: Int) -> Bool {
  0 <= count <= @leaves.size
    and @idle_since <= counted_to
    and (every at in 0..count { @leaves[at].through <= counted_to })
    and @idle_days_in(time.days_between(@idle_since, counted_to)) == idle_days
}

proof fn counts_one_more_leave(member: Member, at: Int, counted_to: Date, idle_days: Int) {
  require 0 <= at < member.leaves.size, counted_to < member.leaves[at].through

  spec leave = member.leaves[at]
  spec gap = max(time.days_between(counted_to, leave.from) - 1, 0)
  claim if are_in_order(member.leaves) and member.has_counted(at, counted_to, idle_days) {
    member.has_counted(at + 1, leave.through, idle_days + gap)
  }

  counted = time.days_between(member.idle_since, counted_to)
  counts_days_at_work(member, counted, counted + gap)
  skips_days_away(member, counted + gap, time.days_between(member.idle_since, leave.through))
}

proof fn counts_days_at_work(member: Member, after: Int, through: Int) {
  decreases max(through - after, 0)
  claim if 0 <= after <= through
      and every day in after + 1..through + 1 { not member.is_away_after(day) } {
    member.idle_days_in(through) == member.idle_days_in(after) + through - after
  }

  if after < through { counts_days_at_work(member, after, through - 1) }
}

proof fn skips_days_away(member: Member, after: Int, through: Int) {
  decreases max(through - after, 0)
  claim if after <= through and every day in after + 1..through + 1 { member.is_away_after(day) } {
    member.idle_days_in(through) == member.idle_days_in(after)
  }

  if after < through { skips_days_away(member, after, through - 1) }
}

proof fn idles_on_days_without_leave(member: Member, today: Date, days: Int) {
  spec so_far = time.days_between(member.idle_since, today)
  claim if so_far >= 0 and days >= 0 {
    member.idle_days_in(so_far + days)
      == member.idle_days_in(so_far) + member.days_without_leave(today, days)
  }

  if days > 0 { idles_on_days_without_leave(member, today, days - 1) }
}

proof fn idles_alike(was: Member, granted: Member, leave: Leave, days: Int) {
  require has_one_more_leave(was, granted, leave)
  require days < time.days_between(was.idle_since, leave.from)
  claim granted.idle_days_in(days) == was.idle_days_in(days)

  if days > 0 { idles_alike(was, granted, leave, days - 1) }
}

// By induction: the streak is no longer with the leave, or else a ballot on one of the same day's
// motions is about to end it. A day's miss that's counted without the leave is counted with it too,
// unless that whole day is excused.
proof fn fares_no_worse(was: Member, granted: Member, leave: Leave, all: [Motion], count: Int) {
  require has_one_more_leave(was, granted, leave), open_day_by_day(all), 0 <= count <= all.size

  spec without = was.standing_after(all[..count], all)
  spec away = granted.standing_after(all[..count], all)
  claim if without.retired_after is none {
    away.retired_after is none
      and (away.misses <= without.misses or has_ballot_to_come(was.name, all, count))
      and every motion in all {
        if without.missed_day == motion.opened and away.missed_day != motion.opened {
          granted.has_leave(motion.opened, motion.closes)
        }
      }
  }

  if count > 0 {
    fares_no_worse(was, granted, leave, all, count - 1)
    motion = all[count - 1]
    has_voted = has_ballot_for(motion.opened, was.name, all)
    prove without == was.next_standing(was.standing_after(all[..count - 1], all), motion, has_voted)
    prove away
      == granted.next_standing(granted.standing_after(all[..count - 1], all), motion, has_voted)
    prove if was.has_leave(motion.opened, motion.closes) {
      granted.has_leave(motion.opened, motion.closes)
    }

    prove if has_ballot_to_come(was.name, all, count - 1) {
      motion.bylaws.one_miss_per_day and has_voted
    }

    ballot_ends_streak(granted, all, count)
  }
}

// Says whether they voted on the motion at `next`, or on a later one that counts as one vote with
// it.
spec fn has_ballot_to_come(name: Name, all: [Motion], next: Int) -> Bool {
  opaque
  0 <= next and any at in next..all.size {
    are_one_vote(all[next], all[at]) and all[at].ballots.has(name)
  }
}

proof fn ballot_ends_streak(member: Member, all: [Motion], count: Int) {
  require open_day_by_day(all), 0 < count <= all.size

  spec last = all[count - 1]
  spec now = member.standing_after(all[..count], all)
  claim if last.bylaws.one_miss_per_day and has_ballot_for(last.opened, member.name, all) {
    now.retired_after is not none or now.misses == 0 or has_ballot_to_come(member.name, all, count)
  }

  if count > 1 { ballot_ends_streak(member, all, count - 1) }
}
