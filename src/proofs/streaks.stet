// What follows from the rules in members/streaks.stet, and then the lemmas for those claims.
part of members

// Motions that count as one vote move a streak as a single motion would.
pub proof fn counts_as_one(member: Member, closing: [Motion], all: [Motion], day: Date) {
  require member.retired_after is none
  require every motion in closing { motion.bylaws.one_miss_per_day and motion.opened == day }

  spec now = member.standing_after(closing, all)
  spec has_voted = any motion in closing { member.attendance(motion) == :voted }
  spec has_missed = any motion in closing { member.attendance(motion) == :missed }
  claim now.misses <= member.misses + if now.missed_opening_day == day { 1 } else { 0 }
  claim if has_ballot_for(day, member.name, all) {
    now.retired_after is none
      and now.misses == if has_voted or has_missed { 0 } else { member.misses }
  }

  claim if not has_voted and not has_missed { now == member.standing() }
  claim if has_missed
      and not has_voted
      and not has_ballot_for(day, member.name, all)
      and member.missed_opening_day != day {
    now.misses == member.misses + 1 and now.missed_opening_day == day
  }

  if closing.size > 0 { counts_as_one(member, closing[..closing.size - 1], all, day) }
}

// The harm to rule out: an amendment changes whom earlier motions retire, by way of the motions
// that open once it's in force. Those open on a later day, and may have any bylaws, dates and
// ballots.
pub proof fn later_motions_change_no_standing(
  member: Member,
  closing: [Motion],
  earlier: [Motion],
  later: [Motion],
  in_force: Date,
) {
  require every motion in closing { motion.opened < in_force }
  require every motion in later { in_force <= motion.opened }
  claim member.standing_after(closing, earlier + later) == member.standing_after(closing, earlier)

  if closing.size > 0 {
    later_motions_change_no_standing(member, closing[..closing.size - 1], earlier, later, in_force)
  }
}

// The harm to rule out: a leave changes what the motions that close before it do to a streak.
pub proof fn leave_changes_no_earlier_miss(
  was: Member,
  granted: Member,
  leave: Leave,
  closing: [Motion],
  all: [Motion],
) {
  require has_one_more_leave(was, granted, leave)
  require every motion in closing { motion.closes < leave.from }
  claim granted.standing_after(closing, all) == was.standing_after(closing, all)

  if closing.size > 0 {
    leave_changes_no_earlier_miss(was, granted, leave, closing[..closing.size - 1], all)
  }
}

// The harm to rule out: once `count` of these motions have closed, a member is retired who wouldn't
// be if they'd had one leave fewer.
pub proof fn leave_retires_nobody_sooner(
  was: Member,
  granted: Member,
  leave: Leave,
  all: [Motion],
  count: Int,
) {
  require has_one_more_leave(was, granted, leave), open_day_by_day(all), 0 <= count <= all.size
  claim if was.standing_after(all[..count], all).retired_after is none {
    granted.standing_after(all[..count], all).retired_after is none
  }

  fares_no_worse(was, granted, leave, all, count)
}

// Closing the motions one at a time follows the rule for all of them together.
pub proof fn standing_follows_each_close(
  was: Member,
  now: Member,
  closing: [Motion],
  all: [Motion],
  count: Int,
) {
  require 0 <= count < closing.size, now.name == was.name, now.leaves == was.leaves
  require now.standing() == was.standing_after(closing[..count], all)
  claim now.standing_after([closing[count]], all) == was.standing_after(closing[..count + 1], all)
}

pub proof fn stays_retired(member: Member, closing: [Motion], all: [Motion], count: Int) {
  require 0 <= count <= closing.size
  claim if member.standing_after(closing[..count], all).retired_after is not none {
    member.standing_after(closing, all) == member.standing_after(closing[..count], all)
  }

  if count < closing.size {
    stays_retired(member, closing[..closing.size - 1], all, count)
  }
}

// By induction: the streak is no longer with the leave, or else a ballot on one of the same day's
// motions is about to end it. A day's miss that's counted without the leave is counted with it too,
// unless that whole day is excused.
proof fn fares_no_worse(was: Member, granted: Member, leave: Leave, all: [Motion], count: Int) {
  require has_one_more_leave(was, granted, leave), open_day_by_day(all), 0 <= count <= all.size

  spec without = was.standing_after(all[..count], all)
  spec away = granted.standing_after(all[..count], all)
  claim if without.retired_after is none {
    away.retired_after is none
      and (away.misses <= without.misses or has_ballot_to_come(was.name, all, count))
      and every motion in all {
        if without.missed_opening_day == motion.opened
            and away.missed_opening_day != motion.opened {
          granted.has_leave(motion.opened, motion.closes)
        }
      }
  }

  if count > 0 {
    fares_no_worse(was, granted, leave, all, count - 1)
    motion = all[count - 1]
    has_voted_that_day = has_ballot_for(motion.opened, was.name, all)
    prove without
      == was.next_standing(was.standing_after(all[..count - 1], all), motion, has_voted_that_day)
    prove away == granted.next_standing(
      granted.standing_after(all[..count - 1], all),
      motion,
      has_voted_that_day,
    )
    prove if was.has_leave(motion.opened, motion.closes) {
      granted.has_leave(motion.opened, motion.closes)
    }

    prove if has_ballot_to_come(was.name, all, count - 1) {
      motion.bylaws.one_miss_per_day and has_voted_that_day
    }

    ballot_ends_streak(granted, all, count)
  }
}

// Says whether they voted on the motion at `next`, or on a later one that counts as one vote with
// it.
spec fn has_ballot_to_come(name: Name, all: [Motion], next: Int) -> Bool {
  opaque
  0 <= next and any at in next..all.size {
    are_one_vote(all[next], all[at]) and all[at].ballots.has(name)
  }
}

proof fn ballot_ends_streak(member: Member, all: [Motion], count: Int) {
  require open_day_by_day(all), 0 < count <= all.size

  spec last = all[count - 1]
  spec now = member.standing_after(all[..count], all)
  claim if last.bylaws.one_miss_per_day and has_ballot_for(last.opened, member.name, all) {
    now.retired_after is not none or now.misses == 0 or has_ballot_to_come(member.name, all, count)
  }

  if count > 1 { ballot_ends_streak(member, all, count - 1) }
}
