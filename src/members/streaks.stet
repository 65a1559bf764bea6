// A member's streak of missed votes, and their retirement.
part of members

pub type Attendance = not_on_roll | voted | excused | missed

pub fn Member.attendance(self, motion: Motion) -> Attendance {
  if not motion.roll.seats.has(@name) { return :not_on_roll }
  if motion.ballots.has(@name) { return :voted }
  if @has_leave(motion.opened, motion.closes) { :excused } else { :missed }
}

// Updates their streak of misses for a motion that has just closed, and retires them if it's too
// long. `has_voted_that_day` says whether they voted on any that counts as one vote with it.
pub fn Member.record_close(edit self, motion: Motion, has_voted_that_day: Bool = false) {
  spec is_covered = motion.bylaws.one_miss_per_day and has_voted_that_day
  spec is_counted = motion.bylaws.one_miss_per_day and old @missed_day == motion.opened

  // A single day of leave while the motion was open is enough to spare them.
  claim every day: Date {
    if motion.opened <= day <= motion.closes
        and (old @leaves).any(leave => leave.from <= day <= leave.through) {
      @misses <= old @misses and @retired_after == old @retired_after
    }
  }

  // Nobody is penalized for a vote that they took part in, or a motion that they couldn't vote on.
  claim if motion.ballots.has(@name) or is_covered or not motion.roll.seats.has(@name) {
    @misses <= old @misses and @retired_after == old @retired_after
  }

  claim if old @retired_after is none {
    @misses == match (old self).attendance(motion) {
      :voted => 0
      :missed => if is_covered { 0 } else if is_counted { old @misses } else { old @misses + 1 }
      :not_on_roll | :excused => old @misses
    }
  }

  // They're retired exactly when they miss it, and their streak is then at its number or past it.
  claim if old @retired_after is none {
    (@retired_after is not none)
      == ((old self).attendance(motion) == :missed and @misses >= motion.bylaws.misses_to_retire)
  }

  claim @standing() == (old self).next_standing((old self).standing(), motion, has_voted_that_day)
  claim if old @retired_after is not none { self == old self }
  claim self == Member {
    ..old self,
    misses: @misses,
    missed_day: @missed_day,
    retired_after: @retired_after,
  }

  if @retired_after is not none { return }
  is_shared = motion.bylaws.one_miss_per_day
  match @attendance(motion) {
    :voted => @misses = 0
    :missed if is_shared and has_voted_that_day => @misses = 0
    :missed => {
      if not is_shared or @missed_day != motion.opened { @misses += 1 }
      if is_shared { @missed_day = motion.opened }
      if @misses >= motion.bylaws.misses_to_retire { @retired_after = motion.closes }
    }
    :not_on_roll | :excused => {}
  }
}

// The rest defines terms for claims, and doesn't run.

pub spec data Standing { misses: Int, missed_day: Date?, retired_after: Date? }

pub spec fn Member.standing(self) -> Standing {
  Standing { misses: @misses, missed_day: @missed_day, retired_after: @retired_after }
}

// The rule on misses, apart from the code that follows it: where a member stands once one more
// motion has closed.
pub spec fn Member.next_standing(
  self,
  so_far: Standing,
  motion: Motion,
  has_voted_that_day: Bool,
) -> Standing {
  if so_far.retired_after is not none or not motion.roll.seats.has(@name) { return so_far }
  if motion.ballots.has(@name) { return Standing { ..so_far, misses: 0 } }
  if @leaves.any(leave => leave.from <= motion.closes and motion.opened <= leave.through) {
    return so_far
  }

  is_shared = motion.bylaws.one_miss_per_day
  if is_shared and has_voted_that_day { return Standing { ..so_far, misses: 0 } }
  misses = so_far.misses + if is_shared and so_far.missed_day == motion.opened { 0 } else { 1 }
  Standing {
    misses,
    missed_day: if is_shared { motion.opened } else { so_far.missed_day },
    retired_after: if misses >= motion.bylaws.misses_to_retire { motion.closes } else { none },
  }
}

// Where they stand once these motions have closed, in this order. `all` has every motion, since a
// ballot on one may count for another that closes before or after it.
pub spec fn Member.standing_after(self, closing: [Motion], all: [Motion]) -> Standing {
  claim result.misses >= 0
  claim if every other in closing { not other.roll.seats.has(@name) } { result == @standing() }

  motion = closing.last() else return @standing()
  so_far = @standing_after(closing[..closing.size - 1], all)
  @next_standing(so_far, motion, has_ballot_for(motion.opened, @name, all))
}
