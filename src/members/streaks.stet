// A member's streak of missed votes, and their retirement. Under `one_miss_per_day`, the motions
// that open on one day count as one vote, which is known by that opening day. A member "has voted
// that day" if they have a ballot on any of those motions, whenever they cast it.
part of members

pub type Attendance = not_on_roll | voted | excused | missed

pub fn Member.attendance(self, motion: Motion) -> Attendance {
  if not motion.roll.seats.has(@name) { return :not_on_roll }
  if motion.ballots.has(@name) { return :voted }
  if @has_leave(motion.opened, motion.closes) { :excused } else { :missed }
}

// The opening days in whose one vote each person has taken part. It saves searching a day's motions
// again for each of them.
pub type OpeningDaysVoted { by_person: Map<Name, Set<Date>> = Map() }

pub fn OpeningDaysVoted.new() -> OpeningDaysVoted { OpeningDaysVoted {} }

pub fn OpeningDaysVoted.record_ballot(edit self, name: Name, motion: Motion) {
  if motion.bylaws.one_miss_per_day { @by_person.get_or_insert(name, Set()).add(motion.opened) }
}

pub fn OpeningDaysVoted.has(self, name: Name, opening_day: Date) -> Bool {
  @by_person.get(name) is some(days) and days.has(opening_day)
}

pub fn OpeningDaysVoted.has_voted_that_day(self, name: Name, motion: Motion) -> Bool {
  motion.bylaws.one_miss_per_day and @has(name, motion.opened)
}

// A member's streak, apart from the member, so that the warnings can look ahead with it.
pub data MissCount { misses: Size, missed_opening_day: Date? }

pub fn MissCount.of(member: Member) -> MissCount {
  MissCount { misses: member.misses, missed_opening_day: member.missed_opening_day }
}

// Moves the streak past one motion, and says whether that one retires the member.
pub fn MissCount.record(
  edit self,
  motion: Motion,
  attendance: Attendance,
  has_voted_that_day: Bool,
) -> Bool {
  match attendance {
    :not_on_roll | :excused => return false
    :missed if not motion.bylaws.one_miss_per_day => @misses += 1
    :missed if not has_voted_that_day => {
      if @missed_opening_day != motion.opened { @misses += 1 }
      @missed_opening_day = motion.opened
    }
    :missed | :voted => @misses = 0
  }

  @misses >= motion.bylaws.misses_to_retire
}

// Updates their streak for a motion that has just closed, and retires them if it's too long.
pub fn Member.record_close(edit self, motion: Motion, has_voted_that_day: Bool = false) {
  spec one_miss_per_day = motion.bylaws.one_miss_per_day

  // A single day of leave while the motion was open is enough to spare them.
  claim every day: Date {
    if motion.opened <= day <= motion.closes
        and (old @leaves).any(leave => leave.from <= day <= leave.through) {
      @misses <= old @misses and @retired_after == old @retired_after
    }
  }

  // Nobody is penalized for a vote that they took part in, or a motion that they couldn't vote on.
  claim if motion.ballots.has(@name)
      or (one_miss_per_day and has_voted_that_day)
      or not motion.roll.seats.has(@name) {
    @misses <= old @misses and @retired_after == old @retired_after
  }

  claim if old @retired_after is none {
    @misses == match (old self).attendance(motion) {
      :voted => 0
      :missed if one_miss_per_day and has_voted_that_day => 0
      :missed if one_miss_per_day and old @missed_opening_day == motion.opened => old @misses
      :missed => old @misses + 1
      :not_on_roll | :excused => old @misses
    }
  }

  // They're retired exactly when they miss it, and their streak is then at its number or past it.
  claim if old @retired_after is none {
    (@retired_after is not none)
      == ((old self).attendance(motion) == :missed and @misses >= motion.bylaws.misses_to_retire)
  }

  claim @standing() == (old self).next_standing((old self).standing(), motion, has_voted_that_day)
  claim if old @retired_after is not none { self == old self }
  claim self == Member {
    ..old self,
    misses: @misses,
    missed_opening_day: @missed_opening_day,
    retired_after: @retired_after,
  }

  if @retired_after is not none { return }
  var count = MissCount.of(self)
  if count.record(motion, @attendance(motion), has_voted_that_day) {
    @retired_after = motion.closes
  }

  @misses = count.misses
  @missed_opening_day = count.missed_opening_day
}

// The rest defines terms for claims, and doesn't run.

pub spec data Standing { misses: Int, missed_opening_day: Date?, retired_after: Date? }

pub spec fn Member.standing(self) -> Standing {
  Standing {
    misses: @misses,
    missed_opening_day: @missed_opening_day,
    retired_after: @retired_after,
  }
}

// The rule on misses, apart from the code that follows it: where a member stands once one more
// motion has closed.
pub spec fn Member.next_standing(
  self,
  so_far: Standing,
  motion: Motion,
  has_voted_that_day: Bool,
) -> Standing {
  if so_far.retired_after is not none or not motion.roll.seats.has(@name) { return so_far }
  if motion.ballots.has(@name) { return Standing { ..so_far, misses: 0 } }
  if @leaves.any(leave => leave.from <= motion.closes and motion.opened <= leave.through) {
    return so_far
  }

  one_miss_per_day = motion.bylaws.one_miss_per_day
  if one_miss_per_day and has_voted_that_day { return Standing { ..so_far, misses: 0 } }
  misses = so_far.misses
    + if one_miss_per_day and so_far.missed_opening_day == motion.opened { 0 } else { 1 }
  Standing {
    misses,
    missed_opening_day: if one_miss_per_day { motion.opened } else { so_far.missed_opening_day },
    retired_after: if misses >= motion.bylaws.misses_to_retire { motion.closes } else { none },
  }
}

// Where they stand once these motions have closed, in this order. `all` has every motion, since a
// ballot on one may count for another that closes before or after it.
pub spec fn Member.standing_after(self, closing: [Motion], all: [Motion]) -> Standing {
  claim result.misses >= 0
  claim if every other in closing { not other.roll.seats.has(@name) } { result == @standing() }

  motion = closing.last() else return @standing()
  so_far = @standing_after(closing[..closing.size - 1], all)
  @next_standing(so_far, motion, has_ballot_for(motion.opened, @name, all))
}
