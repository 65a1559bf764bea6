// One member's standing: their leaves, their missed votes and how long they've been idle.
part proofs/members

import time { Date }
import ./bylaws { Bylaws, Inactivity }
import ./motions { Motion, are_one_vote, has_ballot_for, open_day_by_day }
import ./names { Name }

// Both days are part of the leave.
pub data Leave { from: Date, through: Date }

// No leave ends before it begins, or begins before one that's ahead of it in the list.
pub spec fn are_in_order(leaves: [Leave]) -> Bool {
  (every leave in leaves { leave.from <= leave.through }) and every later in 0..leaves.size {
    every earlier in 0..later { leaves[earlier].from <= leaves[later].from }
  }
}

// Leaves are approved in any order, but idle days are counted by going through them as they begin.
pub fn insert_leave(edit leaves: List<Leave>, leave: Leave) {
  claim is_permutation(leaves, old leaves + [leave])
  claim if are_in_order(old leaves) and leave.from <= leave.through { are_in_order(leaves) }

  leaves.insert(leaves.partition_point(other => other.from <= leave.from), leave)
}

pub type Member {
  pub readonly name: Name,
  pub employer: Name?,
  // The latest day on which they joined, contributed or had an amendment restart their idle days.
  pub idle_since: Date,
  // They were inactive when an amendment changed `idle_days`, and stay so even if it grew.
  pub readonly has_lapsed: Bool = false,
  // In order of their first days, which may be still to come. They may overlap.
  pub leaves: List<Leave> = [],
  // Missed votes in a row, among the motions that have closed.
  pub readonly misses: Size = 0,
  // The latest opening day whose one miss has been counted, under `one_miss_per_day`.
  pub readonly missed_day: Date? = none,
  // The closing day of the motion that retired them.
  pub readonly retired_after: Date? = none,
}
  // No bylaws allow a streak that long.
  claim @retired_after is not none or @misses < u32.max_value()

pub fn Member.new(take name: Name, take employer: Name?, joined: Date) -> Member {
  Member { name, employer, idle_since: joined }
}

// An inactive member gets their vote back by contributing. A retired one needs a new nomination.
pub type Status = active | inactive | retired

pub fn Member.status(self, bylaws: Bylaws, today: Date) -> Status {
  if @retired_after is not none { return :retired }
  if bylaws.inactivity is some(rule) and @days_left(rule, today) < 0 { :inactive } else { :active }
}

// Returns how many days after today they stay active if they don't contribute. It's negative if
// they're already inactive. Days on leave aren't idle days.
pub fn Member.days_left(self, rule: Inactivity, today: Date) -> Int {
  if @has_lapsed {
    -1
  } else {
    @days_allowed(rule.idle_days) - time.days_between(@idle_since, today)
  }
}

// Says whether fewer than `warning_days` of an active member's days left are outside their leaves.
pub fn Member.is_going_idle(self, rule: Inactivity, today: Date) -> Bool {
  spec days_left = @days_left(rule, today)
  claim if are_in_order(@leaves) and @idle_since <= today and days_left >= 0 {
    result == (@days_without_leave(today, days_left) < rule.warning_days)
  }

  proof idles_on_days_without_leave(self, today, days_left)
  if rule.warning_days > rule.idle_days { return true }
  time.days_between(@idle_since, today) > @days_allowed(rule.idle_days - rule.warning_days)
}

pub fn Member.restart_idle_days(edit self, day: Date) {
  @idle_since = day
  @has_lapsed = false
}

// The rule on what becomes of a member's idle days when the bylaws' rule goes from `before` to
// `after`, by a motion whose last day was `closed`.
pub spec fn follows_new_rule(
  was: Member,
  now: Member,
  before: Inactivity?,
  after: Inactivity?,
  closed: Date,
) -> Bool {
  if after?.idle_days == before?.idle_days {
    (now.idle_since, now.has_lapsed) == (was.idle_since, was.has_lapsed)
  } else if after is none {
    now.idle_since == was.idle_since and not now.has_lapsed
  } else if before is some(rule) and was.days_left(rule, closed) < 0 {
    now.idle_since == was.idle_since and now.has_lapsed
  } else {
    time.days_between(closed, now.idle_since) == 1 and not now.has_lapsed
  }
}

// Carries their idle days over an amendment that has just closed, and passed.
pub fn Member.record_amendment(edit self, before: Inactivity?, after: Inactivity?, closed: Date) {
  claim follows_new_rule(old self, self, before, after, closed)
  claim self == Member { ..old self, idle_since: @idle_since, has_lapsed: @has_lapsed }

  if after?.idle_days == before?.idle_days { return }
  if after is none {
    @has_lapsed = false
  } else if before is some(rule) and @days_left(rule, closed) < 0 {
    @has_lapsed = true
  } else {
    @restart_idle_days(closed.plus_days(1) else panic("today is later than the closing day"))
  }
}

// Says whether they're on leave on the day that's this many days after `idle_since`.
pub spec fn Member.is_away_after(self, days: Int) -> Bool {
  any leave in @leaves {
    time.days_between(@idle_since, leave.from) <= days
      and days <= time.days_between(@idle_since, leave.through)
  }
}

// The rule on idleness, a day at a time: how many of this many days after `idle_since` they're not
// on leave.
pub spec fn Member.idle_days_in(self, days: Int) -> Int {
  if days <= 0 { return 0 }
  @idle_days_in(days - 1) + if @is_away_after(days) { 0 } else { 1 }
}

// How many of this many days after `today` aren't in any of their leaves.
pub spec fn Member.days_without_leave(self, today: Date, days: Int) -> Int {
  claim 0 <= result <= max(days, 0)

  if days <= 0 { return 0 }
  is_away = @is_away_after(time.days_between(@idle_since, today) + days)
  @days_without_leave(today, days - 1) + if is_away { 0 } else { 1 }
}

// Returns how many days after `idle_since` they can go without having more than `limit` idle days.
fn Member.days_allowed(self, limit: u32) -> Int {
  spec is_in_order = every leave in @leaves { leave.from <= leave.through }
  claim if is_in_order { result >= limit }
  claim if every leave in @leaves { leave.through <= @idle_since } { result == limit }
  claim if are_in_order(@leaves) {
    @idle_days_in(result) == limit and not @is_away_after(result + 1)
  }

  var counted_to = @idle_since, allowance = Int(limit)
  for at, leave in @leaves {
    invariant if are_in_order(@leaves) { @has_counted(at, counted_to, limit - allowance) }
    invariant allowance >= 0

    if leave.through <= counted_to { continue }
    idle_days = max(time.days_between(counted_to, leave.from) - 1, 0)
    if idle_days > allowance { break }  // They're inactive before this leave begins.
    proof counts_one_more_leave(self, at, counted_to, limit - allowance)
    allowance -= idle_days
    counted_to = leave.through
  }

  spec counted = time.days_between(@idle_since, counted_to)
  proof counts_days_at_work(self, counted, counted + allowance)
  time.days_between(@idle_since, counted_to) + allowance
}

// Nobody loses their vote before the bylaws' days are up, and only a leave lets them keep it
// longer.
pub proof fn idles_on_time(member: Member, bylaws: Bylaws, today: Date) {
  require member.retired_after is none, not member.has_lapsed
  require every leave in member.leaves { leave.from <= leave.through }

  spec is_overdue =
    bylaws.inactivity is some(rule) and time.days_between(member.idle_since, today) > rule.idle_days
  claim if not is_overdue { member.status(bylaws, today) == :active }
  claim if is_overdue and every leave in member.leaves { leave.through <= member.idle_since } {
    member.status(bylaws, today) == :inactive
  }
}

// A member is active exactly until their days without leave outnumber the bylaws', and their days
// left run up to then.
pub proof fn idles_only_without_leave(member: Member, rule: Inactivity, today: Date, ahead: Int) {
  require are_in_order(member.leaves), not member.has_lapsed

  spec days = time.days_between(member.idle_since, today) + ahead
  claim (ahead <= member.days_left(rule, today)) == (member.idle_days_in(days) <= rule.idle_days)
}

// The day after their last active one isn't in a leave.
pub proof fn goes_idle_without_leave(member: Member, rule: Inactivity, today: Date, ahead: Int) {
  spec days_left = member.days_left(rule, today)

  require are_in_order(member.leaves), 0 <= days_left < ahead

  claim member.days_without_leave(today, days_left) < member.days_without_leave(today, ahead)

  if ahead > days_left + 1 { goes_idle_without_leave(member, rule, today, ahead - 1) }
}

// The harm to rule out: the new rule leaves a member inactive on its first day, and the old one
// wouldn't have.
pub proof fn new_rule_keeps_voter(
  was: Member,
  now: Member,
  before: Bylaws,
  after: Bylaws,
  closed: Date,
  today: Date,
) {
  require are_in_order(was.leaves), now.leaves == was.leaves
  require follows_new_rule(was, now, before.inactivity, after.inactivity, closed)
  require before == after or time.days_between(closed, today) == 1
  claim if was.status(before, today) == :active { now.status(after, today) != :inactive }
}

// Says whether `granted` is the same member as `was`, with one more leave.
pub spec fn has_one_more_leave(was: Member, granted: Member, leave: Leave) -> Bool {
  granted == Member { ..was, leaves: granted.leaves }
    and is_permutation(granted.leaves, was.leaves + [leave])
}

// The harm to rule out: a leave that's still to come puts someone on a roll, or takes them off it.
pub proof fn leave_changes_no_earlier_status(
  was: Member,
  granted: Member,
  leave: Leave,
  bylaws: Bylaws,
  today: Date,
) {
  require has_one_more_leave(was, granted, leave), today < leave.from
  require are_in_order(was.leaves), are_in_order(granted.leaves)
  claim granted.status(bylaws, today) == was.status(bylaws, today)

  if bylaws.inactivity is some(rule) and not was.has_lapsed {
    idles_only_without_leave(was, rule, today, 0)
    idles_only_without_leave(granted, rule, today, 0)
    idles_alike(was, granted, leave, time.days_between(was.idle_since, today))
  }
}

// Nor does it change what the motions that close before it do to their streak.
pub proof fn leave_changes_no_earlier_miss(
  was: Member,
  granted: Member,
  leave: Leave,
  closing: [Motion],
  all: [Motion],
) {
  require has_one_more_leave(was, granted, leave)
  require every motion in closing { motion.closes < leave.from }
  claim granted.standing_after(closing, all) == was.standing_after(closing, all)

  if closing.size > 0 {
    leave_changes_no_earlier_miss(was, granted, leave, closing[..closing.size - 1], all)
  }
}

// The harm to rule out: once `count` of these motions have closed, a member is retired who wouldn't
// be if they'd had one leave fewer.
pub proof fn leave_retires_nobody_sooner(
  was: Member,
  granted: Member,
  leave: Leave,
  all: [Motion],
  count: Int,
) {
  require has_one_more_leave(was, granted, leave), open_day_by_day(all), 0 <= count <= all.size
  claim if was.standing_after(all[..count], all).retired_after is none {
    granted.standing_after(all[..count], all).retired_after is none
  }

  fares_no_worse(was, granted, leave, all, count)
}

// Says whether they're on leave for at least one of these days.
pub fn Member.has_leave(self, first: Date, last: Date) -> Bool {
  @leaves.any(leave => leave.from <= last and first <= leave.through)
}

pub type Attendance = not_on_roll | voted | excused | missed

pub fn Member.attendance(self, motion: Motion) -> Attendance {
  if not motion.roll.seats.has(@name) { return :not_on_roll }
  if motion.ballots.has(@name) { return :voted }
  if @has_leave(motion.opened, motion.closes) { :excused } else { :missed }
}

pub spec data Standing { misses: Int, missed_day: Date?, retired_after: Date? }

pub spec fn Member.standing(self) -> Standing {
  Standing { misses: @misses, missed_day: @missed_day, retired_after: @retired_after }
}

// The rule on misses, apart from the code that follows it: where a member stands once one more
// motion has closed.
pub spec fn Member.next_standing(
  self,
  so_far: Standing,
  motion: Motion,
  has_voted_that_day: Bool,
) -> Standing {
  if so_far.retired_after is not none or not motion.roll.seats.has(@name) { return so_far }
  if motion.ballots.has(@name) { return Standing { ..so_far, misses: 0 } }
  if @leaves.any(leave => leave.from <= motion.closes and motion.opened <= leave.through) {
    return so_far
  }

  is_shared = motion.bylaws.one_miss_per_day
  if is_shared and has_voted_that_day { return Standing { ..so_far, misses: 0 } }
  misses = so_far.misses + if is_shared and so_far.missed_day == motion.opened { 0 } else { 1 }
  Standing {
    misses,
    missed_day: if is_shared { motion.opened } else { so_far.missed_day },
    retired_after: if misses >= motion.bylaws.misses_to_retire { motion.closes } else { none },
  }
}

// Where they stand once these motions have closed, in this order. `all` has every motion, since a
// ballot on one may count for another that closes before or after it.
pub spec fn Member.standing_after(self, closing: [Motion], all: [Motion]) -> Standing {
  claim result.misses >= 0
  claim if every other in closing { not other.roll.seats.has(@name) } { result == @standing() }

  motion = closing.last() else return @standing()
  so_far = @standing_after(closing[..closing.size - 1], all)
  @next_standing(so_far, motion, has_ballot_for(motion.opened, @name, all))
}

// Closing the motions one at a time follows the rule for all of them together.
pub proof fn closes_one_more(
  was: Member,
  now: Member,
  closing: [Motion],
  all: [Motion],
  count: Int,
) {
  require 0 <= count < closing.size, now.name == was.name, now.leaves == was.leaves
  require now.standing() == was.standing_after(closing[..count], all)
  claim now.standing_after([closing[count]], all) == was.standing_after(closing[..count + 1], all)
}

// Motions that count as one vote move a streak as a single motion would.
pub proof fn counts_as_one(member: Member, closing: [Motion], all: [Motion], day: Date) {
  require member.retired_after is none
  require every motion in closing { motion.bylaws.one_miss_per_day and motion.opened == day }

  spec now = member.standing_after(closing, all)
  spec has_voted = any motion in closing { member.attendance(motion) == :voted }
  spec has_missed = any motion in closing { member.attendance(motion) == :missed }
  claim now.misses <= member.misses + if now.missed_day == day { 1 } else { 0 }
  claim if has_ballot_for(day, member.name, all) {
    now.retired_after is none
      and now.misses == if has_voted or has_missed { 0 } else { member.misses }
  }

  claim if not has_voted and not has_missed { now == member.standing() }
  claim if has_missed
      and not has_voted
      and not has_ballot_for(day, member.name, all)
      and member.missed_day != day {
    now.misses == member.misses + 1 and now.missed_day == day
  }

  if closing.size > 0 { counts_as_one(member, closing[..closing.size - 1], all, day) }
}

// The harm to rule out: an amendment changes whom earlier motions retire, by way of the motions
// that open once it's in force. Those open on a later day, and may have any bylaws, dates and
// ballots.
pub proof fn later_motions_change_no_standing(
  member: Member,
  closing: [Motion],
  earlier: [Motion],
  later: [Motion],
  in_force: Date,
) {
  require every motion in closing { motion.opened < in_force }
  require every motion in later { in_force <= motion.opened }
  claim member.standing_after(closing, earlier + later) == member.standing_after(closing, earlier)

  if closing.size > 0 {
    later_motions_change_no_standing(member, closing[..closing.size - 1], earlier, later, in_force)
  }
}

pub proof fn stays_retired(member: Member, closing: [Motion], all: [Motion], count: Int) {
  require 0 <= count <= closing.size
  claim if member.standing_after(closing[..count], all).retired_after is not none {
    member.standing_after(closing, all) == member.standing_after(closing[..count], all)
  }

  if count < closing.size {
    stays_retired(member, closing[..closing.size - 1], all, count)
  }
}

// Updates their streak of misses for a motion that has just closed, and retires them if it's too
// long. `has_voted_that_day` says whether they voted on any that counts as one vote with it.
pub fn Member.record_close(edit self, motion: Motion, has_voted_that_day: Bool = false) {
  spec is_covered = motion.bylaws.one_miss_per_day and has_voted_that_day
  spec is_counted = motion.bylaws.one_miss_per_day and old @missed_day == motion.opened

  // A single day of leave while the motion was open is enough to spare them.
  claim every day: Date {
    if motion.opened <= day <= motion.closes
        and (old @leaves).any(leave => leave.from <= day <= leave.through) {
      @misses <= old @misses and @retired_after == old @retired_after
    }
  }

  // Nobody is penalized for a vote that they took part in, or a motion that they couldn't vote on.
  claim if motion.ballots.has(@name) or is_covered or not motion.roll.seats.has(@name) {
    @misses <= old @misses and @retired_after == old @retired_after
  }

  claim if old @retired_after is none {
    @misses == match (old self).attendance(motion) {
      :voted => 0
      :missed => if is_covered { 0 } else if is_counted { old @misses } else { old @misses + 1 }
      :not_on_roll | :excused => old @misses
    }
  }

  // They're retired exactly when they miss it, and their streak is then at its number or past it.
  claim if old @retired_after is none {
    (@retired_after is not none)
      == ((old self).attendance(motion) == :missed and @misses >= motion.bylaws.misses_to_retire)
  }

  claim @standing() == (old self).next_standing((old self).standing(), motion, has_voted_that_day)
  claim if old @retired_after is not none { self == old self }
  claim self == Member {
    ..old self,
    misses: @misses,
    missed_day: @missed_day,
    retired_after: @retired_after,
  }

  if @retired_after is not none { return }
  is_shared = motion.bylaws.one_miss_per_day
  match @attendance(motion) {
    :voted => @misses = 0
    :missed if is_shared and has_voted_that_day => @misses = 0
    :missed => {
      if not is_shared or @missed_day != motion.opened { @misses += 1 }
      if is_shared { @missed_day = motion.opened }
      if @misses >= motion.bylaws.misses_to_retire { @retired_after = motion.closes }
    }
    :not_on_roll | :excused => {}
  }
}
