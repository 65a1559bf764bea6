// Finds the members who are close to losing active status.
part proofs/warnings

import json { Json }
import time { Date }
import ./foundation { Foundation }
import ./members { Member, MissCount }
import ./motions { Motion, are_one_vote, has_ballot_for, open_day_by_day }
import ./names { Name }

pub data Warning { member: Name, risk: Risk }

pub type Risk = must_vote(Deadline) | missing_votes(Streak) | going_idle(Countdown)

pub Risk is Json { tag = :member("type") }

// The member retires when this open motion closes, unless they vote. If they have several
// deadlines, each takes it that they met the ones before.
pub data Deadline { motion: Name, closes: Date }

pub data Streak { misses: Size, misses_to_retire: u32 }

// With 0 days left, today is the member's last active day.
pub data Countdown { days_left: Size }

// The day after which the open motions would retire a member, if no more ballots came in.
pub spec fn would_retire(foundation: Foundation, member: Member) -> Date? {
  member.standing_after(foundation.open_motions(), foundation.all_motions()).retired_after
}

// A member's streak, and the latest opening days whose one vote they've missed and had to vote in.
pub spec data Outlook { misses: Int, missed_opening_day: Date?, warned_opening_day: Date? }

// What missing one more motion would make their streak.
pub spec fn Outlook.streak_after(self, name: Name, motion: Motion, all: [Motion]) -> Int {
  if not motion.bylaws.one_miss_per_day { return @misses + 1 }
  if @warned_opening_day == motion.opened or has_ballot_for(motion.opened, name, all) { return 0 }
  if @missed_opening_day == motion.opened { @misses } else { @misses + 1 }
}

// A member's outlook after these motions, if they vote only where a miss would retire them.
pub spec fn outlook_if_heeded(member: Member, closing: [Motion], all: [Motion]) -> Outlook {
  claim result.misses >= 0

  motion = closing.last() else return Outlook {
    misses: member.misses,
    missed_opening_day: member.missed_opening_day,
    warned_opening_day: none,
  }

  so_far = outlook_if_heeded(member, closing[..closing.size - 1], all)
  match member.attendance(motion) {
    :voted => Outlook { ..so_far, misses: 0 }
    :missed => {
      misses = so_far.streak_after(member.name, motion, all)
      must_vote = misses >= motion.bylaws.misses_to_retire
      one_miss_per_day = motion.bylaws.one_miss_per_day
      Outlook {
        misses: if must_vote { 0 } else { misses },
        missed_opening_day: if one_miss_per_day and misses > 0 {
          motion.opened
        } else {
          so_far.missed_opening_day
        },
        warned_opening_day: if one_miss_per_day and must_vote {
          motion.opened
        } else {
          so_far.warned_opening_day
        },
      }
    }
    :not_on_roll | :excused => so_far
  }
}

// Says whether missing `open[at]` would retire a member who has met their earlier deadlines.
pub spec fn is_last_chance(member: Member, open: [Motion], all: [Motion], at: Int) -> Bool {
  0 <= at < open.size
    and member.attendance(open[at]) == :missed
    and outlook_if_heeded(member, open[..at], all).streak_after(member.name, open[at], all)
      >= open[at].bylaws.misses_to_retire
}

// Which motion a warning about `open[at]` names: the last that they'd miss of those that count as
// one vote with it.
pub spec fn named_for(member: Member, open: [Motion], at: Int) -> Int {
  require 0 <= at < open.size
  claim 0 <= result < open.size
  claim if open_day_by_day(open) { open[result].closes == open[at].closes }
  claim result == at
    or (are_one_vote(open[at], open[result]) and member.attendance(open[result]) == :missed)

  open.find_last_where(other => {
    are_one_vote(open[at], other) and member.attendance(other) == :missed
  }) else at
}

// Says whether a warning of this risk is called for, and has its facts right.
pub spec fn is_due(foundation: Foundation, member: Member, risk: Risk) -> Bool {
  bylaws = foundation.bylaws
  member.retired_after is none and match risk {
    :must_vote(deadline) => any at in 0..foundation.open.size {
      is_last_chance(member, foundation.open_motions(), foundation.all_motions(), at)
        and deadline.motion == foundation.open[named_for(member, foundation.open_motions(), at)]
        and deadline.closes == foundation.open_motions()[at].closes
    }
    :missing_votes(streak) => would_retire(foundation, member) is none
      and streak.misses == member.misses
      and streak.misses_to_retire == max(bylaws.misses_to_retire, member.misses + 1)
      and member.misses > 0
      and member.misses + bylaws.warning_misses >= streak.misses_to_retire
      and every motion in foundation.open_motions() { not motion.ballots.has(member.name) }
    :going_idle(countdown) => bylaws.inactivity is some(rule)
      and member.days_left(rule, foundation.today) == countdown.days_left
      and member.days_without_leave(foundation.today, countdown.days_left) < rule.warning_days
  }
}

pub spec fn has_all_due(
  found: [Warning],
  foundation: Foundation,
  name: Name,
  member: Member,
) -> Bool {
  every risk: Risk {
    if is_due(foundation, member, risk) { found.has(Warning { member: name, risk }) }
  }
}

// A member can be warned about both their votes and their contributions.
pub fn warnings(foundation: Foundation) -> List<Warning> {
  claim every warning in result {
    foundation.members.get(warning.member) is some(member)
      and is_due(foundation, member, warning.risk)
  }

  claim every name, member in foundation.members { has_all_due(result, foundation, name, member) }

  var found = List<Warning>()
  for name, member in foundation.members {
    invariant every warning in found {
      foundation.members.get(warning.member) is some(warned)
        and is_due(foundation, warned, warning.risk)
    }

    invariant every other, done in foundation.members {
      _rest.has(other) or has_all_due(found, foundation, other, done)
    }

    if member.retired_after is not none { continue }
    found.append(risks_to(foundation, member).map(risk => Warning { member: name, risk }))
  }

  found.sorted_by(warning => warning.member)
}

fn risks_to(foundation: Foundation, member: Member) -> List<Risk> {
  proved require member.retired_after is none
  proved require members.are_in_order(member.leaves) and member.idle_since <= foundation.today
  claim every risk: Risk { result.has(risk) == is_due(foundation, member, risk) }

  var risks = deadlines(foundation, member)
  proof retires_at_a_last_chance(member, foundation.open_motions(), foundation.all_motions())
  if risks.is_empty() and streak_risk(foundation, member) is some(risk) { risks.push(risk) }
  if idle_risk(foundation, member) is some(risk) { risks.push(risk) }
  risks
}

// Several motions can close together, and retire someone who hasn't yet missed any. So this looks
// ahead to what the open ones would do if the member voted only where they had to.
fn deadlines(foundation: Foundation, member: Member) -> List<Risk> {
  proved require member.retired_after is none
  spec open = foundation.open_motions()
  spec all = foundation.all_motions()
  claim every risk: Risk {
    result.has(risk) == (risk is :must_vote(_) and is_due(foundation, member, risk))
  }

  claim result.is_empty() == every at in 0..open.size { not is_last_chance(member, open, all, at) }

  var found = List<Risk>(), count = MissCount.of(member), warned_opening_day: Date? = none
  for at, id in foundation.open {
    invariant outlook_if_heeded(member, open[..at], all) == Outlook {
      misses: count.misses,
      missed_opening_day: count.missed_opening_day,
      warned_opening_day,
    }

    invariant every risk in found { risk is :must_vote(_) and is_due(foundation, member, risk) }
    invariant every earlier in 0..at {
      if is_last_chance(member, open, all, earlier) {
        found.has(:must_vote(Deadline {
          motion: foundation.open[named_for(member, open, earlier)],
          closes: open[earlier].closes,
        }))
      }
    }

    motion = foundation.motions[id]
    prove identical(motion, open[at])
    attendance = member.attendance(motion)

    // This takes a lookup, and only matters for a miss.
    has_voted_that_day = attendance == :missed
      and (warned_opening_day == motion.opened
        or foundation.has_voted_that_day(member.name, motion))
    if count.record(motion, attendance, has_voted_that_day) {
      named = foundation.open[last_to_miss(foundation, member, at)]
      found.push(:must_vote(Deadline { motion: named, closes: motion.closes }))

      // From here on, they're taken to have voted as they were told.
      count.misses = 0
      if motion.bylaws.one_miss_per_day { warned_opening_day = motion.opened }
    }
  }

  found
}

// Of the open motions that count as one vote with the one at `first`, returns the position of the
// last that the member would miss.
fn last_to_miss(foundation: Foundation, member: Member, first: Size) -> Size {
  spec open = foundation.open_motions()
  proved require first < open.size and member.attendance(open[first]) == :missed
  claim result == named_for(member, open, first)

  missed = foundation.motions[foundation.open[first]]
  prove identical(missed, open[first])
  if not missed.bylaws.one_miss_per_day { return first }

  var last = first
  for at in first + 1..foundation.open.size {
    invariant first <= last < at and last < open.size
    invariant are_one_vote(missed, open[last]) and member.attendance(open[last]) == :missed
    invariant every later in last + 1..at {
      not (are_one_vote(missed, open[later]) and member.attendance(open[later]) == :missed)
    }

    motion = foundation.motions[foundation.open[at]]
    prove identical(motion, open[at])
    prove every later in at..open.size { motion.opened <= open[later].opened }
    if motion.opened > missed.opened { break }
    if member.attendance(motion) == :missed { last = at }
  }

  last
}

fn streak_risk(foundation: Foundation, member: Member) -> Risk? {
  proved require member.retired_after is none and would_retire(foundation, member) is none
  claim if result is some(risk) { is_due(foundation, member, risk) }
  claim every streak: Streak {
    if is_due(foundation, member, :missing_votes(streak)) { result == :missing_votes(streak) }
  }

  bylaws = foundation.bylaws
  if member.misses == 0 { return none }

  // An amendment may have lowered the number to their streak, or below. It still takes a miss.
  retires_at = max(Int(bylaws.misses_to_retire), member.misses + 1)
  if retires_at - member.misses > bylaws.warning_misses { return none }

  // A ballot on an open motion will end their streak.
  if foundation.open.any(id => foundation.motions[id].ballots.has(member.name)) { return none }
  :missing_votes(Streak { misses: member.misses, misses_to_retire: u32(retires_at) })
}

fn idle_risk(foundation: Foundation, member: Member) -> Risk? {
  proved require member.retired_after is none
  proved require members.are_in_order(member.leaves) and member.idle_since <= foundation.today
  claim if result is some(risk) { is_due(foundation, member, risk) }
  claim every countdown: Countdown {
    if is_due(foundation, member, :going_idle(countdown)) { result == :going_idle(countdown) }
  }

  rule = try foundation.bylaws.inactivity
  days_left = try member.days_left(rule, foundation.today)
  if not member.is_going_idle(rule, foundation.today) { return none }
  :going_idle(Countdown { days_left })
}

// Every method of a Foundation meets this `require`, so nobody is ever retired unwarned.
pub proof fn retirement_is_foretold(before: Foundation, after: Foundation, name: Name) {
  require foundation.counts_misses(before, after), before.is_member(name), not after.is_member(name)
  claim any warning in warnings(before) {
    warning.member == name
      and warning.risk is :must_vote(deadline)
      and after.members[name].retired_after == deadline.closes
  }

  members.stays_retired(
    before.members[name],
    before.open_motions(),
    before.all_motions(),
    foundation.just_closed(before, after).size,
  )

  retires_at_a_last_chance(before.members[name], before.open_motions(), before.all_motions())
  (member, open) = (before.members[name], before.open_motions())
  prove would_retire(before, member) == after.members[name].retired_after
  prove every at in 0..open.size {
    deadline = Deadline {
      motion: before.open[named_for(member, open, at)],
      closes: open[at].closes,
    }

    if is_last_chance(member, open, before.all_motions(), at) {
      is_due(before, member, :must_vote(deadline))
    }
  }
}

// Says whether `now` is the same motion as `was`, with any ballots that have come in since.
pub spec fn is_continued(was: Motion, now: Motion) -> Bool {
  identical(now.roll, was.roll)
    and now.bylaws == was.bylaws
    and (now.opened, now.closes) == (was.opened, was.closes)
    and every member, _ in was.ballots { now.ballots.has(member) }
}

// The harm to rule out: a member votes on every motion that their warnings name, and the motions
// that were open retire them anyway. `closing` has those motions as they stand when they close,
// and `all` has them among every other motion by then.
pub proof fn heeding_is_enough(
  now: Foundation,
  name: Name,
  told: [Warning],
  closing: [Motion],
  all: [Motion],
) {
  require now.is_member(name), told == warnings(now)
  require all.size >= now.motions.size
  require every at in 0..now.motions.size { is_continued(now.all_motions()[at], all[at]) }
  require identical(closing, all[now.closed_count()..now.motions.size])
  require every at in 0..closing.size {
    deadline = Deadline { motion: now.open[at], closes: closing[at].closes }
    if told.has(Warning { member: name, risk: :must_vote(deadline) }) {
      closing[at].ballots.has(name)
    }
  }

  claim now.members[name].standing_after(closing, all).retired_after is none

  (member, open) = (now.members[name], now.open_motions())
  prove every at in 0..open.size { is_continued(open[at], closing[at]) }

  prove every at in 0..open.size {
    if is_last_chance(member, open, now.all_motions(), at) { is_heeded(name, closing[at], all) }
  } by {
    named = named_for(member, open, at)
    deadline = Deadline { motion: now.open[named], closes: open[at].closes }
    prove is_due(now, member, :must_vote(deadline))
    prove closing[named].ballots.has(name)
  }

  stays_if_heeded(
    now.members[name],
    now.open_motions(),
    now.all_motions(),
    closing,
    all,
    closing.size,
  )
}

// Nobody who's active today goes idle within the days of warning, without having been warned. Days
// on leave use up none of those.
pub proof fn going_idle_is_foretold(now: Foundation, name: Name, later: Date) {
  require now.is_active(name), now.members[name].status(now.bylaws, later) == :inactive
  require now.bylaws.inactivity is some(rule)
    and now.members[name].days_without_leave(now.today, time.days_between(now.today, later))
      <= rule.warning_days
  claim any warning in warnings(now) { warning.member == name and warning.risk is :going_idle(_) }

  member = now.members[name]
  if now.bylaws.inactivity is some(rule) and member.days_left(rule, now.today) is some(days_left) {
    ahead = time.days_between(now.today, later)
    members.goes_idle_without_leave(member, rule, now.today, days_left, ahead)
    prove is_due(now, member, :going_idle(Countdown { days_left }))
  }
}
