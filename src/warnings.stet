// Finds the members who are close to losing active status.
import json { Json }
import time { Date }
import ./foundation { Foundation }
import ./members { Member }
import ./motions { Motion }
import ./names { Name }

pub data Warning { member: Name, risk: Risk }

pub type Risk = must_vote(Deadline) | missing_votes(Streak) | going_idle(Countdown)

pub Risk is Json { tag = :member("type") }

// The member retires when this open motion closes, unless they vote.
pub data Deadline { motion: Name, closes: Date }

pub data Streak { misses: Size, misses_to_retire: u32 }

// With 0 days left, today is the member's last active day.
pub data Countdown { days_left: Size }

// The day after which the open motions would retire a member, if no more ballots came in.
pub spec fn would_retire(foundation: Foundation, member: Member) -> Date? {
  member.standing_after(foundation.open_motions(), foundation.bylaws).retired_after
}

// Says whether a warning of this risk is called for, and has its facts right.
pub spec fn is_due(foundation: Foundation, member: Member, risk: Risk) -> Bool {
  bylaws = foundation.bylaws
  member.retired_after is none and match risk {
    :must_vote(deadline) => would_retire(foundation, member) == deadline.closes
      and foundation.motions.get(deadline.motion) is some(motion)
      and motion.closes == deadline.closes
      and member.attendance(motion) == :missed
    :missing_votes(streak) => would_retire(foundation, member) is none
      and streak == Streak { misses: member.misses, misses_to_retire: bylaws.misses_to_retire }
      and member.misses > 0
      and member.misses + bylaws.warning_misses >= bylaws.misses_to_retire
      and every motion in foundation.open_motions() { not motion.ballots.has(member.name) }
    :going_idle(countdown) => bylaws.inactivity is some(rule)
      and countdown.days_left == member.days_left(rule, foundation.today)
      and countdown.days_left < rule.warning_days
  }
}

// Several open motions may close on the day that retires a member, and a warning names just one.
pub spec fn has_all_due(
  found: [Warning],
  foundation: Foundation,
  name: Name,
  member: Member,
) -> Bool {
  (every risk: Risk {
    if is_due(foundation, member, risk) and risk is not :must_vote(_) {
      found.has(Warning { member: name, risk })
    }
  })
    and if member.retired_after is none and would_retire(foundation, member) is some(closes) {
      any warning in found {
        warning.member == name
          and warning.risk is :must_vote(deadline)
          and deadline.closes == closes
      }
    }
}

// A member can be warned about both their votes and their contributions.
pub fn warnings(foundation: Foundation) -> List<Warning> {
  claim every warning in result {
    foundation.members.get(warning.member) is some(member)
      and is_due(foundation, member, warning.risk)
  }

  claim every name, member in foundation.members { has_all_due(result, foundation, name, member) }

  var found = List<Warning>()
  for name, member in foundation.members {
    invariant every warning in found {
      foundation.members.get(warning.member) is some(warned)
        and is_due(foundation, warned, warning.risk)
    }

    invariant every other, done in foundation.members {
      _rest.has(other) or has_all_due(found, foundation, other, done)
    }

    if member.retired_after is not none { continue }
    for each_risk in [voting_risk(foundation, member), idle_risk(foundation, member)] {
      if each_risk is some(risk) { found.push(Warning { member: name, risk }) }
    }
  }

  found.sorted_by(warning => warning.member)
}

fn voting_risk(foundation: Foundation, member: Member) -> Risk? {
  proved require member.retired_after is none
  claim if result is some(risk) { is_due(foundation, member, risk) }
  claim if would_retire(foundation, member) is not none { result is some(:must_vote(_)) }
  claim every streak: Streak {
    if is_due(foundation, member, :missing_votes(streak)) { result == :missing_votes(streak) }
  }

  bylaws = foundation.bylaws

  // Several motions can close together, and retire someone who hasn't yet missed any. So look ahead
  // to what the open ones would do if no more ballots came in.
  var future = copy member, has_voted = false
  spec open = foundation.open_motions()
  for at, id in foundation.open {
    invariant future.name == member.name
      and future.leaves == member.leaves
      and future.retired_after is none
    invariant future.standing() == member.standing_after(open[..at], bylaws)
    invariant has_voted == open[..at].any(earlier => earlier.ballots.has(member.name))

    motion = foundation.motions[id]
    prove identical(motion, open[at])
    proof members.closes_one_more(member, future, open, at, bylaws)
    future.record_close(motion, bylaws)
    proof members.stays_retired(member, open, at + 1, bylaws)
    if future.retired_after is some(closes) { return :must_vote(Deadline { motion: id, closes }) }
    if member.attendance(motion) == :voted { has_voted = true }
  }

  // A ballot on an open motion will end their streak.
  if has_voted or member.misses == 0 { return none }
  if bylaws.misses_to_retire - member.misses > bylaws.warning_misses { return none }
  :missing_votes(Streak { misses: member.misses, misses_to_retire: bylaws.misses_to_retire })
}

fn idle_risk(foundation: Foundation, member: Member) -> Risk? {
  proved require member.retired_after is none
  claim if result is some(risk) { is_due(foundation, member, risk) }
  claim every countdown: Countdown {
    if is_due(foundation, member, :going_idle(countdown)) { result == :going_idle(countdown) }
  }

  rule = try foundation.bylaws.inactivity
  days_left = member.days_left(rule, foundation.today)
  if 0 <= days_left < rule.warning_days { :going_idle(Countdown { days_left }) } else { none }
}

// Every method of a Foundation meets this `require`, so nobody is ever retired unwarned.
pub proof fn retirement_is_foretold(before: Foundation, after: Foundation, name: Name) {
  require foundation.counts_misses(before, after), before.is_member(name), not after.is_member(name)
  claim any warning in warnings(before) {
    warning.member == name
      and warning.risk is :must_vote(deadline)
      and after.members[name].retired_after == deadline.closes
  }

  members.stays_retired(
    before.members[name],
    before.open_motions(),
    foundation.just_closed(before, after).size,
    before.bylaws,
  )
}

// Says whether `now` is the same motion as `was`, with any ballots that have come in since.
pub spec fn is_continued(was: Motion, now: Motion) -> Bool {
  identical(now.roll, was.roll)
    and (now.opened, now.closes) == (was.opened, was.closes)
    and every member, _ in was.ballots { now.ballots.has(member) }
}

// The harm to rule out: a member votes on every motion that their warnings name, and the motions
// that were open retire them anyway. `closing` has those motions as they stand when they close.
pub proof fn heeding_is_enough(now: Foundation, name: Name, closing: [Motion]) {
  require now.is_member(name), closing.size == now.open.size
  require every at in 0..closing.size { is_continued(now.open_motions()[at], closing[at]) }
  require every at in 0..closing.size {
    deadline = Deadline { motion: now.open[at], closes: closing[at].closes }
    if warnings(now).has(Warning { member: name, risk: :must_vote(deadline) }) {
      closing[at].ballots.has(name)
    }
  }

  claim now.members[name].standing_after(closing, now.bylaws).retired_after is none
}

// Nobody who's active today goes idle within the days of warning, without having been warned.
pub proof fn going_idle_is_foretold(now: Foundation, name: Name, later: Date) {
  require now.is_active(name), now.members[name].status(now.bylaws, later) == :inactive
  require now.bylaws.inactivity is some(rule)
    and time.days_between(now.today, later) <= rule.warning_days
  claim any warning in warnings(now) { warning.member == name and warning.risk is :going_idle(_) }

  member = now.members[name]
  if now.bylaws.inactivity is some(rule) {
    prove member.days_left(rule, later)
      == member.days_left(rule, now.today) - time.days_between(now.today, later)
    prove is_due(now, member, :going_idle(Countdown {
      days_left: member.days_left(rule, now.today),
    }))
  }
}
