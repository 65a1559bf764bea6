// Finds the members who are close to losing active status.
import json { Json }
import time { Date }
import ./foundation { Foundation }
import ./members { Member }
import ./names { Name }

pub data Warning { member: Name, risk: Risk }

pub type Risk = must_vote(Deadline) | missing_votes(Streak) | going_idle(Countdown)

pub Risk is Json { tag = :member("type") }

// The member retires when this open motion closes, unless they vote.
pub data Deadline { motion: Name, closes: Date }

pub data Streak { misses: Size, misses_to_retire: u32 }

// With 0 days left, today is the member's last active day.
pub data Countdown { days_left: Size }

// A member can be warned about both their votes and their contributions.
pub fn warnings(foundation: Foundation) -> List<Warning> {
  var found = List<Warning>()
  for name, member in foundation.members {
    if member.retired_after is not none { continue }
    for each_risk in [voting_risk(foundation, member), idle_risk(foundation, member)] {
      if each_risk is some(risk) { found.push(Warning { member: name, risk }) }
    }
  }

  found.sorted_by(warning => warning.member)
}

fn voting_risk(foundation: Foundation, member: Member) -> Risk? {
  bylaws = foundation.bylaws

  // Several motions can close together, and retire someone who hasn't yet missed any. So look ahead
  // to what the open ones would do if no more ballots came in.
  var future = copy member, has_voted = false
  for id in foundation.open {
    motion = foundation.motions[id]
    future.record_close(motion, bylaws)
    if future.retired_after is some(closes) { return :must_vote(Deadline { motion: id, closes }) }
    if member.attendance(motion) == :voted { has_voted = true }
  }

  // A ballot on an open motion will end their streak.
  if has_voted or member.misses == 0 { return none }
  if bylaws.misses_to_retire - member.misses > bylaws.warning_misses { return none }
  :missing_votes(Streak { misses: member.misses, misses_to_retire: bylaws.misses_to_retire })
}

fn idle_risk(foundation: Foundation, member: Member) -> Risk? {
  rule = try foundation.bylaws.inactivity
  days_left = member.days_left(rule, foundation.today)
  if 0 <= days_left < rule.warning_days { :going_idle(Countdown { days_left }) } else { none }
}
