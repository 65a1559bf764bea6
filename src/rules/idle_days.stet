// The rules on idle days. None of this runs.
part of foundation

// A member is active exactly while their days without leave are within the bylaws' number, unless
// they were inactive when that number was changed.
pub proof fn activity_follows_idle_days(now: Foundation, name: Name) {
  require now.is_member(name)

  spec member = now.members[name]
  claim members.are_in_order(member.leaves)
  claim if now.bylaws.inactivity is some(rule) {
    now.is_active(name)
      == (not member.has_lapsed
        and member.idle_days_in(time.days_between(member.idle_since, now.today)) <= rule.idle_days)
  }

  if now.bylaws.inactivity is some(rule) and not member.has_lapsed {
    members.idles_only_without_leave(member, rule, now.today, 0)
  }
}

// A member's idle days start again from their contribution. No other event moves them, and nor does
// a motion that closes, unless it amends `inactivity`.
pub spec fn restarts_idle_days(before: Foundation, after: Foundation, event: Event) -> Bool {
  every name, now in after.members {
    if not after.is_member(name) {
      true
    } else if event.action is :contribution(contribution) and contribution.member == name {
      now.idle_since == event.date and not now.has_lapsed
    } else {
      not before.is_member(name)
        or amends_inactivity(just_closed(before, after))
        or has_same_idle_days(before.members[name], now)
    }
  }
}

// As motions close, no member's idle days move unless one of those amends `inactivity`.
pub spec fn keeps_idle_days(before: Foundation, after: Foundation) -> Bool {
  amends_inactivity(just_closed(before, after)) or every name: Name {
    if before.is_member(name) and after.is_member(name) {
      has_same_idle_days(before.members[name], after.members[name])
    }
  }
}

// As one motion closes, each member's idle days follow what it did to `inactivity`.
spec fn carries_idle_days_over(before: Foundation, after: Foundation, closed: Date) -> Bool {
  every name, was in before.members {
    if was.retired_after is none {
      after.members.get(name) is some(now)
        and members.follows_new_rule(
          was, now, before.bylaws.inactivity, after.bylaws.inactivity, closed,
        )
    }
  }
}

// The harm to rule out: a member would have been active this morning under yesterday's bylaws, and
// the amendments that took effect overnight have made them inactive.
pub spec fn keeps_voters(before: Foundation, after: Foundation) -> Bool {
  is_overnight = every motion in just_closed(before, after) {
    motion.changes is none or time.days_between(motion.closes, after.today) == 1
  }

  if is_overnight {
    every name, was in before.members {
      if was.status(before.bylaws, after.today) == :active {
        after.members.get(name) is some(now) and now.status(after.bylaws, after.today) != :inactive
      }
    }
  }
}

spec fn amends_inactivity(closing: [Motion]) -> Bool {
  any motion in closing {
    motion.changes is some(changes) and changes.inactivity is not none and motion.passes()
  }
}

pub spec fn has_same_idle_days(was: Member, now: Member) -> Bool {
  (now.idle_since, now.has_lapsed) == (was.idle_since, was.has_lapsed)
}
