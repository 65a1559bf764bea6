// The rules on leave. None of this runs.
part of foundation

spec fn leaves_on_record(
  name: Name,
  everyone: Map<Name, Member>,
  leaves_before_joining: Map<Name, List<Leave>>,
) -> [Leave] {
  if everyone.get(name) is some(member) {
    member.leaves
  } else {
    leaves_before_joining.get(name) else []
  }
}

// Every leave that was ever approved for someone, as a member or as a nominee.
spec fn Foundation.leaves_of(self, name: Name) -> [Leave] {
  leaves_on_record(name, @members, @leaves_before_joining)
}

// No leave is left behind as its owner joins, and a founder has none yet.
pub spec fn Foundation.keeps_leaves_in_one_place(self) -> Bool {
  every name, _ in @leaves_before_joining { not @members.has(name) and not @motions.is_empty() }
}

spec fn Foundation.has_leaves_in_order(self) -> Bool {
  (every _, member in @members { members.are_in_order(member.leaves) })
    and every _, leaves in @leaves_before_joining { members.are_in_order(leaves) }
}

// The leave that an event grants to this person, if any.
spec fn granted_to(name: Name, event: Event) -> [Leave] {
  if event.action is :leave(grant) and grant.member == name {
    [Leave { from: grant.from else event.date, through: grant.through }]
  } else {
    []
  }
}

// Only a `leave` event adds to anyone's leaves, and it adds all the days that were approved.
pub spec fn records_leaves(before: Foundation, after: Foundation, event: Event) -> Bool {
  every name: Name {
    granted = if after.is_member_or_nominee(name) { granted_to(name, event) } else { [] }
    is_permutation(after.leaves_of(name), before.leaves_of(name) + granted)
  }
}

// A member's leave is never dropped or cut short.
pub spec fn keeps_leaves(before: Foundation, after: Foundation) -> Bool {
  every name, was in before.members {
    if was.retired_after is none {
      after.members.get(name) is some(now) and every leave in was.leaves { now.leaves.has(leave) }
    }
  }
}

// The harm to rule out: a member comes back, the morning after their leave, to more misses than
// they left with, or to find that they've been retired.
pub spec fn spares_those_away(before: Foundation, after: Foundation) -> Bool {
  every name, was in before.members {
    if was.retired_after is none and is_away(was, before.today, until: after.today) {
      after.members.get(name) is some(now)
        and now.misses <= was.misses
        and now.retired_after is none
    }
  }
}

spec fn is_away(member: Member, from: Date, until: Date) -> Bool {
  any leave in member.leaves {
    leave.from <= from and time.days_between(leave.through, until) <= 1
  }
}

spec fn is_excused_from_all(member: Member, foundation: Foundation, date: Date) -> Bool {
  every id in foundation.open {
    if foundation.motions.get(id) is some(motion) and motion.closes < date {
      member.has_leave(motion.opened, motion.closes)
    }
  }
}

spec fn is_spared(was: Member, now: Member) -> Bool {
  now.misses <= was.misses and now.retired_after == was.retired_after and now.leaves == was.leaves
}
