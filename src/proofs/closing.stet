// Lemmas for the claims in closing.stet.
part of foundation

proof fn oldest_closes_first(foundation: Foundation) {
  require foundation.has_motions_in_order()
  claim if foundation.open.is_empty()
      or foundation.today <= foundation.motions[foundation.open[0]].closes {
    foundation.is_up_to_date()
  }
}

proof fn closes_while_away(foundation: Foundation, date: Date) {
  require foundation.has_motions_in_order()
  claim every _, member in foundation.members {
    if foundation.is_up_to_date() and is_away(member, foundation.today, until: date) {
      is_excused_from_all(member, foundation, date)
    }
  }
}

proof fn next_day_has_come(closed: Date, today: Date) {
  require closed < today
  claim every day: Date {
    if time.days_between(closed, day) == 1 { day <= today }
  }
}

// What closing `motion` does to each person's record, given the bylaws that it leaves in force.
spec fn is_after_closing(
  before: Foundation,
  motion: Motion,
  bylaws: Bylaws,
  after: Map<Name, Member>,
  leaves_before_joining: Map<Name, List<Leave>>,
) -> Bool {
  every name: Name {
    if motion.nominee == name and motion.passes() {
      after.get(name) is some(now)
        and not before.is_member(name)
        and now.name == name
        and now.leaves == before.leaves_of(name)
        and before.nominees.get(name) == some(now.employer)
        and now.idle_since <= before.today
        and (now.misses, now.missed_opening_day, now.retired_after) == (0, none, none)
    } else if before.members.get(name) is some(was) {
      after.get(name) is some(now)
        and now.standing() == was.standing_after([motion], before.all_motions())
        and has_same_record(was, now)
        and members.follows_new_rule(
          was, now, before.bylaws.inactivity, bylaws.inactivity, motion.closes,
        )
    } else {
      not after.has(name)
        and leaves_before_joining.get(name) == before.leaves_before_joining.get(name)
    }
  }
}

proof fn closing_keeps_rules_on_members(
  before: Foundation,
  motion: Motion,
  bylaws: Bylaws,
  after: Map<Name, Member>,
  leaves_before_joining: Map<Name, List<Leave>>,
) {
  require (any other in before.all_motions() { identical(other, motion) }),
    motion.closes < before.today
  require is_after_closing(before, motion, bylaws, after, leaves_before_joining)
  claim has_standings_after(before.members, after, [motion], before.all_motions())
  claim every name: Name {
    leaves_on_record(name, after, leaves_before_joining) == before.leaves_of(name)
  }

  claim every _, now in after { now.idle_since <= before.today }
  claim every _, now in after { not is_unlisted(now.employer, before.bylaws) }
  claim every name, now in after {
    if now.retired_after is none and not before.is_member(name) {
      motion.nominee == name and motion.passes()
    }
  }

  claim every _, now in after {
    if now.missed_opening_day is some(day) {
      day < before.today
        and every _, other in before.motions { other.opened != day or other.closes < before.today }
    }
  }

  next_day_has_come(motion.closes, before.today)
  prove every _, other in before.motions {
    other.opened != motion.opened or other.closes == motion.closes
  }
}

// `advance_to` began at `first`, has got to `before`, and closes one more motion to reach `after`.
spec fn is_next_close(first: Foundation, before: Foundation, after: Foundation) -> Bool {
  identical(before.motions, first.motions)
    and identical(after.motions, first.motions)
    and before.open.size <= first.open.size
    and before.open.size > 0
    and after.open.items() == before.open.items()[1..]
    and only_settles_motions(first, before)
    and only_settles_motions(before, after)
    and counts_misses(first, before)
    and counts_misses(before, after)
    and keeps_newcomers_off_open_rolls(first, before)
}

proof fn just_closed_grows_by_one(first: Foundation, before: Foundation, after: Foundation) {
  require is_next_close(first, before, after)

  spec count = first.open.size - before.open.size
  claim 0 <= count < first.open_motions().size
  claim identical(just_closed(first, before), first.open_motions()[..count])
  claim identical(just_closed(first, after), first.open_motions()[..count + 1])
  claim identical(just_closed(before, after), [first.open_motions()[count]])
  claim identical(first.motions.get(before.open[0]), some(first.open_motions()[count]))
}

// A newcomer is on no roll that's left to close, and nobody who was a member is admitted again.
proof fn newcomers_stay(first: Foundation, before: Foundation, after: Foundation) {
  require is_next_close(first, before, after)
  claim every name: Name {
    if before.is_member(name) and not first.is_member(name) {
      after.is_member(name) and after.members[name].misses == 0
    }
  }

  claim every name: Name {
    if after.is_member(name) and not before.is_member(name) { not first.is_member(name) }
  }

  just_closed_grows_by_one(first, before, after)
}

// Each `still_` lemma carries the rule in its name over one more close: if it held from `first` to
// `before`, it holds from `first` to `after`.

proof fn still_only_settles_motions(first: Foundation, before: Foundation, after: Foundation) {
  require is_next_close(first, before, after)
  claim only_settles_motions(first, after)

  newcomers_stay(first, before, after)
}

proof fn still_admits_every_winner(first: Foundation, before: Foundation, after: Foundation) {
  require is_next_close(first, before, after)
  require admits_every_winner(first, before), admits_every_winner(before, after)
  claim admits_every_winner(first, after)

  newcomers_stay(first, before, after)
  prove every motion in first.open_motions() {
    if motion.nominee is some(name) { not first.is_member(name) }
  }
}

proof fn still_counts_misses(first: Foundation, before: Foundation, after: Foundation) {
  require is_next_close(first, before, after)
  claim counts_misses(first, after)

  just_closed_grows_by_one(first, before, after)
  newcomers_stay(first, before, after)
  prove every name, now in after.members {
    if not after.is_member(name) or first.is_member(name) {
      first.members.get(name) is some(was)
        and now.standing() == was.standing_after(just_closed(first, after), first.all_motions())
    }
  } by {
    members.standing_follows_each_close(
      first.members[name],
      before.members[name],
      first.open_motions(),
      first.all_motions(),
      first.open.size - before.open.size,
    )
  }
}

proof fn still_amends_only_by_motion(first: Foundation, before: Foundation, after: Foundation) {
  require is_next_close(first, before, after)
  require amends_only_by_motion(first, before), amends_only_by_motion(before, after)
  claim amends_only_by_motion(first, after)
}

proof fn still_keeps_idle_days(first: Foundation, before: Foundation, after: Foundation) {
  require is_next_close(first, before, after), amends_only_by_motion(before, after)
  require carries_idle_days_over(before, after, before.open_motions()[0].closes)
  require keeps_idle_days(first, before)
  claim keeps_idle_days(first, after)

  just_closed_grows_by_one(first, before, after)
  newcomers_stay(first, before, after)

  // With the same rule in force, `carries_idle_days_over` moves nobody's idle days.
  prove amends_inactivity(just_closed(before, after))
    or after.bylaws.inactivity == before.bylaws.inactivity
  prove keeps_idle_days(before, after)
}

proof fn still_keeps_voters(first: Foundation, before: Foundation, after: Foundation) {
  require is_next_close(first, before, after), amends_only_by_motion(before, after)
  require carries_idle_days_over(before, after, before.open_motions()[0].closes)
  require keeps_voters(first, before), before.today == after.today
  claim keeps_voters(first, after)

  just_closed_grows_by_one(first, before, after)
  newcomers_stay(first, before, after)
  closing = before.open_motions()[0]
  if closing.changes is none or time.days_between(closing.closes, after.today) == 1 {
    prove every name, was in before.members {
      if was.status(before.bylaws, after.today) == :active {
        after.members.get(name) is some(now) and now.status(after.bylaws, after.today) != :inactive
      }
    } by {
      members.new_rule_keeps_voter(
        was,
        after.members[name],
        before.bylaws,
        after.bylaws,
        closing.closes,
        after.today,
      )
    }
  }
}
