// Lemmas for the claims in foundation.stet.
part of foundation

proof fn oldest_closes_first(foundation: Foundation) {
  require foundation.has_motions_in_order()
  claim if foundation.open.is_empty()
      or foundation.today <= foundation.motions[foundation.open[0]].closes {
    foundation.is_up_to_date()
  }
}

proof fn closes_while_away(foundation: Foundation, date: Date) {
  require foundation.has_motions_in_order()
  claim every _, member in foundation.members {
    if foundation.is_up_to_date() and is_away(member, foundation.today, until: date) {
      is_excused_from_all(member, foundation, date)
    }
  }
}

proof fn next_day_has_come(closed: Date, today: Date) {
  require closed < today
  claim every day: Date {
    if time.days_between(closed, day) == 1 { day <= today }
  }
}

// `advance_to` began at `first`, has got to `before`, and closes one more motion to reach `after`.
spec fn is_next_close(first: Foundation, before: Foundation, after: Foundation) -> Bool {
  identical(before.motions, first.motions)
    and identical(after.motions, first.motions)
    and before.open.size <= first.open.size
    and before.open.size > 0
    and after.open.items() == before.open.items()[1..]
    and only_settles_motions(first, before)
    and only_settles_motions(before, after)
    and counts_misses(first, before)
    and counts_misses(before, after)
    and keeps_newcomers_off_open_rolls(first, before)
}

proof fn one_more_closed(first: Foundation, before: Foundation, after: Foundation) {
  require is_next_close(first, before, after)

  spec count = first.open.size - before.open.size
  claim 0 <= count < first.open_motions().size
  claim identical(just_closed(first, before), first.open_motions()[..count])
  claim identical(just_closed(first, after), first.open_motions()[..count + 1])
  claim identical(just_closed(before, after), [first.open_motions()[count]])
  claim identical(first.motions.get(before.open[0]), some(first.open_motions()[count]))
}

// A newcomer is on no roll that's left to close, and nobody who was a member is admitted again.
proof fn newcomers_stay(first: Foundation, before: Foundation, after: Foundation) {
  require is_next_close(first, before, after)
  claim every name: Name {
    if before.is_member(name) and not first.is_member(name) {
      after.is_member(name) and after.members[name].misses == 0
    }
  }

  claim every name: Name {
    if after.is_member(name) and not before.is_member(name) { not first.is_member(name) }
  }

  one_more_closed(first, before, after)
}

proof fn settles_one_more(first: Foundation, before: Foundation, after: Foundation) {
  require is_next_close(first, before, after)
  claim only_settles_motions(first, after)

  newcomers_stay(first, before, after)
}

proof fn admits_one_more(first: Foundation, before: Foundation, after: Foundation) {
  require is_next_close(first, before, after)
  require admits_every_winner(first, before), admits_every_winner(before, after)
  claim admits_every_winner(first, after)

  newcomers_stay(first, before, after)
  prove every motion in first.open_motions() {
    if motion.nominee is some(name) { not first.is_member(name) }
  }
}

proof fn counts_one_more(first: Foundation, before: Foundation, after: Foundation) {
  require is_next_close(first, before, after)
  claim counts_misses(first, after)

  one_more_closed(first, before, after)
  newcomers_stay(first, before, after)
  prove every name, now in after.members {
    if not after.is_member(name) or first.is_member(name) {
      first.members.get(name) is some(was)
        and now.standing() == was.standing_after(just_closed(first, after), first.all_motions())
    }
  } by {
    members.closes_one_more(
      first.members[name],
      before.members[name],
      first.open_motions(),
      first.all_motions(),
      first.open.size - before.open.size,
    )
  }
}

proof fn amends_one_more(first: Foundation, before: Foundation, after: Foundation) {
  require is_next_close(first, before, after)
  require amends_only_by_motion(first, before), amends_only_by_motion(before, after)
  claim amends_only_by_motion(first, after)
}

proof fn idles_one_more(first: Foundation, before: Foundation, after: Foundation) {
  require is_next_close(first, before, after), amends_only_by_motion(before, after)
  require carries_idle_days_over(before, after, before.open_motions()[0].closes)
  require keeps_idle_days(first, before)
  claim keeps_idle_days(first, after)

  one_more_closed(first, before, after)
  newcomers_stay(first, before, after)
  prove keeps_idle_days(before, after)
}

proof fn keeps_one_more(first: Foundation, before: Foundation, after: Foundation) {
  require is_next_close(first, before, after), amends_only_by_motion(before, after)
  require carries_idle_days_over(before, after, before.open_motions()[0].closes)
  require keeps_voters(first, before), before.today == after.today
  claim keeps_voters(first, after)

  one_more_closed(first, before, after)
  newcomers_stay(first, before, after)
  closing = before.open_motions()[0]
  if closing.changes is none or time.days_between(closing.closes, after.today) == 1 {
    prove every name, was in before.members {
      if was.status(before.bylaws, after.today) == :active {
        after.members.get(name) is some(now) and now.status(after.bylaws, after.today) != :inactive
      }
    } by {
      members.new_rule_keeps_voter(
        was,
        after.members[name],
        before.bylaws,
        after.bylaws,
        closing.closes,
        after.today,
      )
    }
  }
}

// `apply` began at `first`, closed motions to reach `before`, and carried out its event.
proof fn closes_nothing_more(first: Foundation, before: Foundation, after: Foundation) {
  require after.closed_count() == before.closed_count()
  claim identical(just_closed(first, after), just_closed(first, before))
}

proof fn records_across_closing(
  first: Foundation,
  before: Foundation,
  after: Foundation,
  event: Event,
  given: Job?,
) {
  require only_settles_motions(first, before)
  require every name: Name { after.is_member(name) or not before.is_member(name) }
  require records_employers(before, after, given), records_leaves(before, after, event)
  claim records_employers(first, after, given)
  claim records_leaves(first, after, event)
}

// `after` is `before` with a ballot from this member on the motion at `at`.
proof fn adds_one_ballot(before: [Motion], after: [Motion], at: Int, member: Name) {
  require 0 <= at < before.size, after.size == before.size
  require every other in 0..before.size { other == at or identical(after[other], before[other]) }
  require (after[at].bylaws, after[at].opened) == (before[at].bylaws, before[at].opened)
  require every name: Name {
    after[at].ballots.has(name) == (name == member or before[at].ballots.has(name))
  }

  claim every name: Name {
    every day: Date {
      has_ballot_for(day, name, after)
        == (has_ballot_for(day, name, before)
          or (after[at].bylaws.one_miss_per_day and after[at].opened == day and name == member))
    }
  }
}

proof fn opens_with_no_ballot(before: [Motion], after: [Motion]) {
  require after.size == before.size + 1, after[before.size].ballots.is_empty()
  require every at in 0..before.size { identical(after[at], before[at]) }
  claim every name: Name {
    every day: Date {
      has_ballot_for(day, name, after) == has_ballot_for(day, name, before)
    }
  }
}

// A new motion gets the same last day as any that opened earlier today.
proof fn matches_todays_motions(foundation: Foundation, closes: Date) {
  spec days = time.days_between(foundation.today, closes)
  spec usual_days = foundation.bylaws.voting_days - 1

  require if foundation.open.last() is some(id) {
    closes == foundation.motions[id].closes
      or (days == usual_days and foundation.motions[id].closes < closes)
  }

  claim every motion in foundation.all_motions() {
    motion.opened < foundation.today or motion.closes == closes
  }
}
