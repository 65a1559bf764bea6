// Lemmas for the claims in foundation.stet.
part of foundation

// `apply` began at `first`, closed motions to reach `before`, and carried out its event.
proof fn closes_nothing_more(first: Foundation, before: Foundation, after: Foundation) {
  require after.closed_count() == before.closed_count()
  claim identical(just_closed(first, after), just_closed(first, before))
}

proof fn records_across_closing(
  first: Foundation,
  before: Foundation,
  after: Foundation,
  event: Event,
  given: Job?,
) {
  require only_settles_motions(first, before)
  require every name: Name { after.is_member(name) or not before.is_member(name) }
  require records_employers(before, after, given), records_leaves(before, after, event)
  claim records_employers(first, after, given)
  claim records_leaves(first, after, event)
}

// `after` is `before` with a ballot from this member on the motion at `at`.
proof fn adds_one_ballot(before: [Motion], after: [Motion], at: Int, member: Name) {
  require 0 <= at < before.size, after.size == before.size
  require every other in 0..before.size { other == at or identical(after[other], before[other]) }
  require (after[at].bylaws, after[at].opened) == (before[at].bylaws, before[at].opened)
  require every name: Name {
    after[at].ballots.has(name) == (name == member or before[at].ballots.has(name))
  }

  claim every name: Name {
    every day: Date {
      has_ballot_for(day, name, after)
        == (has_ballot_for(day, name, before)
          or (after[at].bylaws.one_miss_per_day and after[at].opened == day and name == member))
    }
  }
}

proof fn opens_with_no_ballot(before: [Motion], after: [Motion]) {
  require after.size == before.size + 1, after[before.size].ballots.is_empty()
  require every at in 0..before.size { identical(after[at], before[at]) }
  claim every name: Name {
    every day: Date {
      has_ballot_for(day, name, after) == has_ballot_for(day, name, before)
    }
  }
}

// A new motion gets the same last day as any that opened earlier today.
proof fn matches_todays_motions(foundation: Foundation, closes: Date) {
  spec days = time.days_between(foundation.today, closes)
  spec usual_days = foundation.bylaws.voting_days - 1

  require if foundation.open.last() is some(id) {
    closes == foundation.motions[id].closes
      or (days == usual_days and foundation.motions[id].closes < closes)
  }

  claim every motion in foundation.all_motions() {
    motion.opened < foundation.today or motion.closes == closes
  }
}
