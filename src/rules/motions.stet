// The rules on motions, their ballots and the amendments among them. None of this runs.
part of foundation

// The motions that have closed come first in `motions`.
pub spec fn Foundation.closed_count(self) -> Int { @motions.size - @open.size }

pub spec fn Foundation.all_motions(self) -> [Motion] { @motions.values() }

pub spec fn Foundation.open_motions(self) -> [Motion] {
  @motions.values()[max(@closed_count(), 0)..]
}

// The motions that closed on the way from one state to the other.
pub spec fn just_closed(before: Foundation, after: Foundation) -> [Motion] {
  open = before.open_motions()
  open[..max(min(after.closed_count() - before.closed_count(), open.size), 0)]
}

// The open motions whose last day is before `date`.
pub spec fn Foundation.closing_before(self, date: Date) -> [Motion] {
  open = @open_motions()
  open[..open.find_where(motion => date <= motion.closes) else open.size]
}

// No motion is still open after its last day. That's only untrue partway through `advance_to`.
pub spec fn Foundation.is_up_to_date(self) -> Bool {
  every id in @open { @motions.get(id) is some(motion) and @today <= motion.closes }
}

// Motions close in the order that they opened, and none before its last day is over. `open` has the
// rest, once each and in order.
pub spec fn Foundation.has_motions_in_order(self) -> Bool {
  all = @motions.entry_list()
  @open.size <= all.size
    and (every at in 0..@open.size { @open[at] == all[@closed_count() + at].key })
    and (every at in 0..@closed_count() { all[at].value.closes < @today })
    and (every _, motion in @motions { motion.opened <= @today and motion.opened <= motion.closes })
    and every later in 0..all.size {
      every earlier in 0..later { all[earlier].value.closes <= all[later].value.closes }
    }
}

// Each motion runs for its own bylaws' number of days, or through the last day of the one before it
// if that's later.
pub spec fn Foundation.has_motions_of_full_length(self) -> Bool {
  all = @motions.entry_list()
  every at in 0..all.size {
    motion = all[at].value
    extra_days = time.days_between(motion.opened, motion.closes) - (motion.bylaws.voting_days - 1)
    extra_days == 0 or (extra_days > 0 and at > 0 and motion.closes == all[at - 1].value.closes)
  }
}

// A day's motions share their bylaws and their last day, since no amendment takes effect once the
// first has opened.
pub spec fn Foundation.has_one_set_of_bylaws_a_day(self) -> Bool {
  open_day_by_day(@all_motions()) and every _, motion in @motions {
    if motion.opened == @today {
      @is_up_to_date() and motion.bylaws == Bylaws { ..@bylaws, employers: none }
    }
  }
}

// A motion that's proposed, or a nomination that's accepted, opens that day, and no other does. Its
// bylaws are that day's, and its roll is exactly the members who are active then, with the
// employers that they have then.
pub spec fn opens_motion(
  before: Foundation,
  after: Foundation,
  event: Event,
  is_accepted: Bool,
) -> Bool {
  if is_accepted and proposed_by(event.action) is some((id, nominee)) {
    after.motions.keys() == before.motions.keys() + [id]
      and after.motions.get(id) is some(motion)
      and (motion.nominee, motion.opened) == (nominee, event.date)
      and motion.changes == changes_in(event.action)
      and motion.bylaws == Bylaws { ..after.bylaws, employers: none }
      and motion.ballots.is_empty()
      and after.has_employers_of_today(motion.roll)
      and every name: Name { motion.roll.seats.has(name) == after.is_active(name) }
  } else {
    after.motions.keys() == before.motions.keys()
  }
}

// A ballot that's accepted becomes that member's ballot, and nothing else changes anyone's.
pub spec fn records_ballot(
  before: Foundation,
  after: Foundation,
  event: Event,
  is_accepted: Bool,
) -> Bool {
  every id, was in before.motions {
    after.motions.get(id) is some(now) and every name: Name {
      if is_accepted
          and event.action is :ballot(ballot)
          and ballot.motion == id
          and ballot.member == name {
        now.ballots.get(name) == ballot.vote
      } else {
        now.ballots.get(name) == was.ballots.get(name)
      }
    }
  }
}

// Nothing that happens later changes a motion's roll, bylaws or dates, or a closed one's ballots.
pub spec fn keeps_history(before: Foundation, after: Foundation) -> Bool {
  after.closed_count() >= before.closed_count()
    and after.today >= before.today
    and every id, was in before.motions {
      after.motions.get(id) is some(now)
        and identical(now.roll, was.roll)
        and (now.bylaws, now.changes) == (was.bylaws, was.changes)
        and (now.nominee, now.opened, now.closes) == (was.nominee, was.opened, was.closes)
        and (before.today <= was.closes or identical(now.ballots, was.ballots))
    }
}

// The bylaws change just as the amendments that have closed and passed say, in that order.
pub spec fn amends_only_by_motion(before: Foundation, after: Foundation) -> Bool {
  after.bylaws == bylaws_after(before.bylaws, just_closed(before, after))
}

// Closing motions changes nobody's employer, leaves or contributions. A newcomer has the employer
// that they had as a nominee, and every leave that was approved for them.
pub spec fn only_settles_motions(before: Foundation, after: Foundation) -> Bool {
  (every name: Name { after.leaves_of(name) == before.leaves_of(name) })
    and (every name, employer in after.nominees { before.nominees.get(name) == some(employer) })
    and every name, now in after.members {
      if after.is_member(name) and not before.is_member(name) {
        before.nominees.get(name) == some(now.employer)
      } else {
        before.members.get(name) is some(was) and has_same_record(was, now)
      }
    }
}

// Says that only their standing or their idle days have changed.
pub spec fn has_same_record(was: Member, now: Member) -> Bool {
  (now.name, now.employer) == (was.name, was.employer) and now.leaves == was.leaves
}
