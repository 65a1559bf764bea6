// The rules that the claims in foundation.stet name. None of this runs.
part of foundation

// The motions that have closed come first in `motions`.
pub spec fn Foundation.closed_count(self) -> Int { @motions.size - @open.size }

// Each motion runs for the bylaws' number of days, and none is closed before its last day is over.
// `open` has the rest, once each and in order.
pub spec fn Foundation.has_motions_in_order(self) -> Bool {
  all = @motions.entry_list()
  @open.size <= all.size
    and (every at in 0..@open.size { @open[at] == all[@closed_count() + at].key })
    and (every at in 0..@closed_count() { all[at].value.closes < @today })
    and (every _, motion in @motions {
      motion.opened <= @today
        and time.days_between(motion.opened, motion.closes) == @bylaws.voting_days - 1
    })
    and every later in 0..all.size {
      every earlier in 0..later { all[earlier].value.closes <= all[later].value.closes }
    }
}

// No motion is still open after its last day. That's only untrue partway through `advance_to`.
pub spec fn Foundation.is_up_to_date(self) -> Bool {
  every id in @open { @motions.get(id) is some(motion) and @today <= motion.closes }
}

// The nominee of an open motion is in `nominees`, has no other motion, and is on no roll from that
// motion on.
spec fn Foundation.tracks_nominees(self) -> Bool {
  all = @motions.entry_list()
  every at in max(@closed_count(), 0)..all.size {
    if all[at].value.nominee is some(nominee) {
      @nominees.has(nominee) and every later in at + 1..all.size {
        all[later].value.nominee != nominee and not all[later].value.roll.seats.has(nominee)
      }
    }
  }
}

// The name and the nominee of the motion that an event asks for.
pub spec fn proposed_by(action: Action) -> (Name, Name?)? {
  match action {
    :motion(proposal) => (proposal.motion, none)
    :nomination(nomination) => (nomination.motion, nomination.nominee)
    :founder(_) | :contribution(_) | :employer(_) | :leave(_) | :ballot(_) => none
  }
}

// Nothing that happens later changes a motion's roll or its dates, or a closed motion's ballots.
pub spec fn keeps_history(before: Foundation, after: Foundation) -> Bool {
  after.bylaws == before.bylaws
    and after.today >= before.today
    and every id, was in before.motions {
      after.motions.get(id) is some(now)
        and identical(now.roll, was.roll)
        and (now.nominee, now.opened, now.closes) == (was.nominee, was.opened, was.closes)
        and (before.today <= was.closes or identical(now.ballots, was.ballots))
    }
}

// After the founders, nobody joins unless a motion on their nomination has just closed, and passed.
pub spec fn admits_only_by_motion(before: Foundation, after: Foundation) -> Bool {
  after.motions.is_empty() or every name: Name {
    if after.is_member(name) and not before.is_member(name) {
      any id in before.open {
        before.motions.get(id) is some(motion)
          and motion.nominee == name
          and motion.closes < after.today
          and motion.passes(before.bylaws)
      }
    }
  }
}

spec fn is_excused_from_all(member: Member, foundation: Foundation, date: Date) -> Bool {
  every id in foundation.open {
    if foundation.motions.get(id) is some(motion) and motion.closes < date {
      member.has_leave(motion.opened, motion.closes)
    }
  }
}

spec fn is_spared(was: Member, now: Member) -> Bool {
  now.misses <= was.misses and now.retired_after == was.retired_after and now.leaves == was.leaves
}
