// The rules on who may be nominated, and who joins. None of this runs.
part of foundation

pub spec fn Foundation.is_member_or_nominee(self, name: Name) -> Bool {
  @is_member(name) or @nominees.has(name)
}

spec fn Foundation.contributed_on(self, name: Name) -> [Date] { @contributions.get(name) else [] }

// Every contribution goes on record, whoever makes it, and nothing else does.
pub spec fn records_contributions(before: Foundation, after: Foundation, event: Event) -> Bool {
  every name: Name {
    if event.action is :contribution(contribution) and contribution.member == name {
      after.contributed_on(name) == before.contributed_on(name) + [event.date]
    } else {
      after.contributed_on(name) == before.contributed_on(name)
    }
  }
}

// An active member may nominate someone who isn't a member, and has contributed enough lately.
pub spec fn Foundation.allows(self, nomination: Nomination) -> Bool {
  @is_active(nomination.by)
    and not @is_member(nomination.nominee)
    and if @bylaws.nominee_needs is some(needs) {
      @contributed_on(nomination.nominee)
          .count(date => time.days_between(date, @today) < needs.within_days)
        >= needs.contributions
    }
}

// The nominee of an open motion is in `nominees`, has no other motion, and is on no roll from that
// motion on.
spec fn Foundation.tracks_nominees(self) -> Bool {
  all = @motions.entry_list()
  every at in max(@closed_count(), 0)..all.size {
    if all[at].value.nominee is some(nominee) {
      @nominees.has(nominee) and every later in at + 1..all.size {
        all[later].value.nominee != nominee and not all[later].value.roll.seats.has(nominee)
      }
    }
  }
}

// After the founders, nobody joins unless a motion on their nomination has just closed, and passed.
pub spec fn admits_only_by_motion(before: Foundation, after: Foundation) -> Bool {
  after.motions.is_empty() or every name: Name {
    if after.is_member(name) and not before.is_member(name) {
      any id in before.open {
        before.motions.get(id) is some(motion)
          and motion.nominee == name
          and motion.closes < after.today
          and motion.passes()
      }
    }
  }
}

// The nominee of a motion that passed is a member as soon as it has closed.
pub spec fn admits_every_winner(before: Foundation, after: Foundation) -> Bool {
  every motion in just_closed(before, after) {
    if motion.nominee is some(name) and motion.passes() { after.is_member(name) }
  }
}

// A newcomer isn't on the roll of any motion that was open before they joined.
pub spec fn keeps_newcomers_off_open_rolls(before: Foundation, after: Foundation) -> Bool {
  every name: Name {
    if after.is_member(name) and not before.is_member(name) {
      every at in max(after.closed_count(), 0)..before.motions.size {
        not before.motions.entry_list()[at].value.roll.seats.has(name)
      }
    }
  }
}
