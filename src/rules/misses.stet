// The rules on missed votes and retirement. None of this runs.
part of foundation

// Nobody's streak or retirement changes except as the motions that closed decide, and a newcomer
// starts with no misses.
pub spec fn counts_misses(before: Foundation, after: Foundation) -> Bool {
  has_standings_after(
    before.members,
    after.members,
    just_closed(before, after),
    before.all_motions(),
  )
}

spec fn has_standings_after(
  before: Map<Name, Member>,
  after: Map<Name, Member>,
  closing: [Motion],
  all: [Motion],
) -> Bool {
  (every name, _ in before { after.has(name) }) and every name, now in after {
    if before.get(name) is some(was)
        and (was.retired_after is none or now.retired_after is not none) {
      now.standing() == was.standing_after(closing, all)
    } else {
      now.misses == 0 and now.retired_after is none
    }
  }
}

// Whoever is retired has a streak of at least the number of a motion that closed on that day.
pub spec fn Foundation.retires_only_at_a_motions_number(self) -> Bool {
  every _, member in @members {
    if member.retired_after is some(day) {
      any _, motion in @motions {
        motion.closes == day and member.misses >= motion.bylaws.misses_to_retire
      }
    }
  }
}

// `opening_days_voted` says just what the ballots do.
spec fn Foundation.tracks_opening_days_voted(self) -> Bool {
  every name: Name {
    every day: Date {
      @opening_days_voted.has(name, day) == has_ballot_for(day, name, @all_motions())
    }
  }
}

// An opening day's one miss isn't counted until voting on its motions is over.
spec fn Foundation.counts_only_past_days(self) -> Bool {
  every _, member in @members {
    if member.missed_opening_day is some(day) {
      day < @today
        and every _, motion in @motions { motion.opened != day or motion.closes < @today }
    }
  }
}

// The harms to rule out: one absence costs a member several misses, or they lose by a day on which
// they voted. Every method meets the first `require`, and each public one keeps the second.
pub proof fn one_absence_is_one_miss(before: Foundation, after: Foundation, name: Name, day: Date) {
  spec closing = just_closed(before, after)

  require counts_misses(before, after), before.is_up_to_date(), before.is_member(name)
  require every motion in closing { motion.bylaws.one_miss_per_day and motion.opened == day }

  spec was = before.members[name]
  spec now = after.members[name]
  claim now.misses <= was.misses + 1
  claim if any motion in closing { motion.ballots.has(name) } {
    now.misses == 0 and after.is_member(name)
  }

  // Nor is an absence free, and whoever missed none of them keeps their streak.
  claim if any motion in closing { was.attendance(motion) == :missed } {
    has_ballot_for(day, name, before.all_motions()) or now.misses == was.misses + 1
  }

  claim if every motion in closing { was.attendance(motion) is :not_on_roll | :excused } {
    now.standing() == was.standing()
  }

  if closing.size > 0 {
    prove identical(before.motions.get(before.open[0]), some(closing[0]))
    prove before.today <= closing[0].closes
  }

  members.counts_as_one(was, closing, before.all_motions(), day)
}
