// One member, and whether they're active. Their leaves, idle days and streak each have a part.
part members/leaves, members/idle_days, members/streaks, proofs/idle_days, proofs/streaks

import time { Date }
import ./bylaws { Bylaws, Inactivity }
import ./motions { Motion, are_one_vote, has_ballot_for, open_day_by_day }
import ./names { Name }

pub type Member {
  pub readonly name: Name,
  pub employer: Name?,
  // The latest day on which they joined, contributed or had an amendment restart their idle days.
  pub idle_since: Date,
  // They were inactive when an amendment changed `idle_days`, and stay so even if it grew.
  pub readonly has_lapsed: Bool = false,
  // All that were ever approved for them, in order of their first days, which may be still to come.
  // They may overlap.
  pub leaves: List<Leave> = [],
  // Missed votes in a row, among the motions that have closed.
  pub readonly misses: Size = 0,
  // The latest opening day whose one miss has been counted, under `one_miss_per_day`.
  pub readonly missed_opening_day: Date? = none,
  // The closing day of the motion that retired them.
  pub readonly retired_after: Date? = none,
}
  // No bylaws allow a streak that long.
  claim @retired_after is not none or @misses < u32.max_value()

pub fn Member.new(take name: Name, take employer: Name?, joined: Date) -> Member {
  Member { name, employer, idle_since: joined }
}

// An inactive member gets their vote back by contributing. A retired one needs a new nomination.
pub type Status = active | inactive | retired

pub fn Member.status(self, bylaws: Bylaws, today: Date) -> Status {
  if @retired_after is not none { return :retired }
  if bylaws.inactivity is some(rule) and @days_left(rule, today) is none {
    :inactive
  } else {
    :active
  }
}
