// The rules that the claims in foundation.stet name. None of this runs.
part of foundation

// The motions that have closed come first in `motions`.
pub spec fn Foundation.closed_count(self) -> Int { @motions.size - @open.size }

pub spec fn Foundation.all_motions(self) -> [Motion] { @motions.values() }

pub spec fn Foundation.open_motions(self) -> [Motion] {
  @motions.values()[max(@closed_count(), 0)..]
}

// The motions that closed on the way from one state to the other.
pub spec fn just_closed(before: Foundation, after: Foundation) -> [Motion] {
  open = before.open_motions()
  open[..max(min(after.closed_count() - before.closed_count(), open.size), 0)]
}

// The open motions whose last day is before `date`.
pub spec fn Foundation.closing_before(self, date: Date) -> [Motion] {
  open = @open_motions()
  open[..open.find_where(motion => date <= motion.closes) else open.size]
}

// Each motion runs for its own bylaws' number of days, or through the last day of the one before it
// if that's later.
pub spec fn Foundation.has_motions_of_full_length(self) -> Bool {
  all = @motions.entry_list()
  every at in 0..all.size {
    motion = all[at].value
    extra_days = time.days_between(motion.opened, motion.closes) - (motion.bylaws.voting_days - 1)
    extra_days == 0 or (extra_days > 0 and at > 0 and motion.closes == all[at - 1].value.closes)
  }
}

// Motions close in the order that they opened, and none before its last day is over. `open` has the
// rest, once each and in order.
pub spec fn Foundation.has_motions_in_order(self) -> Bool {
  all = @motions.entry_list()
  @open.size <= all.size
    and (every at in 0..@open.size { @open[at] == all[@closed_count() + at].key })
    and (every at in 0..@closed_count() { all[at].value.closes < @today })
    and (every _, motion in @motions { motion.opened <= @today and motion.opened <= motion.closes })
    and every later in 0..all.size {
      every earlier in 0..later { all[earlier].value.closes <= all[later].value.closes }
    }
}

// A day's motions share their bylaws and their last day, since no amendment takes effect once the
// first has opened.
pub spec fn Foundation.has_one_set_of_bylaws_a_day(self) -> Bool {
  open_day_by_day(@all_motions()) and every _, motion in @motions {
    if motion.opened == @today {
      @is_up_to_date() and motion.bylaws == Bylaws { ..@bylaws, employers: none }
    }
  }
}

// An opening day's one miss isn't counted until voting on its motions is over.
spec fn Foundation.counts_only_past_days(self) -> Bool {
  every _, member in @members {
    if member.missed_opening_day is some(day) {
      day < @today
        and every _, motion in @motions { motion.opened != day or motion.closes < @today }
    }
  }
}

// No motion is still open after its last day. That's only untrue partway through `advance_to`.
pub spec fn Foundation.is_up_to_date(self) -> Bool {
  every id in @open { @motions.get(id) is some(motion) and @today <= motion.closes }
}

// The nominee of an open motion is in `nominees`, has no other motion, and is on no roll from that
// motion on.
spec fn Foundation.tracks_nominees(self) -> Bool {
  all = @motions.entry_list()
  every at in max(@closed_count(), 0)..all.size {
    if all[at].value.nominee is some(nominee) {
      @nominees.has(nominee) and every later in at + 1..all.size {
        all[later].value.nominee != nominee and not all[later].value.roll.seats.has(nominee)
      }
    }
  }
}

// `opening_days_voted` says just what the ballots do.
spec fn Foundation.tracks_opening_days_voted(self) -> Bool {
  every name: Name {
    every day: Date {
      @opening_days_voted.has(name, day) == has_ballot_for(day, name, @all_motions())
    }
  }
}

// The name and the nominee of the motion that an event asks for.
pub spec fn proposed_by(action: Action) -> (Name, Name?)? {
  match action {
    :motion(proposal) => (proposal.motion, none)
    :amendment(amendment) => (amendment.motion, none)
    :nomination(nomination) => (nomination.motion, nomination.nominee)
    :founder(_) | :contribution(_) | :employer(_) | :leave(_) | :ballot(_) => none
  }
}

spec fn changes_in(action: Action) -> Changes? {
  if action is :amendment(amendment) { amendment.changes } else { none }
}

pub spec fn is_unlisted(employer: Name?, bylaws: Bylaws) -> Bool {
  employer is some(name) and bylaws.employers is some(listed) and not listed.has(name)
}

// The harm to rule out: a company's members are seated under a second name, outside its cap.
pub spec fn Foundation.has_only_listed_employers(self) -> Bool {
  (every _, member in @members { not is_unlisted(member.employer, @bylaws) })
    and (every _, employer in @nominees { not is_unlisted(employer, @bylaws) })
    and every _, motion in @motions {
      every _, seat in motion.roll.seats { not is_unlisted(seat.employer, @bylaws) }
    }
}

// Says whether an event is a mistake in the records.
pub spec fn is_mistake(before: Foundation, event: Event) -> Bool {
  if event.date < before.today { return true }
  if job_in(event.action, before) is some(job) and is_unlisted(job.employer, before.bylaws) {
    return true
  }

  if proposed_by(event.action) is some((id, _)) {
    days_to_the_end = time.days_between(event.date, Date { year: 9999, month: 12, day: 31 })
    in_force = bylaws_after(before.bylaws, before.closing_before(event.date))
    return before.motions.has(id) or days_to_the_end < in_force.voting_days - 1
  }

  match event.action {
    :founder(job) => not before.motions.is_empty() or before.members.has(job.member)
    :leave(grant) => not (event.date <= (grant.from else event.date) <= grant.through)
    else => false
  }
}

// All that an event does, given the reason for which it was set aside, if any.
pub spec fn has_taken_effect(
  before: Foundation,
  after: Foundation,
  event: Event,
  refusal: Refusal?,
) -> Bool {
  is_rightly_judged(after, event, refusal is none)
    and opens_motion(before, after, event, refusal is none)
    and records_ballot(before, after, event, refusal is none)
    and records_employers(
      before,
      after,
      if refusal is none { job_in(event.action, before) } else { none },
    )
    and keeps_employers_of_retired(before, after)
    and records_leaves(before, after, event)
    and records_contributions(before, after, event)
    and restarts_idle_days(before, after, event)
}

// Says which events are accepted, and which are set aside.
pub spec fn is_rightly_judged(after: Foundation, event: Event, is_accepted: Bool) -> Bool {
  match event.action {
    :founder(_) | :contribution(_) | :motion(_) | :amendment(_) => is_accepted
    :employer(job) => is_accepted == after.is_member_or_nominee(job.member)
    :leave(grant) => is_accepted == after.is_member_or_nominee(grant.member)
    :nomination(nomination) => if is_accepted {
      after.allows(nomination)
    } else {
      not after.allows(nomination) or after.is_member_or_nominee(nomination.nominee)
    }
    :ballot(ballot) => is_accepted
      == (after.motions.get(ballot.motion) is some(motion)
        and event.date <= motion.closes
        and motion.roll.seats.has(ballot.member))
  }
}

// A motion that's proposed, or a nomination that's accepted, opens that day, and no other does. Its
// bylaws are that day's, and its roll is exactly the members who are active then, with the
// employers that they have then.
pub spec fn opens_motion(
  before: Foundation,
  after: Foundation,
  event: Event,
  is_accepted: Bool,
) -> Bool {
  if is_accepted and proposed_by(event.action) is some((id, nominee)) {
    after.motions.keys() == before.motions.keys() + [id]
      and after.motions.get(id) is some(motion)
      and (motion.nominee, motion.opened) == (nominee, event.date)
      and motion.changes == changes_in(event.action)
      and motion.bylaws == Bylaws { ..after.bylaws, employers: none }
      and motion.ballots.is_empty()
      and after.has_employers_of_today(motion.roll)
      and every name: Name { motion.roll.seats.has(name) == after.is_active(name) }
  } else {
    after.motions.keys() == before.motions.keys()
  }
}

// A ballot that's accepted becomes that member's ballot, and nothing else changes anyone's.
pub spec fn records_ballot(
  before: Foundation,
  after: Foundation,
  event: Event,
  is_accepted: Bool,
) -> Bool {
  every id, was in before.motions {
    after.motions.get(id) is some(now) and every name: Name {
      if is_accepted
          and event.action is :ballot(ballot)
          and ballot.motion == id
          and ballot.member == name {
        now.ballots.get(name) == ballot.vote
      } else {
        now.ballots.get(name) == was.ballots.get(name)
      }
    }
  }
}

// Nothing that happens later changes a motion's roll, bylaws or dates, or a closed one's ballots.
pub spec fn keeps_history(before: Foundation, after: Foundation) -> Bool {
  after.closed_count() >= before.closed_count()
    and after.today >= before.today
    and every id, was in before.motions {
      after.motions.get(id) is some(now)
        and identical(now.roll, was.roll)
        and (now.bylaws, now.changes) == (was.bylaws, was.changes)
        and (now.nominee, now.opened, now.closes) == (was.nominee, was.opened, was.closes)
        and (before.today <= was.closes or identical(now.ballots, was.ballots))
    }
}

// The bylaws change just as the amendments that have closed and passed say, in that order.
pub spec fn amends_only_by_motion(before: Foundation, after: Foundation) -> Bool {
  after.bylaws == bylaws_after(before.bylaws, just_closed(before, after))
}

// Whoever is retired has a streak of at least the number of a motion that closed on that day.
pub spec fn Foundation.retires_only_at_a_motions_number(self) -> Bool {
  every _, member in @members {
    if member.retired_after is some(day) {
      any _, motion in @motions {
        motion.closes == day and member.misses >= motion.bylaws.misses_to_retire
      }
    }
  }
}

// After the founders, nobody joins unless a motion on their nomination has just closed, and passed.
pub spec fn admits_only_by_motion(before: Foundation, after: Foundation) -> Bool {
  after.motions.is_empty() or every name: Name {
    if after.is_member(name) and not before.is_member(name) {
      any id in before.open {
        before.motions.get(id) is some(motion)
          and motion.nominee == name
          and motion.closes < after.today
          and motion.passes()
      }
    }
  }
}

// Nobody's streak or retirement changes except as the motions that closed decide, and a newcomer
// starts with no misses.
pub spec fn counts_misses(before: Foundation, after: Foundation) -> Bool {
  has_standings_after(
    before.members,
    after.members,
    just_closed(before, after),
    before.all_motions(),
  )
}

spec fn has_standings_after(
  before: Map<Name, Member>,
  after: Map<Name, Member>,
  closing: [Motion],
  all: [Motion],
) -> Bool {
  (every name, _ in before { after.has(name) }) and every name, now in after {
    if before.get(name) is some(was)
        and (was.retired_after is none or now.retired_after is not none) {
      now.standing() == was.standing_after(closing, all)
    } else {
      now.misses == 0 and now.retired_after is none
    }
  }
}

// The harms to rule out: one absence costs a member several misses, or they lose by a day on which
// they voted. Every method meets the first `require`, and each public one keeps the second.
pub proof fn one_absence_is_one_miss(before: Foundation, after: Foundation, name: Name, day: Date) {
  spec closing = just_closed(before, after)

  require counts_misses(before, after), before.is_up_to_date(), before.is_member(name)
  require every motion in closing { motion.bylaws.one_miss_per_day and motion.opened == day }

  spec was = before.members[name]
  spec now = after.members[name]
  claim now.misses <= was.misses + 1
  claim if any motion in closing { motion.ballots.has(name) } {
    now.misses == 0 and after.is_member(name)
  }

  // Nor is an absence free, and whoever missed none of them keeps their streak.
  claim if any motion in closing { was.attendance(motion) == :missed } {
    has_ballot_for(day, name, before.all_motions()) or now.misses == was.misses + 1
  }

  claim if every motion in closing { was.attendance(motion) is :not_on_roll | :excused } {
    now.standing() == was.standing()
  }

  if closing.size > 0 {
    prove identical(before.motions.get(before.open[0]), some(closing[0]))
    prove before.today <= closing[0].closes
  }

  members.counts_as_one(was, closing, before.all_motions(), day)
}

// The nominee of a motion that passed is a member as soon as it has closed.
pub spec fn admits_every_winner(before: Foundation, after: Foundation) -> Bool {
  every motion in just_closed(before, after) {
    if motion.nominee is some(name) and motion.passes() { after.is_member(name) }
  }
}

// A newcomer isn't on the roll of any motion that was open before they joined.
pub spec fn keeps_newcomers_off_open_rolls(before: Foundation, after: Foundation) -> Bool {
  every name: Name {
    if after.is_member(name) and not before.is_member(name) {
      every at in max(after.closed_count(), 0)..before.motions.size {
        not before.motions.entry_list()[at].value.roll.seats.has(name)
      }
    }
  }
}

pub spec fn Foundation.has_employers_of_today(self, roll: Roll) -> Bool {
  every name, seat in roll.seats {
    @members.get(name) is some(member) and seat.employer == member.employer
  }
}

pub spec fn Foundation.is_member_or_nominee(self, name: Name) -> Bool {
  @is_member(name) or @nominees.has(name)
}

spec fn Foundation.employer_of(self, name: Name) -> Name? {
  if @nominees.get(name) is some(employer) { employer } else { @members.get(name)?.employer }
}

// Whose employer an event gives, and what it is. A nomination that doesn't say gives a former
// member the one that they retired with, and anyone else none.
pub spec fn job_in(action: Action, before: Foundation) -> Job? {
  match action {
    :founder(job) | :employer(job) => job
    :nomination(nomination) => {
      employer: Name? = match (nomination.employer, before.members.get(nomination.nominee)) {
        (some(given), _) => given
        (none, some(former)) => former.employer
        (none, none) => none
      }

      Job { member: nomination.nominee, employer }
    }
    :contribution(_) | :leave(_) | :motion(_) | :amendment(_) | :ballot(_) => none
  }
}

// Members and nominees keep their employers, even as they're admitted, apart from the one who's
// given a job.
pub spec fn records_employers(before: Foundation, after: Foundation, given: Job?) -> Bool {
  every name: Name {
    if given is some(job) and job.member == name {
      after.is_member_or_nominee(name) and after.employer_of(name) == job.employer
    } else if after.is_member_or_nominee(name) {
      before.is_member_or_nominee(name) and after.employer_of(name) == before.employer_of(name)
    } else {
      true
    }
  }
}

// Until they're admitted again, a retired member's record has the employer that they retired with,
// whatever is said of them as a nominee.
pub spec fn keeps_employers_of_retired(before: Foundation, after: Foundation) -> Bool {
  every name, now in after.members {
    after.is_member(name)
      or (before.members.get(name) is some(was) and was.employer == now.employer)
  }
}

spec fn leaves_on_record(
  name: Name,
  everyone: Map<Name, Member>,
  leaves_before_joining: Map<Name, List<Leave>>,
) -> [Leave] {
  if everyone.get(name) is some(member) {
    member.leaves
  } else {
    leaves_before_joining.get(name) else []
  }
}

// Every leave that was ever approved for someone, as a member or as a nominee.
spec fn Foundation.leaves_of(self, name: Name) -> [Leave] {
  leaves_on_record(name, @members, @leaves_before_joining)
}

// The leave that an event grants to this person, if any.
spec fn granted_to(name: Name, event: Event) -> [Leave] {
  if event.action is :leave(grant) and grant.member == name {
    [Leave { from: grant.from else event.date, through: grant.through }]
  } else {
    []
  }
}

// No leave is left behind as its owner joins, and a founder has none yet.
pub spec fn Foundation.keeps_leaves_in_one_place(self) -> Bool {
  every name, _ in @leaves_before_joining { not @members.has(name) and not @motions.is_empty() }
}

spec fn Foundation.has_leaves_in_order(self) -> Bool {
  (every _, member in @members { members.are_in_order(member.leaves) })
    and every _, leaves in @leaves_before_joining { members.are_in_order(leaves) }
}

// Only a `leave` event adds to anyone's leaves, and it adds all the days that were approved.
pub spec fn records_leaves(before: Foundation, after: Foundation, event: Event) -> Bool {
  every name: Name {
    granted = if after.is_member_or_nominee(name) { granted_to(name, event) } else { [] }
    is_permutation(after.leaves_of(name), before.leaves_of(name) + granted)
  }
}

// A member is active exactly while their days without leave are within the bylaws' number, unless
// they were inactive when that number was changed.
pub proof fn activity_follows_idle_days(now: Foundation, name: Name) {
  require now.is_member(name)

  spec member = now.members[name]
  claim members.are_in_order(member.leaves)
  claim if now.bylaws.inactivity is some(rule) {
    now.is_active(name)
      == (not member.has_lapsed
        and member.idle_days_in(time.days_between(member.idle_since, now.today)) <= rule.idle_days)
  }

  if now.bylaws.inactivity is some(rule) and not member.has_lapsed {
    members.idles_only_without_leave(member, rule, now.today, 0)
  }
}

spec fn amends_inactivity(closing: [Motion]) -> Bool {
  any motion in closing {
    motion.changes is some(changes) and changes.inactivity is not none and motion.passes()
  }
}

// As motions close, no member's idle days move unless one of those amends `inactivity`.
pub spec fn keeps_idle_days(before: Foundation, after: Foundation) -> Bool {
  amends_inactivity(just_closed(before, after)) or every name: Name {
    if before.is_member(name) and after.is_member(name) {
      has_same_idle_days(before.members[name], after.members[name])
    }
  }
}

// As one motion closes, each member's idle days follow what it did to `inactivity`.
spec fn carries_idle_days_over(before: Foundation, after: Foundation, closed: Date) -> Bool {
  every name, was in before.members {
    if was.retired_after is none {
      after.members.get(name) is some(now)
        and members.follows_new_rule(
          was, now, before.bylaws.inactivity, after.bylaws.inactivity, closed,
        )
    }
  }
}

// The harm to rule out: a member would have been active this morning under yesterday's bylaws, and
// the amendments that took effect overnight have made them inactive.
pub spec fn keeps_voters(before: Foundation, after: Foundation) -> Bool {
  is_overnight = every motion in just_closed(before, after) {
    motion.changes is none or time.days_between(motion.closes, after.today) == 1
  }

  if is_overnight {
    every name, was in before.members {
      if was.status(before.bylaws, after.today) == :active {
        after.members.get(name) is some(now) and now.status(after.bylaws, after.today) != :inactive
      }
    }
  }
}

// A member's idle days start again from their contribution. No other event moves them, and nor does
// a motion that closes, unless it amends `inactivity`.
pub spec fn restarts_idle_days(before: Foundation, after: Foundation, event: Event) -> Bool {
  every name, now in after.members {
    if not after.is_member(name) {
      true
    } else if event.action is :contribution(contribution) and contribution.member == name {
      now.idle_since == event.date and not now.has_lapsed
    } else {
      not before.is_member(name)
        or amends_inactivity(just_closed(before, after))
        or has_same_idle_days(before.members[name], now)
    }
  }
}

spec fn Foundation.contributed_on(self, name: Name) -> [Date] { @contributions.get(name) else [] }

// Every contribution goes on record, whoever makes it, and nothing else does.
pub spec fn records_contributions(before: Foundation, after: Foundation, event: Event) -> Bool {
  every name: Name {
    if event.action is :contribution(contribution) and contribution.member == name {
      after.contributed_on(name) == before.contributed_on(name) + [event.date]
    } else {
      after.contributed_on(name) == before.contributed_on(name)
    }
  }
}

// An active member may nominate someone who isn't a member, and has contributed enough lately.
pub spec fn Foundation.allows(self, nomination: Nomination) -> Bool {
  @is_active(nomination.by)
    and not @is_member(nomination.nominee)
    and if @bylaws.nominee_needs is some(needs) {
      @contributed_on(nomination.nominee)
          .count(date => time.days_between(date, @today) < needs.within_days)
        >= needs.contributions
    }
}

// A member's leave is never dropped or cut short.
pub spec fn keeps_leaves(before: Foundation, after: Foundation) -> Bool {
  every name, was in before.members {
    if was.retired_after is none {
      after.members.get(name) is some(now) and every leave in was.leaves { now.leaves.has(leave) }
    }
  }
}

// The harm to rule out: a member comes back, the morning after their leave, to more misses than
// they left with, or to find that they've been retired.
pub spec fn spares_those_away(before: Foundation, after: Foundation) -> Bool {
  every name, was in before.members {
    if was.retired_after is none and is_away(was, before.today, until: after.today) {
      after.members.get(name) is some(now)
        and now.misses <= was.misses
        and now.retired_after is none
    }
  }
}

spec fn is_away(member: Member, from: Date, until: Date) -> Bool {
  any leave in member.leaves {
    leave.from <= from and time.days_between(leave.through, until) <= 1
  }
}

spec fn is_excused_from_all(member: Member, foundation: Foundation, date: Date) -> Bool {
  every id in foundation.open {
    if foundation.motions.get(id) is some(motion) and motion.closes < date {
      member.has_leave(motion.opened, motion.closes)
    }
  }
}

spec fn is_spared(was: Member, now: Member) -> Bool {
  now.misses <= was.misses and now.retired_after == was.retired_after and now.leaves == was.leaves
}

pub spec fn has_same_idle_days(was: Member, now: Member) -> Bool {
  (now.idle_since, now.has_lapsed) == (was.idle_since, was.has_lapsed)
}

// Says that only their standing or their idle days have changed.
pub spec fn has_same_record(was: Member, now: Member) -> Bool {
  (now.name, now.employer) == (was.name, was.employer) and now.leaves == was.leaves
}

// Closing motions changes nobody's employer, leaves or contributions. A newcomer has the employer
// that they had as a nominee, and every leave that was approved for them.
pub spec fn only_settles_motions(before: Foundation, after: Foundation) -> Bool {
  (every name: Name { after.leaves_of(name) == before.leaves_of(name) })
    and (every name, employer in after.nominees { before.nominees.get(name) == some(employer) })
    and every name, now in after.members {
      if after.is_member(name) and not before.is_member(name) {
        before.nominees.get(name) == some(now.employer)
      } else {
        before.members.get(name) is some(was) and has_same_record(was, now)
      }
    }
}
