// A foundation's members and motions, as they stand after the events so far. closing.stet closes
// the motions. The rules that the claims name are in rules/, with a file for each subject.
part closing, proofs/closing, proofs/foundation
part rules/admissions, rules/employers, rules/events, rules/idle_days, rules/leaves, rules/misses
part rules/motions

import time { Date }
import ./bylaws { Bylaws, Changes, Positive }
import ./events { Action, Ballot, Event, Fault, Job, LeaveGrant, Nomination, Refusal }
import ./members { Leave, Member, OpeningDaysVoted }
import ./motions { Motion, bylaws_after, has_ballot_for, open_day_by_day }
import ./names { Name }
import ./rolls { Roll }

pub type Foundation {
  // Those that are in force today: the founding ones, with the amendments that have taken effect.
  pub readonly bylaws: Bylaws,
  pub readonly today: Date = Date { year: 0, month: 1, day: 1 },
  // Everyone who has ever joined, including those who have retired.
  pub readonly members: Map<Name, Member> = Map(),
  // In the order that they opened.
  pub readonly motions: Map<Name, Motion> = Map(),
  // The motions that are still open. They close in this order too.
  pub readonly open: Deque<Name> = Deque(),
  // The nominees of the open motions, each with their employer.
  nominees: Map<Name, Name?> = Map(),
  // The leaves of people who were granted one as a nominee, and have never joined. Everyone else's
  // are on their Member, even once they've retired.
  leaves_before_joining: Map<Name, List<Leave>> = Map(),
  // The dates of everyone's contributions, in order, whether or not they're a member.
  contributions: Map<Name, List<Date>> = Map(),
  opening_days_voted: OpeningDaysVoted = OpeningDaysVoted.new(),
}
  // Motions and amendments.
  claim @has_motions_in_order()
  claim @has_motions_of_full_length()
  claim @has_one_set_of_bylaws_a_day()
  claim every pub method {
    if (old self).is_up_to_date() { @is_up_to_date() }
  }
  claim every method { keeps_history(old self, self) }
  claim every method { amends_only_by_motion(old self, self) }
  // Admissions.
  claim every name, member in @members { member.name == name }
  claim every name, _ in @nominees { not @is_member(name) and not @motions.is_empty() }
  claim @tracks_nominees()
  claim every method { admits_only_by_motion(old self, self) }
  claim every method { admits_every_winner(old self, self) }
  claim every method { keeps_newcomers_off_open_rolls(old self, self) }
  // Employers.
  claim every _, motion in @motions { motion.roll.follows_cap(motion.bylaws.employer_cap) }
  claim @has_only_listed_employers()
  // Misses.
  claim @retires_only_at_a_motions_number()
  claim @tracks_opening_days_voted()
  claim @counts_only_past_days()
  claim every method { counts_misses(old self, self) }
  // Idle days.
  claim every _, member in @members { member.idle_since <= @today }
  // Leave.
  claim @keeps_leaves_in_one_place()
  claim @has_leaves_in_order()
  claim every method { keeps_leaves(old self, self) }
  claim every pub method {
    if (old self).is_up_to_date() { spares_those_away(old self, self) }
  }

pub fn Foundation.new(bylaws: Bylaws) -> Foundation {
  claim result.is_up_to_date() and result.members.is_empty() and result.motions.is_empty()
  claim result.bylaws == bylaws

  Foundation { bylaws }
}

pub fn Foundation.is_active(self, name: Name) -> Bool {
  // Only members are active, and all of them are unless the bylaws have a rule on inactivity.
  spec is_current = @members.has(name) and @members[name].retired_after is none
  claim if @bylaws.inactivity is none { result == is_current } else { is_current or not result }
  claim result == (is_current and @members[name].status(@bylaws, @today) == :active)

  @members.get(name) is some(member) and member.status(@bylaws, @today) == :active
}

// Returns the roll that a motion would get if it opened now.
pub fn Foundation.roll(self) -> Roll {
  claim every name: Name { result.seats.has(name) == @is_active(name) }
  claim @has_employers_of_today(result) and result.follows_cap(@bylaws.employer_cap)
  claim every _, seat in result.seats { not is_unlisted(seat.employer, @bylaws) }

  var employers = Map<Name, Name?>()
  for name, member in @members {
    invariant every other: Name {
      employers.has(other) == (@is_active(other) and not _rest.has(other))
    }

    invariant every other, employer in employers {
      @members.get(other) is some(voter) and voter.employer == employer
    }

    if @is_active(name) { employers[name] = member.employer }
  }

  Roll.new(employers, @bylaws.employer_cap)
}

// Moves on to the event's date and carries it out, or else returns why it has no effect.
pub fn Foundation.apply(edit self, event: Event) -> Refusal? fails Fault {
  claim fails == is_mistake(old self, event)
  claim if succeeds { @today == event.date and @is_up_to_date() } else { identical(self, old self) }
  claim if succeeds { has_taken_effect(old self, self, event, result) }

  if @fault_in(event) is some(fault) { fail fault }
  @advance_to(event.date)
  spec advanced = self
  refusal = @carry_out(event)
  proof closes_nothing_more(old self, advanced, self)
  spec given = if refusal is none { job_in(event.action, old self) } else { none }
  proof records_across_closing(old self, advanced, self, event, given)
  refusal
}

fn Foundation.carry_out(edit self, event: Event) -> Refusal? {
  proved require @today == event.date and @is_up_to_date() and not is_mistake(self, event)
  claim @today == event.date and @is_up_to_date()
  claim has_taken_effect(old self, self, event, result)

  // No motion closes, so only a founder joins, and nobody's standing changes.
  claim @closed_count() == (old self).closed_count()
  claim every name: Name {
    (event.action is :founder(job) and job.member == name)
      or @members.get(name)?.standing() == (old @members).get(name)?.standing()
  }

  match event.action {
    :founder(job) => @members[job.member] = Member.new(job.member, job.employer, @today)
    :contribution(contribution) => @credit(contribution.member)
    :employer(job) => return @change_employer(job)
    :leave(grant) => return @grant_leave(grant)
    :motion(proposal) => @open_motion(proposal.motion)
    :amendment(amendment) => @open_motion(amendment.motion, changes: amendment.changes)
    :nomination(nomination) => return @nominate(nomination)
    :ballot(ballot) => return @cast(ballot)
  }

  none
}

fn Foundation.fault_in(self, event: Event) -> Fault? {
  claim event.date < @today or (result is not none) == is_mistake(self, event)

  match event.action {
    :founder(_) if not @motions.is_empty() => :late_founder
    :founder(job) if @members.has(job.member) => :repeated_founder
    :founder(job) | :employer(job) => @fault_in_employer(job.employer)
    :leave(grant) if grant.first_day(event.date) < event.date => :backdated_leave
    :leave(grant) if grant.through < grant.first_day(event.date) => :leave_ends_too_soon
    :motion(proposal) => @fault_in_opening(proposal.motion, event.date)
    :amendment(amendment) => @fault_in_opening(amendment.motion, event.date)
    :nomination(nomination) => @fault_in_opening(nomination.motion, event.date)
      else @fault_in_employer(nomination.employer else none)
    :leave(_) | :contribution(_) | :ballot(_) => none
  }
}

fn Foundation.fault_in_employer(self, employer: Name?) -> Fault? {
  if @bylaws.allows_employer(employer) { none } else { :unlisted_employer }
}

fn Foundation.fault_in_opening(self, id: Name, date: Date) -> Fault? {
  if @motions.has(id) { return :repeated_motion }
  if closing_day(@voting_days_on(date), date) is none { :closes_too_late } else { none }
}

// Returns the `voting_days` that moving on to `date` would put in force. An event is checked before
// that, so that a mistake changes nothing.
fn Foundation.voting_days_on(self, date: Date) -> Positive {
  claim result == bylaws_after(@bylaws, @closing_before(date)).voting_days

  var days: Positive = @bylaws.voting_days
  for at, id in @open {
    invariant days == bylaws_after(@bylaws, @open_motions()[..at]).voting_days
    invariant every earlier in 0..at { @open_motions()[earlier].closes < date }

    motion = @motions[id]
    prove identical(motion, @open_motions()[at])
    if motion.is_open(date) { break }
    if motion.passed_changes()?.voting_days is some(amended) { days = amended }
  }

  days
}

fn closing_day(voting_days: Positive, opened: Date) -> Date? {
  claim if result is some(closes) { time.days_between(opened, closes) == voting_days - 1 }

  opened.plus_days(voting_days - 1)
}

pub fn Foundation.is_member(self, name: Name) -> Bool {
  @members.get(name) is some(member) and member.retired_after is none
}

// Says whether someone has voted on any of the motions that count as one vote with this one.
pub fn Foundation.has_voted_that_day(self, name: Name, motion: Motion) -> Bool {
  claim result
    == (motion.bylaws.one_miss_per_day and has_ballot_for(motion.opened, name, @all_motions()))

  @opening_days_voted.has_voted_that_day(name, motion)
}

fn Foundation.credit(edit self, contributor: Name) {
  @contributions.get_or_insert(contributor, []).push(@today)
  if @is_member(contributor) { @members[contributor].restart_idle_days(@today) }
}

fn Foundation.change_employer(edit self, job: Job) -> Refusal? {
  proved require not is_unlisted(job.employer, @bylaws)

  if @is_member(job.member) {
    @members[job.member].employer = job.employer
  } else if @nominees.has(job.member) {
    @nominees[job.member] = job.employer
  } else {
    return :not_a_member
  }

  none
}

fn Foundation.grant_leave(edit self, grant: LeaveGrant) -> Refusal? {
  proved require grant.first_day(@today) <= grant.through

  name = grant.member
  if not @is_member(name) and not @nominees.has(name) { return :not_a_member }
  edit leaves = if @members.has(name) {
    @members[name].leaves
  } else {
    @leaves_before_joining.get_or_insert(name, [])
  }

  members.insert_leave(edit leaves, Leave { from: grant.first_day(@today), through: grant.through })
  none
}

fn Foundation.nominate(edit self, nomination: Nomination) -> Refusal? {
  proved require @is_up_to_date() and not @motions.has(nomination.motion)
  proved require not is_unlisted(nomination.employer else none, @bylaws)

  spec event = Event { date: old @today, action: :nomination(nomination) }
  claim has_taken_effect(old self, self, event, result)
  claim @today == old @today and @is_up_to_date() and @closed_count() == (old self).closed_count()
  claim identical(@members, old @members)

  if not @is_active(nomination.by) { return :sponsor_not_active }
  if @is_member(nomination.nominee) { return :already_a_member }
  if @nominees.has(nomination.nominee) { return :already_nominated }
  if not @has_track_record(nomination.nominee) { return :too_few_contributions }
  employer = nomination.employer else @members.get(nomination.nominee)?.employer
  @open_motion(nomination.motion, Job { member: nomination.nominee, employer })
  none
}

fn Foundation.has_track_record(self, nominee: Name) -> Bool {
  needs = @bylaws.nominee_needs else return true
  dates = @contributions.get(nominee) else return false
  dates.count(date => time.days_between(date, @today) < needs.within_days) >= needs.contributions
}

fn Foundation.open_motion(edit self, id: Name, nominee: Job? = none, changes: Changes? = none) {
  proved require @is_up_to_date() and not @motions.has(id)
  proved require if nominee is some(job) {
    not @is_member(job.member)
      and not @nominees.has(job.member)
      and not is_unlisted(job.employer, @bylaws)
  }

  claim identical(self, Foundation {
    ..old self,
    motions: @motions,
    open: @open,
    nominees: @nominees,
  })

  var closes = closing_day(@bylaws.voting_days, @today) else panic("the closing day was checked")

  // An earlier motion may have opened under bylaws that gave it longer.
  if @open.last() is some(earlier) { closes = max(closes, @motions[earlier].closes) }
  rules = Bylaws { ..@bylaws, employers: none }

  // The new motion closes last, and on the same day as any other that opened today.
  prove every _, motion in @motions { motion.closes <= closes }
  proof matches_todays_motions(self, closes)
  @motions[id] = Motion.new(nominee?.member, changes, @today, closes, rules, @roll())
  proof opens_with_no_ballot((old self).all_motions(), @motions.values())
  @open.push_back(id)
  if nominee is some(job) { @nominees[job.member] = job.employer }
}

fn Foundation.cast(edit self, ballot: Ballot) -> Refusal? {
  edit motion = @motions.get(ballot.motion) else return :no_such_motion
  match motion.cast(ballot.member, ballot.vote, @today) {
    :counted => {
      @opening_days_voted.record_ballot(ballot.member, motion)
      spec at = @motions.position(ballot.motion) else 0
      proof adds_one_ballot((old self).all_motions(), @motions.values(), at, ballot.member)
      none
    }
    :too_late => :too_late
    :not_on_roll => :not_on_roll
  }
}
