// A foundation's members and motions, as they stand after the events so far.
import time { Date }
import ./bylaws { Bylaws }
import ./events { Action, Ballot, Event, Fault, Job, Nomination, Refusal }
import ./members { Leave, Member }
import ./motions { Motion }
import ./names { Name }
import ./rolls { Roll }

pub type Foundation {
  pub readonly bylaws: Bylaws,
  pub readonly today: Date = Date { year: 0, month: 1, day: 1 },
  // Everyone who has ever joined, including those who have retired.
  pub readonly members: Map<Name, Member> = Map(),
  // In the order that they opened.
  pub readonly motions: Map<Name, Motion> = Map(),
  // The motions that are still open. All run for as long, so they close in this order too.
  pub readonly open: Deque<Name> = Deque(),
  // The nominees of the open motions, each with their employer.
  nominees: Map<Name, Name?> = Map(),
  // The dates of everyone's contributions, in order, whether or not they're a member.
  contributions: Map<Name, List<Date>> = Map(),
}
  claim every method { keeps_history(old self, self) }

// Nothing that happens later changes a motion's roll or its dates, or a closed motion's ballots.
pub spec fn keeps_history(before: Foundation, after: Foundation) -> Bool {
  after.bylaws == before.bylaws
    and after.today >= before.today
    and every id, was in before.motions {
      after.motions.get(id) is some(now)
        and identical(now.roll, was.roll)
        and (now.nominee, now.opened, now.closes) == (was.nominee, was.opened, was.closes)
        and (before.today <= was.closes or identical(now.ballots, was.ballots))
    }
}

pub fn Foundation.new(bylaws: Bylaws) -> Foundation { Foundation { bylaws } }

pub fn Foundation.is_active(self, name: Name) -> Bool {
  @members.get(name) is some(member) and member.status(@bylaws, @today) == :active
}

// Returns the roll that a motion would get if it opened now.
pub fn Foundation.roll(self) -> Roll {
  claim every name: Name { result.seats.has(name) == @is_active(name) }

  var employers = Map<Name, Name?>()
  for name, member in @members {
    invariant every other: Name {
      employers.has(other) == (@is_active(other) and not _rest.has(other))
    }

    if @is_active(name) { employers[name] = member.employer }
  }

  Roll.new(employers, @bylaws.employer_cap)
}

// Moves on to `date`, and closes the motions whose last day is before it.
pub fn Foundation.advance_to(edit self, date: Date) {
  claim fails == (date < old @today)
  claim if succeeds { @today == date } else { identical(self, old self) }
  claim identical(@motions, old @motions)

  // Nobody joins unless a motion on their nomination has just closed, and passed.
  claim every name: Name {
    if @is_member(name) and not (old self).is_member(name) {
      any id in old @open {
        @motions.get(id) is some(motion)
          and motion.nominee == name
          and motion.closes < date
          and motion.passes(@bylaws)
      }
    }
  }

  if date < @today { fail Fault.out_of_order }
  while @open.first() is some(id) and not @motions[id].is_open(date) {
    motion = @motions[id]
    for _, edit member in @members { member.record_close(motion, @bylaws) }
    if motion.nominee is some(nominee) {
      employer = @nominees.swap_remove(nominee) else panic("an open nomination has a nominee")
      if motion.outcome(@bylaws) == :passed {
        joined = motion.closes.plus_days(1) else panic("`date` is later than the closing day")
        @members[nominee] = Member.new(nominee, employer, joined)
      }
    }

    @open.pop_front()
  }

  @today = date
}

// Moves on to the event's date and carries it out, or else returns why it has no effect.
pub fn Foundation.apply(edit self, event: Event) -> Refusal? {
  claim if fails { identical(self, old self) }

  if @fault_in(event) is some(fault) { fail fault }
  @advance_to(event.date)
  match event.action {
    :founder(job) => @members[job.member] = Member.new(job.member, job.employer, @today)
    :contribution(contribution) => @credit(contribution.member)
    :employer(job) => return @change_employer(job)
    :leave(grant) => return @grant_leave(grant.member, grant.through)
    :motion(proposal) => @open_motion(proposal.motion, nominee: none)
    :nomination(nomination) => return @nominate(nomination)
    :ballot(ballot) => return @cast(ballot)
  }

  none
}

fn Foundation.fault_in(self, event: Event) -> Fault? {
  match event.action {
    :founder(_) if not @motions.is_empty() => :late_founder
    :founder(job) if @members.has(job.member) => :repeated_founder
    :leave(grant) if grant.through < event.date => :leave_ends_too_soon
    :motion(proposal) => @fault_in_opening(proposal.motion, event.date)
    :nomination(nomination) => @fault_in_opening(nomination.motion, event.date)
    :founder(_) | :leave(_) | :contribution(_) | :employer(_) | :ballot(_) => none
  }
}

fn Foundation.fault_in_opening(self, id: Name, date: Date) -> Fault? {
  if @motions.has(id) { return :repeated_motion }
  if closing_day(@bylaws, date) is none { :closes_too_late } else { none }
}

fn closing_day(bylaws: Bylaws, opened: Date) -> Date? { opened.plus_days(bylaws.voting_days - 1) }

fn Foundation.is_member(self, name: Name) -> Bool {
  @members.get(name) is some(member) and member.retired_after is none
}

fn Foundation.credit(edit self, contributor: Name) {
  @contributions.get_or_insert(contributor, []).push(@today)
  if @is_member(contributor) { @members[contributor].idle_since = @today }
}

fn Foundation.change_employer(edit self, job: Job) -> Refusal? {
  if @is_member(job.member) {
    @members[job.member].employer = job.employer
  } else if @nominees.has(job.member) {
    @nominees[job.member] = job.employer
  } else {
    return :not_a_member
  }

  none
}

fn Foundation.grant_leave(edit self, name: Name, through: Date) -> Refusal? {
  if not @is_member(name) { return :not_a_member }
  @members[name].leaves.push(Leave { from: @today, through })
  none
}

fn Foundation.nominate(edit self, nomination: Nomination) -> Refusal? {
  proved require not @motions.has(nomination.motion)

  if not @is_active(nomination.by) { return :sponsor_not_active }
  if @is_member(nomination.nominee) { return :already_a_member }
  if @nominees.has(nomination.nominee) { return :already_nominated }
  if not @has_track_record(nomination.nominee) { return :too_few_contributions }
  @nominees[nomination.nominee] = nomination.employer
  @open_motion(nomination.motion, nomination.nominee)
  none
}

fn Foundation.has_track_record(self, nominee: Name) -> Bool {
  needs = @bylaws.nominee_needs else return true
  dates = @contributions.get(nominee) else return false
  dates.count(date => time.days_between(date, @today) < needs.within_days) >= needs.contributions
}

fn Foundation.open_motion(edit self, id: Name, nominee: Name?) {
  proved require not @motions.has(id)

  closes = closing_day(@bylaws, @today) else panic("the closing day was checked")
  @motions[id] = Motion.new(nominee, @today, closes, @roll())
  @open.push_back(id)
}

fn Foundation.cast(edit self, ballot: Ballot) -> Refusal? {
  edit motion = @motions.get(ballot.motion) else return :no_such_motion
  match motion.cast(ballot.member, ballot.vote, @today) {
    :counted => none
    :too_late => :too_late
    :not_on_roll => :not_on_roll
  }
}
