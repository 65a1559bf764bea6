// The rules on which events are accepted, and all that one does. None of this runs.
part of foundation

// Says whether an event is a mistake in the records.
pub spec fn is_mistake(before: Foundation, event: Event) -> Bool {
  if event.date < before.today { return true }
  if job_in(event.action, before) is some(job) and is_unlisted(job.employer, before.bylaws) {
    return true
  }

  if proposed_by(event.action) is some((id, _)) {
    days_to_the_end = time.days_between(event.date, Date { year: 9999, month: 12, day: 31 })
    in_force = bylaws_after(before.bylaws, before.closing_before(event.date))
    return before.motions.has(id) or days_to_the_end < in_force.voting_days - 1
  }

  match event.action {
    :founder(job) => not before.motions.is_empty() or before.members.has(job.member)
    :leave(grant) => not (event.date <= (grant.from else event.date) <= grant.through)
    else => false
  }
}

// Says which events are accepted, and which are set aside.
pub spec fn is_rightly_judged(after: Foundation, event: Event, is_accepted: Bool) -> Bool {
  match event.action {
    :founder(_) | :contribution(_) | :motion(_) | :amendment(_) => is_accepted
    :employer(job) => is_accepted == after.is_member_or_nominee(job.member)
    :leave(grant) => is_accepted == after.is_member_or_nominee(grant.member)
    :nomination(nomination) => if is_accepted {
      after.allows(nomination)
    } else {
      not after.allows(nomination) or after.is_member_or_nominee(nomination.nominee)
    }
    :ballot(ballot) => is_accepted
      == (after.motions.get(ballot.motion) is some(motion)
        and event.date <= motion.closes
        and motion.roll.seats.has(ballot.member))
  }
}

// All that an event does, given the reason for which it was set aside, if any.
pub spec fn has_taken_effect(
  before: Foundation,
  after: Foundation,
  event: Event,
  refusal: Refusal?,
) -> Bool {
  is_rightly_judged(after, event, refusal is none)
    and opens_motion(before, after, event, refusal is none)
    and records_ballot(before, after, event, refusal is none)
    and records_employers(
      before,
      after,
      if refusal is none { job_in(event.action, before) } else { none },
    )
    and keeps_employers_of_retired(before, after)
    and records_leaves(before, after, event)
    and records_contributions(before, after, event)
    and restarts_idle_days(before, after, event)
}

// The name and the nominee of the motion that an event asks for.
pub spec fn proposed_by(action: Action) -> (Name, Name?)? {
  match action {
    :motion(proposal) => (proposal.motion, none)
    :amendment(amendment) => (amendment.motion, none)
    :nomination(nomination) => (nomination.motion, nomination.nominee)
    :founder(_) | :contribution(_) | :employer(_) | :leave(_) | :ballot(_) => none
  }
}

spec fn changes_in(action: Action) -> Changes? {
  if action is :amendment(amendment) { amendment.changes } else { none }
}
