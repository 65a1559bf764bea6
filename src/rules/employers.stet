// The rules on employers. None of this runs.
part of foundation

pub spec fn is_unlisted(employer: Name?, bylaws: Bylaws) -> Bool {
  employer is some(name) and bylaws.employers is some(listed) and not listed.has(name)
}

// The harm to rule out: a company's members are seated under a second name, outside its cap.
pub spec fn Foundation.has_only_listed_employers(self) -> Bool {
  (every _, member in @members { not is_unlisted(member.employer, @bylaws) })
    and (every _, employer in @nominees { not is_unlisted(employer, @bylaws) })
    and every _, motion in @motions {
      every _, seat in motion.roll.seats { not is_unlisted(seat.employer, @bylaws) }
    }
}

pub spec fn Foundation.has_employers_of_today(self, roll: Roll) -> Bool {
  every name, seat in roll.seats {
    @members.get(name) is some(member) and seat.employer == member.employer
  }
}

spec fn Foundation.employer_of(self, name: Name) -> Name? {
  if @nominees.get(name) is some(employer) { employer } else { @members.get(name)?.employer }
}

// Whose employer an event gives, and what it is. A nomination that doesn't say gives a former
// member the one that they retired with, and anyone else none.
pub spec fn job_in(action: Action, before: Foundation) -> Job? {
  match action {
    :founder(job) | :employer(job) => job
    :nomination(nomination) => {
      employer: Name? = match (nomination.employer, before.members.get(nomination.nominee)) {
        (some(given), _) => given
        (none, some(former)) => former.employer
        (none, none) => none
      }

      Job { member: nomination.nominee, employer }
    }
    :contribution(_) | :leave(_) | :motion(_) | :amendment(_) | :ballot(_) => none
  }
}

// Members and nominees keep their employers, even as they're admitted, apart from the one who's
// given a job.
pub spec fn records_employers(before: Foundation, after: Foundation, given: Job?) -> Bool {
  every name: Name {
    if given is some(job) and job.member == name {
      after.is_member_or_nominee(name) and after.employer_of(name) == job.employer
    } else if after.is_member_or_nominee(name) {
      before.is_member_or_nominee(name) and after.employer_of(name) == before.employer_of(name)
    } else {
      true
    }
  }
}

// Until they're admitted again, a retired member's record has the employer that they retired with,
// whatever is said of them as a nominee.
pub spec fn keeps_employers_of_retired(before: Foundation, after: Foundation) -> Bool {
  every name, now in after.members {
    after.is_member(name)
      or (before.members.get(name) is some(was) and was.employer == now.employer)
  }
}
