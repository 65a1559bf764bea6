// Closes a foundation's motions as the days pass.
part of foundation

// Moves on to `date`, and closes the motions whose last day is before it.
pub fn Foundation.advance_to(edit self, date: Date) fails Fault {
  claim fails == (date < old @today)
  claim if succeeds { @today == date and @is_up_to_date() } else { identical(self, old self) }
  claim identical(@motions, old @motions) and identical(@contributions, old @contributions)
  claim if @motions.is_empty() { identical(@members, old @members) }
  claim only_settles_motions(old self, self)
  claim keeps_idle_days(old self, self)
  claim keeps_voters(old self, self)
  claim if succeeds {
    identical(just_closed(old self, self), (old self).closing_before(date))
  }

  // Someone who had leave during every motion that closes collects no miss, and isn't retired.
  claim every name, was in old @members {
    if was.retired_after is none and is_excused_from_all(was, old self, date) {
      @members.get(name) is some(now) and is_spared(was, now)
    }
  }

  if date < @today { fail Fault.out_of_order }
  @today = date
  while @open.first() is some(id) and not @motions[id].is_open(date) {
    invariant @today == date and identical(@motions, old @motions)
    invariant amends_only_by_motion(old self, self)
    invariant identical(@contributions, old @contributions)
    invariant every other in @open { (old @open).has(other) }
    invariant @open.size <= old @open.size
    invariant admits_only_by_motion(old self, self)
    invariant admits_every_winner(old self, self)
    invariant keeps_newcomers_off_open_rolls(old self, self)
    invariant only_settles_motions(old self, self)
    invariant counts_misses(old self, self)
    invariant keeps_idle_days(old self, self)
    invariant keeps_voters(old self, self)
    invariant every name, was in old @members {
      if was.retired_after is none and is_excused_from_all(was, old self, date) {
        @members.get(name) is some(now) and is_spared(was, now)
      }
    }

    prove (old @open).has(id)
    spec so_far = self
    @close_oldest()
    proof newcomers_stay(old self, so_far, self)
    proof still_only_settles_motions(old self, so_far, self)
    proof still_admits_every_winner(old self, so_far, self)
    proof still_counts_misses(old self, so_far, self)
    proof still_amends_only_by_motion(old self, so_far, self)
    proof still_keeps_idle_days(old self, so_far, self)
    proof still_keeps_voters(old self, so_far, self)
  }

  proof oldest_closes_first(self)
  proof closes_while_away(old self, date)
}

// Closes the oldest open motion. That amends the bylaws if it's an amendment that passed, then
// counts everyone's misses, and then admits its nominee if it's a nomination that passed.
fn Foundation.close_oldest(edit self) {
  proved require @open.size > 0 and @motions.has(@open[0]) and @motions[@open[0]].closes < @today

  spec closing = old @motions[@open[0]]
  claim @open.items() == (old @open).items()[1..]
  claim only_settles_motions(old self, self)
  claim carries_idle_days_over(old self, self, closing.closes)
  claim identical(just_closed(old self, self), [closing])
  claim identical(self, Foundation {
    ..old self,
    bylaws: @bylaws,
    members: @members,
    open: @open,
    nominees: @nominees,
    leaves_before_joining: @leaves_before_joining,
  })

  claim every name: Name {
    if @is_member(name) and not (old self).is_member(name) {
      closing.nominee == name and closing.passes()
    }
  }

  claim every name, was in old @members {
    if was.retired_after is none and was.has_leave(closing.opened, closing.closes) {
      @members.get(name) is some(now) and is_spared(was, now)
    }
  }

  id = @open.pop_front() else panic("a motion is open")
  motion = @motions[id]
  settle_amendment(edit @bylaws, edit @members, motion)
  record_attendance(edit @members, @opening_days_voted, motion)
  settle_nomination(edit @members, edit @nominees, edit @leaves_before_joining, motion)

  prove identical(closing, @motions.entry_list()[(old self).closed_count()].value)
  proof next_day_has_come(motion.closes, @today)
  prove is_after_closing(old self, motion, @bylaws, @members, @leaves_before_joining)
  proof closing_keeps_rules_on_members(old self, motion, @bylaws, @members, @leaves_before_joining)
}

fn settle_amendment(edit bylaws: Bylaws, edit everyone: Map<Name, Member>, motion: Motion) {
  claim bylaws == bylaws_after(old bylaws, [motion]) and bylaws.employers == (old bylaws).employers
  claim every name: Name { everyone.has(name) == (old everyone).has(name) }
  claim every name, was in old everyone {
    now = everyone[name]
    now.standing() == was.standing()
      and has_same_record(was, now)
      and members.follows_new_rule(
        was,
        now,
        (old bylaws).inactivity,
        bylaws.inactivity,
        motion.closes,
      )
  }

  changes = motion.passed_changes() else return
  before = bylaws.inactivity
  bylaws = bylaws.amended(changes)
  for _, edit member in everyone {
    member.record_amendment(before, bylaws.inactivity, motion.closes)
  }
}

fn record_attendance(
  edit everyone: Map<Name, Member>,
  opening_days_voted: OpeningDaysVoted,
  motion: Motion,
) {
  claim every name: Name { everyone.has(name) == (old everyone).has(name) }
  claim every name, was in old everyone {
    now = everyone[name]
    now.standing() == was.next_standing(
      was.standing(),
      motion,
      opening_days_voted.has_voted_that_day(was.name, motion),
    )
      and has_same_record(was, now)
      and has_same_idle_days(was, now)
  }

  claim every name, was in old everyone {
    if was.retired_after is not none or was.has_leave(motion.opened, motion.closes) {
      is_spared(was, everyone[name])
    }
  }

  for _, edit member in everyone {
    member.record_close(motion, opening_days_voted.has_voted_that_day(member.name, motion))
  }
}

fn settle_nomination(
  edit everyone: Map<Name, Member>,
  edit nominees: Map<Name, Name?>,
  edit leaves_before_joining: Map<Name, List<Leave>>,
  motion: Motion,
) {
  claim if motion.nominee is some(nominee) { (old nominees).has(nominee) }
  claim every name: Name {
    nominees.get(name) == if motion.nominee == name { none } else { (old nominees).get(name) }
  }

  claim every name: Name {
    if motion.nominee == name and motion.passes() {
      everyone.get(name) is some(now)
        and now.name == name
        and (old nominees).get(name) == some(now.employer)
        and now.leaves == leaves_on_record(name, old everyone, old leaves_before_joining)
        and not leaves_before_joining.has(name)
        and time.days_between(motion.closes, now.idle_since) == 1
        and now.misses == 0
        and now.missed_opening_day is none
        and now.retired_after is none
    } else {
      identical(everyone.get(name), (old everyone).get(name))
        and leaves_before_joining.get(name) == (old leaves_before_joining).get(name)
    }
  }

  nominee = motion.nominee else return
  employer = nominees.swap_remove(nominee) else panic("an open nomination has a nominee")
  if motion.outcome() == :passed {
    joined = motion.closes.plus_days(1) else panic("today is later than the closing day")
    var newcomer = Member.new(nominee, employer, joined)
    first_leaves = leaves_before_joining.swap_remove(nominee) else []
    newcomer.leaves = if everyone.get(nominee) is some(former) {
      former.leaves
    } else {
      first_leaves
    }

    everyone[nominee] = newcomer
  }
}
