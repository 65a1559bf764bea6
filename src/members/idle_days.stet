// How long a member can go without contributing, and stay active.
part of members

// Returns how many days after today they stay active if they don't contribute, or none if they're
// already inactive. Days on leave aren't idle days.
pub fn Member.days_left(self, rule: Inactivity, today: Date) -> Size? {
  if @has_lapsed { return none }
  days = @days_allowed(rule.idle_days) - time.days_between(@idle_since, today)
  if days < 0 { none } else { days }
}

// Says whether fewer than `warning_days` of an active member's days left are outside their leaves.
pub fn Member.is_going_idle(self, rule: Inactivity, today: Date) -> Bool {
  claim if are_in_order(@leaves)
      and @idle_since <= today
      and @days_left(rule, today) is some(days_left) {
    result == (@days_without_leave(today, days_left) < rule.warning_days)
  }

  proof idles_on_days_without_leave(self, today, @days_left(rule, today) else 0)

  // Their days left outside leave are the idle days that they haven't yet used. So the warning is
  // due once they've used more than all but `warning_days` of those, which `days_allowed` can date
  // with no walk through the days ahead.
  if rule.warning_days > rule.idle_days { return true }
  idle_days_before_warning = rule.idle_days - rule.warning_days
  time.days_between(@idle_since, today) > @days_allowed(idle_days_before_warning)
}

// Returns how many days after `idle_since` they can go without having more than `limit` idle days.
fn Member.days_allowed(self, limit: u32) -> Int {
  spec is_in_order = every leave in @leaves { leave.from <= leave.through }
  claim if is_in_order { result >= limit }
  claim if every leave in @leaves { leave.through <= @idle_since } { result == limit }
  claim if are_in_order(@leaves) {
    @idle_days_in(result) == limit and not @is_away_after(result + 1)
  }

  var counted_to = @idle_since, allowance = Int(limit)
  for at, leave in @leaves {
    invariant if are_in_order(@leaves) { @has_counted(at, counted_to, limit - allowance) }
    invariant allowance >= 0

    if leave.through <= counted_to { continue }
    idle_days = max(time.days_between(counted_to, leave.from) - 1, 0)
    if idle_days > allowance { break }  // They're inactive before this leave begins.
    proof still_has_counted(self, at, counted_to, limit - allowance)
    allowance -= idle_days
    counted_to = leave.through
  }

  spec counted = time.days_between(@idle_since, counted_to)
  proof counts_days_at_work(self, counted, counted + allowance)
  time.days_between(@idle_since, counted_to) + allowance
}

pub fn Member.restart_idle_days(edit self, day: Date) {
  @idle_since = day
  @has_lapsed = false
}

// Carries their idle days over an amendment that has just closed, and passed.
pub fn Member.record_amendment(edit self, before: Inactivity?, after: Inactivity?, closed: Date) {
  claim follows_new_rule(old self, self, before, after, closed)
  claim self == Member { ..old self, idle_since: @idle_since, has_lapsed: @has_lapsed }

  if after?.idle_days == before?.idle_days { return }
  if after is none {
    @has_lapsed = false
  } else if before is some(rule) and @days_left(rule, closed) is none {
    @has_lapsed = true
  } else {
    @restart_idle_days(closed.plus_days(1) else panic("today is later than the closing day"))
  }
}

// The rest defines terms for claims, and doesn't run.

// Says whether they're on leave on the day that's this many days after `idle_since`.
pub spec fn Member.is_away_after(self, days: Int) -> Bool {
  any leave in @leaves {
    time.days_between(@idle_since, leave.from) <= days
      and days <= time.days_between(@idle_since, leave.through)
  }
}

// The rule on idleness, a day at a time: how many of this many days after `idle_since` they're not
// on leave.
pub spec fn Member.idle_days_in(self, days: Int) -> Int {
  if days <= 0 { return 0 }
  @idle_days_in(days - 1) + if @is_away_after(days) { 0 } else { 1 }
}

// How many of this many days after `today` aren't in any of their leaves.
pub spec fn Member.days_without_leave(self, today: Date, days: Int) -> Int {
  claim 0 <= result <= max(days, 0)

  if days <= 0 { return 0 }
  is_away = @is_away_after(time.days_between(@idle_since, today) + days)
  @days_without_leave(today, days - 1) + if is_away { 0 } else { 1 }
}

// The rule on what becomes of a member's idle days when the bylaws' rule goes from `before` to
// `after`, by a motion whose last day was `closed`.
pub spec fn follows_new_rule(
  was: Member,
  now: Member,
  before: Inactivity?,
  after: Inactivity?,
  closed: Date,
) -> Bool {
  if after?.idle_days == before?.idle_days {
    (now.idle_since, now.has_lapsed) == (was.idle_since, was.has_lapsed)
  } else if after is none {
    now.idle_since == was.idle_since and not now.has_lapsed
  } else if before is some(rule) and was.days_left(rule, closed) is none {
    now.idle_since == was.idle_since and now.has_lapsed
  } else {
    time.days_between(closed, now.idle_since) == 1 and not now.has_lapsed
  }
}
