import random
import ./bylaws { Inactivity, TrackRecord }
import ./fixtures {
  amendment, ballot, by_the_day, contribution, day, job, leave, leave_ahead, motion, name,
  nomination, plain_bylaws, share, straddling,
}

fn founded_by(founders: Str, bylaws: Bylaws = plain_bylaws) -> Foundation {
  var foundation = Foundation.new(bylaws)
  for founder in founders.words() { foundation.on(1, :founder(job(founder))) }
  foundation
}

// Applies an event that should take effect.
fn Foundation.on(edit self, number: Int, action: Action) { expect @attempt(number, action) is none }

fn Foundation.attempt(edit self, number: Int, action: Action) -> Refusal? {
  @apply(Event { date: day(number), action })
}

// Opens an amendment, and has the members in `yes` vote for it.
fn Foundation.amend(edit self, number: Int, id: Str, changes: Changes, yes: Str) {
  @on(number, amendment(id, changes))
  for member in yes.words() { @on(number, ballot(id, member)) }
}

fn voters(roll: Roll) -> Text { roll.seats.map((member, _) => "{member}").join(" ") }

fn Foundation.voters_on(edit self, number: Int) -> Text {
  @advance_to(day(number))
  voters(@roll())
}

fn Foundation.misses_on(edit self, number: Int, member: Str) -> Int {
  @advance_to(day(number))
  @members[name(member)].misses
}

test "a motion takes ballots through its last day" {
  var foundation = founded_by("ann bo")
  foundation.on(1, motion("m"))
  foundation.on(3, ballot("m", "ann"))
  expect foundation.open == Deque.of([name("m")])
  expect foundation.attempt(4, ballot("m", "bo")) == :too_late
  expect foundation.attempt(4, ballot("other", "bo")) == :no_such_motion
  expect foundation.open.is_empty()
  expect foundation.members.values().map(member => member.misses) == [0, 1]
}

test "a member who retires keeps their vote on motions that are already open" {
  var foundation = founded_by("ann bo", Bylaws { ..plain_bylaws, misses_to_retire: 1 })
  foundation.on(1, motion("first"))
  foundation.on(1, ballot("first", "ann"))
  foundation.on(3, motion("second"))
  foundation.on(4, motion("third"))
  foundation.on(4, ballot("second", "bo"))
  expect foundation.attempt(4, ballot("third", "bo")) == :not_on_roll
  expect foundation.attempt(4, leave("bo", through: 9)) == :not_a_member
  foundation.advance_to(day(6))
  expect foundation.members[name("bo")].retired_after == day(3)
}

test "a change of employer only affects motions that open after it" {
  var foundation =
    founded_by("ann@acme bo cy di", Bylaws { ..plain_bylaws, employer_cap: share("1/3") })
  foundation.on(1, motion("before"))
  foundation.on(1, :employer(job("bo@acme")))
  foundation.on(1, motion("after"))
  expect foundation.motions[name("before")].roll.capped.is_empty()
  expect foundation.motions[name("after")].roll.capped.keys() == [name("acme")]
  expect foundation.attempt(1, :employer(job("stranger@acme"))) == :not_a_member
}

test "a member on leave stays on the roll, and misses nothing" {
  var foundation = founded_by("ann bo", Bylaws { ..plain_bylaws, misses_to_retire: 1 })
  foundation.on(1, motion("m"))
  foundation.on(3, leave("ann", through: 30))
  foundation.advance_to(day(4))
  expect voters(foundation.roll()) == "ann"
}

test "a long leave spares a member to its last day, and no longer" {
  last_day = each(31, 181, 3_650)
  var foundation = founded_by("ann", Bylaws { ..plain_bylaws, misses_to_retire: 1 })
  foundation.on(1, leave("ann", through: last_day))
  foundation.on(2, leave("ann", through: 3))
  foundation.on(last_day, motion("excused"))
  foundation.on(last_day + 1, motion("missed"))
  foundation.advance_to(day(last_day + 3))
  expect voters(foundation.roll()) == "ann"
  foundation.advance_to(day(last_day + 4))
  expect foundation.members[name("ann")].retired_after == day(last_day + 3)
}

test "a leave that's approved ahead excuses a motion that's open on its first day, and none before" {
  (from, roll) = each((4, "ann"), (5, ""))
  var foundation = founded_by("ann", Bylaws { ..plain_bylaws, misses_to_retire: 1 })
  foundation.on(1, leave_ahead("ann", from, through: 30))
  foundation.on(2, motion("m"))
  foundation.advance_to(day(9))
  expect voters(foundation.roll()) == roll
}

test "a leave is for whoever is a member or a nominee on the day that it's approved" {
  var foundation = founded_by("ann", Bylaws { ..plain_bylaws, misses_to_retire: 1 })
  expect foundation.attempt(1, leave_ahead("bo", from: 10, through: 30)) == :not_a_member
  for nominee in ["bo", "cy"] {
    foundation.on(1, nomination(nominee, nominee))
    foundation.on(1, ballot(nominee, "ann"))
  }

  foundation.on(2, leave_ahead("cy", from: 10, through: 30))
  foundation.on(10, motion("m"))
  foundation.advance_to(day(20))
  expect voters(foundation.roll()) == "cy"
}

test "a leave's days have to be in order, even if it would be set aside" {
  var foundation = founded_by("ann")
  member = each("ann", "stranger")
  expect foundation.attempt(5, leave_ahead(member, from: 4, through: 9)) fails :backdated_leave
  expect foundation.attempt(5, leave_ahead(member, from: 9, through: 8)) fails :leave_ends_too_soon
}

test "an idle member gets their vote back by contributing, but not on open motions" {
  inactivity = Inactivity { idle_days: 5, warning_days: 1 }
  var foundation = founded_by("ann bo", Bylaws { ..plain_bylaws, inactivity })
  foundation.on(4, contribution("ann"))
  foundation.on(7, motion("m"))
  foundation.on(7, contribution("bo"))
  expect voters(foundation.motions[name("m")].roll) == "ann"
  expect voters(foundation.roll()) == "ann bo"
}

test "a mistake in the records is a fault" {
  var foundation = founded_by("ann")
  expect foundation.attempt(1, :founder(job("ANN"))) fails :repeated_founder
  foundation.on(2, motion("m"))
  expect foundation.attempt(1, contribution("ann")) fails :out_of_order
  expect foundation.attempt(2, :founder(job("bo"))) fails :late_founder
  expect foundation.attempt(9, motion("m")) fails :repeated_motion
  expect foundation.attempt(9, leave("ann", through: 8)) fails :leave_ends_too_soon
  last_day = Date { year: 9999, month: 12, day: 31 }
  expect foundation.apply(Event { date: last_day, action: motion("n") }) fails :closes_too_late
}

test "a late founder or a repeated name is still a fault once every motion has closed" {
  var foundation = founded_by("ann")
  foundation.on(1, motion("m"))
  foundation.advance_to(day(9))
  expect foundation.attempt(9, :founder(job("bo"))) fails :late_founder
  repeat = each(motion("m"), nomination("m", "bo"), amendment("m", Changes { voting_days: 9 }))
  expect foundation.attempt(9, repeat) fails :repeated_motion
}

test "an unlisted employer is a fault, even in an event that would be set aside" {
  var foundation = founded_by("ann@acme bo", Bylaws { ..plain_bylaws, employers: [name("acme")] })
  action = each(
    Action.founder(job("cy@bolt")),
    Action.employer(job("ann@bolt")),
    Action.employer(job("stranger@bolt")),
    nomination("m", "cy@bolt"),
    nomination("m", "cy@bolt", by: "stranger"),
    nomination("m", "bo@bolt"),
  )

  expect foundation.attempt(2, action) fails :unlisted_employer
  expect foundation.today == day(1) and voters(foundation.roll()) == "ann bo"
  foundation.on(2, :employer(job("ann")))
  foundation.on(2, nomination("m", "cy@acme"))
  expect foundation.attempt(2, :employer(job("cy@bolt"))) fails :unlisted_employer
}

test "a new member has no vote on motions that are already open, and doesn't miss them" {
  var foundation = founded_by("ann")
  foundation.on(1, nomination("admit", "bo"))
  foundation.on(1, ballot("admit", "ann"))
  foundation.on(3, motion("earlier"))
  foundation.on(4, motion("later"))
  expect foundation.attempt(4, ballot("earlier", "bo")) == :not_on_roll
  expect voters(foundation.motions[name("later")].roll) == "ann bo"
  foundation.advance_to(day(6))
  expect foundation.members[name("bo")].misses == 0
}

test "a nominee who isn't admitted can be nominated again once the vote has closed" {
  var foundation = founded_by("ann")
  foundation.on(1, nomination("first", "bo"))
  foundation.on(1, ballot("first", "ann", :no))
  expect foundation.attempt(3, nomination("second", "bo")) == :already_nominated
  foundation.on(4, nomination("second", "bo"))
  expect voters(foundation.roll()) == "ann"
}

test "a nominee joins with the employer that they have by then" {
  var foundation = founded_by("ann")
  foundation.on(1, nomination("admit", "bo@acme"))
  foundation.on(2, :employer(job("bo@bolt")))
  foundation.on(2, ballot("admit", "ann"))
  foundation.advance_to(day(4))
  expect foundation.members[name("bo")].employer == name("bolt")
}

test "a leave that's approved during someone's nomination spares them once they've joined" {
  var foundation = founded_by("ann", Bylaws { ..plain_bylaws, misses_to_retire: 1 })
  foundation.on(1, nomination("admit", "bo"))
  foundation.on(1, ballot("admit", "ann"))
  foundation.on(2, leave("bo", through: 30))
  foundation.on(10, motion("m"))
  foundation.advance_to(day(20))
  expect voters(foundation.roll()) == "bo"
}

test "a retired member comes back only by a new nomination, with a clean record" {
  var foundation = founded_by("ann bo", Bylaws { ..plain_bylaws, misses_to_retire: 1 })
  expect foundation.attempt(1, nomination("early", "bo")) == :already_a_member
  foundation.on(1, motion("m"))
  foundation.on(1, ballot("m", "ann"))
  foundation.on(4, contribution("bo"))
  expect foundation.attempt(4, nomination("back", "bo", by: "bo")) == :sponsor_not_active
  foundation.on(4, nomination("back", "bo"))
  foundation.on(4, ballot("back", "ann"))
  foundation.advance_to(day(7))
  expect foundation.members[name("bo")] == Member.new(name("bo"), none, day(7))
}

test "someone who's admitted again has the leave from before they retired, and from since" {
  var foundation = founded_by("ann bo", Bylaws { ..plain_bylaws, misses_to_retire: 1 })
  foundation.on(1, leave_ahead("bo", from: 20, through: 22))
  foundation.on(1, leave("ann", through: 30))
  foundation.on(1, motion("missed"))
  foundation.on(4, nomination("back", "bo"))
  foundation.on(4, ballot("back", "ann"))
  foundation.on(4, leave_ahead("bo", from: 10, through: 12))
  for number in [12, 22, 23] { foundation.on(number, motion("{number}")) }
  foundation.advance_to(day(30))
  expect foundation.members[name("bo")].retired_after == day(25)
}

test "a retired member's leave from a nomination that failed holds once they're admitted again" {
  var foundation = founded_by("ann bo", Bylaws { ..plain_bylaws, misses_to_retire: 1 })
  foundation.on(1, leave("ann", through: 30))
  foundation.on(1, motion("missed"))
  foundation.on(4, nomination("failed", "bo"))
  foundation.on(4, leave_ahead("bo", from: 12, through: 12))
  foundation.on(7, nomination("back", "bo"))
  foundation.on(7, ballot("back", "ann"))
  for number in [12, 13] { foundation.on(number, motion("{number}")) }
  expect foundation.voters_on(15) == "ann bo"
  expect foundation.voters_on(16) == "ann"
}

test "a nominee needs enough recent contributions" {
  nominee_needs = TrackRecord { contributions: 2, within_days: 10 }
  var foundation = founded_by("ann", Bylaws { ..plain_bylaws, nominee_needs })
  for number in [1, 5] {
    for contributor in ["bo", "cy"] { foundation.on(number, contribution(contributor)) }
  }

  foundation.on(10, nomination("a", "bo"))
  expect foundation.attempt(11, nomination("b", "cy")) == :too_few_contributions
  expect foundation.attempt(11, nomination("b", "di")) == :too_few_contributions
}

test "the bylaws' periods may be years long" {
  nominee_needs = TrackRecord { contributions: 1, within_days: 1_000 }
  inactivity = Inactivity { idle_days: 2_000, warning_days: 0 }
  var foundation = founded_by("ann", Bylaws { ..plain_bylaws, nominee_needs, inactivity })
  for contributor in ["bo", "cy"] { foundation.on(1, contribution(contributor)) }
  foundation.on(1_000, nomination("a", "bo"))
  expect foundation.attempt(1_001, nomination("b", "cy")) == :too_few_contributions
  foundation.advance_to(day(2_001))
  expect voters(foundation.roll()) == "ann"
  foundation.advance_to(day(2_002))
  expect voters(foundation.roll()) == ""
}

test "amendments that pass take effect the day after they close, in the order that they opened" {
  nominee_needs = TrackRecord { contributions: 1, within_days: 9 }
  founding = Bylaws { ..plain_bylaws, nominee_needs, employers: [name("acme")] }
  var foundation = founded_by("ann", founding)
  foundation.amend(1, "first", Changes { voting_days: 5, nominee_needs: some(none) }, yes: "ann")
  foundation.amend(1, "second", Changes { voting_days: 4 }, yes: "ann")
  foundation.on(1, amendment("unvoted", Changes { warning_misses: 9 }))
  foundation.advance_to(day(3))
  expect foundation.bylaws == founding
  foundation.advance_to(day(4))
  expect foundation.bylaws == Bylaws { ..founding, voting_days: 4, nominee_needs: none }
}

test "a motion stays open through an earlier one's last day, and a leave then excuses it" {
  var foundation = founded_by("ann bo")
  foundation.amend(1, "shorten", Changes { voting_days: 1 }, yes: "ann")
  foundation.on(3, motion("long"))
  foundation.on(4, motion("held"))
  foundation.on(5, ballot("held", "ann"))
  foundation.on(5, leave("bo", through: 5))
  foundation.on(6, motion("short"))
  expect foundation.motions.values().map(motion => motion.closes) == [3, 5, 5, 6].map(day)
  expect foundation.members[name("bo")].misses == 1
}

test "whether a motion would close too late goes by the bylaws of its own day" {
  var foundation = founded_by("ann")
  foundation.amend(1, "forever", Changes { voting_days: 4_000_000 }, yes: "ann")
  foundation.on(3, motion("in time"))
  expect foundation.attempt(4, motion("m")) fails :closes_too_late
  expect foundation.today == day(3) and foundation.bylaws == plain_bylaws

  var shortened = founded_by("ann")
  shortened.amend(1, "shorten", Changes { voting_days: 1 }, yes: "ann")
  last_day = Date { year: 9999, month: 12, day: 31 }
  expect shortened.apply(Event { date: last_day, action: motion("m") }) is none
}

test "a lower number of misses retires a member only when they miss a motion that opened under it" {
  var foundation = founded_by("ann bo")
  foundation.on(1, leave_ahead("ann", from: 3, through: 9))
  foundation.amend(1, "lower", Changes { misses_to_retire: 1 }, yes: "ann")
  foundation.on(3, motion("before"))
  foundation.on(4, motion("after"))
  foundation.advance_to(day(6))
  expect foundation.members[name("bo")].misses == 2 and voters(foundation.roll()) == "ann bo"
  foundation.advance_to(day(7))
  expect foundation.members[name("bo")].retired_after == day(6)
}

fn idling_for(idle_days: u32, warning_days: u32 = 0) -> Changes {
  Changes { inactivity: Inactivity { idle_days, warning_days } }
}

// An amendment that opens on day 10 closes on day 12, which is bo's last active day. By then cy has
// been inactive for a day.
fn about_to_idle() -> Foundation {
  inactivity = Inactivity { idle_days: 10, warning_days: 0 }
  var foundation =
    founded_by("ann bo cy", Bylaws { ..plain_bylaws, inactivity, misses_to_retire: 9 })
  foundation.on(2, contribution("bo"))
  foundation.on(9, contribution("ann"))
  foundation
}

test "new idle_days start again for whoever was active on the closing day, and nobody else" {
  idle_days: u32 = each(0, 5, 30)
  var foundation = about_to_idle()
  foundation.amend(10, "a", idling_for(idle_days), yes: "ann bo")
  expect foundation.voters_on(13 + idle_days) == "ann bo"
  expect foundation.voters_on(14 + idle_days) == ""
  foundation.on(14 + idle_days, contribution("cy"))
  expect voters(foundation.roll()) == "cy"
}

test "changing only warning_days restarts nothing" {
  var foundation = about_to_idle()
  foundation.amend(10, "a", idling_for(10, warning_days: 5), yes: "ann bo")
  expect foundation.voters_on(13) == "ann"
}

test "removing inactivity brings everyone back, and adding it again starts everyone's days" {
  var foundation = about_to_idle()
  foundation.amend(10, "longer", idling_for(30), yes: "ann bo")
  foundation.amend(11, "removed", Changes { inactivity: some(none) }, yes: "ann bo")
  added = each(11, 12)  // It closes on the same day as the removal, or on the next.
  foundation.amend(added, "added", idling_for(2), yes: "ann bo")
  expect foundation.voters_on(13) == "ann bo"
  for number in 14..=added + 5 { expect foundation.voters_on(number) == "ann bo cy" }
  expect foundation.voters_on(added + 6) == ""
}

test "a restart isn't a contribution for a nominee's track record" {
  nominee_needs = TrackRecord { contributions: 1, within_days: 99 }
  var foundation =
    founded_by("ann bo", Bylaws { ..plain_bylaws, nominee_needs, misses_to_retire: 1 })
  foundation.amend(1, "a", idling_for(30), yes: "ann")
  foundation.on(2, motion("missed"))
  foundation.on(2, ballot("missed", "ann"))
  foundation.on(2, ballot("a", "bo"))
  expect foundation.attempt(5, nomination("back", "bo")) == :too_few_contributions
}

test "motions of any kind that open on one day add one miss, and each other day adds its own" {
  var foundation = founded_by("ann bo", by_the_day)
  foundation.on(1, motion("m"))
  foundation.on(1, nomination("n", "cy"))
  foundation.on(1, amendment("a", Changes { warning_misses: 2 }))
  for id in ["second", "third"] { foundation.on(2, motion(id)) }
  foundation.on(3, motion("fourth"))
  expect foundation.misses_on(4, "bo") == 1
  expect foundation.misses_on(5, "bo") == 2 and voters(foundation.roll()) == "ann bo"
  expect foundation.misses_on(6, "bo") == 3 and voters(foundation.roll()) == ""
}

test "a ballot on any of a day's motions ends the streak, even one miss from retiring" {
  var foundation = founded_by("ann bo", Bylaws { ..by_the_day, misses_to_retire: 2 })
  foundation.on(1, motion("earlier"))
  for id in ["a", "b", "c"] { foundation.on(2, motion(id)) }
  foundation.on(4, ballot(each("a", "b", "c"), "bo", :abstain))
  expect foundation.misses_on(5, "bo") == 0 and voters(foundation.roll()) == "bo"
}

test "motions keep the one_miss_per_day of their opening day" {
  was_on = each(false, true)
  var foundation = founded_by("ann bo", Bylaws { ..plain_bylaws, one_miss_per_day: was_on })
  foundation.amend(1, "switch", Changes { one_miss_per_day: not was_on }, yes: "ann bo")
  for id in ["a", "b"] { foundation.on(3, motion(id)) }
  expect foundation.misses_on(6, "bo") == if was_on { 1 } else { 2 }
}

// ann and bo have passed these changes, with two motions open from before them and two from after.
fn with_two_motions_a_day(bylaws: Bylaws, changes: Changes) -> Foundation {
  var foundation = founded_by("ann bo", bylaws)
  history = straddling(changes, yes: "ann bo", before: "older old", after: "new newer")
  for (number, action) in history { foundation.on(number, action) }
  foundation
}

test "only the motions that opened under one_miss_per_day count as one, on a day with both kinds" {
  (was_on, is_on, misses) =
    each((false, false, 4), (false, true, 3), (true, false, 3), (true, true, 2))
  bylaws = Bylaws { ..plain_bylaws, one_miss_per_day: was_on, misses_to_retire: 9 }
  var foundation = with_two_motions_a_day(bylaws, Changes { one_miss_per_day: is_on })
  expect foundation.misses_on(6, "bo") == misses
}

test "a ballot on a later motion spares nobody an earlier one, even if they close together" {
  (was_on, is_on) = (each(false, true), each(false, true))
  bylaws = Bylaws { ..plain_bylaws, one_miss_per_day: was_on, misses_to_retire: 1 }
  var foundation = with_two_motions_a_day(bylaws, Changes { one_miss_per_day: is_on })
  for id in ["new", "newer"] { foundation.on(5, ballot(id, "bo")) }
  expect foundation.voters_on(6) == ""
}

test "motions that open on different days and close together count separately, in their turn" {
  var foundation = founded_by("ann bo", by_the_day)
  foundation.amend(1, "off", Changes { one_miss_per_day: false, voting_days: 1 }, yes: "ann bo")
  foundation.amend(2, "on", Changes { one_miss_per_day: true }, yes: "ann bo")
  for number, id in ["first", "apart", "last"] { foundation.on(3 + number, motion(id)) }
  (voted_on, misses) = each(("none", 3), ("first", 2), ("apart", 1), ("last", 0))
  _ = foundation.attempt(5, ballot(voted_on, "bo"))
  expect foundation.misses_on(6, "bo") == misses
}

test "each opening day's miss retires a member at that day's number, and no other" {
  (was, now): (u32, u32) = each((1, 2), (2, 1))
  bylaws = Bylaws { ..by_the_day, misses_to_retire: was }
  var foundation = with_two_motions_a_day(bylaws, Changes { misses_to_retire: now })
  expect foundation.misses_on(6, "bo") == was and voters(foundation.roll()) == ""

  // A leave on day 3 excuses only the motion that was open then.
  var excused = founded_by("ann bo", bylaws)
  excused.amend(1, "shorten", Changes { misses_to_retire: now, voting_days: 1 }, yes: "ann bo")
  excused.on(3, motion("old"))
  excused.on(3, leave("bo", through: 3))
  excused.on(4, motion("new"))
  expect excused.misses_on(6, "bo") == 1
  expect voters(excused.roll()) == if now == 1 { "" } else { "bo" }
}

test "someone who's admitted again gets no miss from a motion that closes on the same day" {
  var foundation = founded_by("ann bo", Bylaws { ..by_the_day, misses_to_retire: 1 })
  foundation.amend(1, "shorten", Changes { voting_days: 1 }, yes: "ann")
  foundation.on(3, motion("long"))
  foundation.on(3, ballot("long", "ann"))
  foundation.on(4, nomination("back", "bo"))
  foundation.on(4, motion("last"))
  foundation.on(4, ballot("back", "ann"))
  expect foundation.misses_on(6, "bo") == 0 and voters(foundation.roll()) == "ann bo"
}

// Draws 12 days of amendments that all pass, so that motions with different bylaws often close
// together. bo votes on some of them.
fn restless_days(edit rng: random.Rng) -> List<(Int, Action)> {
  var history = List<(Int, Action)>()
  for number in 1..=12 {
    for _ in 0..rng.below(4) {
      id = "{history.size}"
      changes = Changes {
        voting_days: u32(1 + rng.below(3)),
        misses_to_retire: u32(2 + rng.below(2)),
        one_miss_per_day: rng.below(2) == 0,
      }

      history.extend([(number, amendment(id, changes)), (number, ballot(id, "ann"))])
      if rng.below(2) == 0 { history.push((number, ballot(id, "bo"))) }
    }
  }

  history
}

fn retirement_of_bo(history: [(Int, Action)]) -> Date? {
  var foundation = founded_by("ann bo", Bylaws { ..by_the_day, voting_days: 6 })
  for (number, action) in history { _ = foundation.attempt(number, action) }
  foundation.advance_to(day(20))
  foundation.members[name("bo")].retired_after
}

test "no day of leave gets a member retired sooner than they would be without it" {
  set_time_limit(120s)
  var rng = random.new(u64(each(0..2_000)))
  history = restless_days(edit rng)
  without = retirement_of_bo(history)
  for number in 1..=16 {
    away = (1, leave_ahead("bo", from: number, through: number))
    retired = retirement_of_bo([away] + history) else continue
    expect without is some(anyway) and anyway <= retired
  }
}
