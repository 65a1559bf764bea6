// A slow model of the rules in README.md and NOTES.md. It goes a day at a time, counts in sixtieths
// of a vote, and calls none of the library's code.
import /src/bylaws { Bylaws, Changes }
import /src/events { Refusal }
import /src/fixtures { day, name }
import /src/motions { Outcome, Vote }
import /src/names { Name }
import /src/replay { SetAside }
import /src/report { CappedEmployer, MotionReport, Report, RollReport, Voter }
import /src/shares { Threshold }
import /src/warnings { Countdown, Deadline, Risk, Streak, Warning }

// With at most six people, every capped member's weight is a whole number of sixtieths.
pub const people: List<Text> = ["a", "b", "c", "d", "e", "f"]
const one_vote = 60

// An employer of "" is none.
pub data Person {
  state: Text = "outsider",
  employer: Text = "",
  // The employer that they'll have if their nomination passes.
  joins_with: Text = "",
  // The day that they joined or last contributed, and the idle days that have ended since.
  idle_since: Int = 1,
  idle_days: Int = 0,
  // They've gone a day too long without contributing, and nothing has brought them back since.
  is_suspended: Bool = false,
  // The first and last days of each leave, as they were approved.
  leaves: List<(Int, Int)> = [],
  misses: Size = 0,
  // The number of the poll that retired them.
  retired_by: Int? = none,
  contributed_on: List<Int> = [],
}

fn Person.is_away(self, on: Int) -> Bool { @leaves.any(((first, last)) => first <= on <= last) }
fn Person.idles(self, on: Int) -> Bool { on > @idle_since and not @is_away(on) }

pub data Poll {
  nominee: Text,
  changes: Changes?,
  rules: Bylaws,
  opened: Int,
  closes: Int,
  weights: Map<Text, Int>,
  employers: Map<Text, Text>,
  ballots: List<(Text, Text)> = [],
  excused: Set<Text> = Set(),
  outcome: Text = "open",
}

pub data Model { rules: Bylaws, today: Int = 1, persons: Map<Text, Person>, polls: List<Poll> = [] }

pub fn Model.new(rules: Bylaws) -> Model {
  Model { rules, persons: Map.of(people, who => (who, Person {})) }
}

pub fn Model.is_idle(self, who: Str) -> Bool {
  person = @persons[who]
  idle_days = person.idle_days + if person.idles(@today) { 1 } else { 0 }
  person.is_suspended or idle_days > (@rules.inactivity?.idle_days else 1_000_000)
}

fn Model.is_member(self, who: Str) -> Bool { @persons[who].state == "member" }
pub fn Model.is_retired(self, who: Str) -> Bool { @persons[who].state == "retired" }
pub fn Model.is_active(self, who: Str) -> Bool { @is_member(who) and not @is_idle(who) }

fn Model.weights(self) -> Map<Text, Int> {
  voters = people.filter(who => @is_active(who))
  blocs = voters.map(who => if @persons[who].employer == "" { who } else { @persons[who].employer })
  sizes = blocs.map(bloc => blocs.count(other => other == bloc))
  var weights = List<Int>()
  for limit in reverse 1..7 {
    weights = sizes.map(size => one_vote * min(size, limit) / size)
    largest = one_vote * min(sizes.max() else 0, limit)
    if largest * @rules.employer_cap.whole <= weights.sum() * @rules.employer_cap.part { break }
  }

  Map.of_pairs(List.filled_by(voters.size, at => (voters[at], weights[at])))
}

fn Poll.ballot_of(self, who: Str) -> Text { @ballots.last_where(cast => cast.0 == who)?.1 else "" }

fn Poll.is_missed_by(self, who: Str) -> Bool {
  @weights.has(who) and @ballot_of(who) == "" and not @excused.has(who)
}

// The numbers of the polls that count as one vote with this one, including its own.
fn Model.one_vote_with(self, number: Int) -> List<Int> {
  poll = @polls[number]
  if not poll.rules.one_miss_per_day { return [number] }
  List.filled_by(@polls.size, other => other).filter(other => @polls[other].opened == poll.opened)
}

fn Model.count_misses(edit self, number: Int) {
  (poll, together) = (@polls[number], @one_vote_with(number))
  for who, _ in poll.weights {
    if poll.ballot_of(who) == "" and poll.excused.has(who) { continue }
    has_voted = together.any(other => @polls[other].ballot_of(who) != "")
    first_missed = together.filter(other => @polls[other].is_missed_by(who)).min()
    edit person = @persons[who]
    if has_voted {
      person.misses = 0
    } else {
      if first_missed == number { person.misses += 1 }
      if person.state == "member" and person.misses >= poll.rules.misses_to_retire {
        person.state = "retired"
        person.retired_by = number
      }
    }
  }
}

fn Poll.total(self, vote: Str) -> Int {
  @weights.map((who, weight) => if @ballot_of(who) == vote { weight } else { 0 }).sum()
}

fn reaches(threshold: Threshold, amount: Int, total: Int) -> Bool {
  match threshold {
    :at_least(share) => amount * share.whole >= share.part * total
    :more_than(share) => amount * share.whole > share.part * total
  }
}

// Puts an amendment into force for tomorrow.
fn Model.enact(edit self, changes: Changes) {
  idle_days = @rules.inactivity?.idle_days
  if changes.voting_days is some(value) { @rules.voting_days = value }
  if changes.quorum is some(value) { @rules.quorum = value }
  if changes.majority is some(value) { @rules.majority = value }
  if changes.employer_cap is some(value) { @rules.employer_cap = value }
  if changes.misses_to_retire is some(value) { @rules.misses_to_retire = value }
  if changes.warning_misses is some(value) { @rules.warning_misses = value }
  if changes.one_miss_per_day is some(value) { @rules.one_miss_per_day = value }
  if changes.nominee_needs is some(value) { @rules.nominee_needs = value }
  if changes.inactivity is some(value) { @rules.inactivity = value }
  if changes.amendment_needs is some(value) { @rules.amendment_needs = value }
  for _, edit person in @persons {
    if @rules.inactivity is none {
      person.is_suspended = false
    } else if @rules.inactivity?.idle_days != idle_days and not person.is_suspended {
      person.idle_since = @today + 1
      person.idle_days = 0
    }
  }
}

pub fn Model.end_day(edit self) {
  for who in people { @persons[who].is_suspended = @is_idle(who) }
  for _, edit person in @persons {
    if person.idles(@today) { person.idle_days += 1 }
  }

  for edit poll in @polls {
    if poll.outcome == "open" {
      poll.excused.extend(people.filter(who => @persons[who].is_away(@today)))
    }
  }

  var passed = List<Changes>()
  for number in 0..@polls.size {
    if @polls[number].closes != @today { continue }
    @count_misses(number)
    edit poll = @polls[number]
    (quorum, majority) = match (poll.changes, poll.rules.amendment_needs) {
      (some(_), some(needs)) => (needs.quorum, needs.majority)
      else => (poll.rules.quorum, poll.rules.majority)
    }

    (yes, no, everyone) = (poll.total("yes"), poll.total("no"), poll.weights.values().sum())
    poll.outcome = if not reaches(quorum, everyone - poll.total(""), everyone) {
      "no_quorum"
    } else if yes > 0 and reaches(majority, yes, yes + no) {
      "passed"
    } else {
      "rejected"
    }

    if poll.outcome == "passed" and poll.changes is some(changes) { passed.push(changes) }
    if poll.outcome == "passed" and poll.nominee != "" {
      was = @persons[poll.nominee]
      @persons[poll.nominee] = Person {
        ..was,
        state: "member",
        employer: was.joins_with,
        misses: 0,
        retired_by: none,
        idle_since: @today + 1,
        idle_days: 0,
        is_suspended: false,
      }
    }
  }

  for changes in passed { @enact(changes) }
  @today += 1
}

fn Model.is_nominated(self, who: Str) -> Bool {
  @polls.any(poll => poll.outcome == "open" and poll.nominee == who)
}

fn Model.new_poll(self, nominee: Str, changes: Changes? = none) -> Poll {
  Poll {
    nominee,
    changes,
    rules: @rules,
    opened: @today,
    closes: max(@today + @rules.voting_days - 1, @polls.map(poll => poll.closes).max() else 0),
    weights: @weights(),
    employers: Map.of(people, who => (who, @persons[who].employer)),
  }
}

fn Model.nomination_refusal(self, nominee: Str, by: Str) -> Refusal? {
  if not @is_active(by) { return :sponsor_not_active }
  if @is_member(nominee) { return :already_a_member }
  if @is_nominated(nominee) { return :already_nominated }
  needs = try @rules.nominee_needs
  recent = @persons[nominee].contributed_on.count(on => on > @today - needs.within_days)
  if recent < needs.contributions { :too_few_contributions } else { none }
}

// An event, in the model's terms. A poll is known by its number.
pub type Step =
  | founder(Employment)
  | contribution(Text)
  | employer(Employment)
  | leave(Absence)
  | motion
  | nomination(Candidacy)
  | amendment(Changes)
  | ballot(Choice)

pub data Employment { who: Text, employer: Text }

// `from` and `employer` are none if the event leaves them out.
pub data Absence { who: Text, from: Int?, through: Int }
pub data Candidacy { who: Text, employer: Text?, by: Text }

pub data Choice { poll: Int, who: Text, vote: Text }

// Carries out one of today's events, or else returns why it has no effect.
pub fn Model.carry_out(edit self, step: Step) -> Refusal? {
  match step {
    :founder(Employment { who, employer }) => @persons[who] = Person { state: "member", employer }
    :contribution(who) => {
      edit person = @persons[who]
      person.contributed_on.push(@today)
      person.idle_since = @today
      person.idle_days = 0
      person.is_suspended = false
    }
    :employer(Employment { who, employer }) => {
      if not @is_member(who) and not @is_nominated(who) { return :not_a_member }
      if @is_member(who) { @persons[who].employer = employer }
      if @is_nominated(who) { @persons[who].joins_with = employer }
    }
    :leave(Absence { who, from, through }) => {
      if not @is_member(who) and not @is_nominated(who) { return :not_a_member }
      @persons[who].leaves.push((from else @today, through))
    }
    :motion => @polls.push(@new_poll(""))
    :nomination(Candidacy { who, employer, by }) => {
      if @nomination_refusal(who, by) is some(refusal) { return refusal }
      @persons[who].joins_with = employer else @persons[who].employer
      @polls.push(@new_poll(who))
    }
    :amendment(changes) => @polls.push(@new_poll("", changes))
    :ballot(Choice { poll, who, vote }) => {
      if poll < 0 { return :no_such_motion }
      if @polls[poll].outcome != "open" { return :too_late }
      if not @polls[poll].weights.has(who) { return :not_on_roll }
      @polls[poll].ballots.push((who, vote))
    }
  }

  none
}

// Lives through the open polls again and again, adding a ballot to each one that retires them.
fn Model.deadlines(self, who: Str) -> List<Risk> {
  var found = List<Risk>(), heeded = copy self
  loop {
    var future = copy heeded
    while future.polls.any(poll => poll.outcome == "open") { future.end_day() }
    retiring = future.persons[who].retired_by else return found
    missed = @one_vote_with(retiring).filter(other => future.polls[other].is_missed_by(who))
    id = missed.max() else panic("they missed the poll that retired them")
    found.push(:must_vote(Deadline { motion: name("{id}"), closes: day(@polls[id].closes) }))
    heeded.polls[id].ballots.push((who, "abstain"))
  }
}

// Goes through the days ahead until they're idle, unless `warning_days` without leave come first.
fn Model.countdown(self, who: Str) -> Countdown? {
  rule = try @rules.inactivity
  if @is_idle(who) { return none }
  person = @persons[who]
  idle_so_far = person.idle_days + if person.idles(@today) { 1 } else { 0 }
  var days_left: Size = 0, days_present = 0
  while days_present < rule.warning_days {
    if not person.is_away(@today + days_left + 1) { days_present += 1 }
    if idle_so_far + days_present > rule.idle_days { return Countdown { days_left } }
    days_left += 1
  }

  none
}

// Finds the warnings by living through the days ahead, with nobody voting or contributing.
fn Model.warnings(self) -> List<Warning> {
  var future = copy self
  for edit poll in future.polls { poll.changes = none }  // Warnings ignore open amendments.
  for _ in @today..=@new_poll("").closes { future.end_day() }

  var found = List<Warning>()
  for who in people.filter(who => @is_member(who)) {
    var risks = if future.persons[who].retired_by is none { List<Risk>() } else { @deadlines(who) }
    misses = @persons[who].misses
    misses_to_retire = if misses < @rules.misses_to_retire {
      @rules.misses_to_retire
    } else {
      u32(misses + 1)
    }

    if risks.is_empty()
        and misses > 0
        and misses + @rules.warning_misses >= misses_to_retire
        and not @polls.any(poll => poll.outcome == "open" and poll.ballot_of(who) != "") {
      risks.push(:missing_votes(Streak { misses, misses_to_retire }))
    }

    if @countdown(who) is some(countdown) { risks.push(:going_idle(countdown)) }
    for risk in risks { found.push(Warning { member: name(who), risk }) }
  }

  found
}

fn as_votes(sixtieths: Int) -> Text {
  divisor = sixtieths.gcd(one_vote)
  if divisor == one_vote { return "{sixtieths / one_vote}" }
  "{sixtieths / divisor}/{one_vote / divisor}"
}

fn name_if_any(text: Str) -> Name? {
  if text == "" { none } else { name(text) }
}

fn Poll.roll_report(self) -> RollReport {
  cap = @rules.employer_cap
  voters = @weights.map((who, weight) => Voter {
    member: name(who),
    employer: name_if_any(@employers[who]),
    votes: as_votes(weight),
    ballot: Vote.from_name(@ballot_of(who)),
  })

  // The cap is judged by the weights that were given out, and not by how they were worked out.
  var capped = List<CappedEmployer>(), largest = @weights.values().max() else 0
  for employer in ["x", "y"] {
    staff = @weights.filter((who, _) => @employers[who] == employer).values()
    largest = max(largest, staff.sum())
    if staff.sum() < staff.size * one_vote {
      votes = staff.sum() / one_vote
      capped.push(CappedEmployer { employer: name(employer), members: staff.size, votes })
    }
  }

  meets_cap = largest * cap.whole <= @weights.values().sum() * cap.part
  RollReport { voters, capped, meets_cap }
}

fn Poll.motion_report(self, id: Int) -> MotionReport {
  MotionReport {
    motion: name("{id}"),
    nominee: name_if_any(@nominee),
    changes: @changes,
    opened: day(@opened),
    closes: day(@closes),
    outcome: Outcome.from_name(@outcome),
    yes: as_votes(@total("yes")),
    no: as_votes(@total("no")),
    abstain: as_votes(@total("abstain")),
    absent: as_votes(@total("")),
    roll: @roll_report(),
  }
}

pub fn Model.report(self, set_aside: [SetAside]) -> Report {
  is_amended = @polls.any(poll => poll.changes is not none and poll.outcome == "passed")
  inactive = people.filter(who => @is_member(who) and @is_idle(who))
  Report {
    today: day(@today),
    roll: @new_poll("").roll_report(),
    inactive: inactive.map(who => name(who)),
    retired: people.filter(who => @is_retired(who)).map(who => name(who)),
    bylaws: if is_amended { @rules } else { none },
    motions: List.filled_by(@polls.size, id => @polls[id].motion_report(id)),
    at_risk: @warnings(),
    set_aside,
    later_events: 0,
  }
}
