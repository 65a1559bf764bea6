// Compares whole reports with a slow model of README.md's rules, on random histories. The model
// goes a day at a time, counts in sixtieths of a vote, and calls none of the library's code.
import json
import random
import ./bylaws { Bylaws, Changes, Inactivity, Thresholds, TrackRecord }
import ./events { Refusal }
import ./fixtures { day, name }
import ./model/altered_logs {
  expect_no_amendment_reaches_back, expect_no_leave_reaches_back, replay_until,
}
import ./motions { Outcome, Vote }
import ./names { Name }
import ./replay { SetAside }
import ./report { CappedEmployer, MotionReport, Report, RollReport, Voter }
import ./shares { Share, Threshold }
import ./warnings { Countdown, Deadline, Risk, Streak, Warning }

// With at most six people, every capped member's weight is a whole number of sixtieths.
const people: List<Text> = ["a", "b", "c", "d", "e", "f"]
const one_vote = 60

// An employer of "" is none.
data Person {
  state: Text = "outsider",
  employer: Text = "",
  // The employer that they'll have if their nomination passes.
  joins_with: Text = "",
  // The day that they joined or last contributed, and the idle days that have ended since.
  idle_since: Int = 1,
  idle_days: Int = 0,
  // They've gone a day too long without contributing, and nothing has brought them back since.
  is_suspended: Bool = false,
  // The first and last days of each leave, as they were approved.
  leaves: List<(Int, Int)> = [],
  misses: Size = 0,
  // The number of the poll that retired them.
  retired_by: Int? = none,
  contributed_on: List<Int> = [],
}

fn Person.is_away(self, on: Int) -> Bool { @leaves.any(((first, last)) => first <= on <= last) }
fn Person.idles(self, on: Int) -> Bool { on > @idle_since and not @is_away(on) }

data Poll {
  nominee: Text,
  changes: Changes?,
  rules: Bylaws,
  opened: Int,
  closes: Int,
  weights: Map<Text, Int>,
  employers: Map<Text, Text>,
  ballots: List<(Text, Text)> = [],
  excused: Set<Text> = Set(),
  outcome: Text = "open",
}

data Model {
  rules: Bylaws,
  is_amendable: Bool,
  // `one_miss_per_day` may be true in this history.
  is_by_day: Bool,
  today: Int = 1,
  persons: Map<Text, Person>,
  polls: List<Poll> = [],
}

fn Model.is_idle(self, who: Str) -> Bool {
  person = @persons[who]
  idle_days = person.idle_days + if person.idles(@today) { 1 } else { 0 }
  person.is_suspended or idle_days > (@rules.inactivity?.idle_days else 1_000_000)
}

fn Model.is_active(self, who: Str) -> Bool { @persons[who].state == "member" and not @is_idle(who) }

fn Model.weights(self) -> Map<Text, Int> {
  voters = people.filter(who => @is_active(who))
  blocs = voters.map(who => if @persons[who].employer == "" { who } else { @persons[who].employer })
  sizes = blocs.map(bloc => blocs.count(other => other == bloc))
  var weights = List<Int>()
  for limit in reverse 1..7 {
    weights = sizes.map(size => one_vote * min(size, limit) / size)
    largest = one_vote * min(sizes.max() else 0, limit)
    if largest * @rules.employer_cap.whole <= weights.sum() * @rules.employer_cap.part { break }
  }

  Map.of_pairs(List.filled_by(voters.size, at => (voters[at], weights[at])))
}

fn Poll.ballot_of(self, who: Str) -> Text { @ballots.last_where(cast => cast.0 == who)?.1 else "" }

fn Poll.is_missed_by(self, who: Str) -> Bool {
  @weights.has(who) and @ballot_of(who) == "" and not @excused.has(who)
}

// The numbers of the polls that count as one vote with this one, including its own.
fn Model.one_vote_with(self, number: Int) -> List<Int> {
  poll = @polls[number]
  if not poll.rules.one_miss_per_day { return [number] }
  List.filled_by(@polls.size, other => other).filter(other => @polls[other].opened == poll.opened)
}

fn Model.count_misses(edit self, number: Int) {
  (poll, together) = (@polls[number], @one_vote_with(number))
  for who, _ in poll.weights {
    if poll.ballot_of(who) == "" and poll.excused.has(who) { continue }
    has_voted = together.any(other => @polls[other].ballot_of(who) != "")
    first_missed = together.filter(other => @polls[other].is_missed_by(who)).min()
    edit person = @persons[who]
    if has_voted {
      person.misses = 0
    } else {
      if first_missed == number { person.misses += 1 }
      if person.state == "member" and person.misses >= poll.rules.misses_to_retire {
        person.state = "retired"
        person.retired_by = number
      }
    }
  }
}

fn Poll.total(self, vote: Str) -> Int {
  @weights.map((who, weight) => if @ballot_of(who) == vote { weight } else { 0 }).sum()
}

fn reaches(threshold: Threshold, amount: Int, total: Int) -> Bool {
  match threshold {
    :at_least(share) => amount * share.whole >= share.part * total
    :more_than(share) => amount * share.whole > share.part * total
  }
}

// Puts an amendment into force for tomorrow.
fn Model.enact(edit self, changes: Changes) {
  idle_days = @rules.inactivity?.idle_days
  if changes.voting_days is some(value) { @rules.voting_days = value }
  if changes.quorum is some(value) { @rules.quorum = value }
  if changes.majority is some(value) { @rules.majority = value }
  if changes.employer_cap is some(value) { @rules.employer_cap = value }
  if changes.misses_to_retire is some(value) { @rules.misses_to_retire = value }
  if changes.warning_misses is some(value) { @rules.warning_misses = value }
  if changes.one_miss_per_day is some(value) { @rules.one_miss_per_day = value }
  if changes.nominee_needs is some(value) { @rules.nominee_needs = value }
  if changes.inactivity is some(value) { @rules.inactivity = value }
  if changes.amendment_needs is some(value) { @rules.amendment_needs = value }
  for _, edit person in @persons {
    if @rules.inactivity is none {
      person.is_suspended = false
    } else if @rules.inactivity?.idle_days != idle_days and not person.is_suspended {
      person.idle_since = @today + 1
      person.idle_days = 0
    }
  }
}

fn Model.end_day(edit self) {
  for who in people { @persons[who].is_suspended = @is_idle(who) }
  for _, edit person in @persons {
    if person.idles(@today) { person.idle_days += 1 }
  }

  for edit poll in @polls {
    if poll.outcome == "open" {
      poll.excused.extend(people.filter(who => @persons[who].is_away(@today)))
    }
  }

  var passed = List<Changes>()
  for number in 0..@polls.size {
    if @polls[number].closes != @today { continue }
    @count_misses(number)
    edit poll = @polls[number]
    (quorum, majority) = match (poll.changes, poll.rules.amendment_needs) {
      (some(_), some(needs)) => (needs.quorum, needs.majority)
      else => (poll.rules.quorum, poll.rules.majority)
    }

    (yes, no, everyone) = (poll.total("yes"), poll.total("no"), poll.weights.values().sum())
    poll.outcome = if not reaches(quorum, everyone - poll.total(""), everyone) {
      "no_quorum"
    } else if yes > 0 and reaches(majority, yes, yes + no) {
      "passed"
    } else {
      "rejected"
    }

    if poll.outcome == "passed" and poll.changes is some(changes) { passed.push(changes) }
    if poll.outcome == "passed" and poll.nominee != "" {
      was = @persons[poll.nominee]
      @persons[poll.nominee] = Person {
        ..was,
        state: "member",
        employer: was.joins_with,
        misses: 0,
        retired_by: none,
        idle_since: @today + 1,
        idle_days: 0,
        is_suspended: false,
      }
    }
  }

  for changes in passed { @enact(changes) }
  @today += 1
}

fn Model.is_nominated(self, who: Str) -> Bool {
  @polls.any(poll => poll.outcome == "open" and poll.nominee == who)
}

fn Model.new_poll(self, nominee: Str, changes: Changes? = none) -> Poll {
  Poll {
    nominee,
    changes,
    rules: @rules,
    opened: @today,
    closes: max(@today + @rules.voting_days - 1, @polls.map(poll => poll.closes).max() else 0),
    weights: @weights(),
    employers: Map.of(people, who => (who, @persons[who].employer)),
  }
}

fn Model.nomination_refusal(self, nominee: Str, by: Str) -> Refusal? {
  if not @is_active(by) { return :sponsor_not_active }
  if @persons[nominee].state == "member" { return :already_a_member }
  if @is_nominated(nominee) { return :already_nominated }
  needs = try @rules.nominee_needs
  recent = @persons[nominee].contributed_on.count(on => on > @today - needs.within_days)
  if recent < needs.contributions { :too_few_contributions } else { none }
}

fn employer_field(employer: Str) -> Text {
  if employer == "" { `"employer":null` } else { "\"employer\":\"{employer}\"" }
}

fn pick(edit rng: random.Rng, words: [Text]) -> Text { words[rng.below(words.size)] }

const employers: List<Text> = ["", "x", "x", "y"]

// Makes up an event and carries it out. Returns its JSON fields, and why it had no effect.
fn Model.random_event(edit self, edit rng: random.Rng, pace: Int, line: Int) -> (Text, Refusal?) {
  (who, employer) = (pick(edit rng, people), pick(edit rng, employers))
  member = "\"member\":\"{who}\""
  is_member = @persons[who].state == "member"
  match rng.below(if @is_amendable { 28 } else { 25 }) {
    0..=3 => {
      edit person = @persons[who]
      person.contributed_on.push(@today)
      person.idle_since = @today
      person.idle_days = 0
      person.is_suspended = false
      (`"type":"contribution",` + member, none)
    }
    4 => {
      counts = is_member or @is_nominated(who)
      if is_member { @persons[who].employer = employer }
      if @is_nominated(who) { @persons[who].joins_with = employer }
      fields = `"type":"employer",` + "{member},{employer_field(employer)}"
      (fields, if counts { none } else { :not_a_member })
    }
    5 | 24 => {
      is_ahead = rng.below(2) == 0
      from = @today + if is_ahead { rng.below(12 * pace) } else { 0 }
      through = from + rng.below(pace * if rng.below(4) == 0 { 20 } else { 4 })
      counts = is_member or @is_nominated(who)
      if counts { @persons[who].leaves.push((from, through)) }
      var fields = `"type":"leave",` + "{member},\"through\":\"{day(through)}\""
      if is_ahead { fields.add(",\"from\":\"{day(from)}\"") }
      (fields, if counts { none } else { :not_a_member })
    }
    6 => {
      @polls.push(@new_poll(""))
      (`"type":"motion",` + "\"motion\":\"{@polls.size - 1}\"", none)
    }
    25 | 26 => {
      var changes = random_changes(edit rng, @rules, pace)
      if @is_by_day {
        // Only a shorter vote puts motions with different bylaws on one closing day.
        if rng.below(2) == 0 { changes.one_miss_per_day = rng.below(3) > 0 }
        if rng.below(2) == 0 { changes.voting_days = u32(1 + rng.below(2) * 4 * pace) }
      }

      @polls.push(@new_poll("", changes))
      fields = "\"motion\":\"{@polls.size - 1}\",\"changes\":{json.encode(changes)}"
      (`"type":"amendment",` + fields, none)
    }
    7..=9 => {
      by = pick(edit rng, people)
      refusal = @nomination_refusal(who, by)

      // One that's set aside has its own name too, since other amendments might let it open.
      id = if refusal is none { "{@polls.size}" } else { "line {line}" }
      is_left_out = line % 2 == 0
      if refusal is none {
        @persons[who].joins_with = if is_left_out { @persons[who].employer } else { employer }
        @polls.push(@new_poll(who))
      }

      var fields = "\"motion\":\"{id}\",\"nominee\":\"{who}\",\"by\":\"{by}\""
      if not is_left_out { fields.add(",{employer_field(employer)}") }
      (`"type":"nomination",` + fields, refusal)
    }
    else => {
      id = @polls.size - 1 - rng.below(3)
      vote = pick(edit rng, ["yes", "yes", "yes", "no", "abstain"])
      fields = `"type":"ballot",` + "{member},\"motion\":\"{id}\",\"vote\":\"{vote}\""
      if id < 0 { return (fields, :no_such_motion) }
      if @polls[id].outcome != "open" { return (fields, :too_late) }
      if not @polls[id].weights.has(who) { return (fields, :not_on_roll) }
      @polls[id].ballots.push((who, vote))
      (fields, none)
    }
  }
}

// Lives through the open polls again and again, adding a ballot to each one that retires them.
fn Model.deadlines(self, who: Str) -> List<Risk> {
  var found = List<Risk>(), heeded = copy self
  loop {
    var future = copy heeded
    while future.polls.any(poll => poll.outcome == "open") { future.end_day() }
    retiring = future.persons[who].retired_by else return found
    missed = @one_vote_with(retiring).filter(other => future.polls[other].is_missed_by(who))
    id = missed.max() else panic("they missed the poll that retired them")
    found.push(:must_vote(Deadline { motion: name("{id}"), closes: day(@polls[id].closes) }))
    heeded.polls[id].ballots.push((who, "abstain"))
  }
}

// Goes through the days ahead until they're idle, unless `warning_days` without leave come first.
fn Model.countdown(self, who: Str) -> Countdown? {
  rule = try @rules.inactivity
  if @is_idle(who) { return none }
  person = @persons[who]
  idle_so_far = person.idle_days + if person.idles(@today) { 1 } else { 0 }
  var days_left: Size = 0, days_present = 0
  while days_present < rule.warning_days {
    if not person.is_away(@today + days_left + 1) { days_present += 1 }
    if idle_so_far + days_present > rule.idle_days { return Countdown { days_left } }
    days_left += 1
  }

  none
}

// Finds the warnings by living through the days ahead, with nobody voting or contributing.
fn Model.warnings(self) -> List<Warning> {
  var future = copy self
  for edit poll in future.polls { poll.changes = none }  // Warnings ignore open amendments.
  for _ in @today..=@new_poll("").closes { future.end_day() }

  var found = List<Warning>()
  for who in people.filter(who => @persons[who].state == "member") {
    var risks = if future.persons[who].retired_by is none { List<Risk>() } else { @deadlines(who) }
    misses = @persons[who].misses
    misses_to_retire = if misses < @rules.misses_to_retire {
      @rules.misses_to_retire
    } else {
      u32(misses + 1)
    }

    if risks.is_empty()
        and misses > 0
        and misses + @rules.warning_misses >= misses_to_retire
        and not @polls.any(poll => poll.outcome == "open" and poll.ballot_of(who) != "") {
      risks.push(:missing_votes(Streak { misses, misses_to_retire }))
    }

    if @countdown(who) is some(countdown) { risks.push(:going_idle(countdown)) }
    for risk in risks { found.push(Warning { member: name(who), risk }) }
  }

  found
}

fn as_votes(sixtieths: Int) -> Text {
  divisor = sixtieths.gcd(one_vote)
  if divisor == one_vote { return "{sixtieths / one_vote}" }
  "{sixtieths / divisor}/{one_vote / divisor}"
}

fn name_if_any(text: Str) -> Name? {
  if text == "" { none } else { name(text) }
}

fn Poll.roll_report(self) -> RollReport {
  cap = @rules.employer_cap
  voters = @weights.map((who, weight) => Voter {
    member: name(who),
    employer: name_if_any(@employers[who]),
    votes: as_votes(weight),
    ballot: Vote.from_name(@ballot_of(who)),
  })

  // The cap is judged by the weights that were given out, and not by how they were worked out.
  var capped = List<CappedEmployer>(), largest = @weights.values().max() else 0
  for employer in ["x", "y"] {
    staff = @weights.filter((who, _) => @employers[who] == employer).values()
    largest = max(largest, staff.sum())
    if staff.sum() < staff.size * one_vote {
      votes = staff.sum() / one_vote
      capped.push(CappedEmployer { employer: name(employer), members: staff.size, votes })
    }
  }

  meets_cap = largest * cap.whole <= @weights.values().sum() * cap.part
  RollReport { voters, capped, meets_cap }
}

fn Poll.motion_report(self, id: Int) -> MotionReport {
  MotionReport {
    motion: name("{id}"),
    nominee: name_if_any(@nominee),
    changes: @changes,
    opened: day(@opened),
    closes: day(@closes),
    outcome: Outcome.from_name(@outcome),
    yes: as_votes(@total("yes")),
    no: as_votes(@total("no")),
    abstain: as_votes(@total("abstain")),
    absent: as_votes(@total("")),
    roll: @roll_report(),
  }
}

fn Model.report(self, set_aside: [SetAside]) -> Report {
  is_amended = @polls.any(poll => poll.changes is not none and poll.outcome == "passed")
  inactive = people.filter(who => @persons[who].state == "member" and @is_idle(who))
  Report {
    today: day(@today),
    roll: @new_poll("").roll_report(),
    inactive: inactive.map(who => name(who)),
    retired: people.filter(who => @persons[who].state == "retired").map(who => name(who)),
    bylaws: if is_amended { @rules } else { none },
    motions: List.filled_by(@polls.size, id => @polls[id].motion_report(id)),
    at_risk: @warnings(),
    set_aside,
    later_events: 0,
  }
}

fn random_threshold(edit rng: random.Rng, share: Share) -> Threshold {
  if rng.below(2) == 0 { :at_least(share) } else { :more_than(share) }
}

fn random_bylaws(edit rng: random.Rng, pace: Int) -> Bylaws {
  quorum = Share { part: u32(rng.below(3)), whole: 4 }
  majority = Share { part: u32(3 + rng.below(2)), whole: 6 }
  Bylaws {
    voting_days: u32(1 + rng.below(4 * pace)),
    quorum: random_threshold(edit rng, quorum),
    majority: random_threshold(edit rng, majority),
    employer_cap: Share { part: u32(2 + rng.below(5)), whole: 6 },
    misses_to_retire: u32(1 + rng.below(5)),
    warning_misses: u32(rng.below(4)),
    nominee_needs: if rng.below(2) == 0 {
      none
    } else {
      within_days = u32(1 + rng.below(12 * pace))
      TrackRecord { contributions: u32(1 + rng.below(3)), within_days }
    },
    inactivity: if rng.below(2) == 0 {
      none
    } else {
      Inactivity { idle_days: u32(rng.below(9 * pace)), warning_days: u32(rng.below(6 * pace)) }
    },
    employers: if rng.below(2) == 0 { none } else { [name("y"), name("x")] },
  }
}

fn random_needs(edit rng: random.Rng, pace: Int) -> Thresholds? {
  other = random_bylaws(edit rng, pace)
  if rng.below(2) == 0 {
    none
  } else {
    Thresholds { quorum: other.quorum, majority: other.majority }
  }
}

fn random_changes(edit rng: random.Rng, rules: Bylaws, pace: Int) -> Changes {
  var changes = Changes {}
  for _ in 0..=rng.below(4) {
    other = random_bylaws(edit rng, pace)
    match rng.below(12) {
      0 => changes.voting_days = other.voting_days
      1 => changes.quorum = other.quorum
      2 => changes.majority = other.majority
      3 => changes.employer_cap = other.employer_cap
      4 => changes.misses_to_retire = other.misses_to_retire
      5 => changes.warning_misses = other.warning_misses
      6 => changes.nominee_needs = some(other.nominee_needs)
      7 => changes.amendment_needs = some(random_needs(edit rng, pace))
      8 => {
        warning_days = u32(rng.below(6 * pace))
        changes.inactivity = some(rules.inactivity.map(rule => Inactivity { ..rule, warning_days }))
      }
      else => changes.inactivity = some(other.inactivity)
    }
  }

  changes
}

fn report_on(rules: Bylaws, today: Int, lines: [Text]) -> Report {
  Report.of(replay_until(rules, day(today), lines))
}

// Checks what an evening's warnings said, under that day's `rules`, against the model once it has
// ended that day.
fn Model.expect_warned(self, evening: Report, rules: Bylaws) {
  // Nobody leaves the roll overnight without having been warned, unless they go idle under bylaws
  // that give no days of warning.
  for voter in evening.roll.voters {
    who = "{voter.member}"
    risks = evening.at_risk.filter(warning => warning.member == voter.member)
    if @persons[who].state == "retired" {
      expect risks.any(warning => warning.risk is :must_vote(_))
    } else if @is_idle(who) and rules.inactivity?.warning_days != 0 {
      expect risks.any(warning => warning.risk == :going_idle(Countdown { days_left: 0 }))
    }
  }

  // Anyone who's told that a motion will retire them tonight is retired by it.
  for warning in evening.at_risk {
    if warning.risk is :must_vote(deadline) and deadline.closes == evening.today {
      expect @persons["{warning.member}"].state == "retired"
    }
  }
}

// A history has about 20 busy days, which are `pace` days apart on average. Its leaves and its
// bylaws' periods are stretched to match.
fn check_history(seed: u64, pace: Int, is_amendable: Bool = false, is_by_day: Bool = false) {
  var rng = random.new(seed), lines = List<Text>(), set_aside = List<SetAside>()
  var rules = random_bylaws(edit rng, pace)
  if is_amendable { rules.amendment_needs = random_needs(edit rng, pace) }
  if is_by_day {
    rules.one_miss_per_day = not is_amendable or rng.below(3) > 0
  }

  var model = Model {
    rules,
    is_amendable,
    is_by_day,
    persons: Map.of(people, who => (who, Person {})),
  }

  for who in people[..4] {
    employer = pick(edit rng, employers)
    model.persons[who] = Person { state: "member", employer }
    fields = "\"type\":\"founder\",\"member\":\"{who}\",{employer_field(employer)}"
    lines.push("\{\"date\":\"{day(1)}\",{fields}}")
  }

  var halfway = model.report([]), lines_by_halfway = 0
  for today in 1..=20 * pace {
    is_busy = rng.below(pace) == 0
    for _ in 0..if is_busy { rng.below(24) } else { 0 } {
      (fields, refusal) = model.random_event(edit rng, pace, line: lines.size + 1)
      lines.push("\{\"date\":\"{day(today)}\",{fields}}")
      if refusal is some(reason) { set_aside.push(SetAside { line: lines.size, reason }) }
    }

    if today == 10 * pace {
      halfway = model.report(set_aside)
      lines_by_halfway = lines.size
    }

    // A quiet day is compared if the roll or the bylaws are about to change, and now and then.
    before = model
    model.end_day()
    is_turning = people.any(who => model.is_active(who) != before.is_active(who))
    if not is_busy and not is_turning and model.rules == before.rules and rng.below(pace) > 0 {
      continue
    }

    evening = report_on(rules, today, lines)
    expect evening == before.report(set_aside)
    model.expect_warned(evening, before.rules)
  }

  // Later events make no difference to a report on an earlier day.
  expect report_on(rules, 10 * pace, lines)
    == Report { ..halfway, later_events: lines.size - lines_by_halfway }
  expect_no_leave_reaches_back(rules, lines)
  expect_no_amendment_reaches_back(rules, 20 * pace, lines)
}

test "each day's report matches the model's" {
  set_time_limit(120s)
  check_history(u64(each(0..300)), pace: 1)
}

test "reports match the model's over years, with long leaves and quiet spells" {
  set_time_limit(120s)
  check_history(u64(each(0..100)), pace: 40)
}

test "each day's report matches the model's as the bylaws are amended" {
  set_time_limit(120s)
  check_history(u64(each(0..300)), pace: 1, is_amendable: true)
}

test "reports match the model's over years of amendments" {
  set_time_limit(120s)
  check_history(u64(each(0..100)), pace: 40, is_amendable: true)
}

test "each day's report matches the model's under one_miss_per_day" {
  set_time_limit(120s)
  check_history(u64(each(0..100)), pace: 1, is_by_day: true)
}

test "each day's report matches the model's as one_miss_per_day is turned on and off" {
  set_time_limit(120s)
  check_history(u64(each(0..300)), pace: 1, is_amendable: true, is_by_day: true)
}

test "reports match the model's over years in which one_miss_per_day is turned on and off" {
  set_time_limit(120s)
  check_history(u64(each(0..50)), pace: 40, is_amendable: true, is_by_day: true)
}
