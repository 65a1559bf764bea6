// Compares whole reports with a slow model of README.md's rules, on random histories. The model
// goes a day at a time, counts in sixtieths of a vote, and calls none of the library's code.
import random
import ./bylaws { Bylaws, Inactivity, TrackRecord }
import ./fixtures { day }
import ./replay { Replay }
import ./report { Report, RollReport }
import ./shares { Share, Threshold }

// With at most six people, every capped member's weight is a whole number of sixtieths.
const people: List<Text> = ["a", "b", "c", "d", "e", "f"]
const one_vote = 60

// An employer of "" is none.
data Person {
  state: Text = "outsider",
  employer: Text = "",
  idle_days: Int = 0,
  leave_through: Int = 0,
  misses: Int = 0,
  contributed_on: List<Int> = [],
}

data Poll {
  nominee: Text,
  closes: Int,
  weights: Map<Text, Int>,
  ballots: List<(Text, Text)> = [],
  excused: Set<Text> = Set(),
  outcome: Text = "open",
}

data Model { rules: Bylaws, today: Int = 1, persons: Map<Text, Person>, polls: List<Poll> = [] }

fn Model.is_active(self, who: Str) -> Bool {
  person = @persons[who]
  idle_days = person.idle_days + if person.leave_through < @today { 1 } else { 0 }
  person.state == "member" and idle_days <= (@rules.inactivity?.idle_days else 1_000_000)
}

fn Model.weights(self) -> Map<Text, Int> {
  voters = people.filter(who => @is_active(who))
  blocs = voters.map(who => if @persons[who].employer == "" { who } else { @persons[who].employer })
  sizes = blocs.map(bloc => blocs.count(other => other == bloc))
  var weights = List<Int>()
  for limit in reverse 1..7 {
    weights = sizes.map(size => one_vote * min(size, limit) / size)
    largest = one_vote * min(sizes.max() else 0, limit)
    if largest * @rules.employer_cap.whole <= weights.sum() * @rules.employer_cap.part { break }
  }

  Map.of_pairs(List.filled_by(voters.size, at => (voters[at], weights[at])))
}

fn Poll.ballot_of(self, who: Str) -> Text { @ballots.last_where(cast => cast.0 == who)?.1 else "" }

fn Poll.total(self, vote: Str) -> Int {
  @weights.map((who, weight) => if @ballot_of(who) == vote { weight } else { 0 }).sum()
}

fn reaches(threshold: Threshold, amount: Int, total: Int) -> Bool {
  match threshold {
    :at_least(share) => amount * share.whole >= share.part * total
    :more_than(share) => amount * share.whole > share.part * total
  }
}

fn Model.end_day(edit self) {
  for _, edit person in @persons {
    if person.leave_through < @today { person.idle_days += 1 }
  }

  for edit poll in @polls {
    if poll.outcome != "open" { continue }
    poll.excused.extend(people.filter(who => @persons[who].leave_through >= @today))
    if poll.closes > @today { continue }
    for who, _ in poll.weights {
      edit person = @persons[who]
      if poll.ballot_of(who) != "" {
        person.misses = 0
      } else if not poll.excused.has(who) {
        person.misses += 1
      }

      if person.misses >= @rules.misses_to_retire { person.state = "retired" }
    }

    (yes, no, everyone) = (poll.total("yes"), poll.total("no"), poll.weights.values().sum())
    poll.outcome = if not reaches(@rules.quorum, everyone - poll.total(""), everyone) {
      "no_quorum"
    } else if yes > 0 and reaches(@rules.majority, yes, yes + no) {
      "passed"
    } else {
      "rejected"
    }

    if poll.outcome == "passed" and poll.nominee != "" {
      was = @persons[poll.nominee]
      @persons[poll.nominee] = Person { ..was, state: "member", misses: 0, idle_days: -1 }
    }
  }

  @today += 1
}

fn Model.is_nominated(self, who: Str) -> Bool {
  @polls.any(poll => poll.outcome == "open" and poll.nominee == who)
}

fn Model.open_poll(edit self, nominee: Str) {
  @polls.push(Poll { nominee, closes: @today + @rules.voting_days - 1, weights: @weights() })
}

fn employer_field(employer: Str) -> Text {
  if employer == "" { `"employer":null` } else { "\"employer\":\"{employer}\"" }
}

fn pick(edit rng: random.Rng, words: [Text]) -> Text { words[rng.below(words.size)] }

const employers: List<Text> = ["", "x", "x", "y"]

// Makes up an event and carries it out. Returns its JSON fields, and whether it had any effect.
fn Model.random_event(edit self, edit rng: random.Rng) -> (Text, Bool) {
  (who, employer) = (pick(edit rng, people), pick(edit rng, employers))
  member = "\"member\":\"{who}\""
  is_member = @persons[who].state == "member"
  match rng.below(24) {
    0..=3 => {
      edit person = @persons[who]
      person.contributed_on.push(@today)
      person.idle_days = if person.leave_through < @today { -1 } else { 0 }
      (`"type":"contribution",` + member, true)
    }
    4 => {
      counts = is_member or @is_nominated(who)
      if counts { @persons[who].employer = employer }
      (`"type":"employer",` + "{member},{employer_field(employer)}", counts)
    }
    5 => {
      through = @today + rng.below(4)
      edit person = @persons[who]
      if is_member {
        person.leave_through = max(person.leave_through, through)
        person.idle_days = max(person.idle_days, 0)
      }

      (`"type":"leave",` + "{member},\"through\":\"{day(through)}\"", is_member)
    }
    6 => {
      @open_poll("")
      (`"type":"motion",` + "\"motion\":\"{@polls.size - 1}\"", true)
    }
    7..=9 => {
      (id, by) = (@polls.size, pick(edit rng, people))
      needs = @rules.nominee_needs else TrackRecord { contributions: 1, within_days: 1 }
      recent = @persons[who].contributed_on.count(on => on > @today - needs.within_days)
      counts = @is_active(by)
        and not is_member
        and not @is_nominated(who)
        and (@rules.nominee_needs is none or recent >= needs.contributions)
      if counts {
        @persons[who].employer = employer
        @open_poll(who)
      }

      fields = "\"motion\":\"{if counts { id } else { -1 }}\",\"nominee\":\"{who}\",\"by\":\"{by}\""
      (`"type":"nomination",` + "{fields},{employer_field(employer)}", counts)
    }
    else => {
      id = @polls.size - 1 - rng.below(3)
      vote = pick(edit rng, ["yes", "yes", "yes", "no", "abstain"])
      counts = id >= 0 and @polls[id].outcome == "open" and @polls[id].weights.has(who)
      if counts { @polls[id].ballots.push((who, vote)) }
      (`"type":"ballot",` + "{member},\"motion\":\"{id}\",\"vote\":\"{vote}\"", counts)
    }
  }
}

fn sixtieths(votes: Str) -> Int {
  (above, below) = votes.cut('/')
  numerator = above.to_int() else panic("votes are a fraction")
  one_vote * numerator / ((below else "1").to_int() else panic("votes are a fraction"))
}

fn weights_in(roll: RollReport) -> Map<Text, Int> {
  Map.of(roll.voters, voter => ("{voter.member}", sixtieths(voter.votes)))
}

fn Model.expect_matches(self, report: Report) {
  expect weights_in(report.roll) == @weights()
  expect report.retired.map(who => "{who}")
    == people.filter(who => @persons[who].state == "retired")
  expect report.inactive.map(who => "{who}")
    == people.filter(who => @persons[who].state == "member" and not @is_active(who))
  expect report.motions.size == @polls.size
  for at, motion in report.motions {
    poll = @polls[at]
    expect (motion.outcome?.name else "open") == poll.outcome
    expect weights_in(motion.roll) == poll.weights
    expect [motion.yes, motion.no, motion.abstain, motion.absent].map(votes => sixtieths(votes))
      == ["yes", "no", "abstain", ""].map(vote => poll.total(vote))
    for voter in motion.roll.voters {
      expect (voter.ballot?.name else "") == poll.ballot_of("{voter.member}")
    }
  }
}

fn random_bylaws(edit rng: random.Rng) -> Bylaws {
  half = Share { part: 1, whole: 2 }
  Bylaws {
    voting_days: u32(1 + rng.below(4)),
    quorum: :at_least(Share { part: u32(rng.below(3)), whole: 4 }),
    majority: if rng.below(2) == 0 { :at_least(half) } else { :more_than(half) },
    employer_cap: Share { part: u32(2 + rng.below(5)), whole: 6 },
    misses_to_retire: u32(1 + rng.below(5)),
    nominee_needs: if rng.below(2) == 0 {
      none
    } else {
      TrackRecord { contributions: 2, within_days: 9 }
    },
    inactivity: if rng.below(2) == 0 {
      none
    } else {
      Inactivity { idle_days: u32(rng.below(9)), warning_days: 1 }
    },
  }
}

fn report_on(rules: Bylaws, today: Int, lines: [Text]) -> Report {
  var replay = Replay.new(rules, day(today))
  for line in lines { replay.add_line(line) }
  Report.of(replay.finish())
}

fn check_history(seed: u64) {
  var rng = random.new(seed), lines = List<Text>(), set_aside = List<Int>()
  rules = random_bylaws(edit rng)
  var model = Model { rules, persons: Map.of(people, who => (who, Person {})) }
  for who in people[..4] {
    employer = pick(edit rng, employers)
    model.persons[who] = Person { state: "member", employer, idle_days: -1 }
    fields = "\"type\":\"founder\",\"member\":\"{who}\",{employer_field(employer)}"
    lines.push("\{\"date\":\"{day(1)}\",{fields}}")
  }

  for today in 1..=20 {
    for _ in 0..rng.below(24) {
      (fields, counts) = model.random_event(edit rng)
      lines.push("\{\"date\":\"{day(today)}\",{fields}}")
      if not counts { set_aside.push(lines.size) }
    }

    evening = report_on(rules, today, lines)
    model.expect_matches(evening)
    expect evening.set_aside.map(event => event.line) == set_aside

    // Nobody leaves the roll overnight without having been warned.
    model.end_day()
    for voter in evening.roll.voters {
      is_warned = evening.at_risk.any(warning => warning.member == voter.member)
      expect model.is_active("{voter.member}") or is_warned
    }

    // Anyone who's told that a motion will retire them tonight is retired by it.
    for warning in evening.at_risk {
      if warning.risk is :must_vote(deadline) and deadline.closes == day(today) {
        expect model.persons["{warning.member}"].state == "retired"
      }
    }
  }
}

test "each day's report matches the model's" {
  set_time_limit(120s)
  check_history(u64(each(0..300)))
}
