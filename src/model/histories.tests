// Draws random histories. Each event is written to a log for the library, and given to the model.
import json
import random
import /src/bylaws { Bylaws, Changes, Inactivity, Thresholds, TrackRecord }
import /src/fixtures { day, field, name }
import /src/replay { SetAside }
import /src/shares { Share, Threshold }
import ./model { Absence, Candidacy, Choice, Employment, Model, Step, people }

pub data Settings {
  // Busy days are this many days apart on average. Leaves and the bylaws' periods stretch to match.
  pace: Int,
  is_amendable: Bool = false,
  // `one_miss_per_day` may be true.
  is_by_day: Bool = false,
}

// A history as far as it has been drawn.
pub data Drawing {
  settings: Settings,
  rng: random.Rng,
  founding_bylaws: Bylaws,
  model: Model,
  lines: List<Text> = [],
  // The lines that the model says have no effect.
  set_aside: List<SetAside> = [],
}

const employers: List<Text> = ["", "x", "x", "y"]

// Draws the founding bylaws and the founders.
pub fn Drawing.new(seed: u64, settings: Settings) -> Drawing {
  var rng = random.new(seed)
  var rules = random_bylaws(edit rng, settings.pace)
  if settings.is_amendable {
    rules.amendment_needs = random_needs(edit rng, settings.pace)
  }

  if settings.is_by_day {
    rules.one_miss_per_day = not settings.is_amendable or rng.below(3) > 0
  }

  var drawing = Drawing { settings, rng, founding_bylaws: rules, model: Model.new(rules) }
  for who in people[..4] {
    employer = pick(edit drawing.rng, employers)
    drawing.add(:founder(Employment { who, employer }))
  }

  drawing
}

// Draws the events of a busy day, which is the model's today.
pub fn Drawing.add_busy_day(edit self) {
  for _ in 0..@rng.below(24) {
    step = @random_step()
    @add(step)
  }
}

fn Drawing.add(edit self, step: Step) {
  (line, next_poll) = (@lines.size + 1, @model.polls.size)
  refusal = @model.carry_out(step)
  if refusal is some(reason) { @set_aside.push(SetAside { line, reason }) }

  // A nomination that's set aside has its own name too, since other amendments might let it open.
  new_motion = if refusal is none { "{next_poll}" } else { "line {line}" }
  @lines.push("\{\"date\":\"{day(@model.today)}\",{fields_of(step, new_motion).join(",")}}")
}

type Kind = contribution | employer | leave | motion | nomination | amendment | ballot

// Each row gives a kind of event that many chances. Merging or reordering rows would keep the odds,
// but give each seed another history.
const usual_chances: List<(Kind, Size)> = [
  (:contribution, 4),
  (:employer, 1),
  (:leave, 1),
  (:motion, 1),
  (:nomination, 3),
  (:ballot, 14),
  (:leave, 1),
]

const more_chances_if_amendable: List<(Kind, Size)> = [(:amendment, 2), (:ballot, 1)]

fn Drawing.random_kind(edit self) -> Kind {
  var rows = copy usual_chances
  if @settings.is_amendable { rows.extend(more_chances_if_amendable) }
  kinds = rows.flat_map(((kind, chances)) => List.filled(chances, kind))
  kinds[@rng.below(kinds.size)]
}

fn Drawing.random_step(edit self) -> Step {
  (who, employer) = (pick(edit @rng, people), pick(edit @rng, employers))
  match @random_kind() {
    :contribution => :contribution(who)
    :employer => :employer(Employment { who, employer })
    :leave => :leave(@random_absence(who))
    :motion => :motion
    :nomination => {
      // Half of them leave the employer out, so that a returning member keeps the one that they
      // had. The line's number is as good as a coin for that, and uses up no draw.
      is_left_out = (@lines.size + 1) % 2 == 0
      by = pick(edit @rng, people)
      :nomination(Candidacy { who, employer: if is_left_out { none } else { employer }, by })
    }
    :amendment => :amendment(@random_amendment())
    :ballot => {
      // It's one of the last three polls, which may have closed, or not exist.
      poll = @model.polls.size - 1 - @rng.below(3)
      :ballot(Choice { poll, who, vote: pick(edit @rng, ["yes", "yes", "yes", "no", "abstain"]) })
    }
  }
}

fn Drawing.random_absence(edit self, who: Str) -> Absence {
  (today, pace) = (@model.today, @settings.pace)
  from: Int? = if @rng.below(2) == 0 { today + @rng.below(12 * pace) } else { none }
  longest = pace * if @rng.below(4) == 0 { 20 } else { 4 }
  Absence { who, from, through: (from else today) + @rng.below(longest) }
}

fn Drawing.random_amendment(edit self) -> Changes {
  var changes = random_changes(edit @rng, @model.rules, @settings.pace)
  if @settings.is_by_day {
    if @rng.below(2) == 0 { changes.one_miss_per_day = @rng.below(3) > 0 }

    // After long votes, short ones make motions from several opening days close together. Those
    // still have to count separately.
    if @rng.below(2) == 0 {
      changes.voting_days = u32(1 + @rng.below(2) * 4 * @settings.pace)
    }
  }

  changes
}

fn random_threshold(edit rng: random.Rng, share: Share) -> Threshold {
  if rng.below(2) == 0 { :at_least(share) } else { :more_than(share) }
}

fn random_bylaws(edit rng: random.Rng, pace: Int) -> Bylaws {
  quorum = Share { part: u32(rng.below(3)), whole: 4 }
  majority = Share { part: u32(3 + rng.below(2)), whole: 6 }
  Bylaws {
    voting_days: u32(1 + rng.below(4 * pace)),
    quorum: random_threshold(edit rng, quorum),
    majority: random_threshold(edit rng, majority),
    employer_cap: Share { part: u32(2 + rng.below(5)), whole: 6 },
    misses_to_retire: u32(1 + rng.below(5)),
    warning_misses: u32(rng.below(4)),
    nominee_needs: if rng.below(2) == 0 {
      none
    } else {
      within_days = u32(1 + rng.below(12 * pace))
      TrackRecord { contributions: u32(1 + rng.below(3)), within_days }
    },
    inactivity: if rng.below(2) == 0 {
      none
    } else {
      Inactivity { idle_days: u32(rng.below(9 * pace)), warning_days: u32(rng.below(6 * pace)) }
    },
    employers: if rng.below(2) == 0 { none } else { [name("y"), name("x")] },
  }
}

fn random_needs(edit rng: random.Rng, pace: Int) -> Thresholds? {
  other = random_bylaws(edit rng, pace)
  if rng.below(2) == 0 {
    none
  } else {
    Thresholds { quorum: other.quorum, majority: other.majority }
  }
}

fn random_changes(edit rng: random.Rng, rules: Bylaws, pace: Int) -> Changes {
  var changes = Changes {}
  for _ in 0..=rng.below(4) {
    other = random_bylaws(edit rng, pace)
    match rng.below(12) {
      0 => changes.voting_days = other.voting_days
      1 => changes.quorum = other.quorum
      2 => changes.majority = other.majority
      3 => changes.employer_cap = other.employer_cap
      4 => changes.misses_to_retire = other.misses_to_retire
      5 => changes.warning_misses = other.warning_misses
      6 => changes.nominee_needs = some(other.nominee_needs)
      7 => changes.amendment_needs = some(random_needs(edit rng, pace))
      8 => {
        warning_days = u32(rng.below(6 * pace))
        changes.inactivity = some(rules.inactivity.map(rule => Inactivity { ..rule, warning_days }))
      }
      else => changes.inactivity = some(other.inactivity)
    }
  }

  changes
}

fn pick(edit rng: random.Rng, words: [Text]) -> Text { words[rng.below(words.size)] }

// Writes an event's fields as JSON, apart from its date. `new_motion` names any that it proposes.
fn fields_of(step: Step, new_motion: Str) -> List<Text> {
  match step {
    :founder(Employment { who, employer }) => [
      field("type", "founder"),
      field("member", who),
      employer_field(employer),
    ]
    :contribution(who) => [field("type", "contribution"), field("member", who)]
    :employer(Employment { who, employer }) => [
      field("type", "employer"),
      field("member", who),
      employer_field(employer),
    ]
    :leave(Absence { who, from, through }) => {
      var fields: List<Text> = [
        field("type", "leave"),
        field("member", who),
        field("through", "{day(through)}"),
      ]
      if from is some(first) { fields.push(field("from", "{day(first)}")) }
      fields
    }
    :motion => [field("type", "motion"), field("motion", new_motion)]
    :nomination(Candidacy { who, employer, by }) => {
      var fields: List<Text> = [
        field("type", "nomination"),
        field("motion", new_motion),
        field("nominee", who),
        field("by", by),
      ]
      if employer is some(given) { fields.push(employer_field(given)) }
      fields
    }
    :amendment(changes) => [
      field("type", "amendment"),
      field("motion", new_motion),
      `"changes":` + json.encode(changes),
    ]
    :ballot(Choice { poll, who, vote }) => [
      field("type", "ballot"),
      field("member", who),
      field("motion", "{poll}"),
      field("vote", vote),
    ]
  }
}

fn employer_field(employer: Str) -> Text {
  if employer == "" { `"employer":null` } else { field("employer", employer) }
}
