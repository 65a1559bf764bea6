// One motion: its roll, its ballots and its result.
import big { Nat }
import json { Json }
import time { Date }
import ./bylaws { Bylaws, Changes, Thresholds }
import ./names { Name }
import ./rolls { Roll }

pub type Vote = yes | no | abstain

pub Vote is Json

pub type Motion {
  // Who joins if it passes. It's none for a motion about anything else.
  pub readonly nominee: Name?,
  // What it does to the bylaws if it passes. It's none unless it's an amendment.
  pub readonly changes: Changes?,
  pub readonly opened: Date,
  // The last day on which ballots are taken.
  pub readonly closes: Date,
  // Those of its opening day, by which it's judged. A Foundation leaves out `employers`, which can
  // be long and has no part in that.
  pub readonly bylaws: Bylaws,
  pub readonly roll: Roll,
  pub readonly ballots: Map<Name, Vote>,
}
  // Only people on the roll have a say.
  claim every member, _ in @ballots { @roll.seats.has(member) }

pub fn Motion.new(
  take nominee: Name?,
  changes: Changes?,
  opened: Date,
  closes: Date,
  take bylaws: Bylaws,
  take roll: Roll,
) -> Motion {
  Motion { nominee, changes, opened, closes, bylaws, roll, ballots: Map() }
}

pub fn Motion.is_open(self, today: Date) -> Bool { today <= @closes }

// The motions are in the order that they opened, and those of one day have the same last day and
// bylaws.
pub spec fn open_day_by_day(motions: [Motion]) -> Bool {
  opaque
  every later in 0..motions.size {
    every earlier in 0..later {
      (first, second) = (motions[earlier], motions[later])
      first.opened < second.opened
        or (first.opened, first.closes, first.bylaws)
          == (second.opened, second.closes, second.bylaws)
    }
  }
}

// Says whether two motions count as one vote in a streak.
pub spec fn are_one_vote(motion: Motion, other: Motion) -> Bool {
  motion.bylaws.one_miss_per_day and other.bylaws.one_miss_per_day and motion.opened == other.opened
}

// Says whether someone has a ballot on any of the motions that count as that opening day's one
// vote.
pub spec fn has_ballot_for(day: Date, name: Name, all: [Motion]) -> Bool {
  opaque
  any motion in all {
    motion.bylaws.one_miss_per_day and motion.opened == day and motion.ballots.has(name)
  }
}

pub type Receipt = counted | too_late | not_on_roll

pub fn Motion.cast(edit self, member: Name, vote: Vote, today: Date) -> Receipt {
  claim (result == :counted) == (today <= @closes and @roll.seats.has(member))

  // A ballot that counts replaces the member's earlier one, and nothing else changes.
  claim if result == :counted { @ballots.get(member) == vote } else { identical(self, old self) }
  claim every other: Name {
    other == member or @ballots.get(other) == (old @ballots).get(other)
  }

  claim identical(self, Motion { ..old self, ballots: @ballots })

  if not @is_open(today) { return :too_late }
  if not @roll.seats.has(member) { return :not_on_roll }
  @ballots[member] = vote
  :counted
}

// The weight of the seats that voted each way, in the roll's parts of a vote.
pub data Tally { yes: Nat, no: Nat, abstain: Nat, absent: Nat }

// The weight of the seats whose last ballot is `vote`, or which have none.
pub spec fn Motion.weight_of(self, vote: Vote?) -> Int {
  @roll.seats.entry_list().sum(seat => {
    if @ballots.get(seat.key) == vote { seat.value.weight.value() } else { 0 }
  })
}

pub fn Motion.tally(self) -> Tally {
  claim result.yes.value() == @weight_of(:yes) and result.no.value() == @weight_of(:no)
  claim result.abstain.value() == @weight_of(:abstain) and result.absent.value() == @weight_of(none)

  Tally { yes: @add_up(:yes), no: @add_up(:no), abstain: @add_up(:abstain), absent: @add_up(none) }
}

fn Motion.add_up(self, vote: Vote?) -> Nat {
  claim result.value() == @weight_of(vote)

  var total = Nat.zero()
  for member, seat in @roll.seats {
    if @ballots.get(member) == vote { total = total.add(seat.weight) }
  }

  total
}

pub type Outcome = passed | rejected | no_quorum

// Only an amendment is judged by `amendment_needs`, and only if the bylaws have that.
spec fn Motion.special_needs(self) -> Thresholds? {
  if @changes is none { none } else { @bylaws.amendment_needs }
}

pub spec fn Motion.has_quorum(self) -> Bool {
  present = @weight_of(:yes) + @weight_of(:no) + @weight_of(:abstain)
  quorum = @special_needs()?.quorum else @bylaws.quorum
  quorum.holds(present, present + @weight_of(none))
}

pub spec fn Motion.passes(self) -> Bool {
  opaque
  yes = @weight_of(:yes)
  majority = @special_needs()?.majority else @bylaws.majority
  @has_quorum() and yes > 0 and majority.holds(yes, yes + @weight_of(:no))
}

// Returns the result on the ballots so far, which is final once the motion has closed.
pub fn Motion.outcome(self) -> Outcome {
  claim (result == :no_quorum) == not @has_quorum()
  claim (result == :passed) == @passes()

  // Whatever the bylaws say, nothing passes unless somebody on the roll voted for it.
  claim if result == :passed {
    any member, _ in @roll.seats { @ballots.get(member) == :yes }
  }

  needs = @thresholds()
  tally = @tally()
  decisive = tally.yes.add(tally.no)
  turnout = decisive.add(tally.abstain)
  if not needs.quorum.is_met(turnout, turnout.add(tally.absent)) { return :no_quorum }

  // If everyone abstains, 0 is "at least" any share of 0.
  if tally.yes.is_zero() { return :rejected }
  if needs.majority.is_met(tally.yes, decisive) { :passed } else { :rejected }
}

fn Motion.thresholds(self) -> Thresholds {
  if @changes is not none and @bylaws.amendment_needs is some(needs) { return needs }
  Thresholds { quorum: @bylaws.quorum, majority: @bylaws.majority }
}

// Returns what it does to the bylaws once it has closed, which is none unless it's an amendment
// that passes.
pub fn Motion.passed_changes(self) -> Changes? {
  claim result == if @passes() { @changes } else { none }

  if @changes is not none and @outcome() == :passed { @changes } else { none }
}

// The bylaws once these motions have closed, in this order.
pub spec fn bylaws_after(bylaws: Bylaws, closing: [Motion]) -> Bylaws {
  claim result.employers == bylaws.employers

  motion = closing.last() else return bylaws
  so_far = bylaws_after(bylaws, closing[..closing.size - 1])
  if motion.changes is some(changes) and motion.passes() { so_far.amended(changes) } else { so_far }
}
