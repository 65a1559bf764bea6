// What a replay found, as plain data. People are listed by name, and motions as they opened.
import json { Json }
import time { Date }
import ./bylaws { Bylaws, Changes }
import ./foundation { Foundation }
import ./members { Status }
import ./motions { Motion, Outcome, Vote }
import ./names { Name }
import ./replay { History, SetAside }
import ./rolls { Roll }
import ./warnings { Warning }

// An exact number of votes, such as "3" or "7/2".
pub type Votes = Text

pub data Report {
  today: Date,
  roll: RollReport,
  inactive: List<Name>,
  retired: List<Name>,
  // Today's, once an amendment has passed.
  bylaws: Bylaws? = none,
  motions: List<MotionReport>,
  at_risk: List<Warning>,
  set_aside: List<SetAside>,
  later_events: Size,
}

pub Report is Json

pub data RollReport { voters: List<Voter>, capped: List<CappedEmployer>, meets_cap: Bool }

// `ballot` is the voter's last one, on a motion's roll.
pub data Voter { member: Name, employer: Name?, votes: Votes, ballot: Vote? }

pub data CappedEmployer { employer: Name, members: Size, votes: Size }

pub data MotionReport {
  motion: Name,
  nominee: Name?,
  changes: Changes? = none,
  opened: Date,
  closes: Date,
  // It's none while voting is open.
  outcome: Outcome?,
  yes: Votes,
  no: Votes,
  abstain: Votes,
  absent: Votes,
  roll: RollReport,
}

pub fn MotionReport.has_amended(self) -> Bool { @changes is not none and @outcome == :passed }

pub fn Report.of(history: History) -> Report {
  foundation = history.foundation
  described = foundation.motions.map((id, motion) => describe_motion(id, motion, foundation))
  Report {
    today: foundation.today,
    roll: describe_roll(foundation.roll(), Map()),
    inactive: members_who_are(:inactive, foundation),
    retired: members_who_are(:retired, foundation),
    bylaws: if described.any(motion => motion.has_amended()) { foundation.bylaws } else { none },
    motions: described,
    at_risk: warnings.warnings(foundation),
    set_aside: history.set_aside,
    later_events: history.later_events,
  }
}

fn members_who_are(status: Status, foundation: Foundation) -> List<Name> {
  foundation.members
    .filter((_, member) => member.status(foundation.bylaws, foundation.today) == status)
    .keys()
    .sorted()
}

fn describe_roll(roll: Roll, ballots: Map<Name, Vote>) -> RollReport {
  proved require roll.is_shared_out()

  // It lists each seat, and nobody else.
  claim result.voters.size == roll.seats.size
  claim every member, _ in roll.seats { result.voters.any(voter => voter.member == member) }
  claim every voter in result.voters {
    roll.seats.get(voter.member) is some(seat)
      and voter.employer == seat.employer
      and voter.votes == roll.as_votes(seat.weight)
      and voter.ballot == ballots.get(voter.member)
  }

  // The votes that an employer is said to share are what its seats add up to.
  claim every name, _ in roll.capped { result.capped.any(entry => entry.employer == name) }
  claim every entry in result.capped {
    entry.members == roll.headcount(entry.employer)
      and entry.votes < entry.members
      and entry.votes * roll.one_vote.value() == roll.held_by(entry.employer)
  }

  claim result.meets_cap == roll.meets_cap

  proof rolls.capped_employers_hold_the_limit(roll)
  voters = roll.seats.map((member, seat) => Voter {
    member,
    employer: seat.employer,
    votes: roll.as_votes(seat.weight),
    ballot: ballots.get(member),
  })

  capped = roll.capped.map((employer, members) => {
    CappedEmployer { employer, members, votes: roll.vote_limit }
  })

  RollReport {
    voters: voters.sorted_by(voter => voter.member),
    capped: capped.sorted_by(entry => entry.employer),
    meets_cap: roll.meets_cap,
  }
}

fn describe_motion(id: Name, motion: Motion, foundation: Foundation) -> MotionReport {
  proved require motion.roll.is_shared_out()
  claim (result.motion, result.nominee, result.changes) == (id, motion.nominee, motion.changes)
  claim (result.opened, result.closes) == (motion.opened, motion.closes)
  claim (result.outcome is none) == (foundation.today <= motion.closes)
  claim if result.outcome is some(outcome) {
    (outcome == :passed) == motion.passes() and (outcome == :no_quorum) == not motion.has_quorum()
  }

  // Who could vote is shown from the motion's own roll, and each total is under its own heading.
  claim result.roll == describe_roll(motion.roll, motion.ballots)
  spec weights = motion.tally()
  claim result.yes == motion.roll.as_votes(weights.yes)
  claim result.no == motion.roll.as_votes(weights.no)
  claim result.abstain == motion.roll.as_votes(weights.abstain)
  claim result.absent == motion.roll.as_votes(weights.absent)

  tally = motion.tally()
  MotionReport {
    motion: id,
    nominee: motion.nominee,
    changes: motion.changes,
    opened: motion.opened,
    closes: motion.closes,
    outcome: if motion.is_open(foundation.today) { none } else { motion.outcome() },
    yes: motion.roll.as_votes(tally.yes),
    no: motion.roll.as_votes(tally.no),
    abstain: motion.roll.as_votes(tally.abstain),
    absent: motion.roll.as_votes(tally.absent),
    roll: describe_roll(motion.roll, motion.ballots),
  }
}
