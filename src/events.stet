// The things that happen in a foundation's history.
import format { Flat }
import json { Json }
import time { Date }
import ./bylaws { SomeChanges }
import ./motions { Vote }
import ./names { Name }

pub data Event { date: Date, action: Action }

pub type Action =
  | founder(Job)
  | contribution(Contribution)
  | employer(Job)
  | leave(LeaveGrant)
  | motion(Proposal)
  | nomination(Nomination)
  | amendment(Amendment)
  | ballot(Ballot)

pub data Job { member: Name, employer: Name? }
pub data Contribution { member: Name }

// The event's date is the day that the leave was approved.
pub data LeaveGrant { member: Name, from: Date? = none, through: Date }

pub fn LeaveGrant.first_day(self, approved: Date) -> Date { @from else approved }

pub data Proposal { motion: Name }

// If `employer` is none, the nominee keeps the one that they had when they last retired.
// `some(none)` says that they have no employer.
pub data Nomination { motion: Name, nominee: Name, employer: Name?? = none, by: Name }

pub data Amendment { motion: Name, changes: SomeChanges }
pub data Ballot { motion: Name, member: Name, vote: Vote }

Action is Json { tag = :member("type") }

data Line is Json { date: Date, action: Flat<Action> }

// Reads one JSON object, such as {"date":"2026-03-01","type":"contribution","member":"ann"}. An
// unknown field is an error, since a misspelled "employer" would put a member outside the cap.
pub fn parse(source: [u8]) -> Event {
  line = json.decode_strict<Line>(source)
  Event { date: line.date, action: line.action.value }
}

// A mistake in the records. Nothing after one can be trusted, so a replay stops there.
pub table Fault       | message: LogLine {
  out_of_order        | "its date is earlier than that of the event before it"
  late_founder        | "founders have to come before the first motion"
  repeated_founder    | "that founder is already listed"
  repeated_motion     | "another motion has that name"
  leave_ends_too_soon | "the leave ends before it begins"
  closes_too_late     | "voting would close after the year 9999"
  unlisted_employer   | "the bylaws don't list that employer"
  backdated_leave     | "the leave begins before the day that it was approved"
}

// Something that people really do, but that the bylaws give no effect. A replay goes on without it.
pub table Refusal       | message: Str {
  no_such_motion        | "no such motion was opened"
  too_late              | "voting had closed"
  not_on_roll           | "they weren't on the motion's roll"
  not_a_member          | "they weren't a member"
  sponsor_not_active    | "the nominator wasn't an active member"
  already_a_member      | "the nominee was already a member"
  already_nominated     | "a vote on the nominee was already open"
  too_few_contributions | "the nominee had too few recent contributions"
}
