// Replays a foundation's nominations, ballots and inactivity, to find who could vote on each motion
// and whether it passed. These are the names that another project can import.

pub module

import json
import ./src/bylaws
import ./src/events
import ./src/foundation
import ./src/members
import ./src/motions
import ./src/names
import ./src/render
import ./src/replay
import ./src/report
import ./src/rolls
import ./src/shares
import ./src/warnings

pub fn parse_bylaws(source: [u8]) -> Bylaws fails json.Error { bylaws.parse(source) }

// Lays a report out for people to read, as the command does.
pub fn report_text(findings: Report) -> Text { render.render(findings) }

// The bylaws.
pub type Bylaws = bylaws.Bylaws
pub type Changes = bylaws.Changes
pub type SomeChanges = bylaws.SomeChanges
pub type EmployerCap = bylaws.EmployerCap
pub type Inactivity = bylaws.Inactivity
pub type Positive = bylaws.Positive
pub type Thresholds = bylaws.Thresholds
pub type TrackRecord = bylaws.TrackRecord
pub type Share = shares.Share
pub type Threshold = shares.Threshold

// Replaying a log of JSON lines.
pub type Replay = replay.Replay
pub type History = replay.History
pub type SetAside = replay.SetAside
pub type BadLine = replay.BadLine
pub type Problem = replay.Problem

// Events that aren't JSON.
pub type Event = events.Event
pub type Action = events.Action
pub type Amendment = events.Amendment
pub type Ballot = events.Ballot
pub type Contribution = events.Contribution
pub type Job = events.Job
pub type LeaveGrant = events.LeaveGrant
pub type Nomination = events.Nomination
pub type Proposal = events.Proposal
pub type Fault = events.Fault
pub type Refusal = events.Refusal
pub type Name = names.Name
pub type Vote = motions.Vote

// How things stand after the events so far.
pub type Foundation = foundation.Foundation
pub type Member = members.Member
pub type Attendance = members.Attendance
pub type Leave = members.Leave
pub type Standing = members.Standing
pub type Status = members.Status
pub type Motion = motions.Motion
pub type Outcome = motions.Outcome
pub type Receipt = motions.Receipt
pub type Tally = motions.Tally
pub type Roll = rolls.Roll
pub type Seat = rolls.Seat

// The report.
pub type Report = report.Report
pub type CappedEmployer = report.CappedEmployer
pub type MotionReport = report.MotionReport
pub type RollReport = report.RollReport
pub type Voter = report.Voter
pub type Votes = report.Votes
pub type Warning = warnings.Warning
pub type Risk = warnings.Risk
pub type Countdown = warnings.Countdown
pub type Deadline = warnings.Deadline
pub type Streak = warnings.Streak
