// The thresholds that a foundation's bylaws set, and the changes that an amendment makes to them.
import json { Json }
import ./names { Name }
import ./shares { Share, Threshold }

pub type Positive = u32 where it >= 1, "must be at least 1"
pub type EmployerCap = Share where it.part > 0, "must be more than 0"

pub data Bylaws {
  // How many days a motion is open, counting the day that it opens.
  voting_days: Positive,
  // How much of the roll's strength has to cast a ballot. An abstention is a ballot.
  quorum: Threshold,
  // How much of the strength that voted yes or no has to be yes.
  majority: Threshold,
  // The most of the roll's strength that one employer's members may hold.
  employer_cap: EmployerCap,
  // This many missed votes in a row retire a member.
  misses_to_retire: Positive,
  // A member is warned when they're within this many misses of that.
  warning_misses: u32 = 1,
  // The motions that open on one day count as a single vote in a member's streak.
  one_miss_per_day: Bool = false,
  nominee_needs: TrackRecord? = none,
  inactivity: Inactivity? = none,
  // What an amendment needs, in place of `quorum` and `majority`.
  amendment_needs: Thresholds? = none,
  // The only employers that an event may name, so that no company gets two caps by two names.
  employers: List<Name>? = none,
}

// Having no employer is always allowed, and so is any name if there's no list.
pub fn Bylaws.allows_employer(self, employer: Name?) -> Bool {
  name = employer else return true
  listed = @employers else return true
  listed.has(name)
}

// A nominee needs this many contributions in the days up to and including that of the nomination.
pub data TrackRecord { contributions: Positive, within_days: Positive }

// A member stays active for `idle_days` after a contribution, and is warned in the last
// `warning_days` of those. Days on leave count toward neither.
pub data Inactivity { idle_days: u32, warning_days: u32 }

pub data Thresholds { quorum: Threshold, majority: Threshold }

pub Bylaws is Json

// A misspelled threshold is an error, since skipping it would silently turn a rule off.
pub fn parse(source: [u8]) -> Bylaws { json.decode_strict<Bylaws>(source) }

// The fields that an amendment replaces. One that's none is left alone, and `some(none)` removes a
// rule. `employers` isn't here, since that list is kept by editing the file.
pub data Changes {
  amendment_needs: Thresholds?? = none,
  employer_cap: EmployerCap? = none,
  inactivity: Inactivity?? = none,
  majority: Threshold? = none,
  misses_to_retire: Positive? = none,
  nominee_needs: TrackRecord?? = none,
  one_miss_per_day: Bool? = none,
  quorum: Threshold? = none,
  voting_days: Positive? = none,
  warning_misses: u32? = none,
}

pub Changes is Json { null_is_none = false }

pub type SomeChanges = Changes where it != Changes {}, "must name at least one field"

pub fn Bylaws.amended(take self, changes: Changes) -> Bylaws {
  claim is_replaced(@amendment_needs, changes.amendment_needs, result.amendment_needs)
  claim is_replaced(@employer_cap, changes.employer_cap, result.employer_cap)
  claim is_replaced(@inactivity, changes.inactivity, result.inactivity)
  claim is_replaced(@majority, changes.majority, result.majority)
  claim is_replaced(@misses_to_retire, changes.misses_to_retire, result.misses_to_retire)
  claim is_replaced(@nominee_needs, changes.nominee_needs, result.nominee_needs)
  claim is_replaced(@one_miss_per_day, changes.one_miss_per_day, result.one_miss_per_day)
  claim is_replaced(@quorum, changes.quorum, result.quorum)
  claim is_replaced(@voting_days, changes.voting_days, result.voting_days)
  claim is_replaced(@warning_misses, changes.warning_misses, result.warning_misses)
  claim result.employers == @employers

  Bylaws {
    ..self,
    amendment_needs: changes.amendment_needs else @amendment_needs,
    employer_cap: changes.employer_cap else @employer_cap,
    inactivity: changes.inactivity else @inactivity,
    majority: changes.majority else @majority,
    misses_to_retire: changes.misses_to_retire else @misses_to_retire,
    nominee_needs: changes.nominee_needs else @nominee_needs,
    one_miss_per_day: changes.one_miss_per_day else @one_miss_per_day,
    quorum: changes.quorum else @quorum,
    voting_days: changes.voting_days else @voting_days,
    warning_misses: changes.warning_misses else @warning_misses,
  }
}

// A field that's named is replaced whole, and any other stays as it was.
spec fn is_replaced<T: Exact + Equal>(was: T, change: T?, now: T) -> Bool {
  if change is some(value) { now == value } else { now == was }
}
