// Exact fractions of a whole, and the thresholds that bylaws make of them.
import big { Nat }
import json { Json }

// A fraction from 0 to 1, written as "2/3" or "75%".
pub data Share { part: u32, whole: u32 } where part <= whole and whole > 0

pub Share is Shown {
  fn text(self) -> Text {
    if @whole == 100 { "{@part}%" } else { "{@part}/{@whole}" }
  }
}

pub Share is FromText {
  misfit = "must be a share from 0 to 1, such as 2/3 or 75%"

  fn read(text: Str) -> Share? {
    (part_digits, whole_digits) = if text.strip_suffix("%") is some(percent) {
      (percent, "100")
    } else {
      (before, after) = text.cut('/')
      (before, try after)
    }

    part = try u32.of(try part_digits.parse_digits(10))
    whole = try u32.of(try whole_digits.parse_digits(10))
    if part <= whole and whole > 0 { Share { part, whole } } else { none }
  }
}

// Bylaws use both forms: a simple majority is more than 1/2, and a supermajority is at least 2/3.
pub type Threshold = at_least(Share) | more_than(Share)

pub Threshold is Json

pub spec fn Threshold.holds(self, amount: Int, total: Int) -> Bool {
  match self {
    :at_least(share) => amount * share.whole >= total * share.part
    :more_than(share) => amount * share.whole > total * share.part
  }
}

pub fn Threshold.is_met(self, amount: Nat, total: Nat) -> Bool {
  claim result == @holds(amount.value(), total.value())

  match self {
    :at_least(share) => compare_to_share(amount, share, total) >= 0
    :more_than(share) => compare_to_share(amount, share, total) > 0
  }
}

fn compare_to_share(amount: Nat, share: Share, total: Nat) -> Int {
  amount.mul(Nat.from_u64(share.whole)).compare(total.mul(Nat.from_u64(share.part)))
}
