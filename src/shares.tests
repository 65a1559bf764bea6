test "a share is a fraction or a percentage" {
  expect Share.read("2/3") == Share { part: 2, whole: 3 }
  expect Share.read("75%") == Share { part: 75, whole: 100 }
  expect Share.read(each("", "1", "0.5", "3/2", "0/0", "-1/2", "101%", "1/2%", "1/4294967296"))
    is none
}

test "a number that's too large for a share doesn't wrap around to a small one" {
  expect Share.read(each("4294967297/2", "1/4294967298", "4294967346%")) is none
}

test "the two kinds of threshold differ only at the line" {
  share = Share { part: 2, whole: 3 }
  amount = each(0..=9)
  (votes, total) = (Nat.from_u64(u64(amount)), Nat.from_u64(9))
  expect Threshold.at_least(share).is_met(votes, total) == (amount >= 6)
  expect Threshold.more_than(share).is_met(votes, total) == (amount >= 7)
}

test "a share reads back from its text" (share: Share) { expect Share.read("{share}") == share }
