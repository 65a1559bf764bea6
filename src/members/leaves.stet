// A member's approved leaves.
part of members

// Both days are part of the leave.
pub data Leave { from: Date, through: Date }

// Leaves are approved in any order, but idle days are counted by going through them as they begin.
pub fn insert_leave(edit leaves: List<Leave>, leave: Leave) {
  claim is_permutation(leaves, old leaves + [leave])
  claim if are_in_order(old leaves) and leave.from <= leave.through { are_in_order(leaves) }

  leaves.insert(leaves.partition_point(other => other.from <= leave.from), leave)
}

// Says whether they're on leave for at least one of these days.
pub fn Member.has_leave(self, first: Date, last: Date) -> Bool {
  @leaves.any(leave => leave.from <= last and first <= leave.through)
}

// The rest defines terms for claims, and doesn't run.

// No leave ends before it begins, or begins before one that's ahead of it in the list.
pub spec fn are_in_order(leaves: [Leave]) -> Bool {
  (every leave in leaves { leave.from <= leave.through }) and every later in 0..leaves.size {
    every earlier in 0..later { leaves[earlier].from <= leaves[later].from }
  }
}

// Says whether `granted` is the same member as `was`, with one more leave.
pub spec fn has_one_more_leave(was: Member, granted: Member, leave: Leave) -> Bool {
  granted == Member { ..was, leaves: granted.leaves }
    and is_permutation(granted.leaves, was.leaves + [leave])
}
