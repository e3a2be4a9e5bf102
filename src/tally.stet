// Counts failures, and keeps the worst of them.
import masks
import ./floor { Floor }
import ./strip { width }
import ./survey { Failure, Standard }

// `worst` is the first of the failures with the widest gap.
pub data Tally { count: Size = 0, worst: Failure? = none }

pub spec fn Tally.is_true(self, floor: Floor, standard: Standard) -> Bool {
  if @worst is some(failure) { failure.is_true(floor, standard) }
}

pub inline fn Tally.consider(edit self, failure: Failure, floor: Floor) {
  claim @worst == old @worst or @worst == failure

  if @worst is some(known) and not failure.is_worse_than(known, floor) { return }
  @worst = failure
}

pub inline fn Tally.add(edit self, failure: Failure, floor: Floor) {
  @count += 1
  @consider(failure, floor)
}

pub fn Tally.add_all(edit self, other: Tally, floor: Floor) {
  @count += other.count
  if other.worst is some(failure) { @consider(failure, floor) }
}

// Whether any of the `count` gaps from `first` on may be `gap` or more.
pub inline fn may_reach(gaps: [i32], first: Size, count: Size, gap: i32) -> Bool {
  if first + width > gaps.size { return true }
  (masks.bitmask_x16(k => gaps[first + k] >= gap) & ~(u16.max_value() <<% 1 <<% (count - 1))) != 0
}
