// Each raised point's filler goes to one patch, and each failure that a patch names is copied from
// a run.
part of patches

spec fn fill_between(scanned: Floor, repaired: Floor, from: Int, to: Int) -> Int {
  fill_before(scanned, repaired, to) - fill_before(scanned, repaired, from)
}

spec fn fill_in_rows(scanned: Floor, repaired: Floor, top: Int, bottom: Int) -> Int {
  fill_between(scanned, repaired, top * scanned.columns, bottom * scanned.columns)
}

// The strip has the `count` points from `first` on.
proof fn skips_unchanged(
  scanned: Floor,
  repaired: Floor,
  first: Int,
  count: Int,
  changed: u16,
  from: Int,
) {
  require 0 <= from <= count <= width
  require every k in 0..count {
    has_lane(changed, k) or fill_at(scanned, repaired, first + k) == 0
  }

  claim every next in from..width + 1 {
    if every k in from..next { not has_lane(changed, k) } {
      fill_between(scanned, repaired, first + from, first + min(next, count)) == 0
    }
  }
}

proof fn strip_is_filled(
  scanned: Floor,
  repaired: Floor,
  first: Int,
  count: Int,
  raised: [i32; width],
  end: Int,
) {
  require 0 <= first, 0 <= count, 0 <= end <= width
  require every k in 0..width {
    max(raised[k], 0) == if k < count { fill_at(scanned, repaired, first + k) } else { 0 }
  }

  decreases end
  claim fill_in(raised, end) == fill_between(scanned, repaired, first, first + min(end, count))

  if end > 0 {
    strip_is_filled(scanned, repaired, first, count, raised, end - 1)
  }
}

spec fn is_listed(failure: Failure, repair: Repair, stage: Stage, grid: Floor) -> Bool {
  opaque
  any run in runs_of(repair, stage) { run.lists(failure, grid) }
}

proof fn is_listed_at(
  repair: Repair,
  stage: Stage,
  number: Size,
  offset: Int,
  lane: Int,
  failure: Failure,
  grid: Floor,
) {
  require number < runs_of(repair, stage).size

  spec run = runs_of(repair, stage)[number]

  require run.has_failure(offset, lane, failure, grid)

  claim is_listed(failure, repair, stage, grid)
}

spec fn are_from(patches: [Patch], repair: Repair, grid: Floor) -> Bool {
  every patch in patches {
    (if patch.before.worst is some(failure) { is_listed(failure, repair, :before, grid) })
      and if patch.after.worst is some(failure) { is_listed(failure, repair, :after, grid) }
  }
}

spec fn Share.is_from(self, repair: Repair, grid: Floor) -> Bool {
  are_from(@patches, repair, grid)
}

spec fn Share.has_no_failures(self) -> Bool {
  every patch in @patches { patch.before.worst is none and patch.after.worst is none }
}

proof fn listed_is_true(
  failure: Failure,
  repair: Repair,
  stage: Stage,
  scanned: Floor,
  standard: Standard,
) {
  spec floor = if stage is :before { scanned } else { repair.floor.value }

  require repair.is_true(scanned, standard), is_listed(failure, repair, stage, scanned)

  claim failure.is_true(floor, standard)

  prove every run in runs_of(repair, stage) {
    if run.lists(failure, scanned) { failure.is_true(floor, standard) }
  } by {
    run.lists_true_failure(failure, scanned, floor, standard)
  }
}

proof fn patches_are_true(patches: [Patch], repair: Repair, scanned: Floor, standard: Standard) {
  require repair.is_true(scanned, standard), are_from(patches, repair, scanned)
  claim every patch in patches {
    patch.before.is_true(scanned, standard) and patch.after.is_true(repair.floor, standard)
  } by {
    if patch.before.worst is some(failure) {
      listed_is_true(failure, repair, :before, scanned, standard)
    }
  }
}
