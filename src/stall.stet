// How long a search has gone without getting anywhere. Each search has its own patience for that.

// What it has spent since the failures last fell by more than a twentieth, to `fewest`.
pub type Stall { fewest: Size, pub readonly rounds: Size = 0, pub readonly effort: Size = 0 }

pub fn Stall.new(failures: Size) -> Stall { Stall { fewest: failures } }

// Counts a round that has left this many failures.
pub fn Stall.add_round(edit self, failures: Size, effort: Size = 0) {
  if 20 * failures < 19 * @fewest {
    self = Stall(failures)
  } else {
    (@rounds, @effort) = (@rounds + 1, @effort + effort)
  }
}
