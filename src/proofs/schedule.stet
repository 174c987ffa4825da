// Why a pass repeats no step, however many steps there are.
part of schedule

pub proof fn pass_repeats_no_step(schedule: Schedule, earlier: Position, later: Position) {
  require earlier < later, earlier / schedule.steps == later / schedule.steps
  claim schedule.slot(earlier).step != schedule.slot(later).step

  steps = schedule.steps
  start = Int(splitmix.mix(earlier / u64(steps)).mul_high(u64(steps)))
  hops_land_apart(schedule.hop, steps, start + Int(earlier) % steps, start + Int(later) % steps)
}

proof fn hops_land_apart(hop: Int, steps: Int, fewer: Int, more: Int) {
  require hop >= 0, steps >= 1, share_no_factor(hop, steps)
  require 0 <= fewer < more < fewer + steps
  claim fewer * hop % steps != more * hop % steps

  no_short_round(hop, steps, more - fewer, more * hop / steps - fewer * hop / steps)
}

// Fewer hops than there are steps never make a whole number of laps. This is Euclid's descent: if
// `hops` did, so would `steps % hops`, until one of them divided `steps` and showed a shared
// factor.
proof fn no_short_round(hop: Int, steps: Int, hops: Int, laps: Int) {
  require hop >= 0, 0 < hops < steps, share_no_factor(hop, steps)
  decreases hops
  claim hops * hop != laps * steps

  times = steps / hops
  if hops * hop == laps * steps {
    // The remainder makes a whole number of laps too.
    prove steps % hops * hop == (hop - times * laps) * steps
    if steps % hops > 0 {
      no_short_round(hop, steps, steps % hops, hop - times * laps)
    } else {
      // So `times` divides both the hop and the steps.
      prove hop == laps * times
      division_is_unique(hop, times, laps, 0)
    }
  }
}

spec fn share_no_factor(hop: Int, steps: Int) -> Bool {
  every factor in 2..=steps { hop % factor != 0 or steps % factor != 0 }
}

// If some hops end on the very next step, then a factor of both the hop and the steps divides 1.
proof fn next_step_shares_no_factor(hops: Size, hop: Size, laps: Int, steps: Size) {
  require steps >= 1, hops * hop == laps * steps + 1
  claim hop.gcd(steps) == 1

  factor = hop.gcd(steps)
  prove (hops * (hop / factor) - laps * (steps / factor)) * factor == 1
}
