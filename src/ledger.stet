// Some levels that have been heard, filed by their steps of the chain so that they can be searched.

import ./arrivals { Arrival }
import ./beam { Sample }
import ./chain
import ./schedule { Schedule }
import ./totals { Totals }

pub type Ledger {
  pub readonly schedule: Schedule,
  // The levels, in the order that they came. This is only for claims, and takes no memory.
  pub readonly arrivals: ProofOnly<List<Arrival>> = proof_only([]),
  // The samples of each step.
  pub readonly heard: List<List<Sample>>,
  pub readonly totals: Totals = Totals {},
} where heard.size == schedule.steps and heard.size % 2 == 0
  claim every step, samples in @heard { samples == arrivals.samples_of(step, @arrivals, @schedule) }
  claim @totals.are_of(@arrivals) and arrivals.costs_fit(@arrivals)

pub inline fn Ledger.new(schedule: Schedule) -> Ledger {
  require schedule.steps % 2 == 0
  claim result.schedule == schedule and result.arrivals.is_empty()

  Ledger { schedule, heard: List.filled(schedule.steps, List<Sample>()) }
}

// Whether every cost would still fit with one more level.
pub inline fn Ledger.has_room_for(self, arrival: Arrival) -> Bool {
  claim result == arrivals.costs_fit(@arrivals + [arrival])
  claim never panics

  proof arrivals.one_more(@arrivals, arrival)
  @totals.has_room_for(arrival.level, arrival.noise)
}

pub inline fn Ledger.add(edit self, arrival: Arrival) {
  proved require arrivals.costs_fit(@arrivals + [arrival])
  claim @arrivals == old @arrivals + [arrival] and @schedule == old @schedule
  claim never panics

  Arrival { position, level, noise } = arrival
  slot = @schedule.slot(position)
  @heard[slot.step].push(Sample { key: chain.pass_key(slot.pass), level, noise })
  proof arrivals.one_more(@arrivals, arrival)
  proof arrivals.filed_once(@arrivals, arrival, @schedule)
  @arrivals = proof_only(@arrivals + [arrival])
  @totals.add(level, noise)
}

// Returns a ledger of just the newest of these levels.
pub fn Ledger.of_newest(self, newest: Deque<Arrival>) -> Ledger {
  spec start = @arrivals.size - newest.size

  proved require start >= 0, newest.items() == @arrivals[start..]
  claim result.arrivals == newest.items() and result.schedule == @schedule
  claim never panics
  claim terminates

  var recent = Ledger(@schedule)
  for at, arrival in newest {
    invariant recent.arrivals == @arrivals[start..][..at] and recent.schedule == @schedule

    proof arrivals.part_fits(@arrivals, start, at + 1)
    recent.add(arrival)
  }

  recent
}

// A level carries at most a byte, so fewer than this can't determine a frame.
pub fn Ledger.fewest_levels(self) -> Size { @heard.size / 2 }
