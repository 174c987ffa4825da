// Running totals over some levels. They say which tries those get, and whether their costs fit.

import ./arrivals { Arrival }
import ./beam
import ./trust { Noise }

pub data Totals {
  levels: Size = 0,
  // How many of those have a figure, and how many are sparks.
  figures: Size = 0,
  sparks: Size = 0,
  // The most that they could make a guess cost.
  ceiling: Int = 0,
  // The same in a second try, where none has a figure. This only has to fit in 62 bits for a mix,
  // so it can outgrow an Int.
  second_ceiling: i128 = 0,
}

// The ceilings are proved exact, and only have wrapping operators to save their guards.
pub inline fn Totals.add(edit self, level: i16, noise: Noise) {
  worst = beam.worst_cost(level, noise)
  @levels += 1
  @ceiling +%= worst
  if noise == trust.no_figure {
    @second_ceiling +%= worst
  } else {
    @second_ceiling +%= beam.worst_cost(level, trust.no_figure)
    @figures += 1
    if trust.is_spark(level, noise) { @sparks += 1 }
  }
}

// Whether some of the levels have a figure, and some have none.
pub inline fn Totals.is_mix(self) -> Bool { 0 < @figures < @levels }

// Whether every cost would still fit in 62 bits with one more level, in a second try too if there'd
// be one.
pub inline fn Totals.has_room_for(self, level: i16, noise: Noise) -> Bool {
  // No level adds as much as 2^31, so this only has to be worked out near the end.
  if @ceiling < 1 << 61 and @second_ceiling < 1 << 61 { return true }
  var after = self
  after.add(level, noise)
  after.ceiling < 1 << 62 and (after.second_ceiling < 1 << 62 or not after.is_mix())
}

// Whether these are the totals of just these levels.
pub spec fn Totals.are_of(self, all: [Arrival]) -> Bool {
  @levels == all.size
    and @figures == arrivals.figures_in(all)
    and @levels - @sparks == arrivals.non_sparks(all)
    and @ceiling == arrivals.ceiling_of(all)
    and @second_ceiling == arrivals.ceiling_of(arrivals.without_figures(all))
}
