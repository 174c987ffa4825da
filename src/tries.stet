// The tries that some levels get: one as they were heard, and for a mix, a second without figures.
// Each makes one search, if it has enough levels.

import ./arrivals { filed, filed_ceiling, filed_without_figures, samples_of, without_figures }
import ./beam { Limit, Sample }
import ./ledger { Ledger }
import ./plain
import ./search
import ./trust

// Returns the frame that the first try finds, or else any that the second does.
pub inline fn run(ledger: Ledger, limit: Limit) -> List<u8>? {
  first_try(ledger, limit) else second_try(ledger, limit)
}

// Sparks don't count, since they leave guesses tied, and the winner of a tie can happen to pass the
// checksum.
fn first_try(ledger: Ledger, limit: Limit) -> List<u8>? {
  claim plain.tries_on(ledger.arrivals, ledger.schedule, limit).first.gives(result)
  claim never panics
  claim terminates

  prove filed(ledger.arrivals, ledger.schedule) == ledger.heard
  if ledger.totals.levels - ledger.totals.sparks < ledger.fewest_levels() { return none }
  proof filed_ceiling(ledger.arrivals, ledger.schedule)
  search.find_frame(ledger.heard, limit)
}

// A few levels that have figures can outweigh any number that have none, so a mix is tried again
// as though none had a figure. Then none is a spark, and they all count.
fn second_try(ledger: Ledger, limit: Limit) -> List<u8>? {
  claim plain.tries_on(ledger.arrivals, ledger.schedule, limit).second.gives(result)
  claim never panics
  claim terminates

  if not ledger.totals.is_mix() or ledger.totals.levels < ledger.fewest_levels() { return none }
  heard = ledger.heard.map(samples => {
    samples.map(sample => Sample { ..sample, noise: trust.no_figure })
  })

  spec levels = without_figures(ledger.arrivals)
  prove every step, samples in heard { samples == samples_of(step, levels, ledger.schedule) } by {
    filed_without_figures(ledger.arrivals, step, ledger.schedule)
  }

  prove heard == filed(levels, ledger.schedule)
  proof filed_ceiling(levels, ledger.schedule)
  search.find_frame(heard, limit)
}
