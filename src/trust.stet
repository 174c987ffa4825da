// How far a level is trusted, given the noise that it came through, and so what it adds to a
// guess's cost.

// The root mean square of a burst's noise, on the sender's scale.
pub type Figure = u16

// A figure as it counts, which is from 1 to 4,096, or else `unknown`. An optional would take a
// third byte in every stored level.
pub type Noise = u16 where it <= 4096

pub const unknown: Noise = 0

pub fn noise_of(figure: Figure?) -> Noise {
  claim (result == unknown) == (figure is none)
  claim if figure is some(given) { result == min(max(given, 1), 4096) }

  given = figure else return unknown
  Noise(given.clamp(1, 4096))
}

// What a level adds to a guess's cost, if it's this far from what the guess would have sent.
pub spec fn cost(gap: Int, noise: Noise) -> Int {
  claim result >= 0 and (result == 0) == (gap == 0)
  claim noise == unknown or result <= 36 * (1 << 24)

  if noise == unknown { return gap * gap }
  counted = min(gap.abs(), 6 * noise)
  (1 << 24) / (noise * noise) * (counted * counted)
}

// A level adds `weight * min(gap, reach)^2`.
pub data Trust { weight: u32, reach: u32 }

// No level that's heard is further than this from one that's sent.
const widest_gap = 32_896

pub fn of(noise: Noise) -> Trust {
  if noise == unknown { return Trust { weight: 1, reach: widest_gap } }
  figure = u32(noise)
  Trust { weight: (1 << 24) / (figure * figure), reach: 6 * figure }
}

pub inline fn Trust.price(self, gap: u32) -> u32 {
  counted = min(gap, @reach)
  @weight * (counted * counted)
}
