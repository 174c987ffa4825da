// How far a level is trusted, given the noise that it came through, and so what it adds to a
// guess's cost.

// The root mean square of a burst's noise, on the sender's scale.
pub type Figure = u16

// A figure as it counts, which is from 1 to 4,096, or else `no_figure`. An optional would take a
// third byte in every stored level.
pub type Noise = u16 where it <= 4096

pub const no_figure: Noise = 0

pub fn noise_of(figure: Figure?) -> Noise {
  claim (result == no_figure) == (figure is none)
  claim if figure is some(given) { result == min(max(given, 1), 4096) }

  given = figure else return no_figure
  Noise(given.clamp(1, 4096))
}

// A spark is so far outside the sender's range that it adds the same to every guess's cost.
pub fn is_spark(level: i16, noise: Noise) -> Bool {
  noise != no_figure and max(Int(level) - 127, -128 - Int(level)) >= 6 * Int(noise)
}

// What a level adds to a guess's cost, if it's this far from what the guess would have sent.
pub spec fn cost(gap: Int, noise: Noise) -> Int {
  opaque

  claim result >= 0 and (result == 0) == (gap == 0)
  claim if noise == no_figure { result == gap * gap }
  claim noise == no_figure or result <= 36 * (1 << 24)

  if noise == no_figure { return gap * gap }
  counted = min(gap.abs(), 6 * noise)
  (1 << 24) / (noise * noise) * (counted * counted)
}

pub proof fn wider_costs_no_less(gap: Int, wider: Int, noise: Noise) {
  require gap.abs() <= wider.abs()
  claim cost(gap, noise) <= cost(wider, noise)
}

// No level that's heard is further than this from one that's sent.
const widest_gap = 32_896

// Works out `cost` in 32 bits. The products are proved to fit, and only wrap to save their guards.
pub inline fn price(gap: u32, noise: Noise) -> u32 {
  proved require gap <= widest_gap
  claim result == cost(gap, noise)
  claim result <= widest_gap * widest_gap

  Trust { weight, reach } = trusts.by_noise[noise]
  counted = min(gap, reach)
  weight *% (counted *% counted)
}

// A level adds `weight * min(gap, reach)^2`.
data Trust { weight: u32, reach: u32 }

type Trusts { by_noise: List<Trust> } where by_noise.size == 4097
  claim every noise, trust in @by_noise { trust == trust_in(Noise(noise)) }

// The decoder needs these in its innermost loop, which has no time to divide.
const trusts = Trusts()

fn Trusts.new() -> Trusts {
  Trusts { by_noise: List.filled_by(4097, noise => trust_in(Noise(noise))) }
}

fn trust_in(noise: Noise) -> Trust {
  if noise == no_figure { return Trust { weight: 1, reach: widest_gap } }
  figure = u32(noise)
  Trust { weight: (1 << 24) / (figure * figure), reach: 6 * figure }
}
