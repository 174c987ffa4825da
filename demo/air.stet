// A simulated radio link that adds Gaussian noise. The tests and the benchmark use it too.
import random
import spinal { Level, NoiseFigure }

// The root mean square of the levels that a sender makes.
const signal_strength = 73.9

pub type Air { noise_strength: F64, rng: random.Rng }

// `decibels` is the ratio of signal to noise.
pub fn Air.new(decibels: Int, seed: Int) -> Air {
  Air { noise_strength: noise_strength_at(decibels), rng: random.new(seed) }
}

// Changes the ratio of signal to noise, as when the handset moves.
pub fn Air.set_ratio(edit self, decibels: Int) { @noise_strength = noise_strength_at(decibels) }

fn noise_strength_at(decibels: Int) -> F64 { signal_strength / 10.0.pow(F64(decibels) / 20.0) }

// What a radio would measure of the noise.
pub fn Air.figure(self) -> NoiseFigure {
  NoiseFigure(@noise_strength.round().to_int_clamped(0, 65_535))
}

// Returns the levels as they're heard. A real converter also clips what's too loud for it.
pub fn Air.carry(edit self, levels: [Level]) -> List<Level> {
  levels.map(level => {
    heard = F64(level) + @noise_strength * @rng.normal()
    Level(heard.round().to_int_clamped(-32_768, 32_767))
  })
}

// Shannon's limit: the most bits that a level can carry, on average, for a long message.
pub fn capacity(decibels: Int) -> F64 { (1.0 + 10.0.pow(F64(decibels) / 10.0)).log2() / 2.0 }
