// The hash chain, and the levels that each of its states generates. Both ends of a link have to
// agree on every constant here.
//
// States are 32 bits wide so that the decoder fits many in a vector. If a wrong guess collides
// with the right one, their earlier states still tell them apart.

import splitmix

import ./frame { Chunk }

pub type State = u32

pub const start: State = 0

// Returns the state after one more chunk.
pub inline fn advance(state: State, chunk: Chunk) -> State {
  scramble(state +% ((u32(chunk) + 1) *% 0x9e37_79b9))
}

// The state after all of these chunks.
pub spec fn state_after(chunks: [Chunk]) -> State {
  opaque
  last = chunks.last() else return start
  advance(state_after(chunks[..chunks.size - 1]), last)
}

// Returns the state after each chunk.
pub fn spine(chunks: [Chunk]) -> List<State> {
  claim result.size == chunks.size
  claim every step, state in result { state == state_after(chunks[..step + 1]) }

  var states = List<State>(), state = start
  for step, chunk in chunks {
    invariant states.size == step and state == state_after(chunks[..step])

    state = advance(state, chunk)
    states.push(state)
  }

  states
}

// A pass takes one level from every state. Its key makes those unlike any other pass's.
pub fn pass_key(pass: u64) -> u32 { u32.wrap(splitmix.mix(pass +% splitmix.increment)) }

// Returns the level that a state generates in the pass that has this key.
pub inline fn level(state: State, key: u32) -> i32 {
  claim -128 <= result <= 127

  i32.wrap(scramble(state ^ key)) >> 24
}

// This is MurmurHash3's finalizer.
inline fn scramble(word: u32) -> u32 {
  var bits = (word ^ (word >> 16)) *% 0x85eb_ca6b
  bits = (bits ^ (bits >> 13)) *% 0xc2b2_ae35
  bits ^ (bits >> 16)
}
