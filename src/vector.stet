// Small arrays that a `simd fn` keeps in registers: one each with AVX-512, and two with AVX2.

pub const lanes = 64

pub type Vector = [u8; 64]
pub type Words = [u16; 32]

pub inline fn vector_of(lane: fn(Int) -> u8) -> Vector {
  var vector = [u8(0); 64]
  for k in 0..64 { vector[k] = lane(k) }
  vector
}

pub inline fn words_of(lane: fn(Int) -> u16) -> Words {
  var words = [u16(0); 32]
  for k in 0..32 { words[k] = lane(k) }
  words
}

pub inline fn load(bytes: [u8], at: Size) -> Vector {
  require at + lanes <= bytes.size

  vector_of(k => bytes[at + k])
}

pub inline fn store(edit bytes: [u8], at: Size, vector: Vector) {
  require at + lanes <= bytes.size

  for k in 0..64 { bytes[at + k] = vector[k] }
}

// Widening the even and the odd lanes apart takes a mask and a shift, and no shuffles.
pub inline fn evens(vector: Vector) -> Words { words_of(k => vector[2 * k]) }
pub inline fn odds(vector: Vector) -> Words { words_of(k => vector[2 * k + 1]) }

// Puts the even and the odd lanes back together, from the low byte of each word.
pub inline fn interleave(even: Words, odd: Words) -> Vector {
  var vector = [u8(0); 64]
  for k in 0..32 {
    (vector[2 * k], vector[2 * k + 1]) = (u8.wrap(even[k]), u8.wrap(odd[k]))
  }

  vector
}

// Like `vector_of`, for lanes that are worked out in 16 bits.
pub inline fn widened(lane: fn(Int) -> u8) -> Vector {
  interleave(words_of(k => lane(2 * k)), words_of(k => lane(2 * k + 1)))
}

pub inline fn is_zero(vector: Vector) -> Bool {
  var set_lanes: u64 = 0
  for k in 0..64 {
    set_lanes |= if vector[k] != 0 { u64(1) << k } else { 0 }
  }

  set_lanes == 0
}
