// Small arrays that a `simd fn` keeps in registers: one each with AVX-512, and two with AVX2.

part lemmas/vector

pub const lanes = 64

pub type Vector = [u8; 64]
pub type Words = [u16; 32]

// A total that's still spread over the lanes.
pub type Sums = [i32; 16]

pub inline fn vector_of(lane: fn(Int) -> u8) -> Vector {
  var vector = [u8(0); 64]
  for k in 0..64 { vector[k] = lane(k) }
  vector
}

pub inline fn words_of(lane: fn(Int) -> u16) -> Words {
  var words = [u16(0); 32]
  for k in 0..32 { words[k] = lane(k) }
  words
}

pub inline fn sums_of(lane: fn(Int) -> i32) -> Sums {
  var sums = [i32(0); 16]
  for k in 0..16 { sums[k] = lane(k) }
  sums
}

pub inline fn load(bytes: [u8], at: Size) -> Vector {
  require at + lanes <= bytes.size
  claim every k in 0..64 { result[k] == bytes[at + k] }

  vector_of(k => bytes[at + k])
}

pub inline fn store(edit bytes: [u8], at: Size, vector: Vector) {
  require at + lanes <= bytes.size
  claim every k in 0..bytes.size {
    bytes[k] == if at <= k < at + lanes { vector[k - at] } else { (old bytes)[k] }
  }

  for k in 0..64 { bytes[at + k] = vector[k] }
}

// A copy of `size` bytes from `start`, with zeros for any that are outside `bytes`.
pub fn padded(bytes: [u8], start: Int, size: Size) -> List<u8> {
  claim result.size == size
  claim every k in 0..size { result[k] == (bytes.get(start + k) else 0) }

  (from, to) = (max(start, 0), min(start + size, bytes.size))
  var part = List.filled(size, u8(0))
  part[from - start..to - start].copy_from(bytes[from..to])
  part
}

// Widening the even and the odd lanes apart takes a mask and a shift, and no shuffles.
pub inline fn evens(vector: Vector) -> Words {
  claim every k in 0..32 { result[k] == vector[2 * k] }

  words_of(k => vector[2 * k])
}

pub inline fn odds(vector: Vector) -> Words {
  claim every k in 0..32 { result[k] == vector[2 * k + 1] }

  words_of(k => vector[2 * k + 1])
}

// Puts the even and the odd lanes back together. Each word has to fit in a byte.
pub inline fn interleave(even: Words, odd: Words) -> Vector {
  claim every k in 0..64 {
    result[k] == if k % 2 == 0 { even[k / 2] } else { odd[k / 2] }
  }

  var vector = [u8(0); 64]
  for k in 0..32 {
    (vector[2 * k], vector[2 * k + 1]) = (u8(even[k]), u8(odd[k]))
  }

  vector
}

// Like `vector_of`, for lanes that are worked out in 16 bits.
pub inline fn widened(lane: fn(Int) -> u8) -> Vector {
  claim every k in 0..64 { result[k] == lane(k) }

  interleave(words_of(k => lane(2 * k)), words_of(k => lane(2 * k + 1)))
}

pub inline fn is_zero(vector: Vector) -> Bool {
  claim result == every k in 0..64 { vector[k] == 0 }

  var set_lanes: u64 = 0
  for k in 0..64 {
    set_lanes |= if vector[k] != 0 { u64(1) << k } else { 0 }
  }

  set_lanes == 0
}

// Adds four products to each lane. In a short loop that has no other guard, the compiler can tell
// that this won't overflow. One guard there brings back a test for every sum.
pub inline fn add_products(sums: Sums, bytes: Vector, factor: fn(Int) -> i32) -> Sums {
  claim every k in 0..16 {
    result[k] == sums[k] + quad(k, lane => bytes[lane] * factor(lane))
  }

  sums_of(k => {
    first = i32(bytes[4 * k]) * factor(4 * k)
    second = i32(bytes[4 * k + 1]) * factor(4 * k + 1)
    third = i32(bytes[4 * k + 2]) * factor(4 * k + 2)
    fourth = i32(bytes[4 * k + 3]) * factor(4 * k + 3)
    (first + second + third + fourth) + sums[k]
  })
}

// The total of the four values that go into lane `k` of some Sums.
pub spec fn quad(k: Int, value: fn(Int) -> Int) -> Int {
  value(4 * k) + value(4 * k + 1) + value(4 * k + 2) + value(4 * k + 3)
}

pub spec fn lane_total(sums: Sums) -> Int {
  (sums[0] + sums[1] + sums[2] + sums[3])
    + (sums[4] + sums[5] + sums[6] + sums[7])
    + (sums[8] + sums[9] + sums[10] + sums[11])
    + (sums[12] + sums[13] + sums[14] + sums[15])
}

pub inline fn total_of(sums: Sums) -> Int {
  claim result == lane_total(sums)

  sums.sum(sum => Int(sum))
}

pub inline fn add_sums(a: Sums, b: Sums) -> Sums {
  claim every k in 0..16 { result[k] == a[k] + b[k] }

  sums_of(k => a[k] + b[k])
}

// The sums of neighboring lanes: eight from `a`, and then eight from `b`.
pub inline fn add_pairs(a: Sums, b: Sums) -> Sums {
  claim every k in 0..8 { result[k] == a[2 * k] + a[2 * k + 1] }
  claim every k in 8..16 { result[k] == b[2 * k - 16] + b[2 * k - 15] }

  even = sums_of(k => if k < 8 { a[2 * k] } else { b[2 * k - 16] })
  odd = sums_of(k => if k < 8 { a[2 * k + 1] } else { b[2 * k - 15] })
  add_sums(even, odd)
}
