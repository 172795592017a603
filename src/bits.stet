// A set of numbers modulo 512. Unlike a BitSet, it can be shifted, and it never allocates.

const words = 8
pub const capacity = 64 * words

pub type Bits { bits: [u64; words] }

pub fn Bits.empty() -> Bits { Bits { bits: [0; words] } }

pub fn Bits.has(self, number: Int) -> Bool { ((@bits[word_of(number)] >> (number & 63)) & 1) == 1 }

pub fn Bits.add(edit self, number: Int) { @bits[word_of(number)] |= u64(1) << (number & 63) }

pub fn Bits.add_all(edit self, other: Bits) {
  for at in 0..words { @bits[at] |= other.bits[at] }
}

// Returns the set with `amount` taken from each number.
pub fn Bits.minus(self, amount: Int) -> Bits {
  (skip, shift) = (word_of(amount), amount & 63)
  var lowered = Bits.empty()
  for at in 0..words {
    (low, high) = (@bits[(at + skip) % words], @bits[(at + skip + 1) % words])
    lowered.bits[at] = if shift == 0 { low } else { (low >> shift) | (high <<% (64 - shift)) }
  }

  lowered
}

fn word_of(number: Int) -> Int { (number >> 6) & (words - 1) }

test "a number that's lowered is found there, and nowhere else" (number: i16, amount: i16) {
  var set = Bits.empty()
  set.add(number)
  lowered = set.minus(amount)
  for other in 0..512 {
    expect lowered.has(other) == (other == (Int(number) - amount).floor_mod(512))
  }
}
