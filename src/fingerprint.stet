// Fingerprints, for comparing long stretches of a recording in constant time. Different things can
// have the same fingerprint, so a match has to be confirmed.
//
// They're numbers modulo a prime, since with 2^64 some regular sequences always collide.
import big { Integer }
import fnv
import splitmix

const prime: u64 = (1 << 61) - 1

pub type Fingerprint = u64 where it < prime

// The two fingerprints of a row.
pub data Fingerprints {
  // For finding steps. If the values of some rows rise in equal steps, so do these. So they're
  // always the same for values that differ by a multiple of the prime.
  linear: Fingerprint,
  // For finding exact repeats. These have no such pattern, though two may still collide.
  scrambled: Fingerprint,
}

// Sets a row apart, in both fingerprints, from the same row without this mark.
pub fn Fingerprints.add_mark(edit self, mark: Fingerprint) {
  @linear = add(@linear, mark)
  @scrambled = add(@scrambled, mark)
}

pub fn add(a: Fingerprint, b: Fingerprint) -> Fingerprint { reduce(a + b) }

pub fn subtract(a: Fingerprint, b: Fingerprint) -> Fingerprint { reduce(a + (prime - b)) }

// 2^61 leaves a remainder of 1, so the product's high bits are just added to its low ones.
pub fn multiply(a: Fingerprint, b: Fingerprint) -> Fingerprint {
  low = a *% b
  reduce((low & prime) + ((a.mul_high(b) << 3) | (low >> 61)))
}

fn reduce(sum: u64) -> Fingerprint {
  if sum >= prime { sum - prime } else { sum }
}

// This is linear: the fingerprint of a sum is the sum of the fingerprints.
pub fn of_number(number: Integer) -> Fingerprint {
  var print: Fingerprint = 0
  for limb in reverse number.magnitude.limbs {
    print = add(multiply(print, 8), limb % prime)  // 2^64 leaves a remainder of 8.
  }

  if number.negative { subtract(0, print) } else { print }
}

// This is scrambled: the fingerprints of similar labels have no relation to each other.
pub fn of_label(label: Str) -> Fingerprint { splitmix.mix(fnv.hash_64(label)) % prime }

test "multiplying agrees with wide arithmetic" (a: Fingerprint, b: Fingerprint) {
  expect i128(multiply(a, b)) == i128(a) * b % prime
}

test "the fingerprint of a sum is the sum of the fingerprints" (a: Int, b: Int) {
  large = Integer.from_int(a).pow(3)
  expect of_number(large.add_int(b)) == add(of_number(large), of_number(Integer.from_int(b)))
}
