// Fingerprints, for comparing long stretches of a recording in constant time.
//
// They're linear: if three stretches hold numbers that rise in equal steps, so do their
// fingerprints. The modulus is a prime, since with 2^64 some regular sequences always collide.
import big { Integer }
import fnv
import splitmix

const prime: u64 = (1 << 61) - 1

pub type Fingerprint = u64 where it < prime

pub fn add(a: Fingerprint, b: Fingerprint) -> Fingerprint { reduce(a + b) }

pub fn subtract(a: Fingerprint, b: Fingerprint) -> Fingerprint { reduce(a + (prime - b)) }

// 2^61 leaves a remainder of 1, so the product's high bits are just added to its low ones.
pub fn multiply(a: Fingerprint, b: Fingerprint) -> Fingerprint {
  low = a *% b
  reduce((low & prime) + ((a.mul_high(b) << 3) | (low >> 61)))
}

fn reduce(sum: u64) -> Fingerprint {
  if sum >= prime { sum - prime } else { sum }
}

pub fn of_number(number: Integer) -> Fingerprint {
  var print: Fingerprint = 0
  for limb in reverse number.magnitude.limbs {
    print = add(multiply(print, 8), limb % prime)  // 2^64 leaves a remainder of 8.
  }

  if number.negative { subtract(0, print) } else { print }
}

// Unlike those of numbers, these have no relation to each other.
pub fn of_label(label: Str) -> Fingerprint { splitmix.mix(fnv.hash_64(label)) % prime }

test "multiplying agrees with wide arithmetic" (a: Fingerprint, b: Fingerprint) {
  expect i128(multiply(a, b)) == i128(a) * b % prime
}

test "the fingerprint of a sum is the sum of the fingerprints" (a: Int, b: Int) {
  large = Integer.from_int(a).pow(3)
  expect of_number(large.add_int(b)) == add(of_number(large), of_number(Integer.from_int(b)))
}
